// The plans that several modules' tests share.
import ./command
import ./pressure { System }
import ./survey { Survey }
import ./tables { Tables }
import ./tank { Tank }

pub const house_script: Str = embed "../examples/house.txt"
pub const house_tables: Text = house_script.cut_text("pipe main").0  // and its tank
pub const house_with_offers: Text = "{house_script}test shower basin\nremedies\n"

// Its pipes are main, bath, riser and downstairs, in that order.
pub fn house_system(open: [Text], more_lines: Str = "") -> System {
  var known = Tables(), walk = Survey(), described: Tank? = none
  for line in (house_script + more_lines).lines() {
    match command.request_in(line) {
      none => {}
      some(:enter(entry)) => known.enter(entry)
      some(:tank(latest)) => described = latest
      some(:walk(step)) => walk.walk(known, step)
      else => panic("that line doesn't describe a house")
    }
  }

  System {
    tables: known,
    tank: described else panic("no tank"),
    layout: walk.plumbing,
    open: Set.of(open),
  }
}

// The example house's tables and tank, with a vent at the far end of a thin pipe across the roof.
pub fn roof_run(length: Str = "4", vent_height: Str = "1.8") -> Text {
  house_tables + """
    pipe run cu13
    drop 0.3
    length {length}
    vent edge cu13 {vent_height}
    pipe down cu19
    drop 3
    faucet shower 8 0.8

    """
}

// The same tables and tank, with a roof pipe that forks. The vent is on the basin's branch, and the
// shower is on the other.
pub fn roof_fork(length: Str = "10") -> Text {
  house_tables + """
    pipe run cu13
    drop 0.3
    length {length}
    pipe east cu13
    length 1
    vent edge cu13 1.8
    pipe kitchen cu13
    drop 3
    faucet basin 4 0.5
    goto run
    pipe down cu19
    drop 3
    faucet shower 8 0.8

    """
}

// A thin pipe that crosses the roof, climbs a parapet, and then falls to a shower.
pub const parapet_walk = """
  pipe main cu13
  drop 0.3
  length 6
  rise 1.1
  length 0.3
  drop 4
  faucet shower 8 0.8

  """

// The example house, with a vent where its main pipe turns down from the roof. A vent ends its
// pipe, so the rest of main becomes a pipe of its own.
pub fn vented_house(vent_size: Str = "cu13") -> Text {
  turn_down = "  bend elbow\n  drop 2\n"
  house_script.replace(turn_down, "vent roof {vent_size} 1.8\npipe column cu13\n{turn_down}")
}

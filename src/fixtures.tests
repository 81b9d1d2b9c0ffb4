// The example house, for the tests of the modules below the session.
import ./command
import ./pressure { System }
import ./survey { Survey }
import ./tables { Tables }
import ./tank { Tank }

pub const house_script: Str = embed "../examples/house.txt"

// Its pipes are main, bath, riser and downstairs, in that order.
pub fn house_system(open: [Text], more_lines: Str = "") -> System {
  var known = Tables(), walk = Survey(), described: Tank? = none
  for line in (house_script + more_lines).lines() {
    match command.parse(line) {
      none => {}
      some(:enter(entry)) => known.enter(entry)
      some(:tank(latest)) => described = latest
      some(:walk(step)) => walk.walk(known, step)
      else => panic("that line doesn't describe a house")
    }
  }

  System {
    tables: known,
    tank: described else panic("no tank"),
    layout: walk.plumbing,
    open: Set.of(open),
  }
}

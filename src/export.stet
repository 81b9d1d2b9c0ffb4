// Writes a plan as the commands that would enter it again, for the installer to keep.
import ./survey { Step }
import ./tables { Tables }
import ./tank { Tank }
import ./units { Price }

pub fn commands(known: Tables, described: Tank?, steps: [Step]) -> List<Text> {
  var lines = table_commands(known)
  if described is some(Tank { stand, low, full }) {
    lines.push("tank stand {stand} low {low} full {full}")
  }

  lines + steps.map(step_command)
}

fn table_commands(known: Tables) -> List<Text> {
  var lines = List<Text>()
  for name, size in known.sizes {
    lines.push(with_price("size {name} {size.bore}", size.price_per_metre))
    rows = size.friction.rows.map(row => "{row.flow}:{row.gradient}")
    if not rows.is_empty() { lines.push("friction {name} {rows.join(" ")}") }
    for kind, fitting in size.fittings {
      lines.push(with_price("fitting {name} {kind} {fitting.equivalent_length}", fitting.price))
    }
  }

  lines + known.stands.map(stand => "stand {stand.height} {stand.price}")
}

fn with_price(line: Str, price: Price?) -> Text {
  if price is some(amount) { "{line} {amount}" } else { line }
}

fn step_command(step: Step) -> Text {
  match step {
    :pipe(name, size) => "pipe {name} {size}"
    :part(:level(length)) => "length {length}"
    :part(:drop(length)) => "drop {length}"
    :part(:rise(length)) => "rise {length}"
    :part(:bend(kind, count)) => "bend {kind} {count}"
    :faucet(name, demand, min_head) => "faucet {name} {demand} {min_head}"
    :vent(name, size, height) => "vent {name} {size} {height}"
    :back => "back"
    :go_to(pipe) => "goto {pipe}"
  }
}

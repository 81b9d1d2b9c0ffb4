// The wording of the replies that enter a plan, and of `show`.
import ./amounts { litres, metres, pesos }
import ./plumbing { Plumbing, Run }
import ./survey { Survey }
import ./tables { Entry }
import ./tank { Tank }
import ./units { Price }

pub fn entry_summary(entry: Entry) -> Text {
  match entry {
    :size(name, _, price) => "size {name}, {price_tag(price, "a metre")}"
    :friction(size, curve) => {
      last = curve.rows.last() else panic("the command needs a row")
      "friction of {size}, up to {litres(last.flow)}"
    }
    :fitting(size, kind, fitting) => {
      length = metres(fitting.equivalent_length)
      "{size} {kind} counts as {length}, {price_tag(fitting.price, "each")}"
    }
    :stand(stand) => "{metres(stand.height)} stand, {pesos(stand.price)}"
  }
}

fn price_tag(price: Price?, unit: Str) -> Text {
  if price is some(amount) { "{pesos(amount)} {unit}" } else { "no price, so no remedy buys it" }
}

pub fn tank_summary(tank: Tank) -> Text {
  "tank on a {metres(tank.stand)} stand, judged with {metres(tank.low)} of water"
}

pub fn position(walk: Survey) -> Text {
  at = walk.position else return "at the tank"
  pipe = walk.plumbing.pipes[at]
  "at the end of {pipe.name}: {run_summary(pipe.run)}"
}

fn run_summary(run: Run) -> Text {
  height = if run.drop < 0 { "{metres(-run.drop)} up" } else { "{metres(run.drop)} down" }
  bends = run.bends.map(bend => ", {bend.count} {bend.kind}").join("")
  "{metres(run.length)} of {run.size}, {height}{bends}"
}

// Returns an indented line for each pipe, faucet and vent beyond `start`, which is none for the
// tank.
pub fn tree(layout: Plumbing, start: Size? = none, indent: Str = "") -> List<Text> {
  var lines = List<Text>()
  for faucet in layout.faucets {
    if start != faucet.pipe { continue }
    lines.push(
      "{indent}faucet {faucet.name}: {litres(faucet.demand)}, needs {metres(faucet.min_head)}"
    )
  }

  for vent in layout.vents {
    if start != vent.pipe { continue }
    lines.push("{indent}vent {vent.name}: {metres(vent.height)} of {vent.size}")
  }

  for at in layout.branches(start) {
    pipe = layout.pipes[at]
    lines.push("{indent}pipe {pipe.name}: {run_summary(pipe.run)}")

    // allow(may-not-terminate): A branch comes after its parent, and pipes are limited in number.
    lines.append(tree(layout, at, "{indent}  "))
  }

  lines
}

// The wording of the replies.
import unicode
import ./flow { flows }
import ./plumbing { Faucet, Plumbing, Run, Vent }
import ./pressure { Supply, System, VentHead }
import ./survey { Survey }
import ./tables { Entry }
import ./tank { Tank }
import ./units { Distance, Flow, Metres, Pesos, Price }

// Whether a reply begins as an `ok` one does, and so can't be taken for an error.
pub spec fn is_ok_reply(text: Str) -> Bool { text.starts_with("  ") or text.starts_with("ok ") }

// Details are indented, so that a name in one can't be taken for the end of the reply.
pub fn reply(summary: Str, details: [Text] = []) -> Text {
  claim is_ok_reply(result)

  details.map(line => "  {line}\n").join("") + "ok {summary}"
}

pub fn columns(rows: [List<Text>], alignments: [unicode.Align] = []) -> List<Text> {
  unicode.format_table(rows, alignments).lines().map(line => Text(line))
}

pub fn metres(amount: Metres) -> Text { "{amount.text().without_trailing_zeros()} m" }
pub fn litres(rate: Flow) -> Text { "{rate.text().without_trailing_zeros()} L/min" }
pub fn pesos(amount: Pesos) -> Text { "${amount.text().with_commas()}" }

pub fn entry_summary(entry: Entry) -> Text {
  match entry {
    :size(name, _, price) => "size {name}, {price_tag(price, "a metre")}"
    :friction(size, curve) => {
      last = curve.rows.last() else panic("the command needs a row")
      "friction of {size}, up to {litres(last.flow)}"
    }
    :fitting(size, kind, fitting) => {
      length = metres(fitting.equivalent_length)
      "{size} {kind} counts as {length}, {price_tag(fitting.price, "each")}"
    }
    :stand(stand) => "{metres(stand.height)} stand, {pesos(stand.price)}"
  }
}

fn price_tag(price: Price?, unit: Str) -> Text {
  if price is some(amount) { "{pesos(amount)} {unit}" } else { "no price, so no remedy buys it" }
}

pub fn tank_summary(tank: Tank) -> Text {
  "tank on a {metres(tank.stand)} stand, judged with {metres(tank.low)} of water"
}

pub fn position(walk: Survey) -> Text {
  at = walk.position else return "at the tank"
  pipe = walk.plumbing.pipes[at]
  "at the end of {pipe.name}: {run_summary(pipe.run)}"
}

fn run_summary(run: Run) -> Text {
  height = if run.drop < 0 { "{metres(-run.drop)} up" } else { "{metres(run.drop)} down" }
  bends = run.bends.map(bend => ", {bend.count} {bend.kind}").join("")
  "{metres(run.length)} of {run.size}, {height}{bends}"
}

// Returns an indented line for each pipe, faucet and vent beyond `start`, which is none for the
// tank.
pub fn tree(layout: Plumbing, start: Size? = none, indent: Str = "") -> List<Text> {
  var lines = List<Text>()
  for faucet in layout.faucets {
    if start != faucet.pipe { continue }
    lines.push(
      "{indent}faucet {faucet.name}: {litres(faucet.demand)}, needs {metres(faucet.min_head)}"
    )
  }

  for vent in layout.vents {
    if start != vent.pipe { continue }
    lines.push("{indent}vent {vent.name}: {metres(vent.height)} of {vent.size}")
  }

  for at in layout.branches(start) {
    pipe = layout.pipes[at]
    lines.push("{indent}pipe {pipe.name}: {run_summary(pipe.run)}")

    // allow(may-not-terminate): A branch comes after its parent, and pipes are limited in number.
    lines.append(tree(layout, at, "{indent}  "))
  }

  lines
}

// ## Test mode

// A level only moves the heights and heads. Every verdict is for the lowest working level.
pub fn test_results(system: System, level: Distance?) -> Text {
  claim is_ok_reply(result)

  // Today's water never passes a system that fails when the tank is low.
  claim if not system.passes() {
    result.ends_with(
      "ok FAIL at {failing_names(system)}, with the tank down to {metres(system.tank.low)}"
    )
  }

  // Nor does it hide suction.
  claim if system.passes() {
    result.ends_with(suction_warning(system, system.first_suction()))
  }

  heading: List<Text> = if level is some(water) {
    ["heights and heads are for {metres(water)} of water"]
  } else {
    []
  }

  passes = system.passes()
  verdict = if passes { "PASS" } else { "FAIL at {failing_names(system)}" }
  warning = if passes { suction_warning(system, system.first_suction()) } else { "" }
  reply(
    "{verdict}, with the tank down to {metres(system.tank.low)}{warning}",
    heading + pipe_rows(system) + faucet_rows(system, level) + vent_rows(system, level),
  )
}

// Returns what goes at the end of a pass or a remedy, which is nothing if there's no suction.
pub fn suction_warning(system: System, pipe: Size?) -> Text {
  if pipe is some(at) { "; relies on suction in {system.layout.pipes[at].name}" } else { "" }
}

pub fn failing_names(system: System) -> Text {
  faucets = system.layout.faucets.filter(faucet => not system.serves(faucet))
  vents = system.failing_vents()
  (faucets.map(faucet => faucet.name) + vents.map(vent => "vent {vent.name}")).join(", ")
}

fn pipe_rows(system: System) -> List<Text> {
  var rows: List<List<Text>> = [["pipe", "size", "L/min", "friction"]]
  for at, rate in flows(system.layout, system.open) {
    if rate == 0 { continue }
    pipe = system.layout.pipes[at]
    loss = pressure.friction_in(system.tables, pipe.run, rate).map(amount => amount.text()) else "?"
    rows.push([pipe.name, pipe.run.size, rate.text(), loss])
  }

  columns(rows, [:left, :left, :right, :right])
}

fn faucet_rows(system: System, level: Distance?) -> List<Text> {
  var rows: List<List<Text>> = [["faucet", "judged", "height", "friction", "head", "needs"]]
  for faucet in system.layout.faucets { rows.push(faucet_row(system, faucet, level)) }
  columns(rows, [:left, :left, :right, :right, :right, :right])
}

fn faucet_row(system: System, faucet: Faucet, level: Distance?) -> List<Text> {
  // Whatever the level, no faucet that's starved when the tank is low is called good.
  claim if system.layout.faucets.has(faucet) {
    (result.last() == "good") == pressure.has_pressure(system, faucet)
  }

  judged = if system.open.has(faucet.name) { "open" } else { "alone" }
  needs = "{faucet.min_head}"
  lowest = system.supply(faucet)
  verdict = faucet_verdict(system, faucet, lowest)
  shown = if level is some(water) { system.supply_with(faucet, water) } else { lowest }
  :flowing(height, loss) = shown else return [faucet.name, judged, "-", "-", "-", needs, verdict]
  [faucet.name, judged, "{height}", "{loss}", "{height - loss}", needs, verdict]
}

fn faucet_verdict(system: System, faucet: Faucet, lowest: Supply) -> Text {
  match lowest {
    :flowing(..) if system.serves(faucet) => "good"
    :flowing(height, loss) => weakness(system.tank, faucet.min_head - (height - loss))
    :above_water(at) => "DRY: {system.layout.pipes[at].name} climbs above the water"
    :off_table(at, rate) =>
      "UNKNOWN: no friction for {system.layout.pipes[at].run.size} at {litres(rate)}"
  }
}

fn weakness(tank: Tank, shortfall: Metres) -> Text {
  if shortfall <= tank.full - tank.low { "WEAK, though a full tank hides it" } else { "WEAK" }
}

fn vent_rows(system: System, level: Distance?) -> List<Text> {
  if system.layout.vents.is_empty() { return [] }
  var rows: List<List<Text>> = [["vent", "head", "clearance"]]
  lowest = system.vent_heads()
  shown = if level is some(water) { system.vent_heads_with(water) } else { copy lowest }
  for at, vent in system.layout.vents { rows.push(vent_row(system, vent, lowest[at], shown[at])) }
  columns(rows, [:left, :right, :right])
}

fn vent_row(system: System, vent: Vent, lowest: VentHead, shown: VentHead) -> List<Text> {
  var faults = List<Text>()
  if not lowest.is_good() {
    faults.push(if lowest is :unknown { "UNKNOWN" } else { "AIR" })
  }

  if system.is_short(vent) { faults.push("SHORT") }

  figure = if shown is :least(least) { "{least}" } else { "-" }
  verdict = if faults.is_empty() { "good" } else { faults.join(", ") }
  [vent.name, figure, "{system.clearance(vent)}", verdict]
}

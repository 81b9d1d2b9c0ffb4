// The wording of a test's reply.
import ./amounts { litres, metres }
import ./flow { flows }
import ./frame { columns, is_ok_reply, reply }
import ./plumbing { Faucet, Vent }
import ./pressure { Supply, System, VentHead }
import ./tank { Tank }
import ./units { Distance, Metres }

// A level only moves the heights and heads. Every verdict is for the lowest working level.
pub fn test_results(system: System, level: Distance?) -> Text {
  claim is_ok_reply(result)

  // Today's water never passes a system that fails when the tank is low.
  claim if not system.passes() {
    result.ends_with(
      "ok FAIL at {failing_names(system)}, with the tank down to {metres(system.tank.low)}"
    )
  }

  // Nor does it hide suction.
  claim if system.passes() {
    result.ends_with(suction_warning(system, system.first_suction()))
  }

  heading: List<Text> = if level is some(water) {
    ["heights and heads are for {metres(water)} of water"]
  } else {
    []
  }

  passes = system.passes()
  verdict = if passes { "PASS" } else { "FAIL at {failing_names(system)}" }
  warning = if passes { suction_warning(system, system.first_suction()) } else { "" }
  reply(
    "{verdict}, with the tank down to {metres(system.tank.low)}{warning}",
    heading + pipe_rows(system) + faucet_rows(system, level) + vent_rows(system, level),
  )
}

// Returns what goes at the end of a pass or a remedy, which is nothing if there's no suction.
pub fn suction_warning(system: System, pipe: Size?) -> Text {
  if pipe is some(at) { "; relies on suction in {system.layout.pipes[at].name}" } else { "" }
}

pub fn failing_names(system: System) -> Text {
  faucets = system.layout.faucets.filter(faucet => not system.serves(faucet))
  vents = system.failing_vents()
  (faucets.map(faucet => faucet.name) + vents.map(vent => "vent {vent.name}")).join(", ")
}

fn pipe_rows(system: System) -> List<Text> {
  var rows: List<List<Text>> = [["pipe", "size", "L/min", "friction"]]
  for at, rate in flows(system.layout, system.open) {
    if rate == 0 { continue }
    pipe = system.layout.pipes[at]
    loss = pressure.friction_in(system.tables, pipe.run, rate).map(amount => amount.text()) else "?"
    rows.push([pipe.name, pipe.run.size, rate.text(), loss])
  }

  columns(rows, [:left, :left, :right, :right])
}

fn faucet_rows(system: System, level: Distance?) -> List<Text> {
  var rows: List<List<Text>> = [["faucet", "judged", "height", "friction", "head", "needs"]]
  for faucet in system.layout.faucets { rows.push(faucet_row(system, faucet, level)) }
  columns(rows, [:left, :left, :right, :right, :right, :right])
}

fn faucet_row(system: System, faucet: Faucet, level: Distance?) -> List<Text> {
  // Whatever the level, no faucet that's starved when the tank is low is called good.
  claim if system.layout.faucets.has(faucet) {
    (result.last() == "good") == pressure.has_pressure(system, faucet)
  }

  judged = if system.open.has(faucet.name) { "open" } else { "alone" }
  needs = "{faucet.min_head}"
  lowest = system.supply(faucet)
  verdict = faucet_verdict(system, faucet, lowest)
  shown = if level is some(water) { system.supply_with(faucet, water) } else { lowest }
  :flowing(height, loss) = shown else return [faucet.name, judged, "-", "-", "-", needs, verdict]
  [faucet.name, judged, "{height}", "{loss}", "{height - loss}", needs, verdict]
}

fn faucet_verdict(system: System, faucet: Faucet, lowest: Supply) -> Text {
  match lowest {
    :flowing(..) if system.serves(faucet) => "good"
    :flowing(height, loss) => weakness(system.tank, faucet.min_head - (height - loss))
    :above_water(at) => "DRY: {system.layout.pipes[at].name} climbs above the water"
    :off_table(at, rate) =>
      "UNKNOWN: no friction for {system.layout.pipes[at].run.size} at {litres(rate)}"
  }
}

fn weakness(tank: Tank, shortfall: Metres) -> Text {
  if shortfall <= tank.full - tank.low { "WEAK, though a full tank hides it" } else { "WEAK" }
}

fn vent_rows(system: System, level: Distance?) -> List<Text> {
  if system.layout.vents.is_empty() { return [] }
  var rows: List<List<Text>> = [["vent", "head", "clearance"]]
  lowest = system.vent_heads()
  shown = if level is some(water) { system.vent_heads_with(water) } else { copy lowest }
  for at, vent in system.layout.vents { rows.push(vent_row(system, vent, lowest[at], shown[at])) }
  columns(rows, [:left, :right, :right])
}

fn vent_row(system: System, vent: Vent, lowest: VentHead, shown: VentHead) -> List<Text> {
  var faults = List<Text>()
  if not lowest.is_good() {
    faults.push(if lowest is :unknown { "UNKNOWN" } else { "AIR" })
  }

  if system.is_short(vent) { faults.push("SHORT") }

  figure = if shown is :least(least) { "{least}" } else { "-" }
  verdict = if faults.is_empty() { "good" } else { faults.join(", ") }
  [vent.name, figure, "{system.clearance(vent)}", verdict]
}

// The wording of the replies about remedies.
import ./materials { Line }
import ./offers { Comparison, Offer }
import ./pressure { System }
import ./remedy { Remedy }
import ./report { columns, litres, metres, pesos, reply, suction_warning }
import ./short_tables
import ./tables { Stand }
import ./units { Metres }

pub fn remedies(comparison: Comparison) -> Text {
  system = comparison.system
  var rows = List<List<Text>>()
  for at, offer in comparison.offers {
    rows.push([
      "{at + 1}",
      pesos(offer.bill.total),
      tightest(offer.change.applied_to(system)),
      describe(system, offer.change) + suction_warning(system, offer.suction),
    ])
  }

  var details = columns(rows, [:right, :right])
  for stand in comparison.uncured { details.push("no cure was found on {stand_name(stand)}") }
  for item in missing_prices(system) {
    details.push("your tables have no price for {item}, which may hide a remedy")
  }

  for size, rate in short_tables.find(system) {
    details.push(
      "your tables have no friction for {size} at {litres(rate)}, which may hide a remedy"
    )
  }

  if comparison.was_cut_short {
    details.push("there were too many choices to try them all, which may hide a remedy")
  }

  summary = if rows.is_empty() {
    "no remedy was found in your tables for {report.failing_names(system)}"
  } else {
    "{rows.size.with_noun("remedy", "remedies")}, cheapest first; 'confirm' one by its number"
  }

  reply(summary, details)
}

pub fn shopping_list(system: System, offer: Offer) -> Text {
  claim result.ends_with(suction_warning(system, offer.suction))

  rows: List<List<Text>> = offer.bill.lines.map(line => [purchase(line), pesos(line.cost)])
  summary = "{pesos(offer.bill.total)} in materials for {describe(system, offer.change)}"
  reply(summary + suction_warning(system, offer.suction), columns(rows, [:left, :right]))
}

fn purchase(line: Line) -> Text {
  quantity = line.quantity.text().without_trailing_zeros()
  match line.item {
    :stand(height) => "{quantity} stand of {metres(height)}"
    :pipe(size) => "{quantity} m of {size} pipe"
    :fitting(size, kind) => "{quantity} {size} {kind}"
  }
}

fn stand_name(stand: Stand?) -> Text {
  if stand is some(new) { "a {metres(new.height)} stand" } else { "the present stand" }
}

fn describe(system: System, change: Remedy) -> Text {
  var parts = List<Text>()
  if change.stand is not none { parts.push(stand_name(change.stand)) }
  for at, size in change.new_sizes { parts.push("{system.layout.pipes[at].name} in {size}") }
  for vent in system.layout.vents {
    extra = change.raise(system, vent)
    if extra > 0 { parts.push("vent {vent.name} raised {metres(extra)}") }
  }

  parts.join(", ")
}

// Names the faucet or vent with the least head to spare. A faucet wins a tie.
fn tightest(cured: System) -> Text {
  margins: List<(Metres, Text)> = cured.layout.faucets.map(faucet => {
    :flowing(height, loss) = cured.supply(faucet) else panic("an offer serves every faucet")
    (height - loss - faucet.min_head, faucet.name)
  })

  (margin, name) = margins.min() else panic("a system that was tested has a faucet")
  var vent_margins = List<(Metres, Text)>()
  for at, head in cured.vent_heads() {
    if head is :least(least) { vent_margins.push((least, cured.layout.vents[at].name)) }
  }

  if vent_margins.min() is some((head, vent)) and head < margin {
    return "{metres(head)} to spare at vent {vent}"
  }

  "{metres(margin)} to spare at {name}"
}

// Returns what keeps a pipe from reaching a taller stand, or from being widened, or a vent from
// being raised.
fn missing_prices(system: System) -> Set<Text> {
  var missing = Set<Text>()
  for pipe in system.layout.pipes {
    if pipe.parent is none and system.tables.pipe_price(pipe.run.size) is none {
      missing.add(pipe.run.size)
    }

    for size in system.tables.wider_than(pipe.run.size) {
      if system.tables.pipe_price(size) is none { missing.add(size) }
      for bend in pipe.run.bends {
        if system.tables.fitting(size, bend.kind)?.price is none {
          missing.add("{size} {bend.kind}")
        }
      }
    }
  }

  for vent in system.layout.vents {
    is_raised = offers.stands_to_try(system).any(stand => Remedy { stand }.raise(system, vent) > 0)
    if is_raised and system.tables.pipe_price(vent.size) is none { missing.add(vent.size) }
  }

  missing
}

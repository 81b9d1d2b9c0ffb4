// The wording of the replies about remedies.
import ./amounts { litres, metres, pesos }
import ./frame { columns, reply }
import ./margin { Margin }
import ./materials { Line }
import ./missing_prices { Unpriced }
import ./offers { Comparison, Offer }
import ./pressure { System }
import ./remedy { Remedy }
import ./short_tables
import ./tables { Stand }
import ./test_report { failing_names, suction_warning }

pub fn remedies(comparison: Comparison) -> Text {
  system = comparison.system
  var rows = List<List<Text>>()
  for at, offer in comparison.offers {
    rows.push([
      "{at + 1}",
      pesos(offer.bill.total),
      to_spare(margin.least(offer.change.applied_to(system))),
      describe(system, offer.change) + suction_warning(system, offer.suction),
    ])
  }

  var details = columns(rows, [:right, :right])
  for stand in comparison.uncured { details.push("no cure was found on {stand_name(stand)}") }
  for item in missing_prices.find(system) {
    details.push("your tables have no price for {item_name(item)}, which may hide a remedy")
  }

  for size, rate in short_tables.find(system) {
    details.push(
      "your tables have no friction for {size} at {litres(rate)}, which may hide a remedy"
    )
  }

  if comparison.was_cut_short {
    details.push("there were too many choices to try them all, which may hide a remedy")
  }

  summary = if rows.is_empty() {
    "no remedy was found in your tables for {failing_names(system)}"
  } else {
    "{rows.size.with_noun("remedy", "remedies")}, cheapest first; 'confirm' one by its number"
  }

  reply(summary, details)
}

pub fn shopping_list(system: System, offer: Offer) -> Text {
  claim result.ends_with(suction_warning(system, offer.suction))

  rows: List<List<Text>> = offer.bill.lines.map(line => [purchase(line), pesos(line.cost)])
  summary = "{pesos(offer.bill.total)} in materials for {describe(system, offer.change)}"
  reply(summary + suction_warning(system, offer.suction), columns(rows, [:left, :right]))
}

fn purchase(line: Line) -> Text {
  quantity = line.quantity.text().without_trailing_zeros()
  match line.item {
    :stand(height) => "{quantity} stand of {metres(height)}"
    :pipe(size) => "{quantity} m of {size} pipe"
    :fitting(size, kind) => "{quantity} {size} {kind}"
  }
}

fn stand_name(stand: Stand?) -> Text {
  if stand is some(new) { "a {metres(new.height)} stand" } else { "the present stand" }
}

fn describe(system: System, change: Remedy) -> Text {
  var parts = List<Text>()
  if change.stand is not none { parts.push(stand_name(change.stand)) }
  for at, size in change.new_sizes { parts.push("{system.layout.pipes[at].name} in {size}") }
  for vent in system.layout.vents {
    extra = change.raise(system, vent)
    if extra > 0 { parts.push("vent {vent.name} raised {metres(extra)}") }
  }

  parts.join(", ")
}

fn to_spare(least: Margin) -> Text {
  match least.place {
    :faucet(name) => "{metres(least.head)} to spare at {name}"
    :vent(name) => "{metres(least.head)} to spare at vent {name}"
  }
}

fn item_name(item: Unpriced) -> Text {
  match item {
    :pipe(size) => size
    :fitting(size, kind) => "{size} {kind}"
  }
}

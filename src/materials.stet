// What has to be bought for a remedy.
import ./plumbing { Pipe, Vent, bends_of_kind }
import ./pressure { System }
import ./remedy { Remedy, changed_run }
import ./tables { Tables }
import ./units { Metres, Pesos, Price }

pub type Item = stand(height: Metres) | pipe(size: Text) | fitting(size: Text, kind: Text)

pub type Quantity = Decimal(3)  // metres of pipe, or pieces of anything else

pub data Line { item: Item, quantity: Quantity, cost: Pesos }

pub type Bill { pub readonly lines: List<Line> = [], pub readonly total: Pesos = 0 }
  claim @total == @lines.sum(line => line.cost)

  // Like items share a line.
  claim every at, line in @lines {
    every earlier in 0..at { @lines[earlier].item != line.item }
  }

// Returns none if something that's needed has no price.
pub fn for_remedy(system: System, change: Remedy) -> Bill? {
  spec pipes = system.layout.pipes
  spec lift = lift_of(system, change)
  claim if result is some(bill) { is_bill_for(system, change, bill) }
  claim (result is not none)
    == ((every at, pipe in pipes {
      is_priced(system.tables, pipe, lift, change.new_sizes.get(at))
    })
      and every vent in system.layout.vents {
        pressure.lack_of(system, vent, lift) == 0
          or price_of(system.tables, :pipe(vent.size)) is not none
      })

  var bill = Bill {}
  if change.stand is some(stand) { bill.add(:stand(stand.height), 1, stand.price) }
  for at, pipe in system.layout.pipes {
    invariant every item: Item {
      quantity_of(bill.lines, item) == needed(system, change, at, item)
        and cost_of(bill.lines, item) == charged(system, change, at, item)
    }

    part = try for_pipe(system.tables, pipe, change.lift(system.tank), change.new_sizes.get(at))
    bill.merge_all(part.lines)
  }

  for at, vent in system.layout.vents {
    invariant is_bill_with_vents(system, change, system.layout.vents[..at], bill)

    extra = change.raise(system, vent)
    if extra == 0 { continue }
    bill.add(:pipe(vent.size), Quantity.units(extra.units), try system.tables.pipe_price(vent.size))
  }

  bill
}

// A pipe that's replaced is bought whole, with its fittings. One that's kept may need lengthening.
pub fn for_pipe(known: Tables, pipe: Pipe, lift: Metres, new_size: Text?) -> Bill? {
  claim (result is not none) == is_priced(known, pipe, lift.units, new_size)
  claim if result is some(bill) {
    every item: Item {
      quantity_of(bill.lines, item) == pipe_needs(pipe, lift.units, new_size, item)
        and cost_of(bill.lines, item)
          == cost(pipe_needs(pipe, lift.units, new_size, item), price_of(known, item) else 0)
    }
  }

  run = changed_run(pipe, lift, new_size)
  length = if new_size is none { run.length - pipe.run.length } else { run.length }

  var bill = Bill {}
  if length > 0 {
    price = try known.pipe_price(run.size)
    bill.add(:pipe(run.size), Quantity.units(length.units), price)
  }

  if new_size is none { return bill }
  for at, bend in run.bends {
    invariant every item: Item {
      amount = if item is :fitting(size, kind) and size == run.size {
        1_000 * bends_of_kind(run.bends[..at], kind)
      } else {
        pipe_needs(pipe, lift.units, new_size, item)
      }

      quantity_of(bill.lines, item) == amount
        and cost_of(bill.lines, item) == cost(amount, price_of(known, item) else 0)
    }

    invariant every done in run.bends[..at] {
      price_of(known, :fitting(run.size, done.kind)) is not none
    }

    price = try (try known.fitting(run.size, bend.kind)).price
    bill.add(:fitting(run.size, bend.kind), Quantity(bend.count), price)
  }

  bill
}

fn Bill.add(edit self, take item: Item, quantity: Quantity, price: Price) {
  require quantity >= 0
  claim every other: Item {
    quantity_of(@lines, other)
        == quantity_of(old @lines, other) + (if other == old item { quantity.units } else { 0 })
      and cost_of(@lines, other)
        == cost_of(old @lines, other)
          + if other == old item { cost(quantity.units, price.units) } else { 0 }
  }

  rounded = price.mul(quantity, :half_up) else panic("the limits on a plan keep costs in range")
  @merge(Line { item, quantity, cost: rounded })
}

fn Bill.merge_all(edit self, lines: [Line]) {
  claim every item: Item {
    quantity_of(@lines, item) == quantity_of(old @lines, item) + quantity_of(lines, item)
      and cost_of(@lines, item) == cost_of(old @lines, item) + cost_of(lines, item)
  }

  for line in lines { @merge(line) }
}

fn Bill.merge(edit self, line: Line) {
  claim every item: Item {
    quantity_of(@lines, item) == quantity_of(old @lines, item) + quantity_of([line], item)
      and cost_of(@lines, item) == cost_of(old @lines, item) + cost_of([line], item)
  }

  if @lines.find_where(other => other.item == line.item) is some(at) {
    @lines[at].quantity += line.quantity
    @lines[at].cost += line.cost
  } else {
    @lines.push(line)
  }

  @total += line.cost
}

// ## What a remedy needs
// Quantities are in thousandths of a piece or of a metre, and money is in centavos.

// The bill has the quantity that's needed of everything, which may be none, at the tables' prices.
pub spec fn is_bill_for(system: System, change: Remedy, bill: Bill) -> Bool {
  is_bill_with_vents(system, change, system.layout.vents, bill)
}

// The same, for the stand, all the pipes and just these vents. Each vent's cost is rounded by
// itself.
spec fn is_bill_with_vents(system: System, change: Remedy, vents: [Vent], bill: Bill) -> Bool {
  pipes = system.layout.pipes
  every item: Item {
    price = price_of(system.tables, item) else 0
    quantity_of(bill.lines, item)
        == needed(system, change, pipes.size, item)
          + vents.sum(vent => vent_needs(system, change, vent, item))
      and cost_of(bill.lines, item)
        == charged(system, change, pipes.size, item)
          + vents.sum(vent => cost(vent_needs(system, change, vent, item), price))
  }
}

spec fn quantity_of(lines: [Line], item: Item) -> Int {
  lines.sum(line => if line.item == item { line.quantity.units } else { 0 })
}

spec fn cost_of(lines: [Line], item: Item) -> Int {
  lines.sum(line => if line.item == item { line.cost.units } else { 0 })
}

// How much of an item is needed for the stand and the first `count` pipes.
spec fn needed(system: System, change: Remedy, count: Int, item: Item) -> Int {
  pipe = system.layout.pipes.get(count - 1) else {
    return if change.stand is some(stand) and item == :stand(stand.height) { 1_000 } else { 0 }
  }

  needed(system, change, count - 1, item)
    + pipe_needs(pipe, lift_of(system, change), change.new_sizes.get(count - 1), item)
}

// What that costs, with each pipe's share rounded by itself.
spec fn charged(system: System, change: Remedy, count: Int, item: Item) -> Int {
  pipe = system.layout.pipes.get(count - 1) else {
    return if change.stand is some(stand) and item == :stand(stand.height) {
      stand.price.units
    } else {
      0
    }
  }

  amount = pipe_needs(pipe, lift_of(system, change), change.new_sizes.get(count - 1), item)
  charged(system, change, count - 1, item) + cost(amount, price_of(system.tables, item) else 0)
}

spec fn lift_of(system: System, change: Remedy) -> Int {
  if change.stand is some(stand) { stand.height.units - system.tank.stand.units } else { 0 }
}

// A pipe that's replaced needs its length and its fittings in the new size. One that leaves the
// tank also needs the piece that reaches a taller stand.
spec fn pipe_needs(pipe: Pipe, lift: Int, new_size: Text?, item: Item) -> Int {
  replaced = if new_size is none { 0 } else { pipe.run.length.units }
  reach = if pipe.parent is none { lift } else { 0 }
  match item {
    :pipe(size) if size == (new_size else pipe.run.size) => max(replaced + reach, 0)
    :fitting(size, kind) if new_size == size => 1_000 * bends_of_kind(pipe.run.bends, kind)
    else => 0
  }
}

// A vent needs what it would lack on the remedy's stand, in its own size.
spec fn vent_needs(system: System, change: Remedy, vent: Vent, item: Item) -> Int {
  if item == :pipe(vent.size) { pressure.lack_of(system, vent, lift_of(system, change)) } else { 0 }
}

spec fn is_priced(known: Tables, pipe: Pipe, lift: Int, new_size: Text?) -> Bool {
  size = new_size else pipe.run.size
  (pipe_needs(pipe, lift, new_size, :pipe(size)) == 0 or price_of(known, :pipe(size)) is not none)
    and (new_size is none
      or every bend in pipe.run.bends { price_of(known, :fitting(size, bend.kind)) is not none })
}

// A stand's price comes with the remedy.
spec fn price_of(known: Tables, item: Item) -> Int? {
  match item {
    :stand(_) => none
    :pipe(size) => known.sizes.get(size)?.price_per_metre?.units
    :fitting(size, kind) => known.sizes.get(size)?.fittings.get(kind)?.price?.units
  }
}

// To the nearest centavo, with a half going up.
spec fn cost(quantity: Int, price: Int) -> Int { (quantity * price + 500) / 1_000 }

// What has to be bought for a remedy.
import ./plumbing { Pipe }
import ./pressure { System }
import ./remedy { Remedy, changed_run }
import ./tables { Tables }
import ./units { Metres, Pesos }

pub type Item = stand(height: Metres) | pipe(size: Text) | fitting(size: Text, kind: Text)

pub type Quantity = Decimal(3)  // metres of pipe, or pieces of anything else

pub data Line { item: Item, quantity: Quantity, cost: Pesos }

pub type Bill { pub readonly lines: List<Line> = [], pub readonly total: Pesos = 0 }
  claim @total == @lines.sum(line => line.cost)

// Returns none if something that's needed has no price.
pub fn for_remedy(system: System, change: Remedy) -> Bill? {
  var bill = Bill {}
  if change.stand is some(stand) { bill.add(:stand(stand.height), 1, stand.price) }
  for at, pipe in system.layout.pipes {
    part = try for_pipe(system.tables, pipe, change.lift(system.tank), change.new_sizes.get(at))
    for line in part.lines { bill.merge(line) }
  }

  bill
}

// A pipe that's replaced is bought whole, with its fittings. One that's kept may need lengthening.
pub fn for_pipe(known: Tables, pipe: Pipe, lift: Metres, new_size: Text?) -> Bill? {
  run = changed_run(pipe, lift, new_size)
  length = if new_size is none { run.length - pipe.run.length } else { run.length }

  var bill = Bill {}
  if length > 0 {
    price = try known.pipe_price(run.size)
    bill.add(:pipe(run.size), Quantity.units(length.units), price)
  }

  if new_size is none { return bill }
  for bend in run.bends {
    price = try (try known.fitting(run.size, bend.kind)).price
    bill.add(:fitting(run.size, bend.kind), Quantity(bend.count), price)
  }

  bill
}

fn Bill.add(edit self, take item: Item, quantity: Quantity, price: Pesos) {
  cost = price.mul(quantity, :half_up) else panic("the limits on a plan keep costs in range")
  @merge(Line { item, quantity, cost })
}

fn Bill.merge(edit self, line: Line) {
  if @lines.find_where(other => other.item == line.item) is some(at) {
    @lines[at].quantity += line.quantity
    @lines[at].cost += line.cost
  } else {
    @lines.push(line)
  }

  @total += line.cost
}

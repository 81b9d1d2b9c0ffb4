// One pipe size's friction table. Whatever is rounded goes toward more friction.
import ./units { Demand, Flow, Gradient, ListedGradient, Metres }

pub data Row { flow: Demand, gradient: ListedGradient }

pub type Curve { pub readonly rows: List<Row> }
  claim every j in 0..@rows.size {
    every i in 0..j {
      @rows[i].flow < @rows[j].flow and @rows[i].gradient <= @rows[j].gradient
    }
  }

fn comes_before(a: Row, b: Row) -> Bool { a.flow < b.flow and a.gradient <= b.gradient }

pub fn Curve.new() -> Curve { Curve { rows: [] } }

// Returns false unless the row has more flow than those before it, and no less friction.
pub fn Curve.push(edit self, row: Row) -> Bool {
  claim result
    == every earlier in old @rows { earlier.flow < row.flow and earlier.gradient <= row.gradient }
  claim @rows == if result { old @rows + [row] } else { old @rows }

  if not @rows.all(earlier => comes_before(earlier, row)) { return false }
  @rows.push(row)
  true
}

// A point on a table's graph, in units of flow and of gradient.
spec data Point { flow: Int, gradient: Int }

// Before its first row, a table starts from no loss at no flow.
spec fn point(rows: [Row], at: Int) -> Point {
  row = rows.get(at) else return Point { flow: 0, gradient: 0 }
  Point { flow: row.flow.units, gradient: row.gradient.units }
}

// The height at `flow` of the straight line through two points, rounded up. It's the average of
// their gradients, with each weighted by how near it is.
spec fn on_line(a: Point, b: Point, flow: Int) -> Int {
  if b.flow <= a.flow { return b.gradient }
  (a.gradient * (b.flow - flow) + b.gradient * (flow - a.flow)).ceil_div(b.flow - a.flow)
}

// The gradient that a table gives for a flow, or none if it doesn't reach that far.
pub spec fn table_reading(rows: [Row], flow: Int) -> Int? {
  at = try rows.find_where(row => row.flow.units >= flow)
  on_line(point(rows, at - 1), point(rows, at), flow)
}

// Returns none past the last row. Between rows it follows a straight line, which errs on the safe
// side, because real friction curves upward.
pub fn Curve.gradient_at(self, flow: Flow) -> Gradient? {
  require flow > 0
  claim (result is none) == (table_reading(@rows, flow.units) is none)
  claim if result is some(gradient) { table_reading(@rows, flow.units) == gradient.units }
  claim (result is none) == every row in @rows { row.flow < flow }
  claim if result is some(gradient) {
    every row in @rows {
      (if row.flow <= flow { row.gradient <= gradient })
        and (if row.flow >= flow { row.gradient >= gradient })
    }
  }

  at = try @rows.find_where(row => row.flow >= flow)
  above = @rows[at]
  if at == 0 { return between(0, above.gradient, flow, above.flow) }
  below = @rows[at - 1]
  between(below.gradient, above.gradient, flow - below.flow, above.flow - below.flow)
}

// Returns the gradient that's `part / whole` of the way from `low` to `high`.
fn between(low: Gradient, high: Gradient, part: Flow, whole: Flow) -> Gradient {
  require low <= high, 0 < part <= whole
  claim low <= result <= high
  claim if part == whole { result == high }
  claim result.units
    == (low.units * (whole - part).units + high.units * part.units).ceil_div(whole.units)

  low + Gradient.units(((high - low).units * part.units).ceil_div(whole.units))
}

pub fn loss_along(length: Metres, gradient: Gradient) -> Metres {
  // The loss is rounded up to a millimetre. A gradient counts millimetres in 100,000 mm.
  claim 0 <= result.units * 100_000 - length.units * gradient.units < 100_000

  Metres.units((length.units * gradient.units).ceil_div(100_000))
}

// More water never means less friction, and a table has no gap below a flow that it reaches.
pub proof fn friction_rises_with_flow(curve: Curve, less: Int, more: Int) {
  require 0 < less <= more
  claim if table_reading(curve.rows, more) is some(high) {
    table_reading(curve.rows, less) is some(low) and 0 <= low <= high
  }

  rows = curve.rows
  if rows.find_where(row => row.flow.units >= less) is some(at) {
    line_rises(point(rows, at - 1), point(rows, at), less, min(more, rows[at].flow.units))
  }

  if rows.find_where(row => row.flow.units >= more) is some(at) {
    line_rises(point(rows, at - 1), point(rows, at), more, more)
  }
}

proof fn line_rises(a: Point, b: Point, less: Int, more: Int) {
  claim if a.flow < less <= more <= b.flow and a.gradient <= b.gradient {
    a.gradient <= on_line(a, b, less) <= on_line(a, b, more) <= b.gradient
  }
}

// One pipe size's friction table. Whatever is rounded goes toward more friction.
import ./units { Demand, Flow, Gradient, ListedGradient, Metres }

pub data Row { flow: Demand, gradient: ListedGradient }

pub type Curve { pub readonly rows: List<Row> }
  claim every j in 0..@rows.size {
    every i in 0..j { comes_before(@rows[i], @rows[j]) }
  }

fn comes_before(a: Row, b: Row) -> Bool { a.flow < b.flow and a.gradient <= b.gradient }

pub fn Curve.new() -> Curve { Curve { rows: [] } }

// Returns false unless the row has more flow than those before it, and no less friction.
pub fn Curve.push(edit self, row: Row) -> Bool {
  if not @rows.all(earlier => comes_before(earlier, row)) { return false }
  @rows.push(row)
  true
}

// Returns none past the last row. Between rows it follows a straight line, which errs on the safe
// side, because real friction curves upward.
pub fn Curve.gradient_at(self, flow: Flow) -> Gradient? {
  require flow > 0
  claim (result is none) == every row in @rows { row.flow < flow }
  claim if result is some(gradient) {
    every row in @rows {
      (if row.flow <= flow { row.gradient <= gradient })
        and (if row.flow >= flow { row.gradient >= gradient })
    }
  }

  at = try @rows.find_where(row => row.flow >= flow)
  above = @rows[at]
  if at == 0 { return between(0, above.gradient, flow, above.flow) }
  below = @rows[at - 1]
  between(below.gradient, above.gradient, flow - below.flow, above.flow - below.flow)
}

// Returns the gradient that's `part / whole` of the way from `low` to `high`.
fn between(low: Gradient, high: Gradient, part: Flow, whole: Flow) -> Gradient {
  require low <= high, 0 < part <= whole
  claim low <= result <= high
  claim if part == whole { result == high }

  low + Gradient.units(((high - low).units * part.units).ceil_div(whole.units))
}

pub fn loss_along(length: Metres, gradient: Gradient) -> Metres {
  // The loss is rounded up to a millimetre. A gradient counts millimetres in 100,000 mm.
  claim 0 <= result.units * 100_000 - length.units * gradient.units < 100_000

  Metres.units((length.units * gradient.units).ceil_div(100_000))
}

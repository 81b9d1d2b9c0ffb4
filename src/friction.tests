fn half_inch() -> Curve {
  Curve { rows: [Row { flow: 4, gradient: 3 }, Row { flow: 7, gradient: 10 }] }
}

expect half_inch().gradient_at(4) == 3
expect half_inch().gradient_at(7) == 10
expect half_inch().gradient_at(2) == 1.5
expect half_inch().gradient_at(5) == 5.334  // 5.333… is rounded up.
expect half_inch().gradient_at(7.01) is none
expect Curve().gradient_at(0.01) is none

expect loss_along(12, 10) == 1.2
expect loss_along(0.001, 0.001) == 0.001
expect loss_along(0, 10) == 0

test "a row that's out of order is refused" {
  var curve = half_inch()
  expect not curve.push(Row { flow: 7, gradient: 11 })
  expect not curve.push(Row { flow: 8, gradient: 9 })
  expect curve == half_inch()
  expect curve.push(Row { flow: 8, gradient: 10 })
}

test "a gradient is on the line between its rows, or the least step above it" (
  low: Row,
  high: Row,
  flow: Demand,
) {
  var curve = Curve()
  if not (curve.push(low) and curve.push(high) and low.flow <= flow <= high.flow) { return }
  gradient = curve.gradient_at(flow) else panic("the table reaches this flow")
  span = (high.flow - low.flow).units
  weighted =
    low.gradient.units * (high.flow - flow).units + high.gradient.units * (flow - low.flow).units
  expect weighted <= gradient.units * span < weighted + span
}

test "below the first row, a gradient is on the line from zero" (first: Row, flow: Demand) {
  var curve = Curve()
  if not (curve.push(first) and flow <= first.flow) { return }
  gradient = curve.gradient_at(flow) else panic("the table reaches this flow")
  exact = first.gradient.units * flow.units
  expect exact <= gradient.units * first.flow.units < exact + first.flow.units
}

const elbow = Fitting { equivalent_length: 0.4, price: 9 }

test "a size that's entered again keeps its fittings" {
  var tables = Tables()
  expect tables.enter(:fitting("cu13", "elbow", elbow)) fails :unknown_size("cu13")
  expect tables.enter(:friction("cu13", Curve())) fails :unknown_size("cu13")
  tables.enter(:size("cu13", 13, 95))
  tables.enter(:fitting("cu13", "elbow", elbow))
  tables.enter(:size("cu13", 14.5, none))

  size = tables.sizes.get("cu13") else panic("it was entered")
  expect size.bore == 14.5 and size.price_per_metre is none and size.fittings.has("elbow")
}

test "stands are kept by height, each at its latest price" {
  var tables = Tables()
  tables.enter(:stand(Stand { height: 2, price: 900 }))
  tables.enter(:stand(Stand { height: 1, price: 500 }))
  tables.enter(:stand(Stand { height: 2, price: 950 }))
  expect tables.stands == [Stand { height: 1, price: 500 }, Stand { height: 2, price: 950 }]
}

test "a full table takes corrections, but nothing new" {
  var tables = Tables()
  for i in 0..16 {
    tables.enter(:size("s{i}", 13, none))
    tables.enter(:stand(Stand { height: Distance(i), price: 1 }))
  }

  for i in 0..32 { tables.enter(:fitting("s0", "f{i}", elbow)) }

  expect tables.enter(:size("s16", 13, none)) fails :too_many("sizes", 16)
  expect tables.enter(:stand(Stand { height: 16, price: 1 })) fails :too_many("stands", 16)
  expect tables.enter(:fitting("s0", "f32", elbow)) fails :too_many(_, 32)
  tables.enter(:size("s15", 19, none))
  tables.enter(:stand(Stand { height: 15, price: 2 }))
  tables.enter(:fitting("s0", "f31", elbow))
}

test "wider goes by bore, and not by name or order" {
  var tables = Tables()
  tables.enter(:size("a", 25, none))
  tables.enter(:size("b", 19, none))
  tables.enter(:size("c", 19, none))
  tables.enter(:size("d", 13, none))
  expect tables.wider_than("b") == ["a"]
}

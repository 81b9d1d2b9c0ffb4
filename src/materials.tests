import ./fixtures { house_system }
import ./tables { Stand }

const stand = Stand { height: 1.5, price: 1500 }

test "a stand comes with the pipe that reaches it" {
  bill = for_remedy(house_system([]), Remedy { stand }) else panic("it's all priced")
  expect bill.lines == [
    Line { item: :stand(1.5), quantity: 1, cost: 1500 },
    Line { item: :pipe("cu13"), quantity: 1.2, cost: 114 },
  ]
  expect bill.total == 1614
}

test "replaced pipes are bought whole, and like items share a line" {
  change = Remedy { stand, new_sizes: Map.of_pairs([(0, "cu19"), (1, "cu19")]) }
  bill = for_remedy(house_system([]), change) else panic("it's all priced")
  expect bill.lines == [
    Line { item: :stand(1.5), quantity: 1, cost: 1500 },
    Line { item: :pipe("cu19"), quantity: 9.5, cost: 1472.5 },
    Line { item: :fitting("cu19", "valve"), quantity: 1, cost: 175 },
    Line { item: :fitting("cu19", "elbow"), quantity: 2, cost: 42 },
    Line { item: :fitting("cu19", "tee"), quantity: 2, cost: 72 },
  ]
}

test "nothing is bought without a price" {
  expect for_remedy(house_system([], "size cu13 14.5"), Remedy { stand }) is none

  unpriced = house_system([], each("size cu19 20.6", "fitting cu19 tee 0.9"))
  expect for_remedy(unpriced, Remedy { new_sizes: Map.of_pairs([(1, "cu19")]) }) is none
  expect for_remedy(unpriced, Remedy { stand }) is not none
}

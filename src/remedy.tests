import ./fixtures { house_system }

const taller = Remedy { stand: Stand { height: 1.5, price: 1500 } }

test "a taller stand adds height, and the friction of the pipe that reaches it" {
  system = taller.applied_to(house_system(["shower"]))
  expect system.tank.stand == 1.5

  // On the old stand, 1.05 m of height lost 0.851 m. The 1.2 m piece loses 6.9% of its length.
  expect system.supply(system.layout.faucets[1]) == :flowing(2.25, 0.933)
}

test "a taller stand's extra drop is the first part of the pipe that leaves the tank" {
  before = house_system(["shower"])
  pipes = taller.applied_to(before).layout.pipes
  expect pipes[0].parts == [:drop(1.2)] + before.layout.pipes[0].parts
  expect pipes[1..] == before.layout.pipes[1..]
}

test "a taller stand lifts the water over a parapet that's no higher than it" {
  (parapet, is_served) = each(("1.35", true), ("1.351", false))
  before = house_system(["hose"], "pipe over cu25\nrise {parapet}\ndrop 9\nfaucet hose 4 1")
  hose = before.layout.faucets[3]
  expect not before.serves(hose)
  expect taller.applied_to(before).serves(hose) == is_served
}

test "a wider pipe has its own size's friction and fittings" {
  system = Remedy { new_sizes: Map.of_pairs([(0, "cu19")]) }.applied_to(house_system(["shower"]))

  // main now counts as 8.65 m at 1.25%, and the other two lose 0.305 m as before.
  expect system.supply(system.layout.faucets[1]) == :flowing(1.05, 0.414)
}

import ./units { Demand }

// Each number picks a pipe's parent from the tank and the pipes before it, or a faucet's pipe.
fn tree_of(parents: [u8], faucets: [(u8, Demand)]) -> Plumbing {
  var layout = Plumbing()
  for at, pick in parents {
    parent = Size.of(Int(pick) % (at + 1) - 1)
    _ = layout.add_pipe(Pipe("p{at}", parent, "any"))
  }

  for at, (pick, demand) in faucets {
    layout.add_faucet(Faucet { name: "f{at}", pipe: Int(pick) % parents.size, demand, min_head: 0 })
  }

  layout
}

test "a pipe carries the open faucets beyond it, and no others" {
  layout = tree_of([0, 1, 2, 1], [(1, 4), (2, 8), (3, 6.5)])
  expect flows(layout, Set.of(["f0", "f1", "f2"])) == [18.5, 12, 8, 6.5]
  expect flows(layout, Set.of(["f0", "f2"])) == [10.5, 4, 0, 6.5]
  expect flows(layout, Set()) == [0, 0, 0, 0]
}

test "no water is lost or made at any joint" (
  parents: List<u8>,
  faucets: List<(u8, Demand, Bool)>,
) {
  layout = tree_of([0] + parents, faucets.map(((pipe, demand, _)) => (pipe, demand)))
  var open = Set<Text>()
  for at, (_, _, is_open) in faucets {
    if is_open { open.add("f{at}") }
  }

  carried = flows(layout, open)
  var leaving = List.filled(carried.size, Flow(0))
  for at, pipe in layout.pipes {
    if pipe.parent is some(parent) { leaving[parent] += carried[at] }
  }

  for faucet in layout.faucets {
    if open.has(faucet.name) { leaving[faucet.pipe] += faucet.demand }
  }

  expect carried == leaving
}

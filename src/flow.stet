// How much water each pipe carries.
import ./plumbing { Faucet, Pipe, Plumbing }
import ./units { Flow }

// Whether water goes through pipe `through` to reach the end of pipe `end`.
pub spec fn feeds(pipes: [Pipe], through: Int, end: Int) -> Bool {
  decreases max(end, 0)
  claim if result { 0 <= through <= end }

  pipe = pipes.get(end) else return false
  through == end or (pipe.parent is some(parent) and parent < end and feeds(pipes, through, parent))
}

pub fn is_on_way(layout: Plumbing, through: Size, end: Size) -> Bool {
  require end < layout.pipes.size
  claim result == feeds(layout.pipes, through, end)

  var next: Size? = end
  while next is some(at) {
    invariant feeds(layout.pipes, through, end)
      == (next is some(rest) and feeds(layout.pipes, through, rest))

    if at == through { return true }
    next = layout.pipes[at].parent
  }

  false
}

pub spec fn demand_beyond(pipes: [Pipe], faucets: [Faucet], open: Set<Text>, pipe: Int) -> Int {
  faucets.sum(faucet => {
    if open.has(faucet.name) and feeds(pipes, pipe, faucet.pipe) { faucet.demand.units } else { 0 }
  })
}

// Returns the flow in each pipe, while the faucets with these names are open.
pub fn flows(layout: Plumbing, open: Set<Text>) -> List<Flow> {
  claim result.size == layout.pipes.size
  claim every pipe in 0..result.size {
    result[pipe].units == demand_beyond(layout.pipes, layout.faucets, open, pipe)
  }

  var carried = List.filled(layout.pipes.size, Flow(0))
  for faucet in layout.faucets {
    if open.has(faucet.name) { draw(layout, faucet, edit carried) }
  }

  carried
}

// Adds the faucet's demand to each pipe between it and the tank.
fn draw(layout: Plumbing, faucet: Faucet, edit carried: List<Flow>) {
  require carried.size == layout.pipes.size, faucet.pipe < layout.pipes.size
  claim carried.size == (old carried).size
  claim every pipe in 0..carried.size {
    carried[pipe].units
      == (old carried)[pipe].units
        + if feeds(layout.pipes, pipe, faucet.pipe) { faucet.demand.units } else { 0 }
  }

  var next: Size? = faucet.pipe
  while next is some(at) {
    invariant every pipe in 0..carried.size {
      carried[pipe].units
          + (if next is some(end) and feeds(layout.pipes, pipe, end) {
            faucet.demand.units
          } else {
            0
          })
        == (old carried)[pipe].units
          + if feeds(layout.pipes, pipe, faucet.pipe) { faucet.demand.units } else { 0 }
    }

    carried[at] += faucet.demand
    next = layout.pipes[at].parent
  }
}

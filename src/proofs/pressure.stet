// Why less water in the pipes, or more in the tank, never lowers the head at any point. That's what
// makes a test the worst case for faucets, for vents and for suction.
part of pressure

proof fn pipe_loses_less(known: Tables, run: Run, less: Int, more: Int) {
  require 0 <= less <= more
  claim if pipe_loss(known, run, more) is some(high) {
    pipe_loss(known, run, less) is some(low) and low <= high
  }

  if known.sizes.get(run.size) is some(size) {
    if more > 0 {
      friction.friction_rises_with_flow(size.friction, max(less, 1), more)
    }
  }
}

proof fn way_loses_less(
  known: Tables,
  pipes: [Pipe],
  less: [Int],
  more: [Int],
  low: Int,
  high: Int,
  end: Int,
) {
  decreases max(end, 0)
  require less.size == pipes.size, more.size == pipes.size, low <= high
  require every pipe in 0..pipes.size {
    if feeds(pipes, pipe, end) { 0 <= less[pipe] <= more[pipe] }
  }

  claim if is_clear(known, pipes, more, low, end) {
    is_clear(known, pipes, less, high, end)
      and lost(known, pipes, less, end) <= lost(known, pipes, more, end)
  }

  if pipes.get(end) is some(pipe) {
    pipe_loses_less(known, pipe.run, less[end], more[end])
    if pipe.parent is some(parent) and parent < end {
      way_loses_less(known, pipes, less, more, low, high, parent)
    }
  }
}

proof fn head_gains_later(tested: System, later: System, faucet: Faucet, end: Int) {
  require is_no_harder(later, tested), tested.layout.faucets.has(faucet)
  claim if head_while(tested, faucet, end) is some(before) {
    head_while(later, faucet, end) is some(after) and before <= after
  }

  pipes = tested.layout.pipes
  less = rates_for(later, faucet)
  more = rates_for(tested, faucet)

  // Shutting faucets adds no flow to any pipe, on this faucet's way or off it.
  prove every pipe in 0..pipes.size { 0 <= less[pipe] <= more[pipe] }
  way_loses_less(tested.tables, pipes, less, more, tested.tank.low.units, later.tank.low.units, end)
}

proof fn pipe_holds_later(tested: System, later: System, faucet: Faucet, at: Int) {
  require is_no_harder(later, tested), tested.layout.faucets.has(faucet)
  claim if holds_while(tested, faucet, at) { holds_while(later, faucet, at) }

  if tested.layout.pipes.get(at) is some(pipe) and feeds(tested.layout.pipes, at, faucet.pipe) {
    if pipe.parent is some(parent) { head_gains_later(tested, later, faucet, parent) }
    less = rate_for(later, faucet, at)
    more = rate_for(tested, faucet, at)
    prove 0 < less <= more
    if tested.tables.sizes.get(pipe.run.size) is some(size) {
      friction.friction_rises_with_flow(size.friction, less, more)
      prove every done in 1..=pipe.parts.size {
        if head_after(tested, faucet, at, done) is some(before) {
          head_after(later, faucet, at, done) is some(after) and before <= after
        }
      } by {
        prove counted_length(size, pipe.parts[..done]) >= 0
      }
    }
  }
}

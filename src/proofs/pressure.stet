// Why less water in the pipes, or more in the tank, never takes a faucet's pressure away.
part of pressure

proof fn pipe_loses_less(known: Tables, run: Run, less: Int, more: Int) {
  require 0 < less <= more
  claim if pipe_loss(known, run, more) is some(high) {
    pipe_loss(known, run, less) is some(low) and low <= high
  }

  if known.sizes.get(run.size) is some(size) {
    friction.friction_rises_with_flow(size.friction, less, more)
  }
}

proof fn way_loses_less(
  known: Tables,
  pipes: [Pipe],
  less: [Int],
  more: [Int],
  low: Int,
  high: Int,
  end: Int,
) {
  decreases max(end, 0)
  require less.size == pipes.size, more.size == pipes.size, low <= high
  require every pipe in 0..pipes.size {
    if feeds(pipes, pipe, end) { 0 < less[pipe] <= more[pipe] }
  }

  claim if is_clear(known, pipes, more, low, end) {
    is_clear(known, pipes, less, high, end)
      and lost(known, pipes, less, end) <= lost(known, pipes, more, end)
  }

  if pipes.get(end) is some(pipe) {
    pipe_loses_less(known, pipe.run, less[end], more[end])
    if pipe.parent is some(parent) and parent < end {
      way_loses_less(known, pipes, less, more, low, high, parent)
    }
  }
}

proof fn pipe_carries_less(tested: System, later: System, faucet: Faucet, pipe: Int) {
  require identical(tested.layout, later.layout), tested.layout.faucets.has(faucet)
  require every name in later.open { tested.open.has(name) }
  claim if feeds(tested.layout.pipes, pipe, faucet.pipe) {
    0 < rate_for(later, faucet, pipe) <= rate_for(tested, faucet, pipe)
  }
}

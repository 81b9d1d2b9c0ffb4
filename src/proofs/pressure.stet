// Why less water in the pipes, or more in the tank, never takes pressure from a faucet or vent.
part of pressure

proof fn pipe_loses_less(known: Tables, run: Run, less: Int, more: Int) {
  require 0 <= less <= more
  claim if pipe_loss(known, run, more) is some(high) {
    pipe_loss(known, run, less) is some(low) and low <= high
  }

  if known.sizes.get(run.size) is some(size) {
    if more > 0 {
      friction.friction_rises_with_flow(size.friction, max(less, 1), more)
    }
  }
}

proof fn way_loses_less(
  known: Tables,
  pipes: [Pipe],
  less: [Int],
  more: [Int],
  low: Int,
  high: Int,
  end: Int,
) {
  decreases max(end, 0)
  require less.size == pipes.size, more.size == pipes.size, low <= high
  require every pipe in 0..pipes.size {
    if feeds(pipes, pipe, end) { 0 <= less[pipe] <= more[pipe] }
  }

  claim if is_clear(known, pipes, more, low, end) {
    is_clear(known, pipes, less, high, end)
      and lost(known, pipes, less, end) <= lost(known, pipes, more, end)
  }

  if pipes.get(end) is some(pipe) {
    pipe_loses_less(known, pipe.run, less[end], more[end])
    if pipe.parent is some(parent) and parent < end {
      way_loses_less(known, pipes, less, more, low, high, parent)
    }
  }
}

proof fn pipe_carries_less(tested: System, later: System, faucet: Faucet, pipe: Int) {
  require identical(tested.layout, later.layout), tested.layout.faucets.has(faucet)
  require every name in later.open { tested.open.has(name) }
  claim 0 <= rate_for(later, faucet, pipe) <= rate_for(tested, faucet, pipe)
}

// Whether judging one faucet takes at least as much water as judging another, wherever their ways
// are the same.
spec fn is_as_hard(system: System, hard: Faucet, easy: Faucet) -> Bool {
  system.open.has(hard.name) == system.open.has(easy.name)
    and (system.open.has(hard.name) or easy.demand <= hard.demand)
}

proof fn way_goes_on(pipes: [Pipe], middle: Int, end: Int) {
  decreases max(end, 0)
  claim every start in 0..pipes.size {
    if feeds(pipes, start, middle) and feeds(pipes, middle, end) { feeds(pipes, start, end) }
  }

  if pipes.get(end) is some(pipe) and pipe.parent is some(parent) and parent < end {
    way_goes_on(pipes, middle, parent)
  }
}

proof fn harder_leaves_less(system: System, vent: Vent) {
  claim every hard in system.layout.faucets {
    every easy in system.layout.faucets { leaves_no_more(system, vent, hard, easy) }
  } by {
    one_leaves_less(system, vent, hard, easy)
  }
}

spec fn leaves_no_more(system: System, vent: Vent, hard: Faucet, easy: Faucet) -> Bool {
  if is_beyond(system, vent, hard)
      and is_beyond(system, vent, easy)
      and is_as_hard(system, hard, easy)
      and foot_head(system, vent, hard) is some(low) {
    foot_head(system, vent, easy) is some(high) and low <= high
  }
}

proof fn one_leaves_less(system: System, vent: Vent, hard: Faucet, easy: Faucet) {
  claim leaves_no_more(system, vent, hard, easy)

  pipes = system.layout.pipes
  level = system.tank.low.units
  if is_beyond(system, vent, hard)
      and is_beyond(system, vent, easy)
      and is_as_hard(system, hard, easy)
      and not system.open.has(hard.name) {
    way_goes_on(pipes, vent.pipe, hard.pipe)
    way_goes_on(pipes, vent.pipe, easy.pipe)
    way_loses_less(
      system.tables,
      pipes,
      rates_for(system, easy),
      rates_for(system, hard),
      level,
      level,
      vent.pipe,
    )
  }
}

proof fn head_gains_later(tested: System, later: System, faucet: Faucet, end: Int) {
  require identical(tested.tables, later.tables), identical(tested.layout, later.layout)
  require tested.layout.faucets.has(faucet), tested.tank.low <= later.tank.low
  require every name in later.open { tested.open.has(name) }
  claim if head_while(tested, faucet, end) is some(before) {
    head_while(later, faucet, end) is some(after) and before <= after
  }

  pipes = tested.layout.pipes
  less = rates_for(later, faucet)
  more = rates_for(tested, faucet)
  prove every pipe in 0..pipes.size { 0 <= less[pipe] <= more[pipe] } by {
    pipe_carries_less(tested, later, faucet, pipe)
  }

  way_loses_less(tested.tables, pipes, less, more, tested.tank.low.units, later.tank.low.units, end)
}

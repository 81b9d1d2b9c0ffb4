// Whether friction takes the head below zero partway to a faucet, where air can then collect.
part of pressure

// Returns the first pipe that relies on suction. The system has to pass, so that every head on the
// way to a faucet is known.
pub fn System.first_suction(self) -> Size? {
  claim is_first_suction(self, result)

  var first: Size? = none
  for faucet in @layout.faucets {
    if @first_suction_for(faucet) is some(pipe) { first = min(pipe, first else pipe) }
  }

  first
}

fn System.first_suction_for(self, faucet: Faucet) -> Size? {
  proved require @layout.faucets.has(faucet)
  claim if result is some(at) { at < @layout.pipes.size and sucks_while(self, faucet, at) }
  claim every at in 0..(result else @layout.pipes.size) { holds_while(self, faucet, at) }

  carried = @flows_for(faucet)
  supplies = @supplies(carried)
  for at, pipe in @layout.pipes {
    if not is_on_way(@layout, at, faucet.pipe) { continue }
    upstream = @supply_before(pipe, parent => supplies[parent])
    :flowing(height, loss) = upstream else panic("water reaches every faucet")
    if dips_below_zero(@tables, pipe, carried[at], height - loss) { return at }
  }

  none
}

// Follows a pipe from the head at its start, and looks at the head after each of its parts.
fn dips_below_zero(known: Tables, pipe: Pipe, carried: Flow, start: Metres) -> Bool {
  claim if result {
    any done in 1..=pipe.parts.size {
      head_along(known, pipe, carried.units, start.units, done) is some(head) and head < 0
    }
  } else {
    every done in 1..=pipe.parts.size {
      head_along(known, pipe, carried.units, start.units, done) is some(head) and head >= 0
    }
  }

  size = known.sizes.get(pipe.run.size) else panic("a pipe's size is in the tables")
  gradient = size.friction.gradient_at(carried) else panic("the tables reach this flow")
  var still_head = start, length = Metres(0)
  for at, part in pipe.parts {
    invariant still_head.units == start.units + descent(pipe.parts[..at])
    invariant length.units == counted_length(size, pipe.parts[..at])
    invariant every done in 1..=at {
      head_along(known, pipe, carried.units, start.units, done) is some(head) and head >= 0
    }

    length += match part {
      :level(straight) | :drop(straight) | :rise(straight) => straight
      :bend(kind, count) => {
        fitting = size.fittings.get(kind) else panic("a pipe's fittings are in the tables")
        fitting.equivalent_length * count
      }
    }

    if part is :drop(down) { still_head += down }
    if part is :rise(up) { still_head -= up }
    head_left = still_head - friction.loss_along(length, gradient)
    prove head_along(known, pipe, carried.units, start.units, at + 1) == head_left.units
    if head_left < 0 { return true }
  }

  false
}

// The harm: a system that got no warning starts to suck air later, when some of the open faucets
// are shut or the tank has filled up.
pub proof fn test_is_worst_case_for_suction(tested: System, later: System) {
  require is_no_harder(later, tested)
  claim if is_first_suction(tested, none) { is_first_suction(later, none) }

  prove every faucet in tested.layout.faucets {
    every at in 0..tested.layout.pipes.size {
      if holds_while(tested, faucet, at) { holds_while(later, faucet, at) }
    }
  } by {
    pipe_holds_later(tested, later, faucet, at)
  }
}

// ## What it is to rely on suction
// These are in millimetres, and call none of the program's code.

// How much straight pipe these parts count as.
spec fn counted_length(size: PipeSize, parts: [Part]) -> Int {
  parts.sum(part => match part {
    :level(length) | :drop(length) | :rise(length) => length.units
    :bend(kind, count) => count * (size.fittings.get(kind)?.equivalent_length.units else 0)
  })
}

// The head after a pipe's first `done` parts, given its flow and the head at its start.
spec fn head_along(known: Tables, pipe: Pipe, rate: Int, start: Int, done: Int) -> Int? {
  if not 0 <= done <= pipe.parts.size { return none }
  size = try known.sizes.get(pipe.run.size)
  gradient = try table_reading(size.friction.rows, rate)
  walked = pipe.parts[..done]
  start + descent(walked) - (counted_length(size, walked) * gradient).ceil_div(100_000)
}

// That head while a faucet is judged, with the tank at its lowest working level.
spec fn head_after(system: System, faucet: Faucet, at: Int, done: Int) -> Int? {
  pipe = try system.layout.pipes.get(at)
  start = if pipe.parent is some(parent) {
    try head_while(system, faucet, parent)
  } else {
    system.tank.low.units
  }

  head_along(system.tables, pipe, rate_for(system, faucet, at), start, done)
}

// Whether a pipe is on the way to a faucet, and has a head below zero after one of its parts.
spec fn sucks_while(system: System, faucet: Faucet, at: Int) -> Bool {
  pipe = system.layout.pipes.get(at) else return false
  feeds(system.layout.pipes, at, faucet.pipe) and any done in 1..=pipe.parts.size {
    head_after(system, faucet, at, done) is some(head) and head < 0
  }
}

// This says more than the opposite, since a head that isn't known doesn't hold.
spec fn holds_while(system: System, faucet: Faucet, at: Int) -> Bool {
  pipe = system.layout.pipes.get(at) else return true
  if feeds(system.layout.pipes, at, faucet.pipe) {
    every done in 1..=pipe.parts.size {
      head_after(system, faucet, at, done) is some(head) and head >= 0
    }
  }
}

// Whether the system relies on suction in this pipe and in no earlier one, or in none at all.
pub spec fn is_first_suction(system: System, first: Size?) -> Bool {
  faucets = system.layout.faucets
  (if first is some(at) {
    any faucet in faucets { sucks_while(system, faucet, at) }
  })
    and every faucet in faucets {
      every at in 0..(first else system.layout.pipes.size) { holds_while(system, faucet, at) }
    }
}

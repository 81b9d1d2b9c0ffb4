// What reaches each point of the plumbing while a faucet is judged. The verdicts on faucets, vents
// and suction all rest on this.
part of pressure

// What reaches the end of a pipe. A failure names the first pipe on the way that causes one.
pub type Supply =
  | flowing(height: Metres, friction: Metres)
  | above_water(pipe: Size)
  | off_table(pipe: Size, flow: Flow)

// An open faucet is judged with the other open ones running, and a closed one by itself.
pub fn System.flows_for(self, faucet: Faucet) -> List<Flow> {
  claim if @layout.faucets.has(faucet) { result.map(rate => rate.units) == rates_for(self, faucet) }

  if @open.has(faucet.name) { flows(@layout, @open) } else { flows(@layout, Set.of([faucet.name])) }
}

// Returns the head that's lost in a pipe and its bends, or none if the tables don't say.
pub fn friction_in(known: Tables, run: Run, carried: Flow) -> Metres? {
  claim (result is none) == (pipe_loss(known, run, carried.units) is none)
  claim if result is some(loss) { pipe_loss(known, run, carried.units) == loss.units }

  if carried == 0 { return 0 }
  size = try known.sizes.get(run.size)
  var length = run.length
  for at, bend in run.bends {
    invariant length.units == run.length.units + bends_length(size, run.bends[..at])

    length += (try size.fittings.get(bend.kind)).equivalent_length * bend.count
  }

  friction.loss_along(length, try size.friction.gradient_at(carried))
}

// Returns how far the end of a pipe is below the tank's outlet.
pub fn System.depth_at(self, end: Size) -> Metres {
  claim result.units == depth(@layout.pipes, end)

  var below = Metres(0), next: Size? = end
  while next is some(at) {
    invariant below.units + depth(@layout.pipes, next else -1) == depth(@layout.pipes, end)

    below += @layout.pipes[at].run.drop
    next = @layout.pipes[at].parent
  }

  below
}

// Returns what reaches a pipe's start, which is the end of its parent or else the tank's outlet.
fn System.supply_before(self, pipe: Pipe, supply_at_end: fn(Size) -> Supply) -> Supply {
  if pipe.parent is some(parent) { supply_at_end(parent) } else { :flowing(@tank.low, 0) }
}

// Follows the water along one pipe, from what reaches its start.
fn System.supply_after(self, upstream: Supply, at: Size, carried: Flow) -> Supply {
  :flowing(height, loss) = upstream else return upstream
  run = @layout.pipes[at].run
  if run.crest > height { return :above_water(at) }
  own = friction_in(@tables, run, carried) else return :off_table(at, carried)
  :flowing(height + run.drop, loss + own)
}

fn System.supply_at(self, carried: [Flow], end: Size) -> Supply {
  decreases end
  claim terminates
  claim is_supply_at(self, carried.map(rate => rate.units), end, result)

  // allow(deep-input): A survey has a limited number of pipes.
  upstream = @supply_before(@layout.pipes[end], parent => @supply_at(carried, parent))
  @supply_after(upstream, end, carried[end])
}

// Returns what reaches the end of every pipe.
fn System.supplies(self, carried: [Flow]) -> List<Supply> {
  spec rates = carried.map(rate => rate.units)
  claim result.size == @layout.pipes.size
  claim every end, supply in result { is_supply_at(self, rates, end, supply) }

  var found = List<Supply>()
  for at, pipe in @layout.pipes {
    upstream = @supply_before(pipe, parent => found[parent])
    found.push(@supply_after(upstream, at, carried[at]))
  }

  found
}

pub fn System.supply(self, faucet: Faucet) -> Supply {
  claim if @layout.faucets.has(faucet) and result is :flowing(height, loss) {
    height.units == @tank.low.units + depth(@layout.pipes, faucet.pipe)
      and loss.units == lost(@tables, @layout.pipes, rates_for(self, faucet), faucet.pipe)
  }

  @supply_at(@flows_for(faucet), faucet.pipe)
}

// Returns what a gauge would find at a faucet, with the water at this level.
pub fn System.supply_with(self, faucet: Faucet, level: Distance) -> Supply {
  spec pipes = @layout.pipes
  spec rates = rates_for(self, faucet)
  claim if @layout.faucets.has(faucet) {
    (result is :flowing(..)) == is_clear(@tables, pipes, rates, level.units, faucet.pipe)
  }

  claim if @layout.faucets.has(faucet) and result is :flowing(height, loss) {
    height.units == level.units + depth(pipes, faucet.pipe)
      and loss.units == lost(@tables, pipes, rates, faucet.pipe)
  }

  @with_water(level).supply(faucet)
}

// This is private, so that no verdict or remedy can count on more water than the lowest level.
fn System.with_water(self, level: Distance) -> System {
  claim result.tank.low == level and identical(result, System { ..self, tank: result.tank })

  System { ..self, tank: Tank { ..@tank, low: level } }
}

// ## What reaches the end of a pipe
// These are in millimetres, and call none of the program's code.

// The flow in a pipe while a faucet is judged. If that's open, all the open ones run. If it's
// closed, it runs and no other does.
pub spec fn rate_for(system: System, faucet: Faucet, pipe: Int) -> Int {
  pipes = system.layout.pipes
  if system.open.has(faucet.name) {
    return demand_beyond(pipes, system.layout.faucets, system.open, pipe)
  }

  if feeds(pipes, pipe, faucet.pipe) { faucet.demand.units } else { 0 }
}

spec fn rates_for(system: System, faucet: Faucet) -> [Int] {
  range_list(0, system.layout.pipes.size).map(pipe => rate_for(system, faucet, pipe))
}

// How many millimetres of straight pipe these bends count as.
spec fn bends_length(size: PipeSize, bends: [Bend]) -> Int {
  bends.sum(bend => bend.count * (size.fittings.get(bend.kind)?.equivalent_length.units else 0))
}

// How many millimetres of head a pipe loses at a flow, or none if the tables lack its size, one of
// its bends or that flow. Still water loses nothing.
spec fn pipe_loss(known: Tables, run: Run, rate: Int) -> Int? {
  if rate == 0 { return 0 }
  size = try known.sizes.get(run.size)
  gradient = try table_reading(size.friction.rows, rate)
  if any bend in run.bends { not size.fittings.has(bend.kind) } { return none }
  ((run.length.units + bends_length(size, run.bends)) * gradient).ceil_div(100_000)
}

// How many millimetres the end of a pipe is below the tank's outlet.
pub spec fn depth(pipes: [Pipe], end: Int) -> Int {
  decreases max(end, 0)

  pipe = pipes.get(end) else return 0
  pipe.run.drop.units
    + if pipe.parent is some(parent) and parent < end { depth(pipes, parent) } else { 0 }
}

// How many millimetres of head are lost between the tank and the end of a pipe.
spec fn lost(known: Tables, pipes: [Pipe], rates: [Int], end: Int) -> Int {
  decreases max(end, 0)

  pipe = pipes.get(end) else return 0
  rate = rates.get(end) else return 0
  own = pipe_loss(known, pipe.run, rate) else return 0
  own
    + if pipe.parent is some(parent) and parent < end {
      lost(known, pipes, rates, parent)
    } else {
      0
    }
}

// Whether the whole way to the end of a pipe stays at or below the water, and within the tables.
spec fn is_clear(known: Tables, pipes: [Pipe], rates: [Int], level: Int, end: Int) -> Bool {
  decreases max(end, 0)

  pipe = pipes.get(end) else return false
  rate = rates.get(end) else return false
  depth_of_crest = depth(pipes, end) - pipe.run.drop.units - pipe.run.crest.units
  level + depth_of_crest >= 0
    and pipe_loss(known, pipe.run, rate) is not none
    and (if pipe.parent is some(parent) and parent < end {
      is_clear(known, pipes, rates, level, parent)
    })
}

// The head at the end of a pipe while a faucet is judged, wherever that faucet is. It's none if the
// way to that pipe is dry or beyond the tables.
spec fn head_while(system: System, faucet: Faucet, end: Int) -> Int? {
  pipes = system.layout.pipes
  rates = rates_for(system, faucet)
  level = system.tank.low.units
  if not is_clear(system.tables, pipes, rates, level, end) { return none }
  level + depth(pipes, end) - lost(system.tables, pipes, rates, end)
}

// Whether this is what reaches the end of a pipe, while each pipe carries these flows.
spec fn is_supply_at(system: System, rates: [Int], end: Int, supply: Supply) -> Bool {
  pipes = system.layout.pipes
  level = system.tank.low.units
  (supply is :flowing(..)) == is_clear(system.tables, pipes, rates, level, end)
    and (if supply is :flowing(height, loss) {
      height.units == level + depth(pipes, end)
        and loss.units == lost(system.tables, pipes, rates, end)
    })
}

spec fn are_supplies(system: System, supplies: [List<Supply>]) -> Bool {
  supplies.size == system.layout.faucets.size and every at, faucet in system.layout.faucets {
    every end, supply in supplies[at] {
      is_supply_at(system, rates_for(system, faucet), end, supply)
    }
  }
}

// Test mode: what head is left at each faucet, and whether that's enough.
import ./flow { feeds, flows }
import ./friction { table_reading }
import ./plumbing { Bend, Faucet, Pipe, Plumbing, Run }
import ./tables { PipeSize, Tables }
import ./tank { Tank }
import ./units { Flow, Metres }

// All that a verdict depends on.
pub data System { tables: Tables, tank: Tank, layout: Plumbing, open: Set<Text> }

// What reaches the end of a pipe. A failure names the first pipe on the way that causes one.
pub type Supply =
  | flowing(height: Metres, friction: Metres)
  | above_water(pipe: Size)
  | off_table(pipe: Size, flow: Flow)

// How many millimetres of straight pipe these bends count as.
spec fn bends_length(size: PipeSize, bends: [Bend]) -> Int {
  bends.sum(bend => bend.count * (size.fittings.get(bend.kind)?.equivalent_length.units else 0))
}

// How many millimetres of head a pipe loses at a flow, or none if the tables lack its size, one of
// its bends or that flow.
spec fn pipe_loss(known: Tables, run: Run, rate: Int) -> Int? {
  size = try known.sizes.get(run.size)
  gradient = try table_reading(size.friction.rows, rate)
  if any bend in run.bends { not size.fittings.has(bend.kind) } { return none }
  ((run.length.units + bends_length(size, run.bends)) * gradient).ceil_div(100_000)
}

// Returns the head that's lost in a pipe and its bends, or none if the tables don't say.
pub fn friction_in(known: Tables, run: Run, carried: Flow) -> Metres? {
  claim (result is none) == (pipe_loss(known, run, carried.units) is none)
  claim if result is some(loss) { pipe_loss(known, run, carried.units) == loss.units }

  size = try known.sizes.get(run.size)
  var length = run.length
  for at, bend in run.bends {
    invariant length.units == run.length.units + bends_length(size, run.bends[..at])
    invariant every earlier in run.bends[..at] { size.fittings.has(earlier.kind) }

    length += (try size.fittings.get(bend.kind)).equivalent_length * bend.count
  }

  friction.loss_along(length, try size.friction.gradient_at(carried))
}

// How many millimetres the end of a pipe is below the tank's outlet.
spec fn depth(pipes: [Pipe], end: Int) -> Int {
  decreases max(end, 0)

  pipe = pipes.get(end) else return 0
  pipe.run.drop.units
    + if pipe.parent is some(parent) and parent < end { depth(pipes, parent) } else { 0 }
}

// How many millimetres of head are lost between the tank and the end of a pipe.
spec fn lost(known: Tables, pipes: [Pipe], carried: [Flow], end: Int) -> Int {
  decreases max(end, 0)

  pipe = pipes.get(end) else return 0
  rate = carried.get(end) else return 0
  own = pipe_loss(known, pipe.run, rate.units) else return 0
  own
    + if pipe.parent is some(parent) and parent < end {
      lost(known, pipes, carried, parent)
    } else {
      0
    }
}

// Whether the whole way to the end of a pipe stays at or below the water, and within the tables.
spec fn is_clear(known: Tables, pipes: [Pipe], carried: [Flow], level: Int, end: Int) -> Bool {
  decreases max(end, 0)

  pipe = pipes.get(end) else return false
  rate = carried.get(end) else return false
  depth_of_crest = depth(pipes, end) - pipe.run.drop.units - pipe.run.crest.units
  level + depth_of_crest >= 0
    and pipe_loss(known, pipe.run, rate.units) is not none
    and (if pipe.parent is some(parent) and parent < end {
      is_clear(known, pipes, carried, level, parent)
    })
}

fn System.supply_at(self, carried: [Flow], end: Size) -> Supply {
  decreases end
  claim terminates
  claim (result is :flowing(..)) == is_clear(@tables, @layout.pipes, carried, @tank.low.units, end)
  claim if result is :flowing(height, loss) {
    height.units == @tank.low.units + depth(@layout.pipes, end)
      and loss.units == lost(@tables, @layout.pipes, carried, end)
  }

  pipe = @layout.pipes[end]
  upstream: Supply = if pipe.parent is some(parent) {
    // allow(deep-input): A survey has a limited number of pipes.
    @supply_at(carried, parent)
  } else {
    :flowing(@tank.low, 0)
  }

  :flowing(height, loss) = upstream else return upstream
  if pipe.run.crest > height { return :above_water(end) }
  own = friction_in(@tables, pipe.run, carried[end]) else return :off_table(end, carried[end])
  :flowing(height + pipe.run.drop, loss + own)
}

// An open faucet is judged with the other open ones running, and a closed one by itself.
pub fn System.flows_for(self, faucet: Faucet) -> List<Flow> {
  if @open.has(faucet.name) { flows(@layout, @open) } else { flows(@layout, Set.of([faucet.name])) }
}

pub fn System.supply(self, faucet: Faucet) -> Supply { @supply_at(@flows_for(faucet), faucet.pipe) }

pub fn System.serves(self, faucet: Faucet) -> Bool {
  spec carried = @flows_for(faucet)
  spec head = @tank.low.units
    + depth(@layout.pipes, faucet.pipe)
    - lost(@tables, @layout.pipes, carried, faucet.pipe)
  claim result
    == (is_clear(@tables, @layout.pipes, carried, @tank.low.units, faucet.pipe)
      and head >= faucet.min_head.units)

  @supply(faucet) is :flowing(height, loss) and height - loss >= faucet.min_head
}

pub fn System.passes(self) -> Bool {
  claim result == every faucet in @layout.faucets { @serves(faucet) }

  @layout.faucets.all(faucet => @serves(faucet))
}

// No faucet passes on the strength of water that may not be there.
pub proof fn full_level_is_ignored(a: System, b: System, faucet: Faucet) {
  require identical(a.tables, b.tables), identical(a.layout, b.layout), identical(a.open, b.open)
  require a.tank.low == b.tank.low, a.layout.faucets.has(faucet)
  claim a.serves(faucet) == b.serves(faucet)
}

// Whether an air vent would draw air when the tank is low, or spill when it's full.
part of pressure

const min_clearance: Metres = 0.2

pub type VentHead =
  | least(Metres)
  | unknown  // The way to the vent is dry, or beyond the tables.
  | idle     // No faucet is at or beyond it.

pub fn VentHead.is_good(self) -> Bool {
  match self {
    :least(head) => head >= 0
    :unknown => false
    :idle => true
  }
}

// Returns the faucets at or beyond a vent that leave it the least head. Two are enough, since the
// open ones all run together, and a closed one that draws less never causes more friction.
pub fn System.hardest_on(self, vent: Vent) -> List<Faucet> {
  claim every faucet in result {
    @layout.faucets.has(faucet) and is_beyond(self, vent, faucet)
  }

  claim every faucet in @layout.faucets {
    if is_beyond(self, vent, faucet) {
      any other in result { is_as_hard(self, other, faucet) }
    }
  }

  beyond = @layout.faucets.filter(faucet => is_on_way(@layout, vent.pipe, faucet.pipe))
  closed = beyond.filter(faucet => not @open.has(faucet.name))

  var hardest = List<Faucet>()
  if beyond.first_where(faucet => @open.has(faucet.name)) is some(open) { hardest.push(open) }
  if closed.max_by(faucet => faucet.demand) is some(greatest) { hardest.push(greatest) }
  hardest
}

// Returns the least head at a vent's foot, while any faucet at or beyond it is judged.
pub fn System.head_at(self, vent: Vent) -> VentHead {
  claim is_head_of(self, vent, result)

  proof harder_leaves_less(self, vent)
  var heads = List<Metres>()
  for faucet in @hardest_on(vent) {
    :flowing(height, loss) = @supply_at(@flows_for(faucet), vent.pipe) else return :unknown
    heads.push(height - loss)
  }

  if heads.min() is some(least) { :least(least) } else { :idle }
}

// Returns how far a vent's top is above the tank's full level.
pub fn System.clearance(self, vent: Vent) -> Metres {
  claim result.units == clearance_of(self, vent)

  var top: Metres = vent.height, next: Size? = vent.pipe
  while next is some(at) {
    invariant top.units - depth(@layout.pipes, next else -1)
      == vent.height.units - depth(@layout.pipes, vent.pipe)

    top -= @layout.pipes[at].run.drop
    next = @layout.pipes[at].parent
  }

  top - @tank.full
}

// Returns how much taller a vent has to be, if the tank goes up by `lift`.
pub fn System.height_lacking(self, vent: Vent, lift: Metres = 0) -> Length {
  claim result.units == lack_of(self, vent, lift.units)

  max(min_clearance + lift - @clearance(vent), 0)
}

pub fn System.is_short(self, vent: Vent) -> Bool { @height_lacking(vent) > 0 }

pub fn System.is_good(self, vent: Vent) -> Bool {
  claim result == (draws_no_air(self, vent) and clearance_of(self, vent) >= 200)

  @head_at(vent).is_good() and not @is_short(vent)
}

// A test is the worst case for a vent too. One that passed it draws no air later, when some of the
// open faucets are shut or the tank has filled up.
pub proof fn test_is_worst_case_for_vent(tested: System, later: System, vent: Vent) {
  require identical(tested.tables, later.tables), identical(tested.layout, later.layout)
  require tested.tank.low <= later.tank.low
  require every name in later.open { tested.open.has(name) }
  claim if draws_no_air(tested, vent) { draws_no_air(later, vent) }

  if tee_of(tested.layout, vent.pipe) is some(tee) {
    prove every faucet in tested.layout.faucets {
      if head_while(tested, faucet, tee) is some(before) {
        head_while(later, faucet, tee) is some(after) and before <= after
      }
    } by {
      head_gains_later(tested, later, faucet, tee)
    }
  }
}

// The harm, stated without a tee. If any faucet at all moves water in a pipe on the way to a vent
// that passed, then the moving water still has a head of zero or more at some point on that way,
// and there's only still water between there and the vent.
pub proof fn no_faucet_pulls_air(system: System, vent: Vent, faucet: Faucet, moving: Int) {
  require system.layout.faucets.has(faucet), draws_no_air(system, vent)
  require feeds(system.layout.pipes, moving, vent.pipe), rate_for(system, faucet, moving) > 0
  claim any point in moving..=vent.pipe {
    feeds(system.layout.pipes, point, vent.pipe)
      and (head_while(system, faucet, point) is some(head) and head >= 0)
      and every later in point + 1..=vent.pipe {
        if feeds(system.layout.pipes, later, vent.pipe) { rate_for(system, faucet, later) == 0 }
      }
  }
}

// ## What makes a vent good
// These are in millimetres, and call none of the program's code.

spec fn is_beyond(system: System, vent: Vent, faucet: Faucet) -> Bool {
  feeds(system.layout.pipes, vent.pipe, faucet.pipe)
}

spec fn foot_head(system: System, vent: Vent, faucet: Faucet) -> Int? {
  head_while(system, faucet, vent.pipe)
}

spec fn feeds_a_faucet(layout: Plumbing, pipe: Int) -> Bool {
  any faucet in layout.faucets { feeds(layout.pipes, pipe, faucet.pipe) }
}

// The last pipe on the way to `end` that has a faucet at or beyond it.
spec fn tee_of(layout: Plumbing, end: Int) -> Int? {
  decreases max(end, 0)
  claim if result is some(tee) {
    feeds(layout.pipes, tee, end) and feeds_a_faucet(layout, tee)
  }

  claim every pipe in 0..layout.pipes.size {
    if feeds(layout.pipes, pipe, end) and feeds_a_faucet(layout, pipe) {
      result is some(tee) and pipe <= tee
    }
  }

  pipe = try layout.pipes.get(end)
  if feeds_a_faucet(layout, end) { return end }
  if pipe.parent is some(parent) and parent < end { tee_of(layout, parent) } else { none }
}

// The head at the end of a pipe while a faucet is judged, wherever that faucet is. It's none if the
// way to that pipe is dry or beyond the tables.
spec fn head_while(system: System, faucet: Faucet, end: Int) -> Int? {
  pipes = system.layout.pipes
  rates = rates_for(system, faucet)
  level = system.tank.low.units
  if not is_clear(system.tables, pipes, rates, level, end) { return none }
  level + depth(pipes, end) - lost(system.tables, pipes, rates, end)
}

spec fn is_head_of(system: System, vent: Vent, head: VentHead) -> Bool {
  faucets = system.layout.faucets
  tee = tee_of(system.layout, vent.pipe) else return head is :idle
  match head {
    // No faucet leaves it less than this, and one leaves it just this.
    :least(least) => (every faucet in faucets {
      head_while(system, faucet, tee) is some(left) and least.units <= left
    }) and any faucet in faucets { head_while(system, faucet, tee) == least.units }
    :unknown => any faucet in faucets { head_while(system, faucet, tee) is none }
    :idle => false
  }
}

spec fn draws_no_air(system: System, vent: Vent) -> Bool {
  tee = tee_of(system.layout, vent.pipe) else return true
  every faucet in system.layout.faucets {
    head_while(system, faucet, tee) is some(head) and head >= 0
  }
}

pub spec fn clearance_of(system: System, vent: Vent) -> Int {
  vent.height.units - depth(system.layout.pipes, vent.pipe) - system.tank.full.units
}

// How far a vent would be from clearing the full level by 0.2 m, if the tank went up by `lift`.
pub spec fn lack_of(system: System, vent: Vent, lift: Int) -> Int {
  max(200 - (clearance_of(system, vent) - lift), 0)
}

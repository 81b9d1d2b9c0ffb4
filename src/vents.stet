// Whether an air vent would draw air when the tank is low, or spill when it's full.
part of pressure

const min_clearance: Metres = 0.2

pub type VentHead =
  | least(Metres)
  | unknown  // The way to its tee is dry, or beyond the tables.
  | idle     // It has no tee, since no pipe on the way to it feeds a faucet.

pub fn VentHead.is_good(self) -> Bool {
  match self {
    :least(head) => head >= 0
    :unknown => false
    :idle => true
  }
}

// Returns the pipe whose end is a vent's tee, which is the last on the way to it that has a faucet
// at or beyond it.
pub fn System.tee(self, vent: Vent) -> Size? {
  claim result == tee_of(@layout, vent.pipe)

  carried = flows(@layout, Set.of(@layout.faucets.map(faucet => faucet.name)))
  var next: Size? = vent.pipe
  while next is some(at) and carried[at] == 0 {
    invariant tee_of(@layout, next else -1) == tee_of(@layout, vent.pipe)

    next = @layout.pipes[at].parent
  }

  next
}

// Returns the least head at each vent's tee, while any faucet is judged. The vents are done
// together so that each faucet's friction is only worked out once.
pub fn System.vent_heads(self) -> List<VentHead> {
  claim result.size == @layout.vents.size
  claim every at, vent in @layout.vents { is_head_of(self, vent, result[at]) }

  if @layout.vents.is_empty() { return [] }
  supplies = @layout.faucets.map(faucet => @supplies(@flows_for(faucet)))
  @layout.vents.map(vent => @head_at(vent, supplies))
}

// Returns those heads with the water at this level.
pub fn System.vent_heads_with(self, level: Distance) -> List<VentHead> {
  claim result.size == @layout.vents.size
  claim every at, vent in @layout.vents { is_head_of(@with_water(level), vent, result[at]) }

  @with_water(level).vent_heads()
}

// `supplies` has what reaches the end of every pipe, for each faucet in turn.
fn System.head_at(self, vent: Vent, supplies: [List<Supply>]) -> VentHead {
  proved require are_supplies(self, supplies)
  claim is_head_of(self, vent, result)

  tee = @tee(vent) else return :idle
  var heads = List<Metres>()
  for at, supply in supplies {
    invariant heads.size == at
    invariant every done, head in heads {
      head_while(self, @layout.faucets[done], tee) == head.units
    }

    :flowing(height, loss) = supply[tee] else return :unknown
    heads.push(height - loss)
  }

  :least(heads.min() else panic("a tee feeds a faucet"))
}

// Returns how far a vent's top is above the tank's full level.
pub fn System.clearance(self, vent: Vent) -> Metres {
  claim result.units == clearance_of(self, vent)

  vent.height - @depth_at(vent.pipe) - @tank.full
}

// Returns how much taller a vent has to be, if the tank goes up by `lift`.
pub fn System.height_lacking(self, vent: Vent, lift: Metres = 0) -> Length {
  claim result.units == lack_of(self, vent, lift.units)

  max(min_clearance + lift - @clearance(vent), 0)
}

pub fn System.is_short(self, vent: Vent) -> Bool { @height_lacking(vent) > 0 }

pub fn System.failing_vents(self) -> List<Vent> {
  claim every vent in result { @layout.vents.has(vent) and not is_good(self, vent) }
  claim every vent in @layout.vents { is_good(self, vent) or result.has(vent) }

  heads = @vent_heads()
  var failing = List<Vent>()
  for at, vent in @layout.vents {
    if not heads[at].is_good() or @is_short(vent) { failing.push(vent) }
  }

  failing
}

// A test is the worst case for a vent too. One that passed it draws no air later, when some of the
// open faucets are shut or the tank has filled up.
pub proof fn test_is_worst_case_for_vent(tested: System, later: System, vent: Vent) {
  require is_no_harder(later, tested)
  claim if draws_no_air(tested, vent) { draws_no_air(later, vent) }

  if tee_of(tested.layout, vent.pipe) is some(tee) {
    prove every faucet in tested.layout.faucets {
      if head_while(tested, faucet, tee) is some(before) {
        head_while(later, faucet, tee) is some(after) and before <= after
      }
    } by {
      head_gains_later(tested, later, faucet, tee)
    }
  }
}

// The harm, stated without a tee. If any faucet at all moves water in a pipe on the way to a vent
// that passed, then the moving water still has a head of zero or more at some point on that way,
// and there's only still water between there and the vent.
pub proof fn no_faucet_pulls_air(system: System, vent: Vent, faucet: Faucet, moving: Int) {
  require system.layout.faucets.has(faucet), draws_no_air(system, vent)
  require feeds(system.layout.pipes, moving, vent.pipe), rate_for(system, faucet, moving) > 0
  claim any point in moving..=vent.pipe {
    feeds(system.layout.pipes, point, vent.pipe)
      and (head_while(system, faucet, point) is some(head) and head >= 0)
      and every later in point + 1..=vent.pipe {
        if feeds(system.layout.pipes, later, vent.pipe) { rate_for(system, faucet, later) == 0 }
      }
  }
}

// ## What makes a vent good
// These are in millimetres, and call none of the program's code.

spec fn feeds_a_faucet(layout: Plumbing, pipe: Int) -> Bool {
  any faucet in layout.faucets { feeds(layout.pipes, pipe, faucet.pipe) }
}

// The last pipe on the way to `end` that has a faucet at or beyond it.
spec fn tee_of(layout: Plumbing, end: Int) -> Int? {
  decreases max(end, 0)
  claim if result is some(tee) {
    feeds(layout.pipes, tee, end) and feeds_a_faucet(layout, tee)
  }

  claim every pipe in 0..layout.pipes.size {
    if feeds(layout.pipes, pipe, end) and feeds_a_faucet(layout, pipe) {
      result is some(tee) and pipe <= tee
    }
  }

  pipe = try layout.pipes.get(end)
  if feeds_a_faucet(layout, end) { return end }
  if pipe.parent is some(parent) and parent < end { tee_of(layout, parent) } else { none }
}

spec fn is_head_of(system: System, vent: Vent, head: VentHead) -> Bool {
  faucets = system.layout.faucets
  tee = tee_of(system.layout, vent.pipe) else return head is :idle
  match head {
    // No faucet leaves it less than this, and one leaves it just this.
    :least(least) => (every faucet in faucets {
      head_while(system, faucet, tee) is some(left) and least.units <= left
    }) and any faucet in faucets { head_while(system, faucet, tee) == least.units }
    :unknown => any faucet in faucets { head_while(system, faucet, tee) is none }
    :idle => false
  }
}

spec fn draws_no_air(system: System, vent: Vent) -> Bool {
  tee = tee_of(system.layout, vent.pipe) else return true
  every faucet in system.layout.faucets {
    head_while(system, faucet, tee) is some(head) and head >= 0
  }
}

spec fn is_good(system: System, vent: Vent) -> Bool {
  draws_no_air(system, vent) and clearance_of(system, vent) >= 200
}

pub spec fn clearance_of(system: System, vent: Vent) -> Int {
  vent.height.units - depth(system.layout.pipes, vent.pipe) - system.tank.full.units
}

// How far a vent would be from clearing the full level by 0.2 m, if the tank went up by `lift`.
pub spec fn lack_of(system: System, vent: Vent, lift: Int) -> Int {
  max(200 - (clearance_of(system, vent) - lift), 0)
}

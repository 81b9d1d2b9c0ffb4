// A change that might cure a system, and what the system is like once it's made.
import ./plumbing { Pipe, Run, Vent }
import ./pressure { System, clearance_of, depth, lack_of }
import ./tables { Stand }
import ./tank { Tank }
import ./units { Distance, Length, Metres }

pub data Remedy {
  stand: Stand? = none,
  new_sizes: Map<Size, Text> = Map(),  // for each pipe that's replaced
}

// Returns how far the tank goes up.
pub fn Remedy.lift(self, present: Tank) -> Metres {
  claim present.stand + result == (@stand?.height else present.stand)

  if @stand is some(stand) { stand.height - present.stand } else { 0 }
}

// Returns how much a vent is raised, which is just what it would lack on this remedy's stand.
pub fn Remedy.raise(self, system: System, vent: Vent) -> Length {
  system.height_lacking(vent, @lift(system.tank))
}

// Returns the totals that a pipe would have, so that the search can try a size without copying its
// parts. A pipe that leaves a lifted tank gains a vertical piece at its start, with its friction.
pub fn changed_run(pipe: Pipe, lift: Metres, new_size: Text?) -> Run {
  claim result.size == (new_size else pipe.run.size) and result.bends == pipe.run.bends
  claim result.drop - pipe.run.drop == if pipe.parent is none { lift } else { 0 }
  claim result.length - pipe.run.length == result.drop - pipe.run.drop

  // The old highest point stays where it was, and the new piece is no higher than its start.
  claim result.crest
    == if pipe.parent is none { max(pipe.run.crest - lift, 0) } else { pipe.run.crest }

  var run = pipe.run
  if new_size is some(size) { run.size = size }
  if pipe.parent is none { run.prepend_drop(lift) }
  run
}

pub fn Remedy.applied_to(self, system: System) -> System {
  // A remedy can't pass by closing a faucet, asking less of one, or counting on more water.
  claim result.layout.faucets == system.layout.faucets and identical(result.open, system.open)
  claim result.tank.low == system.tank.low and identical(result.tables, system.tables)

  // The pipes join up as before, and each has just its part of the change.
  claim result.layout.pipes.size == system.layout.pipes.size
  claim every at, pipe in system.layout.pipes {
    result.layout.pipes[at].parent == pipe.parent
      and result.layout.pipes[at].run == changed_run(pipe, @lift(system.tank), @new_sizes.get(at))
  }

  // A taller stand's extra drop comes before all that was walked.
  claim every at, pipe in system.layout.pipes {
    parts = result.layout.pipes[at].parts
    if pipe.parent is none and @lift(system.tank) > 0 {
      parts.first() is some(:drop(extra))
        and extra == @lift(system.tank)
        and parts[1..] == pipe.parts
    } else {
      parts == pipe.parts
    }
  }

  // Each vent gains just what it would lack, and the tank holds as much as before.
  claim result.layout.vents.size == system.layout.vents.size
    and result.tank.full == system.tank.full
  claim every at, vent in system.layout.vents {
    raised = result.layout.vents[at]
    raised == Vent { ..vent, height: raised.height }
      and raised.height.units == vent.height.units + lack_of(system, vent, @lift(system.tank).units)
  }

  // No remedy pours the tank out through a vent, or sells pipe that a vent doesn't need.
  claim every at, vent in result.layout.vents {
    clearance = clearance_of(result, vent)
    clearance == 200 or (clearance > 200 and vent == system.layout.vents[at])
  } by {
    lift_deepens(system.layout.pipes, result.layout.pipes, @lift(system.tank).units, vent.pipe)
  }

  var changed = system
  if @stand is some(stand) { changed.tank.stand = stand.height }
  lift = Distance(@lift(system.tank))  // No remedy lowers the tank.
  for at, pipe in system.layout.pipes {
    invariant changed.layout.pipes[at..] == system.layout.pipes[at..]
    invariant every done, before in system.layout.pipes[..at] {
      changed.layout.pipes[done].run == changed_run(before, lift, @new_sizes.get(done))
    }

    if @new_sizes.get(at) is some(size) { changed.layout.set_size(at, size) }
    if pipe.parent is none and lift > 0 { changed.layout.prepend_drop(at, lift) }
  }

  for at, vent in system.layout.vents { changed.layout.raise_vent(at, @raise(system, vent)) }

  changed
}

// Lifting the tank puts the end of every pipe that much further below it.
proof fn lift_deepens(before: [Pipe], after: [Pipe], lift: Int, end: Int) {
  decreases max(end, 0)
  require after.size == before.size, 0 <= end < before.size
  require every at, pipe in before {
    after[at].parent == pipe.parent
      and (if pipe.parent is some(parent) { parent < at })
      and after[at].run.drop.units
        == pipe.run.drop.units + if pipe.parent is none { lift } else { 0 }
  }

  claim depth(after, end) == depth(before, end) + lift

  if before[end].parent is some(parent) { lift_deepens(before, after, lift, parent) }
}

// A change that might cure a system, and what the system is like once it's made.
import ./plumbing { Pipe, Run, Vent }
import ./pressure { System }
import ./tables { Stand }
import ./tank { Tank }
import ./units { Length, Metres }

pub data Remedy {
  stand: Stand? = none,
  new_sizes: Map<Size, Text> = Map(),  // for each pipe that's replaced
}

// Returns how far the tank goes up.
pub fn Remedy.lift(self, present: Tank) -> Metres {
  claim present.stand + result == (@stand?.height else present.stand)

  if @stand is some(stand) { stand.height - present.stand } else { 0 }
}

// Returns how much a vent is raised, which is just what it would lack on this remedy's stand.
pub fn Remedy.raise(self, system: System, vent: Vent) -> Length {
  system.height_lacking(vent, @lift(system.tank))
}

// A pipe that leaves a lifted tank gains a vertical piece at its start, which has friction too.
pub fn changed_run(pipe: Pipe, lift: Metres, new_size: Text?) -> Run {
  claim result.size == (new_size else pipe.run.size) and result.bends == pipe.run.bends
  claim result.drop - pipe.run.drop == if pipe.parent is none { lift } else { 0 }
  claim result.length - pipe.run.length == result.drop - pipe.run.drop

  // The old highest point stays where it was, and the new piece is no higher than its start.
  claim result.crest
    == if pipe.parent is none { max(pipe.run.crest - lift, 0) } else { pipe.run.crest }

  var run = pipe.run
  if new_size is some(size) { run.size = size }
  if pipe.parent is none {
    run.length += lift
    run.drop += lift
    run.crest = max(run.crest - lift, 0)
  }

  run
}

pub fn Remedy.applied_to(self, system: System) -> System {
  // A remedy can't pass by closing a faucet, asking less of one, or counting on more water.
  claim result.layout.faucets == system.layout.faucets and identical(result.open, system.open)
  claim result.tank.low == system.tank.low and identical(result.tables, system.tables)

  // The pipes join up as before, and each has just its part of the change.
  claim result.layout.pipes.size == system.layout.pipes.size
  claim every at, pipe in system.layout.pipes {
    result.layout.pipes[at].parent == pipe.parent
      and result.layout.pipes[at].run == changed_run(pipe, @lift(system.tank), @new_sizes.get(at))
  }

  var changed = system
  if @stand is some(stand) { changed.tank.stand = stand.height }
  for at, pipe in system.layout.pipes {
    changed.layout.set_run(at, changed_run(pipe, @lift(system.tank), @new_sizes.get(at)))
  }

  for at, vent in system.layout.vents { changed.layout.raise_vent(at, @raise(system, vent)) }

  changed
}

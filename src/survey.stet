// The installer's walk down the plumbing, which builds it up a step at a time.
import ./plumbing { Faucet, Part, Pipe, Plumbing, Vent }
import ./refusal { Refusal }
import ./tables { Tables }
import ./units { Demand, Distance }

const max_pipes = 250
const max_faucets = 120
const max_vents = 40
const max_steps = 4_000

pub type Step =
  | pipe(name: Text, size: Text)
  | part(Part)
  | faucet(name: Text, demand: Demand, min_head: Distance)
  | vent(name: Text, size: Text, height: Distance)
  | back
  | go_to(pipe: Text)

pub type Survey {
  pub readonly plumbing: Plumbing = Plumbing(),
  pub readonly position: Size? = none,  // the pipe at whose end he stands, or none at the tank
  pub readonly steps: List<Step> = [],
}
  // The plumbing is what the steps describe, and he stands where they lead.
  claim is_built_from(@plumbing, retrace(@steps))
  claim @position == retrace(@steps).position
  claim if @position is some(at) { at < @plumbing.pipes.size }

pub fn Survey.new() -> Survey { Survey {} }

pub fn Survey.walk(edit self, tables: Tables, step: Step) {
  claim succeeds == is_allowed(old self, tables, step)
  claim if succeeds { @steps == old @steps + [step] } else { identical(self, old self) }

  // No step moves a faucet, a vent or a branch that's already there.
  claim (old @plumbing.faucets).is_prefix_of(@plumbing.faucets)
  claim (old @plumbing.vents).is_prefix_of(@plumbing.vents)
  claim every at, pipe in old @plumbing.pipes {
    if not is_bare(old @plumbing, at) { @plumbing.pipes.get(at) == pipe }
  }

  if @steps.size >= max_steps { fail Refusal.too_many("steps", max_steps) }
  match step {
    :pipe(name, size) => @position = start_pipe(edit @plumbing, tables, Pipe(name, @position, size))
    :part(part) => {
      at = @current_pipe()
      add_part(edit @plumbing, tables, at, part)
    }
    :faucet(name, demand, min_head) => {
      pipe = @current_pipe()
      add_faucet(edit @plumbing, Faucet { name, pipe, demand, min_head })
    }
    :vent(name, size, height) => {
      pipe = @current_pipe()
      add_vent(edit @plumbing, tables, Vent { name, pipe, size, height })
    }
    :back => @position = @plumbing.pipes[@current_pipe()].parent
    :go_to(name) => {
      pipe = @plumbing.find_pipe(name) else fail Refusal.unknown_pipe(name)
      @position = pipe
    }
  }

  @steps.push(step)
}

pub fn Survey.undo(edit self, tables: Tables) {
  claim fails == (old @steps).is_empty()
  claim if succeeds {
    @steps == (old @steps)[..(old @steps).size - 1]
  } else {
    identical(self, old self)
  }

  if @steps.is_empty() { fail Refusal.nothing_to_undo }
  var earlier = Survey()
  for step in @steps[..@steps.size - 1] {
    earlier.walk(tables, step) catch _ { panic("tables only grow, so a step stays valid") }
  }

  self = earlier
}

fn Survey.current_pipe(self) -> Size { @position else fail Refusal.at_tank }

fn start_pipe(edit layout: Plumbing, tables: Tables, take pipe: Pipe) -> Size {
  if not tables.sizes.has(pipe.run.size) { fail Refusal.unknown_size(pipe.run.size) }
  if layout.find_pipe(pipe.name) is not none { fail Refusal.name_taken("pipe", pipe.name) }
  if layout.pipes.size >= max_pipes { fail Refusal.too_many("pipes", max_pipes) }
  layout.add_pipe(pipe)
}

fn add_part(edit layout: Plumbing, tables: Tables, at: Size, part: Part) {
  // Going on with the same pipe would move whatever is already at its end.
  if layout.ending(at) is some(ending) {
    fail Refusal.pipe_has_ended(layout.pipes[at].name, ending)
  }

  size = layout.pipes[at].run.size
  if part is :bend(kind, _) and tables.fitting(size, kind) is none {
    fail Refusal.unknown_fitting(size, kind)
  }

  layout.append_part(at, part)
}

fn add_faucet(edit layout: Plumbing, take faucet: Faucet) {
  if layout.has_faucet(faucet.name) { fail Refusal.name_taken("faucet", faucet.name) }
  if layout.faucets.size >= max_faucets { fail Refusal.too_many("faucets", max_faucets) }
  layout.add_faucet(faucet)
}

fn add_vent(edit layout: Plumbing, tables: Tables, take vent: Vent) {
  if not tables.sizes.has(vent.size) { fail Refusal.unknown_size(vent.size) }
  if layout.has_vent(vent.name) { fail Refusal.name_taken("vent", vent.name) }
  if layout.vents.size >= max_vents { fail Refusal.too_many("vents", max_vents) }
  layout.add_vent(vent)
}

// ## What a walk means

// A pipe as it was walked, with each of its parts in order.
spec data Leg { name: Text, size: Text, parent: Int?, parts: List<Part> }
spec data Tap { name: Text, leg: Int, demand: Demand, min_head: Distance }
spec data Stack { name: Text, leg: Int, size: Text, height: Int }  // a vent
spec data Route { legs: List<Leg>, taps: List<Tap>, stacks: List<Stack>, position: Int? }

spec fn retrace(steps: [Step]) -> Route {
  last = steps.last() else return Route { legs: [], taps: [], stacks: [], position: none }
  after_step(retrace(steps[..steps.size - 1]), last)
}

spec fn after_step(route: Route, step: Step) -> Route {
  here = route.position else -1
  match step {
    :pipe(name, size) => Route {
      ..route,
      legs: route.legs + [Leg { name, size, parent: route.position, parts: [] }],
      position: route.legs.size,
    }
    :part(part) => {
      leg = route.legs.get(here) else return route
      Route {
        ..route,
        legs: route.legs.with_item_at(here, Leg { ..leg, parts: leg.parts + [part] }),
      }
    }
    :faucet(name, demand, min_head) => Route {
      ..route,
      taps: route.taps + [Tap { name, leg: here, demand, min_head }],
    }
    :vent(name, size, height) => Route {
      ..route,
      stacks: route.stacks + [Stack { name, leg: here, size, height: height.units }],
    }
    :back => Route { ..route, position: route.legs.get(here)?.parent }
    :go_to(name) => Route { ..route, position: route.legs.find_where(leg => leg.name == name) }
  }
}

spec fn is_built_from(layout: Plumbing, route: Route) -> Bool {
  layout.pipes.size == route.legs.size
    and layout.faucets.size == route.taps.size
    and layout.vents.size == route.stacks.size
    and (every at, pipe in layout.pipes {
      pipe.name == route.legs[at].name
        and pipe.parent == route.legs[at].parent
        and pipe.run.size == route.legs[at].size
        and pipe.parts == route.legs[at].parts
    })
    and (every at, faucet in layout.faucets {
      route.taps[at] == Tap {
        name: faucet.name,
        leg: faucet.pipe,
        demand: faucet.demand,
        min_head: faucet.min_head,
      }
    })
    and (every at, vent in layout.vents {
      route.stacks[at]
        == Stack { name: vent.name, leg: vent.pipe, size: vent.size, height: vent.height.units }
    })
}

// Whether a pipe has no branch, faucet or vent at its end.
spec fn is_bare(layout: Plumbing, at: Int) -> Bool {
  (every pipe in layout.pipes { pipe.parent != at })
    and (every faucet in layout.faucets { faucet.pipe != at })
    and every vent in layout.vents { vent.pipe != at }
}

// The limits are written out, so that a slip in a constant can't change them.
spec fn is_allowed(survey: Survey, tables: Tables, step: Step) -> Bool {
  pipes = survey.plumbing.pipes
  faucets = survey.plumbing.faucets
  vents = survey.plumbing.vents
  if survey.steps.size >= 4_000 { return false }
  match step {
    :pipe(name, size) => tables.sizes.has(size)
      and pipes.size < 250
      and every pipe in pipes { pipe.name != name }
    :part(part) => survey.position is some(at)
      and is_bare(survey.plumbing, at)
      and (if part is :bend(kind, _) {
        tables.sizes.get(pipes[at].run.size) is some(size) and size.fittings.has(kind)
      })
    :faucet(name, ..) => survey.position is not none
      and faucets.size < 120
      and every faucet in faucets { faucet.name != name }
    :vent(name, size, _) => survey.position is not none
      and tables.sizes.has(size)
      and vents.size < 40
      and every vent in vents { vent.name != name }
    :back => survey.position is not none
    :go_to(name) => any pipe in pipes { pipe.name == name }
  }
}

// The installer's walk down the plumbing, which builds it up a step at a time.
import ./plumbing { Faucet, Pipe, Plumbing, Run }
import ./refusal { Refusal }
import ./tables { Tables }
import ./units { BendCount, Demand, Distance }

const max_pipes = 250
const max_faucets = 120
const max_steps = 4_000

pub type Part =
  | level(Distance)
  | drop(Distance)
  | rise(Distance)
  | bend(kind: Text, count: BendCount)

pub type Step =
  | pipe(name: Text, size: Text)
  | part(Part)
  | faucet(name: Text, demand: Demand, min_head: Distance)
  | back
  | go_to(pipe: Text)

pub type Survey {
  pub readonly plumbing: Plumbing = Plumbing(),
  pub readonly position: Size? = none,  // the pipe at whose end he stands, or none at the tank
  pub readonly steps: List<Step> = [],
}

pub fn Survey.new() -> Survey { Survey {} }

pub fn Survey.walk(edit self, tables: Tables, step: Step) {
  if @steps.size >= max_steps { fail Refusal.too_many("steps", max_steps) }
  match step {
    :pipe(name, size) => @start_pipe(tables, name, size)
    :part(part) => @add_part(tables, part)
    :faucet(name, demand, min_head) =>
      @add_faucet(Faucet { name, pipe: @current_pipe(), demand, min_head })
    :back => @position = @plumbing.pipes[@current_pipe()].parent
    :go_to(name) => {
      pipe = @plumbing.find_pipe(name) else fail Refusal.unknown_pipe(name)
      @position = pipe
    }
  }

  @steps.push(step)
}

pub fn Survey.undo(edit self, tables: Tables) {
  if @steps.is_empty() { fail Refusal.nothing_to_undo }
  var earlier = Survey()
  for step in @steps[..@steps.size - 1] {
    earlier.walk(tables, step) catch _ { panic("tables only grow, so a step stays valid") }
  }

  self = earlier
}

fn Survey.current_pipe(self) -> Size { @position else fail Refusal.at_tank }

fn Survey.start_pipe(edit self, tables: Tables, name: Str, size: Str) {
  if not tables.sizes.has(size) { fail Refusal.unknown_size(size) }
  if @plumbing.find_pipe(name) is not none { fail Refusal.name_taken("pipe", name) }
  if @plumbing.pipes.size >= max_pipes { fail Refusal.too_many("pipes", max_pipes) }
  @position = @plumbing.add_pipe(Pipe { name, parent: @position, run: Run { size } })
}

fn Survey.add_part(edit self, tables: Tables, part: Part) {
  at = @current_pipe()

  // Going on with the same pipe would move the branches and faucets that are already at its end.
  if @plumbing.has_outlets(at) { fail Refusal.pipe_has_ended(@plumbing.pipes[at].name) }

  var run = @plumbing.pipes[at].run
  match part {
    :level(length) => run.extend(length, 0)
    :drop(length) => run.extend(length, length)
    :rise(length) => run.extend(length, -length)
    :bend(kind, count) => {
      if tables.fitting(run.size, kind) is none { fail Refusal.unknown_fitting(run.size, kind) }
      run.add_bends(kind, count)
    }
  }

  @plumbing.set_run(at, run)
}

fn Survey.add_faucet(edit self, take faucet: Faucet) {
  if @plumbing.has_faucet(faucet.name) { fail Refusal.name_taken("faucet", faucet.name) }
  if @plumbing.faucets.size >= max_faucets { fail Refusal.too_many("faucets", max_faucets) }
  @plumbing.add_faucet(faucet)
}

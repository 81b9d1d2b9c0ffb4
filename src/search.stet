// Finds the cheapest pipes to widen, for one choice of stand. It only proposes: its answer is
// judged again before it's offered.
//
// Flows don't depend on sizes, so each size of a pipe costs each faucet a fixed amount of head. And
// once the pipes above a joint are chosen, its branches can be solved one at a time.
import ./materials
import ./plumbing { Pipe, Plumbing }
import ./pressure { System, friction_in }
import ./remedy { Remedy, changed_run }
import ./tables { Stand, Tables }
import ./units { Flow, Metres, Pesos }

// The search is exponential at worst. Trying one size for one faucet takes one unit of effort.
const usual_effort = 4_000_000

pub data Proposal {
  change: Remedy?,
  was_cut_short: Bool = false,  // If so, the search may have missed the cheapest remedy.
}

pub fn cheapest(system: System, stand: Stand?, effort: Int = usual_effort) -> Proposal {
  claim if result.change is some(change) { change.stand == stand }

  lift = Remedy { stand }.lift(system.tank)
  var search = Search {
    spare: system.layout.faucets.map(faucet => system.tank.low - faucet.min_head),
    effort,
  }

  nodes = plan_nodes(system, lift, edit search.spare) else return Proposal { change: none }
  work = search.solve(nodes, system.layout.branches(none))
  Proposal {
    change: work.map(found => Remedy { stand, new_sizes: Map.of_pairs(found.new_sizes.sorted()) }),
    was_cut_short: search.effort < 0,
  }
}

// ## The choices for each pipe

data Node {
  faucets: List<Size>,  // those that are beyond the pipe
  branches: List<Size>,
  choices: List<Choice>,  // cheapest first
}

data Choice {
  new_size: Text?,
  cost: Pesos,
  losses: List<Metres>,  // for each of the node's faucets
}

// Returns a node for each pipe, or none if no choice of sizes can work. It adds to each faucet's
// `spare` the head that it would gain with the best choices, so a choice's losses are only what
// it loses beyond those.
fn plan_nodes(system: System, lift: Metres, edit spare: List<Metres>) -> List<Node>? {
  carried = system.layout.faucets.map(faucet => system.flows_for(faucet))
  var nodes = List<Node>()
  for at, faucets in faucets_beyond(system.layout) {
    pipe = system.layout.pipes[at]
    drop = changed_run(pipe, lift, none).drop
    var choices = choices_for(system.tables, pipe, lift, faucets.map(faucet => carried[faucet][at]))
    for i, faucet in faucets {
      least = try choices.map(choice => choice.losses[i]).min()
      spare[faucet] += drop - least
      for edit choice in choices { choice.losses[i] -= least }
    }

    nodes.push(Node { faucets, branches: system.layout.branches(at), choices })
  }

  if spare.any(head => head < 0) { none } else { nodes }
}

fn faucets_beyond(layout: Plumbing) -> List<List<Size>> {
  var beyond = List.filled(layout.pipes.size, List<Size>())
  for i, faucet in layout.faucets {
    var next: Size? = faucet.pipe
    while next is some(at) {
      beyond[at].push(i)
      next = layout.pipes[at].parent
    }
  }

  beyond
}

fn choices_for(known: Tables, pipe: Pipe, lift: Metres, rates: [Flow]) -> List<Choice> {
  var new_sizes: List<Text?> = [none]
  for size in known.wider_than(pipe.run.size) { new_sizes.push(size) }
  new_sizes
    .filter_map(new_size => {
      bill = try materials.for_pipe(known, pipe, lift, new_size)
      run = changed_run(pipe, lift, new_size)
      var losses = List<Metres>()
      for rate in rates { losses.push(try friction_in(known, run, rate)) }
      some(Choice { new_size, cost: bill.total, losses })
    })
    .sorted_by(choice => choice.cost)
}

// ## Branch and bound

data Search {
  spare: List<Metres>,  // the head that each faucet can still afford to lose
  effort: Int,          // Once it's negative, the search no longer backtracks.
}

data Work { cost: Pesos = 0, new_sizes: List<(Size, Text)> = [] }

// A low budget prunes nearly everything, so cheap work is found before the effort can run out.
fn Search.solve(edit self, nodes: [Node], outlets: [Size]) -> Work? {
  dearest = nodes.sum(node => node.choices.last()?.cost else Pesos(0))
  var budget = Pesos(100)
  loop {
    work = @solve_all(nodes, outlets, budget)
    if work is not none or budget > dearest { return work }
    budget = budget * 2
  }
}

// Returns the cheapest work on these pipes and all beyond them, if it costs less than `budget`.
fn Search.solve_all(edit self, nodes: [Node], pipes: [Size], budget: Pesos) -> Work? {
  var all = Work {}
  for pipe in pipes {
    // allow(may-not-terminate): A branch comes after its parent, and pipes are limited in number.
    work = try @solve_pipe(nodes, pipe, budget - all.cost)
    all.cost += work.cost
    all.new_sizes.append(work.new_sizes)
  }

  all
}

fn Search.solve_pipe(edit self, nodes: [Node], pipe: Size, budget: Pesos) -> Work? {
  node = nodes[pipe]
  var best: Work? = none
  for choice in node.choices {
    left = (best?.cost else budget) - choice.cost
    if left <= 0 { break }
    if not @try_choice(node, choice) { continue }
    rest = @solve_all(nodes, node.branches, left)
    for i, faucet in node.faucets { @spare[faucet] += choice.losses[i] }

    if rest is some(found) { best = found.with_choice(pipe, choice) }
    if @effort < 0 { break }
  }

  best
}

// Takes the choice's losses out of the spare head, unless a faucet can't afford that.
fn Search.try_choice(edit self, node: Node, choice: Choice) -> Bool {
  @effort -= node.faucets.size + 1
  for i, faucet in node.faucets {
    if choice.losses[i] > @spare[faucet] { return false }
  }

  for i, faucet in node.faucets { @spare[faucet] -= choice.losses[i] }
  true
}

fn Work.with_choice(take self, pipe: Size, choice: Choice) -> Work {
  @cost += choice.cost
  if choice.new_size is some(size) { @new_sizes.push((pipe, size)) }
  self
}

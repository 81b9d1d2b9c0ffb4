// Finds the cheapest pipes to widen, for one choice of stand. It only proposes: its answer is
// judged again before it's offered.
//
// Flows don't depend on sizes, so each size of a pipe costs each faucet and vent a fixed amount of
// head. And once the pipes above a joint are chosen, its branches can be solved one at a time. A
// quick guess comes first, so that there's an inexpensive cure even if the choices can't all be
// tried. Raising the vents costs the same whichever pipes are widened, so it's left out.
import ./flow { is_on_way }
import ./materials
import ./plumbing { Faucet, Pipe, Plumbing }
import ./pressure { System, friction_in }
import ./remedy { Remedy, changed_run }
import ./tables { Stand, Tables }
import ./units { Flow, Metres, Pesos }

// The search is exponential at worst. Trying one size for one need takes one unit of effort.
const usual_effort = 4_000_000

pub data Proposal {
  change: Remedy?,
  was_cut_short: Bool = false,  // If so, the search may have missed the cheapest remedy.
}

pub fn cheapest(system: System, stand: Stand?, effort: Int = usual_effort) -> Proposal {
  claim if result.change is some(change) { change.stand == stand }

  lift = Remedy { stand }.lift(system.tank)
  needs = needs_of(system)
  var search = Search { spare: needs.map(need => system.tank.low - need.min_head), effort }
  nodes = plan_nodes(system, needs, lift, edit search.spare) else return Proposal { change: none }
  work = search.solve(nodes, system.layout.branches(none))
  Proposal {
    change: work.map(found => Remedy { stand, new_sizes: Map.of_pairs(found.new_sizes.sorted()) }),
    was_cut_short: search.effort < 0,
  }
}

// ## What a cure has to meet

// The head that has to be left at the end of a pipe, while each pipe carries these flows.
data Need { pipe: Size, min_head: Metres, carried: List<Flow> }

fn needs_of(system: System) -> List<Need> {
  var needs = system.layout.faucets.map(faucet => {
    Need { pipe: faucet.pipe, min_head: faucet.min_head, carried: system.flows_for(faucet) }
  })

  for (tee, faucet) in hardest_on_vents(system) {
    needs.push(Need { pipe: tee, min_head: 0, carried: system.flows_for(faucet) })
  }

  needs
}

// Pairs the vents' tees with just enough faucets that no vent draws air if none of these pairs
// does, whichever pipes are widened. Every pair would be too many for a large plan.
fn hardest_on_vents(system: System) -> Set<(Size, Faucet)> {
  layout = system.layout
  tees = layout.vents.filter_map(vent => system.tee(vent)).sorted_by(tee => system.depth_at(tee))
  closed = layout.faucets
    .filter(faucet => not system.open.has(faucet.name))
    .sorted_by(faucet => -faucet.demand)

  // The open faucets all run together, so one stands for them all.
  var pairs = Set<(Size, Faucet)>()
  if layout.faucets.first_where(faucet => system.open.has(faucet.name)) is some(open) {
    for tee in tees { pairs.add((tee, open)) }
  }

  // A closed faucet only costs a tee head as far as the pipe where their ways part. Of all that are
  // beyond that pipe, the highest tee can afford the least, and the greatest demand costs the most.
  for pipe in 0..layout.pipes.size {
    highest = tees.first_where(tee => is_on_way(layout, pipe, tee)) else continue
    greatest = closed.first_where(faucet => is_on_way(layout, pipe, faucet.pipe)) else continue
    pairs.add((highest, greatest))
  }

  pairs
}

// ## The choices for each pipe

data Node {
  needs: List<Size>,  // those that are beyond the pipe
  branches: List<Size>,
  choices: List<Choice>,  // cheapest first
}

data Choice {
  new_size: Text?,
  cost: Pesos,
  losses: List<Metres>,  // for each of the node's needs
}

// Returns a node for each pipe, or none if no choice of sizes can work. It adds to each need's
// `spare` the head that it would gain with the best choices, so a choice's losses are only what
// it loses beyond those.
fn plan_nodes(
  system: System,
  needs: [Need],
  lift: Metres,
  edit spare: List<Metres>,
) -> List<Node>? {
  var nodes = List<Node>()
  for at, beyond in needs_beyond(system.layout, needs) {
    pipe = system.layout.pipes[at]
    drop = changed_run(pipe, lift, none).drop
    var choices =
      choices_for(system.tables, pipe, lift, beyond.map(need => needs[need].carried[at]))
    if choices.is_empty() { return none }
    for i, need in beyond {
      least = choices.map(choice => choice.losses[i]).min() else panic("there's a choice")
      spare[need] += drop - least
      for edit choice in choices { choice.losses[i] -= least }
    }

    nodes.push(Node { needs: beyond, branches: system.layout.branches(at), choices })
  }

  if spare.any(head => head < 0) { none } else { nodes }
}

fn needs_beyond(layout: Plumbing, needs: [Need]) -> List<List<Size>> {
  var beyond = List.filled(layout.pipes.size, List<Size>())
  for i, need in needs {
    var next: Size? = need.pipe
    while next is some(at) {
      beyond[at].push(i)
      next = layout.pipes[at].parent
    }
  }

  beyond
}

fn choices_for(known: Tables, pipe: Pipe, lift: Metres, rates: [Flow]) -> List<Choice> {
  var new_sizes: List<Text?> = [none]
  for size in known.wider_than(pipe.run.size) { new_sizes.push(size) }
  new_sizes
    .filter_map(new_size => {
      bill = try materials.for_pipe(known, pipe, lift, new_size)
      run = changed_run(pipe, lift, new_size)
      var losses = List<Metres>()
      for rate in rates { losses.push(try friction_in(known, run, rate)) }
      some(Choice { new_size, cost: bill.total, losses })
    })
    .sorted_by(choice => choice.cost)
}

// ## A quick guess

data Guess {
  picks: List<Size>,    // each pipe's choice
  spare: List<Metres>,  // for each need, and negative while it's short of head
}

// A dearer choice for a pipe, and the millimetres of missing head that it wins for each centavo.
data Upgrade { pick: Size = 0, worth: F64 = 0 }

// Starts from the cheapest choices, and buys the upgrade that's worth most until every need
// is met. That always finds a cure if each pipe has a size that's best for all of its needs.
fn quick_guess(nodes: [Node], spare: [Metres]) -> Work? {
  var guess = Guess { picks: List.filled(nodes.size, 0), spare: copy spare }
  for node in nodes {
    for i, need in node.needs { guess.spare[need] -= node.choices[0].losses[i] }
  }

  // An upgrade loses worth as others are bought, so only the leader has to be worked out again.
  var upgrades = List.filled_by(nodes.size, pipe => guess.best_upgrade(nodes[pipe], pipe))
  while guess.spare.any(head => head < 0) {
    pipe = try upgrades.find_max_by(upgrade => upgrade.worth)
    if upgrades[pipe].worth == 0 { return none }
    if upgrades[pipe] == guess.best_upgrade(nodes[pipe], pipe) {
      guess.choose(nodes[pipe], pipe, upgrades[pipe].pick)
    }

    upgrades[pipe] = guess.best_upgrade(nodes[pipe], pipe)
  }

  // Later upgrades may have made earlier ones needless, so each pipe goes back to the cheapest
  // choice that leaves no need short. At worst that's the one that it has.
  var work = Work {}
  for pipe, node in nodes {
    var pick: Size = 0
    while guess.head_won(node, pipe, pick) < 0 { pick += 1 }
    guess.choose(node, pipe, pick)
    work = work.with_choice(pipe, node.choices[pick])
  }

  work
}

fn Guess.best_upgrade(self, node: Node, pipe: Size) -> Upgrade {
  var best = Upgrade {}
  for pick in @picks[pipe] + 1..node.choices.size {
    extra = node.choices[pick].cost - node.choices[@picks[pipe]].cost
    worth = F64(@head_won(node, pipe, pick).units) / F64(max(extra.units, 1))
    if worth > best.worth { best = Upgrade { pick, worth } }
  }

  best
}

// How much less head the needs would lack in all, if the pipe had this choice.
fn Guess.head_won(self, node: Node, pipe: Size, pick: Size) -> Metres {
  present = node.choices[@picks[pipe]]
  var won = Metres(0)
  for i, need in node.needs {
    after = @spare[need] + present.losses[i] - node.choices[pick].losses[i]
    won += min(after, 0) - min(@spare[need], 0)
  }

  won
}

fn Guess.choose(edit self, node: Node, pipe: Size, pick: Size) {
  for i, need in node.needs {
    @spare[need] += node.choices[@picks[pipe]].losses[i] - node.choices[pick].losses[i]
  }

  @picks[pipe] = pick
}

// ## Branch and bound

data Search {
  spare: List<Metres>,  // the head that each need can still afford to lose
  effort: Int,          // Once it's negative, the search no longer backtracks.
}

data Work { cost: Pesos = 0, new_sizes: List<(Size, Text)> = [] }

// Only work that's cheaper than the guess is looked for, which prunes most of the choices.
fn Search.solve(edit self, nodes: [Node], outlets: [Size]) -> Work? {
  guess = quick_guess(nodes, @spare)
  @solve_all(nodes, outlets, guess?.cost else Pesos.units(Int.max_value())) else guess
}

// Returns the cheapest work on these pipes and all beyond them, if it costs less than `budget`.
fn Search.solve_all(edit self, nodes: [Node], pipes: [Size], budget: Pesos) -> Work? {
  var all = Work {}
  for pipe in pipes {
    // allow(may-not-terminate): A branch comes after its parent, and pipes are limited in number.
    work = try @solve_pipe(nodes, pipe, budget - all.cost)
    all.cost += work.cost
    all.new_sizes.append(work.new_sizes)
  }

  all
}

fn Search.solve_pipe(edit self, nodes: [Node], pipe: Size, budget: Pesos) -> Work? {
  node = nodes[pipe]
  var best: Work? = none
  for choice in node.choices {
    left = (best?.cost else budget) - choice.cost
    if left <= 0 { break }
    if not @try_choice(node, choice) { continue }
    rest = @solve_all(nodes, node.branches, left)
    for i, need in node.needs { @spare[need] += choice.losses[i] }

    if rest is some(found) { best = found.with_choice(pipe, choice) }
    if @effort < 0 { break }
  }

  best
}

// Takes the choice's losses out of the spare head, unless a need can't afford that.
fn Search.try_choice(edit self, node: Node, choice: Choice) -> Bool {
  @effort -= node.needs.size + 1
  for i, need in node.needs {
    if choice.losses[i] > @spare[need] { return false }
  }

  for i, need in node.needs { @spare[need] -= choice.losses[i] }
  true
}

fn Work.with_choice(take self, pipe: Size, choice: Choice) -> Work {
  @cost += choice.cost
  if choice.new_size is some(size) { @new_sizes.push((pipe, size)) }
  self
}

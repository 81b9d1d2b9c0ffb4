import random
import ./fixtures { house_system }
import ./helpers { Installer, first_price }

fn cost_if_it_passes(system: System, change: Remedy) -> Pesos? {
  if change.applied_to(system).passes() {
    materials.for_remedy(system, change)?.total
  } else {
    none
  }
}

// Tries every combination of sizes.
fn least_cost(system: System, stand: Stand?) -> Pesos? {
  var changes: List<Remedy> = [Remedy { stand }]
  for at, pipe in system.layout.pipes {
    for kept in copy changes {
      for size in system.tables.wider_than(pipe.run.size) {
        var widened = kept
        widened.new_sizes[at] = size
        changes.push(widened)
      }
    }
  }

  changes.filter_map(change => cost_if_it_passes(system, change)).min()
}

// The house with three more pipes. Half of the time its widest size is cheap, and is the worst at
// high flows.
fn odd_house(edit rng: random.Rng) -> System {
  var script = "tank stand 0.3 low {rng.below(2)}.{rng.below(10)} full 2\n"
  if rng.below(2) == 0 {
    script.add("size cu25 26.8 40\nfriction cu25 8:0.3 12:20 60:90\n")
  }

  var names: List<Text> = ["main", "bath", "riser", "downstairs"]
  for i in 0..3 {
    if rng.below(4) > 0 { script.add("goto {names[rng.below(names.size)]}\n") }
    script.add("pipe p{i} cu19\nlength {rng.below(30)}\ndrop {rng.below(3)}\nbend elbow\n")
    script.add("faucet f{i} {1 + rng.below(6)} 0.{rng.below(10)}\nback\n")
    names.push("p{i}")
  }

  faucets: List<Text> = ["basin", "shower", "sink", "f0", "f1", "f2"]
  house_system(faucets.filter(_ => rng.below(2) == 0), script)
}

test "the search finds a remedy as cheap as trying every combination does" {
  set_time_limit(120s)
  var rng = random.new(1), hard_cases = 0, hopeless_cases = 0
  for _ in 0..120 {
    system = odd_house(edit rng)
    stand = system.tables.stands.get(rng.below(4) - 1)
    proposal = cheapest(system, stand)
    expect not proposal.was_cut_short

    least = least_cost(system, stand)
    expect (proposal.change is none) == (least is none)
    if proposal.change is some(change) {
      expect cost_if_it_passes(system, change) == least
      if change.new_sizes.size > 1 { hard_cases += 1 }
    } else {
      hopeless_cases += 1
    }
  }

  // The comparison would show little if these houses all passed as they were.
  expect hard_cases >= 10 and hopeless_cases >= 1
}

test "a flow that's past one size's table is cured by a size whose table reaches it" {
  system = house_system(["tub"], "tank stand 0 low 9 full 9\ngoto main\nfaucet tub 40 0")
  expect cheapest(system, none).change?.new_sizes == Map.of_pairs([(0, "cu25")])
}

test "no pipe cures a faucet that lacks the height" {
  expect cheapest(house_system([], "goto riser\nfaucet rain 1 1.05"), none).change is none
}

test "one bad pipe is found in a long line of them" {
  line = List.filled_by(60, i => "pipe p{i} cu19\nlength 2\n").join("")
  start = "tank stand 0 low 2 full 2\npipe choke cu13\nlength 1\nbend elbow 16\n"
  proposal = cheapest(house_system([], "{start}{line}faucet far 8 0.35"), none)
  expect proposal.change?.new_sizes == Map.of_pairs([(4, "cu19")]) and not proposal.was_cut_short
}

test "a search that runs out of effort says so, and still proposes a cure" {
  system = house_system(["shower"])
  proposal = cheapest(system, none, effort: 0)
  expect proposal.was_cut_short
  expect proposal.change is some(change) and change.applied_to(system).passes()
}

// The trickle lacks 2 m, and the gush has nothing to spare. Each wider size suits just one of them.
test "a cure is found though each half of it makes things worse" {
  system = house_system(["trickle"], """
    size plain 30 1
    friction plain 1:10 10:20
    size slow 40 1
    friction slow 1:0 10:25
    size fast 50 1
    friction fast 1:15 10:15
    tank stand 0 low 40 full 40
    pipe first plain
    length 100
    pipe second plain
    length 100
    faucet trickle 1 22
    faucet gush 10 0
    """)
  expect cheapest(system, none).change?.new_sizes.values().sorted() == ["fast", "slow"]
}

test "a taller stand is no cure if a capped pipe can't be bought to reach it" {
  system = house_system(["shower"], "size old 90\npipe capped old")
  expect cheapest(system, Stand { height: 4, price: 5200 }).change is none
  expect cheapest(system, none).change is not none
}

// The cheapest cure costs $26,755.
test "a row of 16 showers is offered a cure within a twentieth of the cheapest" {
  var installer = Installer("""
    size cu13 14.5 95
    friction cu13 6:4 12:15 24:53 48:190 96:690
    size cu19 20.6 155
    friction cu19 6:0.73 12:2.6 24:9.5 48:34 96:120
    size cu25 26.8 260
    friction cu25 6:0.2 12:0.73 24:2.6 48:9.6 96:35
    size cu32 32.8 420
    friction cu32 6:0.076 12:0.27 24:0.99 48:3.6 96:13
    size cu38 38.8 590
    friction cu38 6:0.034 12:0.12 24:0.44 48:1.6 96:5.7
    size cu51 51 950
    friction cu51 6:0.009 12:0.032 24:0.12 48:0.42 96:1.5
    size cu64 63.4 1500
    friction cu64 6:0.003 12:0.011 24:0.04 48:0.14 96:0.52
    tank stand 0 low 0.15 full 1.2
    pipe main cu19
    drop 3
    """)
  for i in 0..16 {
    _ = installer.say("pipe hall{i} cu13\nlength 3\npipe bath{i} cu13\nlength 1\nrise 1")
    _ = installer.say("faucet shower{i} 6 0.8\nback")
  }

  _ = installer.say("test all")
  expect first_price(installer.ask("remedies")) is some(price) and price <= 2_675_500 * 105 / 100
}

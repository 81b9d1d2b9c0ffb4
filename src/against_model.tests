// Compares the replies about random houses with those of the plain model in model.tests.
import random { Rng }
import ./helpers { Installer, first_price, friction_notes, no_remedy_needed }
import ./model {
  Cure, House, random_building, random_forked_roof, random_house, random_vented_house,
  random_winding_roof,
}

type Kind = fn(edit Rng) -> House

// A house that has been entered and tested, and the reply to its test.
data Trial { plan: House, installer: Installer, results: List<Text> }

// Draws each kind of house in turn and tests it, at a random level if `has_levels`. Every figure of
// each reply has to be the model's.
fn run_trials(seed: u64, count: Size, kinds: [Kind], has_levels: Bool = false) -> List<Trial> {
  var rng = random.new(seed), trials = List<Trial>()
  for round in 0..count {
    draw = kinds[round % kinds.size]
    plan = draw(edit rng)
    level: Int? = if has_levels { plan.random_level(edit rng) } else { none }
    var installer = Installer(plan.script())
    results = installer.ask(plan.test_command(level))
    expect results == plan.test_reply(level)
    trials.push(Trial { plan, installer, results })
  }

  trials
}

fn Trial.fails_only_at_vents(self) -> Bool {
  not @plan.passes() and @plan.failing().all(name => name.starts_with("vent "))
}

// Compares `remedies` and each `confirm` with the model, and returns the offers.
fn Trial.check_remedies(self) -> List<Cure> {
  var installer = copy @installer
  if @plan.passes() {
    expect installer.say("remedies") == no_remedy_needed + @plan.suction_warning()
    return []
  }

  lines = installer.ask("remedies")
  expect friction_notes(lines) == @plan.short_tables()

  var offered = List<Cure>()
  for outcome in @plan.outcomes() {
    expect lines.has("no cure was found on {outcome.stand_name}") == outcome.cheapest.is_empty()
    for unpriced in outcome.lacking {
      names = unpriced.map(what => what.trim_prefix("m of ").trim_suffix(" pipe"))
      expect names.any(name => lines.any(line => line.contains("no price for {name},")))
    }

    if outcome.cheapest.is_empty() { continue }
    listed =
      outcome.cheapest.filter(cure => lines.any(line => line.cut(' ').1 == cure.row + cure.warning))
    expect listed.size == 1
    offered.append(listed)
  }

  expect lines.count(line => line.contains(" to spare at ")) == offered.size
  var last_price = 0
  for number in 1..=offered.size {
    cure = offered.first_where(each => lines[number - 1] == "{number} {each.row}{each.warning}")
      else panic("the offers are numbered in order")
    expect cure.price >= last_price
    last_price = cure.price

    list = installer.ask("confirm {number}")
    expect list[..list.size - 1].sorted() == cure.materials
      and list.last() == cure.receipt + cure.warning
  }

  expect installer.say("confirm {offered.size + 1}") fails :unknown_remedy
  if offered.is_empty() {
    expect lines.last() == "ok no remedy was found in your tables for {@plan.failing().join(", ")}"
  }

  offered
}

test "on random houses, every figure of a test is the model's" {
  replies = run_trials(1, 400, [random_house]).map(trial => trial.results.join("\n"))

  // The comparison would show little if these houses were all alike.
  for sign in ["ok PASS", "alone", "WEAK\n", "hides it", "DRY", "UNKNOWN"] {
    expect replies.count(text => text.contains(sign)) >= 20
  }
}

test "on random houses with vents, every figure of a test is the model's" {
  rows = run_trials(5, 800, [random_vented_house])
    .flat_map(trial => trial.results.filter(line => line.starts_with("v")))

  // The comparison would show little unless it met each verdict.
  for verdict in ["good", "AIR", "UNKNOWN", "SHORT", "AIR, SHORT", "UNKNOWN, SHORT"] {
    expect rows.count(row => row.words().list()[3..].join(" ") == verdict) >= 20
  }
}

test "on random houses, a test at any level is the model's, and leaves what a plain test does" {
  set_time_limit(120s)
  kinds: List<Kind> = [
    random_forked_roof,
    random_vented_house,
    random_vented_house,
    random_vented_house,
  ]
  var moved = List<Text>()
  for trial in run_trials(8, 1_200, kinds, has_levels: true) {
    var plain = Installer(trial.plan.script())
    usual = plain.ask(trial.plan.test_command())
    expect trial.installer == plain and trial.results.last() == usual.last()
    moved.append(trial.results.filter(line => not usual.has(line)))
  }

  // The comparison would show little unless today's water often hid a fault, or wetted a dry way.
  expect moved.count(row => row.ends_with("hides it")) >= 20
  expect moved.count(row => row.contains("DRY")) >= 20
  expect moved.count(row => row.ends_with("AIR") and not row.contains("-")) >= 20
  expect moved.count(row => row.ends_with("UNKNOWN")) >= 20
}

test "on random houses, remedies and their materials are the model's cheapest" {
  set_time_limit(120s)
  var offered = List<Cure>(), hopeless_houses = 0, short_tables = List<Size>()
  for trial in run_trials(2, 800, [random_house]) {
    cures = trial.check_remedies()
    if trial.plan.passes() { continue }
    if cures.is_empty() { hopeless_houses += 1 }
    offered.append(cures)
    short_tables.push(trial.plan.short_tables().size)
  }

  // The comparison would show little unless stands, pipes and both together were all offered.
  expect offered.count(cure => cure.row.ends_with("stand")) >= 20
  expect offered.count(cure => not cure.row.contains("stand")) >= 20
  expect offered.count(cure => cure.row.contains("stand, ")) >= 20
  expect offered.count(cure => cure.row.count(" in ") > 1) >= 20
  expect hopeless_houses >= 20

  // It also needs houses with no short table, with one and with several.
  for named in 0..=2 {
    expect short_tables.count(count => min(count, 2) == named) >= 20
  }
}

test "on random houses with vents, remedies and their materials are the model's cheapest" {
  set_time_limit(120s)
  var offered = List<Cure>(), widened_for_vents = 0
  for trial in run_trials(6, 800, [random_vented_house]) {
    cures = trial.check_remedies()
    if trial.fails_only_at_vents() {
      widened_for_vents += cures.count(cure => cure.row.contains(" in "))
    }

    offered.append(cures)
  }

  // The comparison would show little unless vents shaped these remedies in each way that they can.
  expect widened_for_vents >= 20
  expect offered.count(cure => cure.row.contains("to spare at vent")) >= 20
  expect offered.count(cure => cure.receipt.contains("materials for vent")) >= 20
  expect offered.count(cure => cure.row.count(" raised ") > 1) >= 20
  expect offered.count(cure => cure.row.ends_with("stand")) >= 20
}

test "on random forked roofs, the heads and the cheapest remedies are the model's" {
  set_time_limit(120s)
  offered = run_trials(7, 300, [random_forked_roof])
    .filter(trial => trial.fails_only_at_vents())
    .flat_map(trial => trial.check_remedies())

  // The comparison would show little unless several pipes had to be widened for the vents.
  expect offered.count(cure => cure.row.count(" in ") > 1) >= 20
}

test "on random winding roofs, every pass and remedy has the model's warning of suction" {
  set_time_limit(120s)
  var of_passes = List<Text>(), of_remedies = List<Text>()
  for trial in run_trials(9, 600, [random_winding_roof], has_levels: true) {
    if trial.plan.passes() { of_passes.push(trial.plan.suction_warning()) }
    of_remedies.append(trial.check_remedies().map(cure => cure.warning))
  }

  // The comparison would show little unless each met no suction, and some in the first pipe, and
  // some in a later one.
  for warnings in [of_passes, of_remedies] {
    expect warnings.count(warning => warning == "") >= 20
    expect warnings.count(warning => warning.ends_with("p0")) >= 10
    expect warnings.count(warning => warning != "" and not warning.ends_with("p0")) >= 10
  }
}

test "on random buildings, a remedy is the cheapest, or is said not to be and is close" {
  set_time_limit(120s)
  var trials = run_trials(3, 40, [random_building]), cut_short = 0
  for edit trial in trials {
    least = trial.plan.least_price() else panic("the widest size cures these buildings")
    lines = trial.installer.ask("remedies")
    price = first_price(lines) else panic("a cure was missed")
    if lines.any(line => line.contains("too many choices")) {
      expect least <= price <= least * 105 / 100
      cut_short += 1
    } else {
      expect price == least
    }
  }

  // The comparison would show little if the search could try every choice.
  expect cut_short >= 20
}

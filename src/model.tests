// Random houses, and a slow, plain model of what the dialogue should say about them.
//
// It's written from SPEC.md and NOTES.md, and must import nothing from the program, or a slip would
// be in both. Lengths are in millimetres, flows in centilitres a minute and money in centavos.
import random { Rng }

const kinds: List<Text> = ["elbow", "tee"]

data Fitting { length: Int, price: Int? }

data PipeSize {
  bore: Int,
  price: Int?,
  rows: List<(Int, Int)>,   // a flow, and the millimetres that are lost in 100 m
  fittings: List<Fitting>,  // one for each of `kinds`
}

data Stand { height: Int, price: Int }
type Part = level(Int) | drop(Int) | rise(Int) | bend(kind: Int, count: Int)
data Pipe { parent: Int?, size: Int, parts: List<Part> }
data Faucet { pipe: Int, demand: Int, needs: Int, is_open: Bool }
data Vent { pipe: Int, size: Int, height: Int }

// Sizes, pipes, faucets and vents are named by their places, as in s0, p1, f2 and v3.
pub type House {
  sizes: List<PipeSize>,
  stands: List<Stand>,
  stand: Int,
  low: Int,
  full: Int,
  pipes: List<Pipe>,
  faucets: List<Faucet>,
  vents: List<Vent> = [],
}

// ## Random houses

pub fn random_house(edit rng: Rng) -> House {
  var sizes = List<PipeSize>(), stands = List<Stand>(), pipes = List<Pipe>()
  for _ in 0..3 { sizes.push(random_size(edit rng)) }
  for height in [2_500, 300, 1_234] { stands.push(Stand { height, price: random_price(edit rng) }) }
  for at in 0..2 + rng.below(4) {
    parent: Int? = if at == 0 or rng.below(6) == 0 { none } else { rng.below(at) }
    var parts: List<Part> = if parent is none { [:drop(rng.below(3_000))] } else { [] }
    for _ in 0..rng.below(6) { parts.push(random_part(edit rng)) }
    pipes.push(Pipe { parent, size: rng.below(3), parts })
  }

  var faucets = List<Faucet>()
  for at in 0..1 + rng.below(4) {
    faucets.push(Faucet {
      pipe: rng.below(pipes.size),
      demand: 1 + rng.below(900),
      needs: rng.below(1_500),
      is_open: at == 0 or rng.below(2) == 0,
    })
  }

  low = rng.below(400)
  House {
    sizes,
    stands,
    stand: 300 * rng.below(2),
    low,
    full: low + rng.below(1_200),
    pipes,
    faucets,
  }
}

// Most of its vents end near the full level, and some are tall enough for any stand. Half of the
// time its faucets need no head, so that it's the vents that decide.
pub fn random_vented_house(edit rng: Rng) -> House {
  var house = random_house(edit rng)
  if rng.below(2) == 0 {
    for edit faucet in house.faucets { faucet.needs = 0 }
  }

  for _ in 0..1 + rng.below(3) {
    pipe = rng.below(house.pipes.size)
    clearance = if rng.below(4) == 0 { 3_000 } else { rng.below(1_000) - 100 }
    height = max(clearance - house.clearance(Vent { pipe, size: 0, height: 0 }), 0)
    house.vents.push(Vent { pipe, size: rng.below(3), height })
  }

  house
}

// A roof whose pipes fork, with several vents at different heights and many faucets that are mostly
// closed. The faucets need no head and the vents are tall, so it's air that decides.
pub fn random_forked_roof(edit rng: Rng) -> House {
  var house = House { ..random_house(edit rng), pipes: [], faucets: [] }
  for at in 0..6 {
    parent: Int? = if at == 0 { none } else { max(at - 1 - rng.below(3), 0) }
    slope: Part = if at > 0 and rng.below(2) == 0 {
      :rise(rng.below(400))
    } else {
      :drop(rng.below(900))
    }

    parts: List<Part> = [slope, :level(rng.below(9_000))]
    house.pipes.push(Pipe { parent, size: rng.below(3), parts })
  }

  // Each faucet hangs far below the roof, where no vent is.
  for at in 0..5 {
    pipe = house.pipes.size
    widest = house.sizes.find_max_by(size => size.bore) else panic("there are sizes")
    house.pipes.push(Pipe { parent: rng.below(6), size: widest, parts: [:drop(9_000)] })
    house.faucets.push(Faucet { pipe, demand: 1 + rng.below(900), needs: 0, is_open: at == 0 })
  }

  for _ in 0..3 {
    house.vents.push(Vent { pipe: rng.below(6), size: 0, height: 9_000 })
  }

  house
}

// A roof whose pipes wind up and down, in any order, before they fall to faucets far below. Most
// faucets pass, so it's suction that differs. Some tables lose more head than a drop gains.
pub fn random_winding_roof(edit rng: Rng) -> House {
  var house = random_house(edit rng)
  house.low += 300
  house.full += 300
  for edit size in house.sizes {
    steepness = if rng.below(8) == 0 { 25 } else { 2 }
    size.rows = size.rows.map(((flow, loss)) => (2 * flow, min(steepness * loss, 1_000_000)))
  }

  for edit pipe in house.pipes {
    for _ in 0..1 + rng.below(3) { pipe.parts.push(random_part(edit rng)) }
    rng.shuffle(edit pipe.parts)
    pipe.parts.push(:drop(rng.below(2_000)))
  }

  for faucet in house.faucets { house.pipes[faucet.pipe].parts.push(:drop(rng.below(6_000))) }
  house
}

// Bores may tie, and a wider size usually has less friction but needn't.
fn random_size(edit rng: Rng) -> PipeSize {
  width = 1 + rng.below(5)
  var rows = List<(Int, Int)>(), flow = 0, loss = 0
  for _ in 0..2 + rng.below(3) {
    flow += 1 + rng.below(1_200)
    loss += rng.below(40_000 / (width * width))
    rows.push((flow, loss))
  }

  var fittings = List<Fitting>()
  for _ in kinds {
    fittings.push(Fitting { length: rng.below(900), price: usually_priced(edit rng) })
  }

  PipeSize { bore: 10 + 3 * width, price: usually_priced(edit rng), rows, fittings }
}

// Some things are free, so that remedies tie.
fn random_price(edit rng: Rng) -> Int {
  if rng.below(10) == 0 { 0 } else { rng.below(60_000) }
}

fn usually_priced(edit rng: Rng) -> Int? {
  if rng.below(10) == 0 { none } else { random_price(edit rng) }
}

fn random_part(edit rng: Rng) -> Part {
  match rng.below(5) {
    0 => :level(rng.below(9_000))
    1 => :drop(rng.below(2_000))
    2 => :rise(rng.below(1_800))
    else => :bend(rng.below(kinds.size), 1 + rng.below(3))
  }
}

// A long line of pipes with short branches, and eight sizes whose friction is like real pipe's.
// Every faucet is open, and no pipe climbs.
pub fn random_building(edit rng: Rng) -> House {
  var sizes = List<PipeSize>(), faucets = List<Faucet>()
  for bore in [14, 20, 26, 33, 39, 51, 63, 76] {
    rows = [400, 800, 1_600, 3_200, 6_400, 12_800].map(flow => {
      (flow, min(flow * flow * 5_000 / bore.pow(5), 1_000_000))
    })

    price = (4_000 + 33 * bore * bore) * (80 + rng.below(40)) / 100
    fittings = kinds.map(_ => Fitting { length: 30 * bore, price: price / 5 })
    sizes.push(PipeSize { bore, price, rows, fittings })
  }

  var pipes: List<Pipe> = [Pipe { parent: none, size: 1, parts: [:drop(3_000)] }], hall = 0
  for at in 1..25 + rng.below(20) {
    parts: List<Part> = [:level(500 + rng.below(5_000)), :bend(rng.below(2), 1 + rng.below(2))]
    pipes.push(Pipe { parent: hall, size: rng.below(2), parts })
    if at % 3 == 0 {
      demand = 300 + rng.below(500)
      faucets.push(Faucet { pipe: at, demand, needs: 500 + rng.below(1_500), is_open: true })
    }

    if rng.below(3) > 0 { hall = at }
  }

  House { sizes, stands: [], stand: 0, low: 150, full: 1_200, pipes, faucets }
}

// Half of the time, it's the lowest level or the full one.
pub fn House.random_level(self, edit rng: Rng) -> Int {
  match rng.below(4) {
    0 => @low
    1 => @full
    else => @low + rng.below(@full - @low + 1)
  }
}

// ## The commands that enter a house

pub fn House.script(self) -> Text {
  var lines = List<Text>()
  for at, size in @sizes {
    lines.push("size s{at} {size.bore} {price_word(size.price)}")
    rows = size.rows.map(((flow, loss)) => "{fixed(flow, 2)}:{fixed(loss, 3)}")
    lines.push("friction s{at} {rows.join(" ")}")
    for kind, fitting in size.fittings {
      lines.push(
        "fitting s{at} {kinds[kind]} {fixed(fitting.length, 3)} {price_word(fitting.price)}"
      )
    }
  }

  for stand in @stands {
    lines.push("stand {fixed(stand.height, 3)} {fixed(stand.price, 2)}")
  }

  lines.push("tank stand {fixed(@stand, 3)} low {fixed(@low, 3)} full {fixed(@full, 3)}")
  (lines + @walk()).join("\n")
}

// He backs out as far as each pipe's parent, or jumps to it if it isn't on his way back.
fn House.walk(self) -> List<Text> {
  var lines = List<Text>(), here: Int? = none
  for at, pipe in @pipes {
    while here != pipe.parent and here is some(end) {
      lines.push("back")
      here = @pipes[end].parent
    }

    if here != pipe.parent and pipe.parent is some(parent) { lines.push("goto p{parent}") }
    lines.push("pipe p{at} s{pipe.size}")
    lines.append(pipe.parts.map(part_command))
    here = at
  }

  for at, faucet in @faucets {
    lines.push("goto p{faucet.pipe}")
    lines.push("faucet f{at} {fixed(faucet.demand, 2)} {fixed(faucet.needs, 3)}")
  }

  for at, vent in @vents {
    lines.push("goto p{vent.pipe}")
    lines.push("vent v{at} s{vent.size} {fixed(vent.height, 3)}")
  }

  lines
}

fn part_command(part: Part) -> Text {
  match part {
    :level(length) => "length {fixed(length, 3)}"
    :drop(length) => "drop {fixed(length, 3)}"
    :rise(length) => "rise {fixed(length, 3)}"
    :bend(kind, count) => "bend {kinds[kind]} {count}"
  }
}

pub fn House.test_command(self, level: Int? = none) -> Text {
  ending = level.map(water => " at {fixed(water, 3)}") else ""
  if @faucets.all(faucet => faucet.is_open) { return "test all{ending}" }
  var line = "test"
  for at, faucet in @faucets {
    if faucet.is_open { line.add(" f{at}") }
  }

  line + ending
}

// ## Pressure

// The pipes from the tank to the end of this one.
fn House.way_to(self, end: Int) -> List<Int> {
  if @pipes[end].parent is some(parent) { @way_to(parent) + [end] } else { [end] }
}

fn House.flow_in(self, pipe: Int, running: [Faucet]) -> Int {
  running.sum(faucet => if @way_to(faucet.pipe).has(pipe) { faucet.demand } else { 0 })
}

fn House.loss_in(self, pipe: Pipe, flow: Int) -> Int? {
  size = @sizes[pipe.size]
  length = pipe.parts.sum(part => match part {
    :level(straight) | :drop(straight) | :rise(straight) => straight
    :bend(kind, count) => count * size.fittings[kind].length
  })

  var last_flow = 0, last_loss = 0
  for (row_flow, row_loss) in size.rows {
    if flow <= row_flow {
      weighted = last_loss * (row_flow - flow) + row_loss * (flow - last_flow)
      return (length * weighted.ceil_div(row_flow - last_flow)).ceil_div(100_000)
    }

    last_flow = row_flow
    last_loss = row_loss
  }

  none
}

type Reading = wet(height: Int, loss: Int) | dry(pipe: Int) | unknown(size: Int, flow: Int)

fn House.reading(self, faucet: Faucet) -> Reading { @reading_at(faucet.pipe, faucet) }

// Follows the water to the end of a pipe, one part at a time, while a faucet is judged.
fn House.reading_at(self, end: Int, faucet: Faucet) -> Reading {
  running: List<Faucet> = if faucet.is_open {
    @faucets.filter(other => other.is_open)
  } else {
    [faucet]
  }

  var height = @low, loss = 0
  for at in @way_to(end) {
    pipe = @pipes[at]
    for part in pipe.parts {
      if part is :drop(length) { height += length }
      if part is :rise(length) { height -= length }
      if height < 0 { return :dry(at) }
    }

    flow = @flow_in(at, running)
    if flow == 0 { continue }
    own = @loss_in(pipe, flow) else return :unknown(pipe.size, flow)
    loss += own
  }

  :wet(height, loss)
}

// The head that a faucet has to spare, or none if it fails.
fn House.margin(self, faucet: Faucet) -> Int? {
  :wet(height, loss) = @reading(faucet) else return none
  if height - loss >= faucet.needs { height - loss - faucet.needs } else { none }
}

// The head at a vent's tee for each faucet in the house, or none if any of those is unknown. A vent
// that has no tee has no heads.
fn House.heads(self, vent: Vent) -> List<Int>? {
  var heads = List<Int>()
  tee = @way_to(vent.pipe).last_where(pipe => @flow_in(pipe, @faucets) > 0) else return heads
  for faucet in @faucets {
    :wet(height, loss) = @reading_at(tee, faucet) else return none
    heads.push(height - loss)
  }

  heads
}

fn House.least_head(self, vent: Vent) -> Int? { (try @heads(vent)).min() }

fn House.clearance(self, vent: Vent) -> Int {
  var top = vent.height
  for at in @way_to(vent.pipe) {
    for part in @pipes[at].parts {
      if part is :drop(length) { top -= length }
      if part is :rise(length) { top += length }
    }
  }

  top - @full
}

fn House.faults(self, vent: Vent) -> List<Text> {
  var faults = List<Text>()
  if @heads(vent) is none { faults.push("UNKNOWN") }
  if @least_head(vent) is some(head) and head < 0 { faults.push("AIR") }
  if @clearance(vent) < 200 { faults.push("SHORT") }
  faults
}

pub fn House.failing(self) -> List<Text> {
  var names = List<Text>()
  for at, faucet in @faucets {
    if @margin(faucet) is none { names.push("f{at}") }
  }

  for at, vent in @vents {
    if not @faults(vent).is_empty() { names.push("vent v{at}") }
  }

  names
}

pub fn House.passes(self) -> Bool { @failing().is_empty() }

// What's added to the verdict of a house that passes. The head after a step is what there would be
// at the end of its pipe, if that were cut off there.
pub fn House.suction_warning(self) -> Text {
  for at, pipe in @pipes {
    for faucet in @faucets.filter(each => @way_to(each.pipe).has(at)) {
      for done in 1..=pipe.parts.size {
        var cut = self
        cut.pipes[at].parts.truncate(done)
        :wet(height, loss) = cut.reading_at(at, faucet) else panic("the house passes")
        if height - loss < 0 { return "; relies on suction in p{at}" }
      }
    }
  }

  ""
}

// The figures are for today's level, if he gives one, and the verdicts are for the lowest.
pub fn House.test_reply(self, level: Int? = none) -> List<Text> {
  today = House { ..self, low: level else @low }
  var lines = List<Text>()
  if level is some(water) {
    lines.push("heights and heads are for {short(water, 3)} m of water")
  }

  lines.push("pipe size L/min friction")
  for at, pipe in @pipes {
    flow = @flow_in(at, @faucets.filter(faucet => faucet.is_open))
    if flow == 0 { continue }
    loss = @loss_in(pipe, flow).map(amount => fixed(amount, 3)) else "?"
    lines.push("p{at} s{pipe.size} {fixed(flow, 2)} {loss}")
  }

  lines.push("faucet judged height friction head needs")
  for at, faucet in @faucets {
    judged = if faucet.is_open { "open" } else { "alone" }
    lines.push("f{at} {judged} {today.figures(faucet)} {fixed(faucet.needs, 3)} {@verdict(faucet)}")
  }

  if not @vents.is_empty() { lines.push("vent head clearance") }
  for at, vent in @vents {
    head = today.least_head(vent).map(least => fixed(least, 3)) else "-"
    faults = if @faults(vent).is_empty() { "good" } else { @faults(vent).join(", ") }
    lines.push("v{at} {head} {fixed(@clearance(vent), 3)} {faults}")
  }

  verdict = if @passes() { "PASS" } else { "FAIL at {@failing().join(", ")}" }
  warning = if @passes() { @suction_warning() } else { "" }
  lines + ["ok {verdict}, with the tank down to {short(@low, 3)} m{warning}"]
}

fn House.figures(self, faucet: Faucet) -> Text {
  :wet(height, loss) = @reading(faucet) else return "- - -"
  "{fixed(height, 3)} {fixed(loss, 3)} {fixed(height - loss, 3)}"
}

fn House.verdict(self, faucet: Faucet) -> Text {
  match @reading(faucet) {
    :dry(pipe) => "DRY: p{pipe} climbs above the water"
    :unknown(size, flow) => "UNKNOWN: no friction for s{size} at {short(flow, 2)} L/min"
    :wet(..) => if @margin(faucet) is not none {
      "good"
    } else if (House { ..self, low: @full }).margin(faucet) is not none {
      "WEAK, though a full tank hides it"
    } else {
      "WEAK"
    }
  }
}

// ## Remedies

// A stand, or none for the present one, and a size for each pipe.
data Change { stand: Stand?, sizes: List<Int> }

data Purchase { what: Text, amount: Int, cost: Int? }

// What the installer should read of one remedy. Its materials are in alphabetical order, and its
// warning follows both its row and its receipt.
pub data Cure { price: Int, row: Text, materials: List<Text>, receipt: Text, warning: Text }

// What's possible on one stand. Any of the cures that tie for cheapest may be offered.
pub data Outcome {
  stand_name: Text,
  cheapest: List<Cure>,
  lacking: List<List<Text>>,  // for each cure that can't be bought, the things that have no price
}

pub fn House.outcomes(self) -> List<Outcome> {
  [@outcome(none)] + @stands.filter(stand => stand.height > @stand).map(stand => @outcome(stand))
}

fn House.outcome(self, stand: Stand?) -> Outcome {
  var cures = List<Cure>(), lacking = List<List<Text>>()
  for sizes in @combinations() {
    change = Change { stand, sizes }
    if not @rebuilt(change).passes() { continue }
    unpriced = @purchases(change).filter(each => each.cost is none).map(each => each.what)
    if unpriced.is_empty() { cures.push(@cure(change)) } else { lacking.push(unpriced) }
  }

  least = cures.map(cure => cure.price).min()
  Outcome {
    stand_name: stand_name(stand),
    cheapest: cures.filter(cure => cure.price == least),
    lacking,
  }
}

// Every way to keep or widen each pipe.
fn House.combinations(self) -> List<List<Int>> {
  var all: List<List<Int>> = [[]]
  for pipe in @pipes {
    var longer = List<List<Int>>()
    for at, size in @sizes {
      if at != pipe.size and size.bore <= @sizes[pipe.size].bore { continue }
      for start in all { longer.push(start + [at]) }
    }

    all = longer
  }

  all
}

// What `remedies` should say about the friction tables that are too short.
pub fn House.short_tables(self) -> List<Text> {
  var groups: List<List<Faucet>> = [@faucets.filter(faucet => faucet.is_open)]
  for faucet in @faucets {
    if not faucet.is_open { groups.push([faucet]) }
  }

  var lines = List<Text>()
  for candidate, size in @sizes {
    var beyond_table = List<Int>()
    for at, pipe in @pipes {
      if pipe.size != candidate and @sizes[pipe.size].bore >= size.bore { continue }
      for running in groups {
        flow = @flow_in(at, running)
        if flow > 0 and @loss_in(Pipe { ..pipe, size: candidate }, flow) is none {
          beyond_table.push(flow)
        }
      }
    }

    flow = short(beyond_table.max() else continue, 2)
    lines.push(
      "your tables have no friction for s{candidate} at {flow} L/min, which may hide a remedy"
    )
  }

  lines
}

// The price of a random building's cheapest cure, which has too many combinations to try them all.
// Working back from the far end, it finds the least cost of each pipe and all beyond it, for each
// head that the pipe might start with.
pub fn House.least_price(self) -> Int? {
  top = @low + 3_000
  var beyond = List.filled(@pipes.size, List.filled(top + 1, some(0)))
  for faucet in @faucets {
    for head in 0..faucet.needs { beyond[faucet.pipe][head] = none }
  }

  var least = List<Int?>()
  for at, pipe in reverse @pipes {
    least = List.filled(top + 1, none)
    for (cost, loss) in @ways_to_size(at) {
      for head in loss..=top {
        rest = beyond[at][head - loss] else continue
        least[head] = min(cost + rest, least[head] else Int.max_value())
      }
    }

    parent = pipe.parent else continue
    for head, edit total in beyond[parent] {
      total = if total is some(others) and least[head] is some(own) { others + own } else { none }
    }
  }

  least[top]
}

// The cost and the loss of each size that a pipe could have, with every faucet open.
fn House.ways_to_size(self, at: Int) -> List<(Int, Int)> {
  pipe = @pipes[at]
  var ways = List<(Int, Int)>(), sizes = @pipes.map(each => each.size)
  for size in pipe.size..@sizes.size {
    sizes[at] = size
    loss = @loss_in(Pipe { ..pipe, size }, @flow_in(at, @faucets)) else continue
    ways.push((total_cost(@purchases(Change { stand: none, sizes })), loss))
  }

  ways
}

// The house as he would walk it once the work is done.
fn House.rebuilt(self, change: Change) -> House {
  var built = self
  for at, size in change.sizes {
    edit pipe = built.pipes[at]
    pipe.size = size
    if pipe.parent is none and change.stand is some(new) {
      pipe.parts.insert(0, :drop(new.height - @stand))
    }
  }

  for at, vent in @vents {
    clearance = built.clearance(vent)
    if clearance < 200 { built.vents[at].height += 200 - clearance }
  }

  built
}

// He buys whatever the rebuilt house has that this one doesn't.
fn House.purchases(self, change: Change) -> List<Purchase> {
  var bought = List<Purchase>()
  if change.stand is some(new) {
    bought.push(Purchase {
      what: "stand of {short(new.height, 3)} m",
      amount: 1_000,
      cost: new.price,
    })
  }

  built = @rebuilt(change)
  for at, pipe in built.pipes {
    size = @sizes[pipe.size]
    reused = if pipe.size == @pipes[at].size { @pipes[at].parts.size } else { 0 }
    var length = 0
    for part in pipe.parts[..pipe.parts.size - reused] {
      match part {
        :level(straight) | :drop(straight) | :rise(straight) => length += straight
        :bend(kind, count) => {
          cost = size.fittings[kind].price.map(price => price * count)
          bought.push(Purchase { what: "s{pipe.size} {kinds[kind]}", amount: 1_000 * count, cost })
        }
      }
    }

    if length > 0 { bought.push(@pipe_purchase(pipe.size, length)) }
  }

  for at, vent in built.vents {
    length = vent.height - @vents[at].height
    if length > 0 { bought.push(@pipe_purchase(vent.size, length)) }
  }

  bought
}

fn House.pipe_purchase(self, size: Int, length: Int) -> Purchase {
  cost = @sizes[size].price.map(price => (price * length + 500) / 1_000)
  Purchase { what: "m of s{size} pipe", amount: length, cost }
}

fn House.cure(self, change: Change) -> Cure {
  bought = @purchases(change)
  price = total_cost(bought)
  var materials = List<Text>()
  for what in Set.of(bought.map(each => each.what)) {
    alike = bought.filter(each => each.what == what)
    materials.push("{short(alike.sum(each => each.amount), 3)} {what} {pesos(total_cost(alike))}")
  }

  work = @describe(change)
  Cure {
    price,
    row: "{pesos(price)} {@rebuilt(change).tightest()} {work}",
    materials: materials.sorted(),
    receipt: "ok {pesos(price)} in materials for {work}",
    warning: @rebuilt(change).suction_warning(),
  }
}

fn total_cost(bought: [Purchase]) -> Int {
  bought.sum(each => each.cost else panic("it's all priced"))
}

fn House.tightest(self) -> Text {
  var margins = List<(Int, Text)>()
  for at, faucet in @faucets {
    margins.push((@margin(faucet) else panic("the house passes"), "f{at}"))
  }

  for at, vent in @vents {
    if @least_head(vent) is some(head) { margins.push((head, "vent v{at}")) }
  }

  (margin, name) = margins.min_by(each => each.0) else panic("a house has a faucet")
  "{short(margin, 3)} m to spare at {name}"
}

fn House.describe(self, change: Change) -> Text {
  var work: List<Text> = if change.stand is none { [] } else { [stand_name(change.stand)] }
  for at, size in change.sizes {
    if size != @pipes[at].size { work.push("p{at} in s{size}") }
  }

  for at, vent in @rebuilt(change).vents {
    extra = vent.height - @vents[at].height
    if extra != 0 { work.push("vent v{at} raised {short(extra, 3)} m") }
  }

  work.join(", ")
}

fn stand_name(stand: Stand?) -> Text {
  if stand is some(new) { "a {short(new.height, 3)} m stand" } else { "the present stand" }
}

// ## Numbers as they're written

fn fixed(units: Int, places: Int) -> Text {
  one = 10.pow(places)
  "{if units < 0 { "-" } else { "" }}{units.abs() / one}.{(units.abs() % one).zero_pad(places)}"
}

fn short(units: Int, places: Int) -> Text {
  if units % 10.pow(places) == 0 { return "{units / 10.pow(places)}" }
  if units % 10 == 0 { short(units / 10, places - 1) } else { fixed(units, places) }
}

fn price_word(price: Int?) -> Text { price.map(amount => fixed(amount, 2)) else "" }

fn pesos(centavos: Int) -> Text {
  "${(centavos / 100).with_commas()}.{(centavos % 100).zero_pad(2)}"
}

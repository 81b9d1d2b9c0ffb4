// What one installer has entered so far, and what each request does to it.
import cores
import ./export
import ./frame { is_ok_reply, reply }
import ./materials
import ./offers { Comparison, Offer }
import ./plan_report
import ./pressure { System }
import ./quote
import ./refusal { Refusal }
import ./survey { Step, Survey }
import ./tables { Entry, Tables, is_entered }
import ./tank { Tank }
import ./test_report { suction_warning, test_results }
import ./units { Distance }

// A command that changes the plan, or asks about it.
pub type Request =
  | enter(Entry)
  | tank(Tank)
  | walk(Step)
  | undo
  | show
  | test(Selection, level: Distance?)
  | remedies
  | confirm(number: Int)
  | export

// The faucets that a test opens.
pub type Selection = all | named(List<Text>)

pub type Session {
  tables: Tables = Tables(),
  tank: Tank? = none,
  survey: Survey = Survey(),
  open: Set<Text> = Set(),  // the last test's faucets, until the walk goes on
  comparison: Comparison? = none,
}
  // What's on offer was worked out for the plan as it is now.
  claim if @comparison is some(current) {
    identical(current.system.tables, @tables)
      and @tank == current.system.tank
      and identical(current.system.layout, @survey.plumbing)
      and identical(current.system.open, @open)
  }

  // A system that passes is sold nothing.
  claim if @comparison is some(current) { not current.system.passes() }

pub fn Session.new() -> Session { Session {} }

// Carries out a request, and returns its reply.
pub fn Session.run(edit self, request: Request) -> Text {
  claim if fails { identical(self, old self) }
  claim if succeeds {
    is_carried_out(old self, request, self) and is_ok_reply(result)
  }

  // A test's reply is about the plan as it is now, and the level that it was given.
  claim if request is :test(_, level) and succeeds { result == test_results(@system(@open), level) }

  // It's only answered for a level that the tank can work at, and it withdraws the offers.
  claim if request is :test(_, some(water)) and succeeds {
    @tank is some(described) and described.low <= water <= described.full and @comparison is none
  }

  // `remedies` lists the offers that are kept, and `confirm` gives the one with that number.
  claim if request is :remedies and succeeds and @comparison is some(kept) {
    result == quote.remedies(kept)
  }

  // A system that fails is never sent away without a list.
  claim if request is :remedies and succeeds { (@comparison is none) == @system(@open).passes() }

  claim if request is :confirm(number) {
    if old @comparison is some(kept) and 1 <= number <= kept.offers.size {
      succeeds and result == quote.shopping_list(kept.system, kept.offers[number - 1])
    } else {
      fails
    }
  }

  // The offers keep their numbers until they're withdrawn, or listed again.
  claim if request is not :remedies and @comparison is not none { identical(self, old self) }

  match request {
    :enter(entry) => {
      @tables.enter(entry)
      @comparison = none
      reply(plan_report.entry_summary(entry))
    }
    :tank(described) => {
      notes: List<Text> = if @seems_to_move_tank(described) {
        ["the tank hasn't moved: the walk's drops are as you entered them"]
      } else {
        []
      }

      @tank = described
      @comparison = none
      reply(plan_report.tank_summary(described), notes)
    }
    :walk(step) => {
      @survey.walk(@tables, step)
      @open = Set()
      @comparison = none
      reply(plan_report.position(@survey))
    }
    :undo => {
      @survey.undo(@tables)
      @open = Set()
      @comparison = none
      reply(plan_report.position(@survey))
    }
    :show => {
      tank_line = @tank.map(plan_report.tank_summary) else "no tank yet"
      reply(plan_report.position(@survey), [tank_line] + plan_report.tree(@survey.plumbing))
    }
    :test(:named(names), level) => @test(names, level)
    :test(:all, level) => @test(@survey.plumbing.faucets.map(faucet => faucet.name), level)
    :remedies => @compare_remedies()
    :confirm(number) => quote.shopping_list(@on_offer().system, @offer(number))
    :export => {
      lines = export.commands(@tables, @tank, @survey.steps)
      reply("send those lines on a new connection to get this plan back", lines)
    }
  }
}

// Whether the plan has changed in the way that the request says, and in no other.
spec fn is_carried_out(before: Session, request: Request, after: Session) -> Bool {
  steps = before.survey.steps
  planned = Session { ..before, comparison: after.comparison }
  match request {
    :enter(entry) => is_entered(before.tables, entry, after.tables)
      and identical(after, Session { ..planned, tables: after.tables })
    :tank(described) => identical(after, Session { ..planned, tank: described })
    :walk(step) => after.survey.steps == steps + [step] and is_walked(before, after)
    :undo =>
      steps.size > 0 and after.survey.steps == steps[..steps.size - 1] and is_walked(before, after)
    :test(selection, _) =>
      is_opened(selection, after) and identical(after, Session { ..planned, open: after.open })
    :remedies => identical(after, planned)
    :show | :confirm(_) | :export => identical(after, before)
  }
}

spec fn is_opened(selection: Selection, after: Session) -> Bool {
  match selection {
    :named(names) => every name: Text { after.open.has(name) == names.has(name) }
    :all => every faucet in after.survey.plumbing.faucets { after.open.has(faucet.name) }
  }
}

spec fn is_walked(before: Session, after: Session) -> Bool {
  identical(after.tables, before.tables) and after.tank == before.tank and after.open.is_empty()
}

// He may only be correcting a measurement, so a new height for the stand leaves the pipes alone.
fn Session.seems_to_move_tank(self, described: Tank) -> Bool {
  @tank is some(present)
    and present.stand != described.stand
    and not @survey.plumbing.pipes.is_empty()
}

fn Session.system(self, open: Set<Text>) -> System {
  claim succeeds == (@tank is not none)
  claim if succeeds {
    identical(result.tables, @tables)
      and @tank == result.tank
      and identical(result.layout, @survey.plumbing)
      and identical(result.open, open)
  }

  described = @tank else fail Refusal.no_tank
  System { tables: @tables, tank: described, layout: @survey.plumbing, open }
}

fn Session.test(edit self, names: [Text], level: Distance?) -> Text {
  claim if succeeds { result == test_results(@system(@open), level) }

  if @survey.plumbing.faucets.is_empty() { fail Refusal.no_faucets }
  for name in names {
    if not @survey.plumbing.has_faucet(name) { fail Refusal.unknown_faucet(name) }
  }

  system = @system(Set.of(names))
  if level is some(water) and not system.tank.low <= water <= system.tank.full {
    fail Refusal.level_outside_tank(system.tank.low, system.tank.full)
  }

  results = cores.compute(() => test_results(system, level)) else fail Refusal.interrupted
  @open = system.open
  @comparison = none
  results
}

fn Session.compare_remedies(edit self) -> Text {
  claim if succeeds and @comparison is some(kept) { result == quote.remedies(kept) }
  claim if succeeds { (@comparison is none) == @system(@open).passes() }
  claim if succeeds and @comparison is none {
    result.ends_with(suction_warning(@system(@open), @system(@open).first_suction()))
  }

  claim if fails { identical(self, old self) }

  if @open.is_empty() { fail Refusal.not_tested }
  system = @system(@open)
  passes = cores.compute(() => system.passes()) else fail Refusal.interrupted
  if passes {
    suction = cores.compute(() => system.first_suction()) else fail Refusal.interrupted
    warning = suction_warning(system, suction)
    return reply("the whole system passes, so it needs no remedy{warning}")
  }

  comparison = cores.compute(() => offers.compare(system)) else fail Refusal.interrupted
  listing = cores.compute(() => quote.remedies(comparison)) else fail Refusal.interrupted
  @comparison = comparison
  listing
}

fn Session.on_offer(self) -> read Comparison { @comparison else fail Refusal.nothing_on_offer }

// Remedies are numbered from 1.
fn Session.offer(self, number: Int) -> Offer {
  claim succeeds == (@comparison is some(current) and 1 <= number <= current.offers.size)
  claim if succeeds and @comparison is some(current) {
    identical(result, current.offers[number - 1])
  }

  claim if succeeds {
    result.change.applied_to(@system(@open)).passes()
      and materials.for_remedy(@system(@open), result.change) == result.bill
  }

  current = @on_offer()
  if not 1 <= number <= current.offers.size { fail Refusal.unknown_remedy }
  current.offers[number - 1]
}

// Why a line was refused, and how the installer is told.
import ./amounts { litres, metres }
import ./plumbing { Ending }
import ./units { Distance, Flow }

pub type Refusal =
  | unknown_command
  | not_utf8
  | too_long(limit: Int)
  | usage(form: Text)
  | bad_name
  | bad_distance
  | bad_bore
  | bad_flow
  | bad_price
  | bad_count
  | bad_row
  | rows_out_of_order
  | table_continued(size: Text, last_flow: Flow)
  | levels_reversed
  | too_many(what: Text, limit: Int)
  | unknown_size(name: Text)
  | unknown_fitting(size: Text, kind: Text)
  | unknown_pipe(name: Text)
  | name_taken(what: Text, name: Text)
  | at_tank
  | pipe_has_ended(name: Text, Ending)
  | nothing_to_undo
  | reserved_name(Keyword)
  | misplaced_at
  | level_outside_tank(low: Distance, full: Distance)
  | unknown_faucet(name: Text)
  | no_tank
  | no_faucets
  | not_tested
  | interrupted
  | nothing_on_offer
  | unknown_remedy

// The words that mean something in a test, and so can't be a faucet's name.
pub table Keyword | word: Str | meaning: Str {
  every_faucet    | "all"     | "'test all' opens every one"
  water_level     | "at"      | "'at M' gives a test's water level"
}

pub fn Refusal.message(self) -> Text {
  match self {
    :unknown_command => "unknown command; 'help' lists them"
    :not_utf8 => "that line isn't in UTF-8; set your terminal or editor to it"
    :too_long(limit) => "a line can have at most {limit} bytes"
    :usage(form) => "write it as: {form}"
    :bad_name => "a name has up to 40 bytes, and no control characters"
    :bad_distance => "metres go from 0 to 1000, with up to 3 decimals, as in 2.5"
    :bad_bore => "a bore is above 0 and up to 1000 mm, with up to 2 decimals"
    :bad_flow => "a flow is above 0 and up to 10000 L/min, with up to 2 decimals"
    :bad_price => "a price goes from 0 to 1000000 pesos, with up to 2 decimals"
    :bad_count => "a count is how many fittings, from 1 to 20, and not their angle"
    :bad_row => "a row is FLOW:LOSS, where LOSS goes from 0 to 1000, with up to 3 decimals"
    :rows_out_of_order => "each row needs more flow than the one before, and no less loss"
    :table_continued(size, last_flow) =>
      "{size} already has a table up to {litres(last_flow)}, so give its whole table on one line"
    :levels_reversed => "the lowest working level can't be above the full level"
    :too_many(what, limit) => "a plan can have at most {limit} {what}"
    :unknown_size(name) => "your tables have no size {name}; add it with 'size'"
    :unknown_fitting(size, kind) => "your tables have no {size} {kind}; add it with 'fitting'"
    :unknown_pipe(name) => "there's no pipe called {name}"
    :name_taken(what, name) => "there's already a {what} called {name}"
    :at_tank => "you're at the tank; leave it with 'pipe'"
    :pipe_has_ended(name, ending) =>
      "{name} ends here, at {ending_name(ending)}; go on with a new 'pipe'"
    :nothing_to_undo => "the walk has no steps to undo"
    :reserved_name(keyword) => "a faucet can't be called {keyword.word}, since {keyword.meaning}"
    :misplaced_at => "'at M' comes once, at the end of a test, after 'all' or the faucets"
    :level_outside_tank(low, full) => "the level must be from {metres(low)} to {metres(full)}"
    :unknown_faucet(name) => "there's no faucet called {name}"
    :no_tank => "describe the tank first, with 'tank'"
    :no_faucets => "walk to a 'faucet' first"
    :not_tested => "open some faucets first, with 'test'"
    :interrupted => "the calculation was interrupted; try again"
    :nothing_on_offer => "nothing is on offer for the plan as it is now; ask with 'remedies'"
    :unknown_remedy => "that isn't the number of a remedy on the list"
  }
}

table ending_name(ending: Ending) -> Str {
  :branch_or_faucet => "a branch or a faucet"
  :vent             => "a vent"
}

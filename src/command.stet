// Parses a line into a command, and checks the range of each number.
import ./friction { Curve, Row }
import ./refusal { Keyword, Refusal }
import ./session { Request, Selection }
import ./tables { Entry, Fitting, Stand }
import ./tank { Tank }
import ./units {
  BendCount, Bore, Demand, Distance, Flow, Gradient, ListedGradient, Metres, Millimetres, Pesos,
  Price,
}

pub const byte_order_mark = "\u{feff}"  // Some editors begin a file with one.
const digits = ascii_set("0123456789")
const max_name_size = 40
const max_rows = 100  // However they were typed, this many fit on a line when they're exported.

// Only a request about the plan reaches the session. The others are about the dialogue itself.
pub type Command = plan(Request) | refused | help | quit

table Verb | form: Str                      | meaning: Str {
  size     | "size SIZE BORE_MM [PRICE]"    | "a pipe size, and its price a metre"
  friction | "friction SIZE FLOW:LOSS ..."  | "metres lost in 100 m of it, at each flow"
  fitting  | "fitting SIZE KIND M [PRICE]"  | "a bend or valve, and its equivalent length"
  stand    | "stand M PRICE"                | "a stand that you could put the tank on"
  tank     | "tank stand M low M full M"    | "its stand, and its levels above the outlet"
  pipe     | "pipe NAME SIZE"               | "start a pipe or a branch where you stand"
  length   | "length M"                     | "follow it on the level"
  drop     | "drop M"                       | "follow it straight down"
  rise     | "rise M"                       | "follow it straight up"
  bend     | "bend KIND [COUNT]"            | "pass a fitting from your tables"
  faucet   | "faucet NAME FLOW M"           | "a faucet, its demand and the head it needs"
  vent     | "vent NAME SIZE M"             | "an air vent that rises from where you stand"
  back     | "back"                         | "back out to where this pipe began"
  goto     | "goto PIPE"                    | "return to the end of any pipe"
  undo     | "undo"                         | "take back the last step of the walk"
  show     | "show"                         | "the plumbing so far"
  test     | "test FAUCET ..., or test all" | "open those faucets, and judge the pressure"
  remedies | "remedies"                     | "compare the ways to pass the last test"
  confirm  | "confirm NUMBER"               | "list the materials for that remedy"
  export   | "export"                       | "the commands that enter this plan again"
  refused  | "refused"                      | "list the refused lines, and stop warning of them"
  help     | "help"                         | "this list"
  quit     | "quit"                         | "end the dialogue, and forget the plan"
}

pub fn help_rows() -> List<List<Text>> {
  var rows = List<List<Text>>()
  for verb in Verb.all {
    rows.push([verb.form, verb.meaning])
    if verb is :test {
      rows.push(["test ... at M", "the same, with heights and heads for M of water"])
    }
  }

  rows
}

// A line without its byte order mark or comment. Its first word says how to parse the rest, and
// what it means if the rest is refused.
pub type Line { text: [u8], first_word: FirstWord }

type FirstWord = missing | unknown | verb(Verb)

pub fn Line.new(bytes: [u8]) -> Line {
  text = (bytes.strip_prefix(byte_order_mark) else bytes).cut('#').0
  word = text.words().first() else return Line { text, first_word: :missing }
  verb = Verb.from_name(word.utf8_lossy().lower_ascii())
  Line { text, first_word: if verb is some(known) { :verb(known) } else { :unknown } }
}

// Whether the first word is `test`, whatever is wrong with the rest.
pub fn Line.is_test(self) -> Bool { @first_word is :verb(:test) }

// Whether the plan may be missing something if this line is refused.
pub fn Line.may_describe_plan(self) -> Bool {
  match @first_word {
    :missing => false
    :unknown => true  // It could have been meant as any command.
    :verb(verb) =>
      verb is not :test | :remedies | :confirm | :show | :export | :help | :quit | :refused
  }
}

// Returns none for a line that's blank or only has a comment.
pub fn Line.parse(self) -> Command? {
  claim if succeeds { (result is some(:plan(:test(..)))) == @is_test() }

  if @first_word is :missing { return none }
  :verb(verb) = @first_word else fail Refusal.unknown_command
  words = (@text.utf8() else fail Refusal.not_utf8).words().list()
  match (verb, words[1..]) {
    (:refused, []) => :refused
    (:help, []) => :help
    (:quit, []) => :quit
    else => :plan(parse_request(verb, words[1..]))
  }
}

fn parse_request(verb: Verb, words: [Str]) -> Request {
  match (verb, words) {
    (:size, [name, bore]) => :enter(:size(parse_name(name), parse_bore(bore), none))
    (:size, [name, bore, price]) =>
      :enter(:size(parse_name(name), parse_bore(bore), parse_price(price)))
    (:friction, [size, _, ..]) => :enter(:friction(parse_name(size), parse_curve(words[1..])))
    (:fitting, [size, kind, length]) => :enter(parse_fitting(size, kind, length, none))
    (:fitting, [size, kind, length, price]) =>
      :enter(parse_fitting(size, kind, length, parse_price(price)))
    (:stand, [height, price]) =>
      :enter(:stand(Stand { height: parse_distance(height), price: parse_price(price) }))
    (:tank, ["stand", stand, "low", low, "full", full]) =>
      :tank(tank_of(parse_distance(stand), parse_distance(low), parse_distance(full)))
    (:pipe, [name, size]) => :walk(:pipe(parse_name(name), parse_name(size)))
    (:length, [length]) => :walk(:part(:level(parse_distance(length))))
    (:drop, [length]) => :walk(:part(:drop(parse_distance(length))))
    (:rise, [length]) => :walk(:part(:rise(parse_distance(length))))
    (:bend, [kind]) => :walk(:part(:bend(parse_name(kind), 1)))
    (:bend, [kind, count]) => :walk(:part(:bend(parse_name(kind), parse_count(count))))
    (:faucet, [name, demand, head]) =>
      :walk(:faucet(parse_faucet_name(name), parse_flow(demand), parse_distance(head)))
    (:vent, [name, size, height]) =>
      :walk(:vent(parse_name(name), parse_name(size), parse_distance(height)))
    (:back, []) => :walk(:back)
    (:goto, [pipe]) => :walk(:go_to(parse_name(pipe)))
    (:undo, []) => :undo
    (:show, []) => :show
    (:test, [_, .., "at", level]) => {
      water = parse_distance(level)  // A bad level is reported before a bad name.
      :test(parse_selection(words[..words.size - 2]), water)
    }
    (:test, [_, ..]) => :test(parse_selection(words), none)
    (:remedies, []) => :remedies
    (:confirm, [number]) => :confirm(number.to_int() else fail Refusal.unknown_remedy)
    (:export, []) => :export
    else => fail Refusal.usage(verb.form)
  }
}

fn tank_of(stand: Distance, low: Distance, full: Distance) -> Tank {
  if low > full { fail Refusal.levels_reversed }
  Tank { stand, low, full }
}

fn parse_selection(names: [Str]) -> Selection {
  if names.has("at") { fail Refusal.misplaced_at }
  if names is ["all"] { :all } else { :named(names.map(parse_name)) }
}

fn parse_fitting(size: Str, kind: Str, length: Str, price: Price?) -> Entry {
  fitting = Fitting { equivalent_length: parse_distance(length), price }
  :fitting(parse_name(size), parse_name(kind), fitting)
}

fn parse_curve(words: [Str]) -> Curve {
  if words.size > max_rows {
    fail Refusal.too_many("friction rows for one size", max_rows)
  }

  var curve = Curve()
  for word in words {
    (flow, some(loss)) = word.cut(':') else fail Refusal.bad_row
    row = Row { flow: parse_flow(flow), gradient: parse_gradient(loss) }
    if not curve.push(row) { fail Refusal.rows_out_of_order }
  }

  curve
}

// Names are sent back to a terminal.
fn parse_name(word: Str) -> Text {
  if word.size > max_name_size or word.chars.any(c => c.is_unsafe_to_print()) {
    fail Refusal.bad_name
  }

  word
}

fn parse_faucet_name(word: Str) -> Text {
  for keyword in Keyword.all {
    if word == keyword.word { fail Refusal.reserved_name(keyword) }
  }

  parse_name(word)
}

// `read` alone would drop extra zeros, but 5.200 may have been meant as 5,200.
fn read_number<D: Decimal>(word: Str) -> D? {
  if word.cut('.').1 is some(fraction) and fraction.skip(0, digits) > D.places { return none }
  D.read(word)
}

fn parse_distance(word: Str) -> Distance {
  number = read_number<Metres>(word) else fail Refusal.bad_distance
  Distance.of(number) else fail Refusal.bad_distance
}

fn parse_bore(word: Str) -> Bore {
  number = read_number<Millimetres>(word) else fail Refusal.bad_bore
  Bore.of(number) else fail Refusal.bad_bore
}

fn parse_flow(word: Str) -> Demand {
  number = read_number<Flow>(word) else fail Refusal.bad_flow
  Demand.of(number) else fail Refusal.bad_flow
}

fn parse_gradient(word: Str) -> ListedGradient {
  number = read_number<Gradient>(word) else fail Refusal.bad_row
  ListedGradient.of(number) else fail Refusal.bad_row
}

fn parse_price(word: Str) -> Price {
  number = read_number<Pesos>(word) else fail Refusal.bad_price
  Price.of(number) else fail Refusal.bad_price
}

fn parse_count(word: Str) -> BendCount {
  number = word.to_int() else fail Refusal.bad_count
  BendCount.of(number) else fail Refusal.bad_count
}

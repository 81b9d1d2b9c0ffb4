fn parse(line: [u8]) -> Command? { Line(line).parse() }

// Returns none for a line that's blank or only has a comment.
pub fn request_in(line: [u8]) -> Request? {
  :plan(request) = try parse(line) else panic("that line isn't about the plan")
  request
}

expect request_in("Tank  stand 0.3 low .15 full 1.2 # on the roof")
  == :tank(Tank { stand: 0.3, low: 0.15, full: 1.2 })

expect parse("tank stand 0 low 2 full 1") fails :levels_reversed
expect parse("tank 0 1 2") fails :usage("tank stand M low M full M")
expect parse("bend elbow 0") fails :bad_count
expect parse("faucet all 8 1") fails :reserved_name(:every_faucet)
expect request_in("vent roof cu13 1.8") == :walk(:vent("roof", "cu13", 1.8))
expect parse("vent roof 1.8") fails :usage("vent NAME SIZE M")
expect parse("vent roof cu13 -1") fails :bad_distance
expect parse("test") fails :usage(_)
expect parse("tnak") fails :unknown_command
expect parse([0xff]) fails :unknown_command

test "a blank line or a comment is no command" { expect parse(each("", " \t", "# a note")) is none }

test "a distance is refused, and not rounded or clamped" {
  word = each("-1", "1000.001", "0.0001", "1,5", "2m", "nan", "1e999")
  expect parse("tank stand {word} low 0 full 1") fails :bad_distance
}

type Digit = Int where 0 <= it <= 9
type FewDigits = List<Digit> where it.size <= 6

// Each place that a number can go is marked N, and comes with the decimals that it may have.
test "a number is accepted exactly when it's typed with no more decimals than it may have" (
  decimals: FewDigits,
) {
  set_time_limit(120s)
  (form, allowed) = each(
    ("size s N", 2),
    ("size s 13 N", 2),
    ("friction s N:1", 2),
    ("friction s 0.5:0 9:N", 3),
    ("fitting s elbow N", 3),
    ("fitting s elbow 1 N", 2),
    ("stand N 1", 3),
    ("stand 1 N", 2),
    ("tank stand N low 0 full 9", 3),
    ("tank stand 0 low N full 9", 3),
    ("tank stand 0 low 0 full N", 3),
    ("length N", 3),
    ("drop N", 3),
    ("rise N", 3),
    ("faucet f N 1", 2),
    ("faucet f 1 N", 3),
    ("vent v s N", 3),
    ("test all at N", 3),
  )
  digits = decimals.map(digit => "{digit}").join("") + "0".repeat(each(0, 1, 4))
  line = form.replace("N", "{each("5", "+05")}.{digits}{each("", "e0", "E+00")}")
  request = parse(line) catch _ { none }
  expect (request is not none) == (digits.size <= allowed)
}

// No fitting's angle is ever read as a count, whether it's 22.5, 45, 90 or a full turn.
test "a bend's count is a whole number from 1 to 20, and anything else gets the same error" {
  count = each(-1..=360)
  ending = each("", ".0", ".5", "°", "x")
  line = "bend elbow {count}{ending}"
  if 1 <= count <= 20 and ending == "" {
    expect request_in(line) is some(:walk(:part(:bend("elbow", passed)))) and passed == count
  } else {
    expect parse(line) fails :bad_count
  }
}

test "a test may end with a level" {
  expect request_in("test shower basin") == :test(:named(["shower", "basin"]), none)
  expect request_in("test shower basin at 0.9") == :test(:named(["shower", "basin"]), 0.9)
  expect request_in("TEST all at 0 # it's empty") == :test(:all, 0)
  expect parse("test at at half") fails :bad_distance
  expect request_in("test At 0.5") == :test(:named(["At", "0.5"]), none)
  expect parse(
    "test shower at {each("half", "0.5001", "-1", "1000.001", "at")}"
  ) fails :bad_distance
}

test "any other 'at' in a test is refused" {
  words = each("at", "shower at", "all at", "at 0.5", "at at 0.5", "a at 0.5 b", "a at 0.5 at 0.5")
  expect parse("test {words}") fails :misplaced_at
}

test "any bytes are parsed or refused" (line: List<u8>) {
  _ = parse(line) catch _ { none }
}

test "a line that begins with a command is never called unknown" (rest: List<u8>) {
  mark = each("", "\u{feff}")
  for verb in Verb.all {
    _ = parse(concat([mark, verb.name, " ", rest])) catch refusal {
      expect refusal is not :unknown_command
      none
    }
  }
}

test "the tables' entries are parsed" {
  expect request_in("size ½ 14.5") == :enter(:size("½", 14.5, none))
  expect request_in("size cu13 14.5 95.50") == :enter(:size("cu13", 14.5, 95.5))
  expect request_in("stand 1.5 2400") == :enter(:stand(Stand { height: 1.5, price: 2400 }))
  expect request_in("fitting cu13 elbow 0.4 9")
    == :enter(:fitting("cu13", "elbow", Fitting { equivalent_length: 0.4, price: 9 }))
  expect request_in("friction cu13 4:1.9 8:6.5") is some(:enter(:friction("cu13", curve)))
    and curve.rows == [Row { flow: 4, gradient: 1.9 }, Row { flow: 8, gradient: 6.5 }]
}

test "a bad entry is refused" {
  expect parse("size cu13 0") fails :bad_bore
  expect parse("size cu13 13 -1") fails :bad_price
  expect parse("size {"x".repeat(41)} 13") fails :bad_name
  expect parse("size a{Char(u8(27))} 13") fails :bad_name
  expect parse("friction cu13") fails :usage(_)
  expect parse("friction cu13 {each("4", "4:", "4:-1", "4:1:2")}") fails :bad_row
  expect parse("friction cu13 {List.filled_by(101, i => "{i + 1}:1").join(" ")}") fails :too_many(
    _,
    100,
  )
  expect parse("friction cu13 0:0") fails :bad_flow
  expect parse("friction cu13 8:6.5 4:1.9") fails :rows_out_of_order
}

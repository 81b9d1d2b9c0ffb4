expect parse("Tank  stand 0.3 low .15 full 1.2 # on the roof")
  == :tank(Tank { stand: 0.3, low: 0.15, full: 1.2 })

expect parse("tank stand 0 low 2 full 1") fails :levels_reversed
expect parse("tank 0 1 2") fails :usage("tank stand M low M full M")
expect parse("tnak") fails :unknown_command
expect parse([0xff]) fails :unknown_command

test "a blank line or a comment is no command" { expect parse(each("", " \t", "# a note")) is none }

test "a distance is refused, and not rounded or clamped" {
  word = each("-1", "1000.001", "0.0001", "1,5", "2m", "nan", "1e999")
  expect parse("tank stand {word} low 0 full 1") fails :bad_distance
}

test "any bytes are parsed or refused" (line: List<u8>) {
  _ = parse(line) catch _ { none }
}

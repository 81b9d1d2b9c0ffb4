// Parses a line into a command, and checks the range of each number.
import unicode
import ./refusal { Refusal }
import ./tank { Tank }
import ./units { Distance, Metres }

pub type Command = tank(Tank) | help | quit

table Verb | form: Str                   | meaning: Str {
  tank     | "tank stand M low M full M" | "the stand's height, and the water levels above the outlet"
  help     | "help"                      | "this list"
  quit     | "quit"                      | "end the dialogue, and forget the plan"
}

pub fn help_lines() -> List<Text> {
  rows: List<List<Text>> = Verb.all.map(verb => [verb.form, verb.meaning])
  unicode.format_table(rows, []).lines().map(line => Text(line))
}

// Returns none for a line that's blank or only has a comment.
pub fn parse(line: [u8]) -> Command? {
  (before_comment, _) = line.cut('#')
  text = before_comment.utf8() else fail Refusal.unknown_command
  words = text.words().list()
  first = try words.first()
  verb = Verb.from_name(first.lower_ascii()) else fail Refusal.unknown_command
  match (verb, words[1..]) {
    (:tank, ["stand", stand, "low", low, "full", full]) =>
      :tank(tank_of(parse_distance(stand), parse_distance(low), parse_distance(full)))
    (:help, []) => :help
    (:quit, []) => :quit
    else => fail Refusal.usage(verb.form)
  }
}

fn tank_of(stand: Distance, low: Distance, full: Distance) -> Tank {
  if low > full { fail Refusal.levels_reversed }
  Tank { stand, low, full }
}

fn parse_distance(word: Str) -> Distance {
  metres = Metres.read(word) else fail Refusal.bad_distance
  Distance.of(metres) else fail Refusal.bad_distance
}

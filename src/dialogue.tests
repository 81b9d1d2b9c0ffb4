// What the installer is told after a line was refused, with the real main on a simulated network.
import random { Rng }
import server/scenarios { close }
import ./fixtures { house_script, house_tables, parapet_walk, roof_run }
import ./helpers { pass }
import ./main { send, with_server }

with scenarios

const for_earlier_test = "; your last test was refused, so this is for the one before"

test "help gives each way to write a command a row of its own" {
  form = each("refused", "vent NAME SIZE M", "test ... at M")
  with_server(() => { expect send("a", "help\n").contains("\n  {form}  ") })
}

// ## Refused lines

test "a shower that passes because of a typo comes with a warning, until the typo is seen" {
  with_server(() => {
    _ = send("a", house_script.replace("pipe riser cu13", "pipe riser cu31"))
    expect send("a", "test shower\n").ends_with("{pass}; 4 lines were refused, see 'refused'\n")
    expect send("a", "refused\n").lines() == [
      "  line 40: your tables have no size cu31; add it with 'size'",
      "  line 41: bath ends here, at a branch or a faucet; go on with a new 'pipe'",
      "  line 42: bath ends here, at a branch or a faucet; go on with a new 'pipe'",
      "  line 52: you're at the tank; leave it with 'pipe'",
      "ok 4 lines were refused",
    ]
    expect send("a", "test shower\n").ends_with("{pass}\n")
    expect send("a", "refused\n") == "ok no lines were refused\n"
  })
}

test "a cure that's cheap because of a typo comes with a warning, on that connection alone" {
  with_server(() => {
    _ = send("a", house_script.replace("length 4", "lenght 4"))
    _ = send("b", house_script)
    warning = "; 2 lines were refused, see 'refused'\n"
    for line in ["test shower\n", "remedies\n", "export\n", "confirm 1\n"] {
      expect send("a", line).ends_with(warning)
      expect not send("b", line).contains("refused")
    }

    expect send("a", "confirm 1\n")
      .ends_with("ok $955.50 in materials for main in cu19, bath in cu19{warning}")
  })
}

test "a typo withdraws nothing" {
  with_server(() => {
    _ = send("a", "{house_script}test shower basin\nremedies\n")
    expect send("a", "tnak\ndrop 1,5\nback\ntest tub\n")
        .lines()
        .count(line => line.starts_with("error "))
      == 4
    warnings = "{for_earlier_test}; 3 lines were refused, see 'refused'"
    expect send("a", "confirm 2\n")
      .ends_with("ok $2,261.50 in materials for a 2 m stand{warnings}\n")
  })
}

test "a refused question isn't counted, and 'refused' withdraws nothing" {
  with_server(() => {
    _ = send("a", "{house_script}test nobody\ntest shower\nremedies\nconfirm 9\n")
    receipt = "ok $1,166.50 in materials for a 1 m stand"
    expect send("a", "confirm 1\n").ends_with("{receipt}\n")
    expect send("a", "drop 1,5\nconfirm 1\n")
      .ends_with("{receipt}; 1 line was refused, see 'refused'\n")
    expect send("a", "refused\n").ends_with("ok 1 line was refused\n")
    expect send("a", "confirm 1\n").ends_with("{receipt}\n")
  })
}

test "a bad level isn't counted, and withdraws nothing" {
  with_server(() => {
    _ = send("a", "{house_script}test shower\nremedies\n")
    for level in ["0.149", "1.201"] {
      expect send("a", "test shower at {level}\n")
        == "error the level must be from 0.15 m to 1.2 m\n"
    }

    for words in [
      "shower at",
      "at 0.5",
      "shower at half",
      "shower at 0.5001",
      "shower at 0.5 basin",
    ] {
      expect send("a", "test {words}\n").starts_with("error ")
    }

    expect send("a", "confirm 1\n")
      .ends_with("ok $1,166.50 in materials for a 1 m stand{for_earlier_test}\n")
  })
}

test "a refused vent is counted, and one that's undone no longer ends its pipe" {
  with_server(() => {
    _ = send("a", roof_run())
    expect send("a", "vent edge cu13 2\nvent extra cu31 2\n").lines() == [
      "error there's already a vent called edge",
      "error your tables have no size cu31; add it with 'size'",
    ]
    expect send("a", "refused\n").ends_with("ok 2 lines were refused\n")
    expect send("a", "pipe stub cu13\nvent extra cu13 2\nlength 1\n")
      .ends_with("error stub ends here, at a vent; go on with a new 'pipe'\n")
    _ = send("a", "undo\nlength 1\n")
    expect send("a", "show\n").lines()[1..] == [
      "  pipe run: 4.3 m of cu13, 0.3 m down",
      "    vent edge: 1.8 m of cu13",
      "    pipe down: 3 m of cu19, 3 m down",
      "      faucet shower: 8 L/min, needs 0.8 m",
      "      pipe stub: 1 m of cu13, 0 m down",
      "ok at the end of stub: 1 m of cu13, 0 m down",
    ]
  })
}

test "a pipe is only said to end at a vent if it has no branch or faucet" {
  with_server(() => {
    _ = send("a", "{house_tables}pipe a cu13\ndrop 2\nvent v cu13 4\n")
    expect send("a", "length 1\n") == "error a ends here, at a vent; go on with a new 'pipe'\n"
    expect send("a", "faucet f 4 1\nlength 1\n")
      .ends_with("error a ends here, at a branch or a faucet; go on with a new 'pipe'\n")
    expect send("a", "undo\nundo\nlength 1\n")
      .ends_with("ok at the end of a: 3 m of cu13, 2 m down\n")
  })
}

test "'refused' lists the first 20 lines, and counts them all" {
  count = each(20, 21, 25, 1_000)
  with_server(() => {
    _ = send("a", house_script + "oops\n".repeat(count))
    listed = List.filled_by(20, i => "  line {53 + i}: unknown command; 'help' lists them\n")
    expect send("a", "refused\n") == "{listed.join("")}ok {count} lines were refused\n"
  })
}

// ## A refused test

test "a bare 'test' is told how to write one" {
  with_server(() => {
    _ = send("a", "")
    expect send("a", "test\n") == "error write it as: test FAUCET ..., or test all\n"
  })
}

test "after a mistyped test, a quote says that it's for the one before" {
  with_server(() => {
    _ = send("a", "{house_script}test shower\n")
    listing = send("a", "remedies\n").trim_end()
    expect listing.ends_with("ok 5 remedies, cheapest first; 'confirm' one by its number")

    expect send("a", "test shower basin snk\n") == "error there's no faucet called snk\n"
    expect send("a", "remedies\n") == "{listing}{for_earlier_test}\n"
    expect send("a", "refused\n") == "ok no lines were refused\n"
    expect send("a", "confirm 1\n")
      .ends_with("ok $1,166.50 in materials for a 1 m stand{for_earlier_test}\n")
    expect send("a", "test shower basin sink\nremedies\nconfirm 1\n")
      .ends_with("ok $2,676.00 in materials for a 1 m stand, main in cu19, riser in cu19\n")
  })
}

test "a list with no remedy is warned of a mistyped test, and a misspelt one is only counted" {
  hopeless = "ok no remedy was found in your tables for shower, jets"
  with_server(() => {
    _ = send("a", "{house_script}goto riser\nfaucet jets 8 15\ntest shower\n")
    expect send("a", "test shwer\n").starts_with("error ")
    expect send("a", "remedies\n").ends_with("{hopeless}{for_earlier_test}\n")
    _ = send("a", "test shower\n")
    expect send("a", "tset sink\n").starts_with("error ")
    expect send("a", "remedies\n").ends_with("{hopeless}; 1 line was refused, see 'refused'\n")
  })
}

// Only a line that's too long is counted, and 'refused' clears that warning but not this one.
test "however a test is refused, only an accepted test stops the warning" {
  spoiled: Text = each(
    "test",
    "TEST nobody",
    "test shower at 9",
    "test at 0.5 shower",
    "test {"shower ".repeat(300)}",
    "{" \t".repeat(each(1_022, 1_023, 1_024, 50_000))}test shower",
  )
  meanwhile = each("", "stand 3 900\n", "tank stand 0.3 low 1 full 2\n", "show\nconfirm 9\n")
  with_server(() => {
    _ = send("a", "{house_script}test shower\n")
    expect send("a", "{spoiled}\n").starts_with("error ")
    expect send("a", "{meanwhile}refused\nremedies\n").ends_with("{for_earlier_test}\n")
    expect not send("a", "export\n").contains("refused")
    expect not send("a", "test all at 1\nremedies\nconfirm 1\n").contains("refused")
  })
}

test "a line that's too long is only taken for a test if that's its first word" {
  line = each("testy", "# test", "show test", "").pad_end(5_000)
  with_server(() => {
    _ = send("a", "{house_script}test shower\nremedies\n")
    expect send("a", "{line}\ntest shower\n").starts_with("error a line can have at most")
    expect send("a", "remedies\n{line}\nconfirm 1\n")
      .ends_with("for a 1 m stand; 2 lines were refused, see 'refused'\n")
  })
}

test "suction comes first, then the refused test, and the count last" {
  with_server(() => {
    _ = send("a", "{house_tables}{parapet_walk}test shower\nremedies\n")
    expect send("a", "length 1,5\ntest shower at 9\n").count("error ") == 2
    warnings = "; relies on suction in main{for_earlier_test}; 1 line was refused, see 'refused'"
    expect send("a", "confirm 1\n")
      .ends_with("ok $1,166.50 in materials for a 1 m stand{warnings}\n")
  })
}

// ## Random dialogues

const sample_lines: List<Text> = [
  "size cu32 32.8 420",
  "friction cu13 20:40",
  "fitting cu13 heater 3",
  "stand 3 900",
  "tank stand 0.3 low 0.15 full 1.2",
  "tank stand 0.3 low 1 full 2",
  "pipe yard cu13",
  "length 2",
  "drop 1",
  "rise 0.1",
  "bend tee",
  "faucet hose 4 1",
  "back",
  "goto bath",
  "undo",
  "show",
  "test",
  "test shower",
  "test all",
  "test hose",
  "test shower at 0.9",
  "test all at 1.1",
  "remedies",
  "remedies",
  "confirm 1",
  "confirm 2",
  "confirm 9",
  "export",
  "help",
  "quit now",
  "refused",
  "refused now",
  "",
  "# a note",
]

// Returns a line's first word in lower case, and its bytes. It's mistyped about half the time.
fn random_line(edit rng: Rng) -> (Text, List<u8>) {
  line = sample_lines[rng.below(sample_lines.size)]
  (word, rest) = line.cut(' ')
  match rng.below(16) {
    0 | 1 => ("x{word}", concat(["x", line]))
    2 => (word, concat([line, " 1,5"]))
    3 => (word, concat([line, " ca", [u8(0xf1)], "o"]))
    4 => (word, concat([line.pad_end(2_049)]))
    5 => (word, concat(["\u{feff} \t", word.upper_ascii(), " ", rest else "", "\r"]))
    6 => (word, concat([line, "# a note"]))
    7 => (word, concat(["\u{feff}", line.pad_start(2_046 + rng.below(3_000))]))
    else => (word, concat([line]))
  }
}

fn send_line(connection: Str, line: [u8]) -> Text { send(connection, concat([line, "\n"])) }

fn tally(count: Int) -> Text {
  match count {
    0 => "no lines were refused"
    1 => "1 line was refused"
    else => "{count} lines were refused"
  }
}

// A careful twin sends only the lines that were accepted, and never asks what was refused.
test "in any dialogue, refused lines add a warning to each answer, and change nothing else" {
  set_time_limit(120s)
  answering: List<Text> = ["test", "remedies", "confirm", "export"]
  quoting: List<Text> = ["remedies", "confirm"]
  uncounted: List<Text> = answering + ["show", "help", "quit", "refused"]
  with_server(() => {
    var rng = random.new(4), warned = List<Text>(), listed = List<Size>()
    var outdated = List<Text>()  // the error of the last test, for each quote that followed one
    for round in 0..50 {
      (careless, twin) = ("careless-{round}", "twin-{round}")
      for name in [careless, twin] { _ = send(name, "{house_script}test shower\nremedies\n") }
      var waiting = List<Text>(), number = house_script.lines().size + 2, last_test = "ok"
      for _ in 0..80 {
        (word, line) = random_line(edit rng)
        number += 1
        reply = send_line(careless, line)
        if word == "test" { last_test = reply }
        if reply.strip_prefix("error ") is some(message) {
          if line.size > 2_048 or not uncounted.has(word) {
            waiting.push("  line {number}: {message}")
          }
        } else if word == "refused" {
          expect reply == waiting.first_items(20).join("") + "ok {tally(waiting.size)}\n"
          listed.push(waiting.size)
          waiting.clear()
        } else if answering.has(word) {
          var expected = Text(send_line(twin, line).trim_end())
          if quoting.has(word) and last_test.starts_with("error ") {
            expected.add(for_earlier_test)
            outdated.push(last_test)
          }

          if not waiting.is_empty() {
            expected.add("; {tally(waiting.size)}, see 'refused'")
            warned.push(word)
          }

          expect reply == "{expected}\n"
        } else {
          expect reply == send_line(twin, line)
        }
      }

      close(careless)
      close(twin)
    }

    // The comparison would show little unless it met each kind of answer, of list and of bad test.
    for word in answering { expect warned.count(each => each == word) >= 5 }
    expect listed.has(0) and listed.has(1) and listed.any(count => count > 20)
    for cause in ["no faucet called", "write it as", "UTF-8", "2048 bytes"] {
      expect outdated.any(error => error.contains(cause))
    }
  })
}

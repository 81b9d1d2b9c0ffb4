// Lines that could be read in a way that the installer didn't mean, and so are refused.
import server/scenarios
import ./fixtures { house_script, house_tables }
import ./helpers { Installer, exported_script, failure_at }
import ./main { greeting, send, with_server }

with scenarios

const one_refused = "; 1 line was refused, see 'refused'\n"

test "a price whose point marks the thousands is refused, and not read as a few pesos" {
  with_server(() => {
    replies = send("a", house_script.replace("stand 4 5200", "stand 4 5.200"))
    expect replies.contains(send("b", "stand 4 5.255\n").trim_prefix(greeting))
    expect send("a", "test shower\nremedies\nconfirm 1\n")
      .ends_with("ok $1,166.50 in materials for a 1 m stand{one_refused}")

    expect send("a", "size a 14.500\n").starts_with("error a bore ")
    expect send("a", "size a 14.50 95.50\n") == "ok size a, $95.50 a metre\n"
    _ = send("a", "pipe b cu13\n")
    expect send("a", "length 2.5000\n").starts_with("error metres ")
    expect send("a", "length 2.500\n") == "ok at the end of b: 2.5 m of cu13, 0 m down\n"
  })
}

test "a bend's angle isn't taken for its count, and several bends still add up past 20" {
  with_server(() => {
    _ = send("a", "{house_tables}pipe a cu13\n")
    expect send("a", "bend elbow 90\nbend elbow 21\nbend elbow 0\n")
      == "error a count is how many fittings, from 1 to 20, and not their angle\n".repeat(3)
    expect send("a", "bend elbow 20\nbend elbow 20\n")
      .ends_with("ok at the end of a: 0 m of cu13, 0 m down, 40 elbow\n")
    expect send("a", "refused\n").ends_with("ok 3 lines were refused\n")

    exported = send("a", "export\n")
    expect not send("b", exported_script(exported)).contains("error")
    expect send("b", "export\n") == exported
  })
}

test "a friction table that's continued on a second line keeps its first" {
  with_server(() => {
    _ = send("a", house_script)
    expect send("a", "friction cu13 24:52 28:70\n")
      == "error cu13 already has a table up to 20 L/min, so give its whole table on one line\n"

    results = send("a", "test shower\n")
    expect results.contains("  shower  open     1.050     0.851  ")
    expect results.ends_with(failure_at("shower") + one_refused)
    expect send("a", "friction cu13 4:1.9 8:6.9 12:14.6 16:24.9 20:37.6 24:52 28:70\n")
      == "ok friction of cu13, up to 28 L/min\n"
    expect send("a", "friction cu13 28.01:71\n").starts_with("error cu13 already has a table ")
    expect send("a", "friction cu13 28:70 30:80\n") == "ok friction of cu13, up to 30 L/min\n"
  })
}

test "'all' and 'at' are never taken for a faucet's name" {
  with_server(() => {
    _ = send("a", house_script)
    expect send("a", "test all shower\ntest nobody at 9\nremedies\n").lines() == [
      "error there's no faucet called all",
      "error there's no faucet called nobody",
      "error open some faucets first, with 'test'",
    ]
    expect send("a", "goto bath\nfaucet all 4 1\nfaucet at 4 1\n").lines()[1..] == [
      "error a faucet can't be called all, since 'test all' opens every one",
      "error a faucet can't be called at, since 'at M' gives a test's water level",
    ]
  })
}

test "no faucet may be called at, though a pipe or a vent may" {
  var installer = Installer(house_script)
  expect installer.say("goto bath\nfaucet at 4 0.5") fails :reserved_name(:water_level)
  expect installer.say("faucet At 4 0.5").starts_with("ok ")
  expect installer.say("pipe at cu13\nvent at cu13 4").starts_with("ok ")
}

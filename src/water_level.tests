// A test with `at M`, whose figures are for today's water and whose verdicts aren't.
import ./fixtures { house_script, house_with_offers, roof_run }
import ./helpers { Installer, failure_at, no_remedy_needed, pass }
import ./refusal { Refusal }

test "a test shows the heights and heads for the level that it's given" {
  var installer = Installer(house_script)
  expect installer.say("test shower at 0.5") == """
      heights and heads are for 0.5 m of water
      pipe   size  L/min  friction
      main   cu13   8.00     0.546
      bath   cu13   8.00     0.180
      riser  cu13   8.00     0.125
      faucet  judged  height  friction   head  needs
      basin   alone    2.800     0.201  2.599  0.500  good
      shower  open     1.400     0.851  0.549  0.800  WEAK, though a full tank hides it
      sink    alone    5.400     0.656  4.744  1.000  good
    ok FAIL at shower, with the tank down to 0.15 m
    """
  expect installer.ask("test all at 0.9").last_items(4) == [
    "basin open 3.200 2.849 0.351 0.500 WEAK, though a full tank hides it",
    "shower open 1.800 2.974 -1.174 0.800 WEAK",
    "sink open 5.800 2.777 3.023 1.000 good",
    failure_at("basin, shower"),
  ]
}

test "a vent's head is shown for that level too, and is still never guessed at" {
  var long = Installer(roof_run(length: "20")), short = Installer(roof_run())
  expect long.ask("test shower at 0.6").last_items(4) == [
    "shower open 3.900 1.439 2.461 0.800 good",
    "vent head clearance",
    "edge -0.501 0.300 AIR",
    failure_at("vent edge"),
  ]
  expect short.ask("test shower at 1.2").last_items(4) == [
    "shower open 4.500 0.335 4.165 0.800 good",
    "vent head clearance",
    "edge 1.203 0.300 good",
    pass,
  ]
  expect short.say("remedies") == no_remedy_needed
  expect short.ask("faucet tub 21 0.5\ntest tub at 1.2").last_items(4) == [
    "tub open - - - 0.500 UNKNOWN: no friction for cu13 at 21 L/min",
    "vent head clearance",
    "edge - 0.300 UNKNOWN",
    failure_at("tub, vent edge"),
  ]
}

test "a shower or a vent that only works with today's water doesn't pass" {
  var weak = Installer(house_script), airy = Installer(roof_run(length: "20"))
  lines = weak.ask("test shower at 1.2")
  expect lines.has("shower open 2.100 0.851 1.249 0.800 WEAK, though a full tank hides it")
  expect lines.last() == failure_at("shower")
  expect airy.ask("test shower at 1.2").last_items(2)
    == ["edge 0.099 0.300 AIR", failure_at("vent edge")]
}

// By hand: the pipe is 4 m long, and loses 0.1% of that.
test "a way that's dry at the lowest level has figures once the water reaches it, and still fails" {
  (level, hose, vent) = each(("0.499", "- - -", "-"), ("0.5", "3.500 0.004 3.496", "3.496"))
  var installer = Installer(house_script)
  _ = installer.say("pipe over cu25\nrise 0.5\ndrop 3.5\nfaucet hose 4 1\nvent yard cu13 5")
  expect installer.ask("test hose at {level}").last_items(4) == [
    "hose open {hose} 1.000 DRY: over climbs above the water",
    "vent head clearance",
    "yard {vent} 0.800 UNKNOWN",
    failure_at("shower, hose, vent yard"),
  ]
}

test "a test at any level is the last test, and its remedies are for the lowest level" {
  var installer = Installer(house_with_offers), plain = Installer(house_script)
  _ = plain.say("test shower")
  expect installer.say(
    "test shower at {each("0.15", "0.5", "1.2")}\nconfirm 1"
  ) fails :nothing_on_offer
  expect installer.say("remedies") == plain.say("remedies")
  expect installer.say("confirm 1").ends_with("ok $1,166.50 in materials for a 1 m stand")
}

test "a test at the lowest level only adds its first line" {
  var installer = Installer(house_script)
  expect installer.say("test shower at 0.15")
    == "  heights and heads are for 0.15 m of water\n{installer.say("test shower")}"
}

test "a test's level leaves no trace" {
  var installer = Installer(house_script), untouched = Installer(house_script)
  line = each("show", "export", "test shower")
  expect installer.say("test shower at 0.5\n{line}") == untouched.say(line)
  expect installer.ask("test shower")[0] == "pipe size L/min friction"
}

test "the level has to be within the tank as it's now described" {
  var installer = Installer("size s 13\npipe main s\nfaucet tap 4 1")
  expect installer.say("test tap at 0") fails :no_tank
  expect installer.say("tank stand 0 low 0 full 0\ntest tap at 0")
    .starts_with("  heights and heads are for 0 m of water\n")
  expect installer.say("test all at 0.001") fails :level_outside_tank(0, 0)
  expect installer.say("tank stand 0 low 2 full 3\ntest tap at 0") fails :level_outside_tank(2, 3)
  expect Refusal.level_outside_tank(0, 3).message() == "the level must be from 0 m to 3 m"
}

import ./fixtures { house_script, house_with_offers, roof_run, vented_house }
import ./helpers {
  Installer, exported_script, first_price, friction_notes, no_remedy_needed, prices,
}

test "show draws the plumbing that was walked" {
  var installer = Installer(house_script)
  expect installer.say("show") == """
      tank on a 0.3 m stand, judged with 0.15 m of water
      pipe main: 6.3 m of cu13, 2.3 m down, 1 valve, 2 elbow, 1 tee
        pipe bath: 2 m of cu13, 0 m down, 1 tee
          faucet basin: 4 L/min, needs 0.5 m
          pipe riser: 1.4 m of cu13, 1.4 m up, 1 elbow
            faucet shower: 8 L/min, needs 0.8 m
        pipe downstairs: 6.6 m of cu13, 2.6 m down, 1 elbow
          faucet sink: 6 L/min, needs 1 m
    ok at the tank
    """
}

test "each step says where the installer stands" {
  var installer = Installer(house_script)
  expect installer.say("goto bath") == "ok at the end of bath: 2 m of cu13, 0 m down, 1 tee"
  expect installer.say("pipe toilet cu19\ndrop 3")
    == "ok at the end of toilet: 3 m of cu19, 3 m down"
  expect installer.say("undo") == "ok at the end of toilet: 0 m of cu19, 0 m down"
  expect installer.say("back\nback\nback") == "ok at the tank"
}

const unmoved = "  the tank hasn't moved: the walk's drops are as you entered them\n"

test "a new height for the stand doesn't move the tank, and the reply says so" {
  var installer = Installer(house_script)
  stand = each("1", "0.301", "0")
  expect installer.say("tank stand {stand} low 0.15 full 1.2")
    == "{unmoved}ok tank on a {stand} m stand, judged with 0.15 m of water"
  expect installer.ask("test shower")
    .has("shower open 1.050 0.851 0.199 0.800 WEAK, though a full tank hides it")
  expect installer.say("tank stand {stand} low 0.2 full 1.2")
    == "ok tank on a {stand} m stand, judged with 0.2 m of water"
}

test "the tank is only said not to have moved if the plan had both a pipe and a tank" {
  tank = "tank stand 0.3 low 0 full 1"
  (earlier, is_said) = each(
    ("{tank}\npipe main s", true),
    ("pipe main s\nback\n{tank}", true),
    ("{tank}", false),
    ("{tank}\npipe main s\nundo", false),
    ("pipe main s", false),
  )
  var installer = Installer()
  expect installer.say("size s 13\n{earlier}\ntank stand 1 low 0 full 1").contains(unmoved)
    == is_said
}

test "a test needs a tank, and faucets that exist" {
  var installer = Installer()
  expect installer.say("test all") fails :no_faucets
  expect installer.say("size s 13\npipe main s\nfaucet tap 4 1\ntest all") fails :no_tank
  expect installer.say("test tap tub") fails :unknown_faucet("tub")
}

// By hand: the shower lacks 1.409 m. The 2 m stand adds 1.7 m, and its $161.50 of pipe loses 0.248.
test "remedies are compared, cheapest first" {
  var installer = Installer(house_script)
  expect installer.say("test shower basin\nremedies") == """
      1  $2,198.00  0.02 m to spare at shower   a 1.5 m stand, bath in cu19, riser in cu19
      2  $2,261.50  0.043 m to spare at shower  a 2 m stand
      3  $2,438.00  0.201 m to spare at shower  a 1 m stand, main in cu19
      4  $2,683.00  0.078 m to spare at shower  main in cu25, bath in cu19, riser in cu19
      5  $5,551.50  1.751 m to spare at shower  a 4 m stand
    ok 5 remedies, cheapest first; 'confirm' one by its number
    """
}

test "remedies need a test of the plumbing as it is now" {
  var installer = Installer(house_script)
  expect installer.say("remedies") fails :not_tested
  expect installer.say(
    "test all\n{each("undo", "goto bath\nfaucet tub 2 1")}\nremedies"
  ) fails :not_tested
}

test "a system that passes is sold nothing" {
  var installer = Installer(house_script)
  expect installer.say("tank stand 0.3 low 1 full 2\ntest shower\nremedies") == no_remedy_needed
}

test "a closed faucet that nothing cures rules out every remedy" {
  var installer = Installer(house_script)
  answer = installer.say("goto riser\nfaucet jets 8 15\ntest shower\nremedies")
  expect answer.starts_with("  no cure was found on the present stand\n")
  expect answer.ends_with("ok no remedy was found in your tables for shower, jets")
}

test "a missing price that could hide a remedy is pointed out" {
  var installer = Installer(house_script)
  answer = installer.say("size cu13 14.5\nfitting cu19 tee 0.9\ntest shower\nremedies")
  expect answer.contains("no price for cu13,") and answer.contains("no price for cu19 tee,")
}

test "a wider size with no price is pointed out, when it's the only cure on a stand" {
  var installer = Installer(house_script)
  answer = installer.say("size cu19 20.6\nsize cu25 26.8\ntest shower\nremedies")
  expect answer.contains("no cure was found on the present stand")
  expect answer.contains("no price for cu19,") and answer.contains("no price for cu25,")
}

fn no_friction(size: Str, flow: Str) -> Text {
  "your tables have no friction for {size} at {flow} L/min, which may hide a remedy"
}

test "a table that's too short for a closed faucet is named, in the order of the sizes" {
  var installer = Installer(house_script)
  _ = installer.say("friction cu25 4:0.1\nfriction cu19 4:0.35 7:1\ntest basin")
  expect friction_notes(installer.ask("remedies"))
    == [no_friction("cu19", "8"), no_friction("cu25", "8")]

  _ = installer.say("friction cu19 4:0.35 8:1.25\ntest shower")
  expect friction_notes(installer.ask("remedies")) == [no_friction("cu25", "8")]
}

test "a pipe's own size is named, but not one that no pipe could become" {
  var installer = Installer(house_script)
  _ = installer.say("friction cu13 4:1.9 8:6.9\nsize cu10 {each("10", "14.5")} 60\ntest basin sink")
  lines = installer.ask("remedies")
  expect lines[0].starts_with("1 $1,813.50 ") and lines[lines.size - 1].starts_with("ok 5 remedies")
  expect friction_notes(lines) == [no_friction("cu13", "10")]
}

test "a size with no table is named, unless no water would go through it" {
  var installer = Installer(house_script)
  _ = installer.say("size cu32 32.8 420\nsize cu10 10 60\npipe capped cu10\nlength 1\ntest all")
  expect friction_notes(installer.ask("remedies")) == [no_friction("cu32", "18")]
}

test "a system that passes isn't told of short tables" {
  var installer = Installer(house_script)
  expect installer.say("friction cu25 4:0.1\ntank stand 0.3 low 1 full 2\ntest shower\nremedies")
    == no_remedy_needed
}

// The cheapest cure costs $26,755.
test "a row of 16 showers is offered a cure within a twentieth of the cheapest" {
  var installer = Installer("""
    size cu13 14.5 95
    friction cu13 6:4 12:15 24:53 48:190 96:690
    size cu19 20.6 155
    friction cu19 6:0.73 12:2.6 24:9.5 48:34 96:120
    size cu25 26.8 260
    friction cu25 6:0.2 12:0.73 24:2.6 48:9.6 96:35
    size cu32 32.8 420
    friction cu32 6:0.076 12:0.27 24:0.99 48:3.6 96:13
    size cu38 38.8 590
    friction cu38 6:0.034 12:0.12 24:0.44 48:1.6 96:5.7
    size cu51 51 950
    friction cu51 6:0.009 12:0.032 24:0.12 48:0.42 96:1.5
    size cu64 63.4 1500
    friction cu64 6:0.003 12:0.011 24:0.04 48:0.14 96:0.52
    tank stand 0 low 0.15 full 1.2
    pipe main cu19
    drop 3
    """)
  for i in 0..16 {
    _ = installer.say("pipe hall{i} cu13\nlength 3\npipe bath{i} cu13\nlength 1\nrise 1")
    _ = installer.say("faucet shower{i} 6 0.8\nback")
  }

  _ = installer.say("test all")
  expect first_price(installer.ask("remedies")) is some(price) and price <= 2_675_500 * 105 / 100
}

test "confirming a remedy lists its materials, at the price that was quoted" {
  var installer = Installer(house_with_offers)
  expect installer.say("confirm 3") == """
      1 stand of 1 m    $1,100.00
      7 m of cu19 pipe  $1,085.00
      1 cu19 valve        $175.00
      2 cu19 elbow         $42.00
      1 cu19 tee           $36.00
    ok $2,438.00 in materials for a 1 m stand, main in cu19
    """
  expect installer.say("show\nconfirm 5").ends_with("ok $5,551.50 in materials for a 4 m stand")
}

test "only a remedy on the list can be confirmed" {
  var installer = Installer(house_with_offers)
  expect installer.say(
    "confirm {each("0", "6", "one", "-9223372036854775808")}"
  ) fails :unknown_remedy
  expect installer.say("confirm 1").contains("ok $2,198.00")
}

test "any change to the plan withdraws the offers" {
  var installer = Installer(house_with_offers)
  _ = installer.say(
    each(
      "stand 1 1200",
      "friction cu19 30:90",
      "tank stand 0.3 low 0 full 1",
      "goto bath\nfaucet tub 9 9",
      "goto main\nvent roof cu13 9",
      "undo",
      "test all",
    )
  )
  expect installer.say("confirm 1") fails :nothing_on_offer
}

test "a house that's built as a remedy says passes, with the margin that was quoted" {
  rebuilt = house_script
    .replace("tank stand 0.3", "tank stand 1")
    .replace("pipe main cu13", "pipe main cu19\ndrop 0.7")
  var installer = Installer()
  results = installer.say("{rebuilt}test shower basin")
  expect results.contains("1.001  0.800  good") and results.contains("ok PASS")
}

// By hand: the pipe counts as 1,000 m + 79,940 × 1,000 m, and loses ten times that. Its
// replacement takes 1,000 m and 79,940 elbows, at a million each.
test "the largest numbers are worked out exactly, in a pipe that takes every step" {
  var installer = Installer("""
    size thin 1
    friction thin 10000:1000
    fitting thin elbow 1000
    size wide 1000 1000000
    friction wide 10000:0
    fitting wide elbow 1000 1000000
    tank stand 0 low 0 full 1000
    pipe main thin
    drop 1000
    {"bend elbow 20\n".repeat(3_997)}
    faucet tap 10000 1000
    """)
  expect installer.ask("test tap")
    .has("tap open 1000.000 799410000.000 -799409000.000 1000.000 WEAK")
  expect installer.say("remedies\nconfirm 1")
    .ends_with("ok $80,940,000,000.00 in materials for main in wide")
}

test "an exported plan comes back the same" {
  var installer = Installer(house_script)
  _ = installer.say(
    "size galv½ 15.8\nfitting galv½ codo 0.5\ngoto bath\npipe baño galv½\nbend codo 3\nvent jarro galv½ 4"
  )
  restored = Installer(exported_script(installer.say("export")))
  expect restored == installer
}

// Returns a line that uses the house's names, and numbers from both ends of their ranges.
fn odd_line(kind: u8, a: u8, b: u8) -> Text {
  size = ["cu13", "cu19", "cu25", "new"][a % 4]
  metres = ["0", "0.001", "1.3", "1000"][b % 4]
  litres = ["0.01", "5", "10000"][b % 3]
  price = ["0", "30", "1000000", ""][b % 7 % 4]
  lines: List<Text> = [
    "size {size} {1 + Int(b)} {price}",
    "friction {size} {litres}:{metres}",
    "fitting {size} elbow {metres} {price}",
    "stand {metres} {price}",
    "tank stand {a % 3} low {metres} full 1000",
    "pipe p{b % 5} {size}",
    "{["length", "drop", "rise"][a % 3]} {metres}",
    "bend elbow {b}",
    "faucet f{a % 5} {litres} {metres}",
    "vent v{a % 5} {size} {metres}",
    "goto {["main", "riser", "p0"][a % 3]}",
    "test {["all", "shower", "f0 sink"][a % 3]}",
    "test {["all", "shower", "f0 sink"][a % 3]} at {metres}",
    "back",
    "undo",
    "show",
    "remedies",
    "confirm {a % 4}",
  ]
  lines[Int(kind) % lines.size]
}

test "in any dialogue, a refused line changes nothing, and the plan can be exported" (
  picks: List<(u8, u8, u8)>,
) {
  var installer = Installer(house_script)
  ending: List<Text> = ["test all", "remedies", "confirm 1"]
  for line in picks.map(((kind, a, b)) => odd_line(kind, a, b)) + ending {
    before = installer
    _ = installer.say(line) catch _ {
      expect installer == before
      continue
    }
  }

  restored = Installer(exported_script(installer.say("export")))
  expect restored.session == Session { ..installer.session, open: Set(), comparison: none }
}

test "a stand is no cure if a vent that it would spill from has no price" {
  var installer = Installer("size pvc 10\n{vented_house(vent_size: "pvc")}")
  lines = installer.ask("test shower\nremedies")
  expect prices(lines) == ["$1,813.50"]
  expect lines[1..lines.size - 1] == [
    "no cure was found on a 1 m stand",
    "no cure was found on a 1.5 m stand",
    "no cure was found on a 2 m stand",
    "no cure was found on a 4 m stand",
    "your tables have no price for pvc, which may hide a remedy",
  ]
}

// By hand: its foot is 2.3 m down, and the tallest stand puts the full level 4.9 m up.
test "a vent that's tall enough for every stand needs no price" {
  (height, is_named) = each(("7.4", false), ("7.399", true))
  var installer = Installer("{house_script}size pvc 10\ngoto main\nvent tall pvc {height}")
  expect installer.say("test shower\nremedies").contains("no price for pvc") == is_named
}

test "a faucet wins a tie with a vent for the least head to spare" {
  var installer = Installer("{roof_run(vent_height: "1.6")}back\nvent corner cu13 1.8")
  expect installer.ask("test shower\nremedies")[0].contains("0.153 m to spare at vent corner ")
  expect installer.ask("faucet yard 8 0\ntest shower\nremedies")[0]
    .contains("0.153 m to spare at yard ")
}

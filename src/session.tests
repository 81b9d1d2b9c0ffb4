import ./fixtures { house_script, house_with_offers, roof_fork, roof_run, vented_house }
import ./helpers {
  Installer, exported_script, failure_at, first_price, friction_notes, no_remedy_needed, pass,
  prices,
}

test "show draws the plumbing that was walked" {
  var installer = Installer(house_script)
  expect installer.say("show") == """
      tank on a 0.3 m stand, judged with 0.15 m of water
      pipe main: 6.3 m of cu13, 2.3 m down, 1 valve, 2 elbow, 1 tee
        pipe bath: 2 m of cu13, 0 m down, 1 tee
          faucet basin: 4 L/min, needs 0.5 m
          pipe riser: 1.4 m of cu13, 1.4 m up, 1 elbow
            faucet shower: 8 L/min, needs 0.8 m
        pipe downstairs: 6.6 m of cu13, 2.6 m down, 1 elbow
          faucet sink: 6 L/min, needs 1 m
    ok at the tank
    """
}

test "each step says where the installer stands" {
  var installer = Installer(house_script)
  expect installer.say("goto bath") == "ok at the end of bath: 2 m of cu13, 0 m down, 1 tee"
  expect installer.say("pipe toilet cu19\ndrop 3")
    == "ok at the end of toilet: 3 m of cu19, 3 m down"
  expect installer.say("undo") == "ok at the end of toilet: 0 m of cu19, 0 m down"
  expect installer.say("back\nback\nback") == "ok at the tank"
}

const unmoved = "  the tank hasn't moved: the walk's drops are as you entered them\n"

test "a new height for the stand doesn't move the tank, and the reply says so" {
  var installer = Installer(house_script)
  stand = each("1", "0.301", "0")
  expect installer.say("tank stand {stand} low 0.15 full 1.2")
    == "{unmoved}ok tank on a {stand} m stand, judged with 0.15 m of water"
  expect installer.ask("test shower")
    .has("shower open 1.050 0.851 0.199 0.800 WEAK, though a full tank hides it")
  expect installer.say("tank stand {stand} low 0.2 full 1.2")
    == "ok tank on a {stand} m stand, judged with 0.2 m of water"
}

test "the tank is only said not to have moved if the plan had both a pipe and a tank" {
  tank = "tank stand 0.3 low 0 full 1"
  (earlier, is_said) = each(
    ("{tank}\npipe main s", true),
    ("pipe main s\nback\n{tank}", true),
    ("{tank}", false),
    ("{tank}\npipe main s\nundo", false),
    ("pipe main s", false),
  )
  var installer = Installer()
  expect installer.say("size s 13\n{earlier}\ntank stand 1 low 0 full 1").contains(unmoved)
    == is_said
}

test "a test needs a tank, and faucets that exist" {
  var installer = Installer()
  expect installer.say("test all") fails :no_faucets
  expect installer.say("size s 13\npipe main s\nfaucet tap 4 1\ntest all") fails :no_tank
  expect installer.say("test tap tub") fails :unknown_faucet("tub")
}

// By hand: the shower lacks 1.409 m. The 2 m stand adds 1.7 m, and its $161.50 of pipe loses 0.248.
test "remedies are compared, cheapest first" {
  var installer = Installer(house_script)
  expect installer.say("test shower basin\nremedies") == """
      1  $2,198.00  0.02 m to spare at shower   a 1.5 m stand, bath in cu19, riser in cu19
      2  $2,261.50  0.043 m to spare at shower  a 2 m stand
      3  $2,438.00  0.201 m to spare at shower  a 1 m stand, main in cu19
      4  $2,683.00  0.078 m to spare at shower  main in cu25, bath in cu19, riser in cu19
      5  $5,551.50  1.751 m to spare at shower  a 4 m stand
    ok 5 remedies, cheapest first; 'confirm' one by its number
    """
}

test "remedies need a test of the plumbing as it is now" {
  var installer = Installer(house_script)
  expect installer.say("remedies") fails :not_tested
  expect installer.say(
    "test all\n{each("undo", "goto bath\nfaucet tub 2 1")}\nremedies"
  ) fails :not_tested
}

test "a system that passes is sold nothing" {
  var installer = Installer(house_script)
  expect installer.say("tank stand 0.3 low 1 full 2\ntest shower\nremedies") == no_remedy_needed
}

test "a closed faucet that nothing cures rules out every remedy" {
  var installer = Installer(house_script)
  answer = installer.say("goto riser\nfaucet jets 8 15\ntest shower\nremedies")
  expect answer.starts_with("  no cure was found on the present stand\n")
  expect answer.ends_with("ok no remedy was found in your tables for shower, jets")
}

test "a missing price that could hide a remedy is pointed out" {
  var installer = Installer(house_script)
  answer = installer.say("size cu13 14.5\nfitting cu19 tee 0.9\ntest shower\nremedies")
  expect answer.contains("no price for cu13,") and answer.contains("no price for cu19 tee,")
}

test "a wider size with no price is pointed out, when it's the only cure on a stand" {
  var installer = Installer(house_script)
  answer = installer.say("size cu19 20.6\nsize cu25 26.8\ntest shower\nremedies")
  expect answer.contains("no cure was found on the present stand")
  expect answer.contains("no price for cu19,") and answer.contains("no price for cu25,")
}

fn no_friction(size: Str, flow: Str) -> Text {
  "your tables have no friction for {size} at {flow} L/min, which may hide a remedy"
}

test "a table that's too short for a closed faucet is named, in the order of the sizes" {
  var installer = Installer(house_script)
  _ = installer.say("friction cu25 4:0.1\nfriction cu19 4:0.35 7:1\ntest basin")
  expect friction_notes(installer.ask("remedies"))
    == [no_friction("cu19", "8"), no_friction("cu25", "8")]

  _ = installer.say("friction cu19 4:0.35 8:1.25\ntest shower")
  expect friction_notes(installer.ask("remedies")) == [no_friction("cu25", "8")]
}

test "a pipe's own size is named, but not one that no pipe could become" {
  var installer = Installer(house_script)
  _ = installer.say("friction cu13 4:1.9 8:6.9\nsize cu10 {each("10", "14.5")} 60\ntest basin sink")
  lines = installer.ask("remedies")
  expect lines[0].starts_with("1 $1,813.50 ") and lines[lines.size - 1].starts_with("ok 5 remedies")
  expect friction_notes(lines) == [no_friction("cu13", "10")]
}

test "a size with no table is named, unless no water would go through it" {
  var installer = Installer(house_script)
  _ = installer.say("size cu32 32.8 420\nsize cu10 10 60\npipe capped cu10\nlength 1\ntest all")
  expect friction_notes(installer.ask("remedies")) == [no_friction("cu32", "18")]
}

test "a system that passes isn't told of short tables" {
  var installer = Installer(house_script)
  expect installer.say("friction cu25 4:0.1\ntank stand 0.3 low 1 full 2\ntest shower\nremedies")
    == no_remedy_needed
}

// The cheapest cure costs $26,755.
test "a row of 16 showers is offered a cure within a twentieth of the cheapest" {
  var installer = Installer("""
    size cu13 14.5 95
    friction cu13 6:4 12:15 24:53 48:190 96:690
    size cu19 20.6 155
    friction cu19 6:0.73 12:2.6 24:9.5 48:34 96:120
    size cu25 26.8 260
    friction cu25 6:0.2 12:0.73 24:2.6 48:9.6 96:35
    size cu32 32.8 420
    friction cu32 6:0.076 12:0.27 24:0.99 48:3.6 96:13
    size cu38 38.8 590
    friction cu38 6:0.034 12:0.12 24:0.44 48:1.6 96:5.7
    size cu51 51 950
    friction cu51 6:0.009 12:0.032 24:0.12 48:0.42 96:1.5
    size cu64 63.4 1500
    friction cu64 6:0.003 12:0.011 24:0.04 48:0.14 96:0.52
    tank stand 0 low 0.15 full 1.2
    pipe main cu19
    drop 3
    """)
  for i in 0..16 {
    _ = installer.say("pipe hall{i} cu13\nlength 3\npipe bath{i} cu13\nlength 1\nrise 1")
    _ = installer.say("faucet shower{i} 6 0.8\nback")
  }

  _ = installer.say("test all")
  expect first_price(installer.ask("remedies")) is some(price) and price <= 2_675_500 * 105 / 100
}

test "confirming a remedy lists its materials, at the price that was quoted" {
  var installer = Installer(house_with_offers)
  expect installer.say("confirm 3") == """
      1 stand of 1 m    $1,100.00
      7 m of cu19 pipe  $1,085.00
      1 cu19 valve        $175.00
      2 cu19 elbow         $42.00
      1 cu19 tee           $36.00
    ok $2,438.00 in materials for a 1 m stand, main in cu19
    """
  expect installer.say("show\nconfirm 5").ends_with("ok $5,551.50 in materials for a 4 m stand")
}

test "only a remedy on the list can be confirmed" {
  var installer = Installer(house_with_offers)
  expect installer.say(
    "confirm {each("0", "6", "one", "-9223372036854775808")}"
  ) fails :unknown_remedy
  expect installer.say("confirm 1").contains("ok $2,198.00")
}

test "any change to the plan withdraws the offers" {
  var installer = Installer(house_with_offers)
  _ = installer.say(
    each(
      "stand 1 1200",
      "friction cu19 30:90",
      "tank stand 0.3 low 0 full 1",
      "goto bath\nfaucet tub 9 9",
      "goto main\nvent roof cu13 9",
      "undo",
      "test all",
    )
  )
  expect installer.say("confirm 1") fails :nothing_on_offer
}

test "a house that's built as a remedy says passes, with the margin that was quoted" {
  rebuilt = house_script
    .replace("tank stand 0.3", "tank stand 1")
    .replace("pipe main cu13", "pipe main cu19\ndrop 0.7")
  var installer = Installer()
  results = installer.say("{rebuilt}test shower basin")
  expect results.contains("1.001  0.800  good") and results.contains("ok PASS")
}

// By hand: the pipe counts as 1,000 m + 79,940 × 1,000 m, and loses ten times that. Its
// replacement takes 1,000 m and 79,940 elbows, at a million each.
test "the largest numbers are worked out exactly, in a pipe that takes every step" {
  var installer = Installer("""
    size thin 1
    friction thin 10000:1000
    fitting thin elbow 1000
    size wide 1000 1000000
    friction wide 10000:0
    fitting wide elbow 1000 1000000
    tank stand 0 low 0 full 1000
    pipe main thin
    drop 1000
    {"bend elbow 20\n".repeat(3_997)}
    faucet tap 10000 1000
    """)
  expect installer.ask("test tap")
    .has("tap open 1000.000 799410000.000 -799409000.000 1000.000 WEAK")
  expect installer.say("remedies\nconfirm 1")
    .ends_with("ok $80,940,000,000.00 in materials for main in wide")
}

test "an exported plan comes back the same" {
  var installer = Installer(house_script)
  _ = installer.say(
    "size galv½ 15.8\nfitting galv½ codo 0.5\ngoto bath\npipe baño galv½\nbend codo 3\nvent jarro galv½ 4"
  )
  restored = Installer(exported_script(installer.say("export")))
  expect restored == installer
}

// Returns a line that uses the house's names, and numbers from both ends of their ranges.
fn odd_line(kind: u8, a: u8, b: u8) -> Text {
  size = ["cu13", "cu19", "cu25", "new"][a % 4]
  metres = ["0", "0.001", "1.3", "1000"][b % 4]
  litres = ["0.01", "5", "10000"][b % 3]
  price = ["0", "30", "1000000", ""][b % 7 % 4]
  lines: List<Text> = [
    "size {size} {1 + Int(b)} {price}",
    "friction {size} {litres}:{metres}",
    "fitting {size} elbow {metres} {price}",
    "stand {metres} {price}",
    "tank stand {a % 3} low {metres} full 1000",
    "pipe p{b % 5} {size}",
    "{["length", "drop", "rise"][a % 3]} {metres}",
    "bend elbow {b}",
    "faucet f{a % 5} {litres} {metres}",
    "vent v{a % 5} {size} {metres}",
    "goto {["main", "riser", "p0"][a % 3]}",
    "test {["all", "shower", "f0 sink"][a % 3]}",
    "test {["all", "shower", "f0 sink"][a % 3]} at {metres}",
    "back",
    "undo",
    "show",
    "remedies",
    "confirm {a % 4}",
  ]
  lines[Int(kind) % lines.size]
}

test "in any dialogue, a refused line changes nothing, and the plan can be exported" (
  picks: List<(u8, u8, u8)>,
) {
  var installer = Installer(house_script)
  ending: List<Text> = ["test all", "remedies", "confirm 1"]
  for line in picks.map(((kind, a, b)) => odd_line(kind, a, b)) + ending {
    before = installer
    _ = installer.say(line) catch _ {
      expect installer == before
      continue
    }
  }

  restored = Installer(exported_script(installer.say("export")))
  expect restored.session == Session { ..installer.session, open: Set(), comparison: none }
}

// ## Air vents

test "vents are judged after the faucets, and named after them" {
  var installer = Installer(vented_house())
  expect installer.say("test shower").ends_with("""
      sink    alone    5.050     0.656  4.394  1.000  good
      vent   head  clearance
      roof  0.111      0.300  good
    ok FAIL at shower, with the tank down to 0.15 m
    """)
  expect installer.ask("test shower sink").last_items(2)
    == ["roof -0.518 0.300 AIR", failure_at("shower, vent roof")]
}

test "a long run across the roof draws air at its vent, though the shower is good" {
  var installer = Installer(roof_run(length: "20"))
  expect installer.ask("test shower").last_items(4) == [
    "shower open 3.450 1.439 2.011 0.800 good",
    "vent head clearance",
    "edge -0.951 0.300 AIR",
    failure_at("vent edge"),
  ]
}

test "a vent passes with no head to spare, and with exactly 0.2 m of clearance" {
  (length, height, row) = each(
    ("4", "1.8", "edge 0.153 0.300 good"),
    ("6.221", "1.8", "edge 0.000 0.300 good"),
    ("6.222", "1.8", "edge -0.001 0.300 AIR"),
    ("4", "1.7", "edge 0.153 0.200 good"),
    ("4", "1.699", "edge 0.153 0.199 SHORT"),
  )
  var installer = Installer(roof_run(length, height))
  lines = installer.ask("test shower")
  expect lines.has(row)
  expect lines.has(pass) == row.ends_with("good")
}

test "a closed faucet can make a vent draw air, and a higher full level can make it short too" {
  var installer = Installer("{roof_run()}faucet tub 12 0.5")
  expect installer.ask("test shower").last_items(2)
    == ["edge -0.178 0.300 AIR", failure_at("vent edge")]
  expect installer.ask("tank stand 0.3 low 0.15 full 1.4\ntest shower")
    .has("edge -0.178 0.100 AIR, SHORT")
}

test "a vent's head is never guessed at" {
  var installer = Installer("{roof_run()}faucet tub 21 0.5")
  expect installer.ask("test shower").last_items(2)
    == ["edge - 0.300 UNKNOWN", failure_at("tub, vent edge")]
}

const idle_spur = "back\npipe spur cu13\nlength 1\nvent idle cu19 1\n"

test "a vent on a spur has the head at its tee, and the clearance at its own top" {
  var installer = Installer(roof_run() + idle_spur)
  expect installer.ask("test shower").last_items(2)
    == ["idle 0.153 -0.500 SHORT", failure_at("vent idle")]
  expect installer.ask("undo\nrise 1\nvent dry cu19 1\ntest shower").has("dry 0.153 0.500 good")
}

test "a taller stand comes with the pipe that raises a vent" {
  var installer = Installer(vented_house())
  lines = installer.ask("test shower\nremedies")
  expect prices(lines) == ["$1,223.50", "$1,718.50", "$1,813.50", "$2,413.50", "$5,893.50"]
  expect not lines[2].contains("stand") and not lines[2].contains("raised")
  expect installer.say("confirm 1") == """
      1 stand of 1 m      $1,100.00
      1.3 m of cu13 pipe    $123.50
    ok $1,223.50 in materials for a 1 m stand, vent roof raised 0.6 m
    """
}

test "raising a vent may be the whole remedy" {
  var installer = Installer(roof_run(vent_height: "1.699"))
  expect installer.say("test shower\nremedies\nconfirm 1") == """
      0.001 m of cu13 pipe  $0.10
    ok $0.10 in materials for vent edge raised 0.001 m
    """
}

test "each vent's cost is rounded by itself" {
  var installer = Installer("{roof_run(vent_height: "1.699")}back\nvent corner cu13 1.699")
  expect installer.say("test shower\nremedies\nconfirm 1") == """
      0.002 m of cu13 pipe  $0.20
    ok $0.20 in materials for vent edge raised 0.001 m, vent corner raised 0.001 m
    """
}

test "each vent is raised in its own size, and an exported plan gets the same answers" {
  var installer = Installer(roof_run() + idle_spur)
  var restored = Installer(exported_script(installer.say("export")))
  for line in ["test shower", "remedies", "confirm 1", "confirm 2"] {
    expect restored.say(line) == installer.say(line)
  }

  expect installer.say("confirm 1").ends_with("ok $108.50 in materials for vent idle raised 0.7 m")
  expect installer.ask("confirm 2") == [
    "1 stand of 1 m $1,100.00",
    "1.3 m of cu13 pipe $123.50",
    "1.4 m of cu19 pipe $217.00",
    "ok $1,440.50 in materials for a 1 m stand, vent edge raised 0.6 m, vent idle raised 1.4 m",
  ]
}

test "a stand is no cure if a vent that it would spill from has no price" {
  var installer = Installer("size pvc 10\n{vented_house(vent_size: "pvc")}")
  lines = installer.ask("test shower\nremedies")
  expect prices(lines) == ["$1,813.50"]
  expect lines[1..lines.size - 1] == [
    "no cure was found on a 1 m stand",
    "no cure was found on a 1.5 m stand",
    "no cure was found on a 2 m stand",
    "no cure was found on a 4 m stand",
    "your tables have no price for pvc, which may hide a remedy",
  ]
}

// By hand: its foot is 2.3 m down, and the tallest stand puts the full level 4.9 m up.
test "a vent that's tall enough for every stand needs no price" {
  (height, is_named) = each(("7.4", false), ("7.399", true))
  var installer = Installer("{house_script}size pvc 10\ngoto main\nvent tall pvc {height}")
  expect installer.say("test shower\nremedies").contains("no price for pvc") == is_named
}

test "a vent that draws air is cured by a stand, a wider pipe or both" {
  var installer = Installer(roof_run(length: "20"))
  lines = installer.ask("test shower\nremedies")
  expect lines[0]
    == "1 $1,718.50 0.166 m to spare at vent edge a 1.5 m stand, vent edge raised 1.1 m"
  expect lines[2].starts_with("3 $3,146.50 ") and lines[2].ends_with(" edge run in cu19")
  expect lines[3].starts_with("4 $4,412.00 ")
  expect lines[3].ends_with(" edge a 1 m stand, run in cu19, vent edge raised 0.6 m")
}

test "a vent is cured for a closed faucet too, and a new full level withdraws that offer" {
  var installer = Installer("{roof_run()}faucet tub 12 0.5")
  expect installer.ask("test shower").count(line => line.ends_with(" good")) == 2
  expect installer.say("remedies\nconfirm 1").ends_with("ok $666.50 in materials for run in cu19")
  expect installer.say("tank stand 0.3 low 0.15 full 1.4\nconfirm 1") fails :nothing_on_offer
  expect installer.say("test shower\nremedies\nconfirm 1")
    .ends_with("ok $676.00 in materials for run in cu19, vent edge raised 0.1 m")
}

test "a vent that's beyond one size's table is cured by a size whose table reaches it" {
  var installer = Installer("{roof_run()}faucet tub 21 0.5")
  expect installer.ask("test shower\nremedies")[0]
    == "1 $666.50 0.124 m to spare at vent edge run in cu19"
}

test "a faucet wins a tie with a vent for the least head to spare" {
  var installer = Installer("{roof_run(vent_height: "1.6")}back\nvent corner cu13 1.8")
  expect installer.ask("test shower\nremedies")[0].contains("0.153 m to spare at vent corner ")
  expect installer.ask("faucet yard 8 0\ntest shower\nremedies")[0]
    .contains("0.153 m to spare at yard ")
}

// By hand: each of the 40 vents lacks 3,958,000 m + 1,000 m + 0.2 m, at a million a metre.
test "the deepest vents are raised and priced exactly" {
  var installer = Installer("""
    size gold 1000 1000000
    friction gold 10000:0
    tank stand 0 low 0 full 1000
    pipe main gold
    {"drop 1000\n".repeat(3_958)}
    faucet tap 10000 1000
    {List.filled_by(40, i => "vent v{i} gold 0").join("\n")}
    """)
  expect installer.ask("test tap\nremedies\nconfirm 1")[0]
    == "158360008 m of gold pipe $158,360,008,000,000.00"
}

// ## Vents and the faucets on other branches

test "a faucet on another branch makes a vent draw air, whether it's open or closed" {
  var installer = Installer(roof_fork())
  expect installer.ask("test {each("shower", "basin")}").last_items(2)
    == ["edge -0.261 0.300 AIR", failure_at("vent edge")]

  lines = installer.ask("remedies")
  expect lines[0] == "1 $1,223.50 0.391 m to spare at vent edge a 1 m stand, vent edge raised 0.6 m"
  expect lines[1].starts_with("2 $1,596.50 ") and lines[1].ends_with(" edge run in cu19")
  expect installer.ask("test all").has("edge -1.073 0.300 AIR")
}

test "no stand is sold that leaves another branch pulling air into a vent" {
  var installer = Installer(roof_fork(length: "20").replace("cu19\ndrop 3", "cu19\ndrop 1.5"))
  lines = installer.ask("test shower\nremedies")
  expect lines[0]
    == "1 $1,718.50 0.166 m to spare at vent edge a 1.5 m stand, vent edge raised 1.1 m"
  expect lines[3].starts_with("4 $4,412.00 ")
  expect lines[3].ends_with(" a 1 m stand, run in cu19, vent edge raised 0.6 m")
}

test "a vent draws air through its spur, even one that climbs above the water" {
  (length, row, verdict) = each(
    ("20", "edge -0.951 0.300 AIR", failure_at("vent edge")),
    ("4", "edge 0.153 0.300 good", Text(pass)),
  )
  spur = "pipe spur cu13\nrise 1\nlength 0.5\nvent edge cu13 0.8\nback"
  var installer = Installer(roof_run(length).replace("vent edge cu13 1.8", spur))
  expect installer.ask("test shower").last_items(2) == [row, verdict]
}

test "a small, closed faucet on a vent's spur doesn't hide the air" {
  spur = "pipe spur cu13\nvent edge cu13 1.8\n{each("", "faucet tap 1 0")}\nback"
  var installer = Installer(roof_run(length: "20").replace("vent edge cu13 1.8", spur))
  expect installer.ask("test shower").last_items(2)
    == ["edge -0.951 0.300 AIR", failure_at("vent edge")]
}

test "another branch may leave a vent no head, but not a millimetre less" {
  var enough = Installer(roof_fork(length: "6.221"))
  var too_long = Installer(roof_fork(length: "6.222"))
  expect enough.ask("test shower").last_items(2) == ["edge 0.000 0.300 good", pass]
  expect too_long.ask("test shower").has("edge -0.001 0.300 AIR")

  cheapest = too_long.ask("remedies")[0]
  expect cheapest.starts_with("1 $1,010.91 ") and cheapest.ends_with(" edge run in cu19")
}

test "which faucet is the hardest on a vent can change with the remedy" {
  var installer = Installer(roof_fork(length: "4").replace("length 1\n", "length 20\n"))
  expect installer.ask("test shower").has("edge -0.012 0.300 AIR")

  lines = installer.ask("remedies")
  expect lines[0] == "1 $666.50 0.054 m to spare at vent edge run in cu19"
  expect lines[4].starts_with("5 ")
  expect lines[4].contains(" 3.598 m to spare at vent edge a 4 m stand,")
}

test "a vent's head is unknown if another branch takes the way to it beyond the tables" {
  var installer = Installer("{roof_fork(length: "4")}faucet tub 21 0.5")
  expect installer.ask("test shower").has("edge - 0.300 UNKNOWN")
  expect installer.ask("remedies")[0] == "1 $666.50 0.124 m to spare at vent edge run in cu19"
}

test "a vent's head includes the drop down its own branch" {
  script = roof_fork()
    .replace("length 1\nvent edge cu13 1.8", "drop 2\nvent edge cu13 3.8")
    .replace("kitchen cu13\ndrop 3", "kitchen cu13\ndrop 1")
  var installer = Installer(script)
  expect installer.ask("test shower").last_items(2)
    == ["edge 1.739 0.300 good", "{pass}; relies on suction in run"]
}

test "a vent is only judged by its clearance if no pipe on the way to it feeds a faucet" {
  stub = "back\nback\npipe stub cu13\nlength 1\nvent lone cu13 1.4"
  var installer = Installer(roof_fork(length: "4") + stub)
  expect installer.ask("test shower").last_items(3)
    == ["edge 0.153 0.300 good", "lone - 0.200 good", pass]
}

import ./fixtures { roof_fork, roof_run, vented_house }
import ./helpers { Installer, exported_script, failure_at, pass, prices }

// ## Verdicts

test "vents are judged after the faucets, and named after them" {
  var installer = Installer(vented_house())
  expect installer.say("test shower").ends_with("""
      sink    alone    5.050     0.656  4.394  1.000  good
      vent   head  clearance
      roof  0.111      0.300  good
    ok FAIL at shower, with the tank down to 0.15 m
    """)
  expect installer.ask("test shower sink").last_items(2)
    == ["roof -0.518 0.300 AIR", failure_at("shower, vent roof")]
}

test "a long run across the roof draws air at its vent, though the shower is good" {
  var installer = Installer(roof_run(length: "20"))
  expect installer.ask("test shower").last_items(4) == [
    "shower open 3.450 1.439 2.011 0.800 good",
    "vent head clearance",
    "edge -0.951 0.300 AIR",
    failure_at("vent edge"),
  ]
}

test "a vent passes with no head to spare, and with exactly 0.2 m of clearance" {
  (length, height, row) = each(
    ("4", "1.8", "edge 0.153 0.300 good"),
    ("6.221", "1.8", "edge 0.000 0.300 good"),
    ("6.222", "1.8", "edge -0.001 0.300 AIR"),
    ("4", "1.7", "edge 0.153 0.200 good"),
    ("4", "1.699", "edge 0.153 0.199 SHORT"),
  )
  var installer = Installer(roof_run(length, height))
  lines = installer.ask("test shower")
  expect lines.has(row)
  expect lines.has(pass) == row.ends_with("good")
}

test "a closed faucet can make a vent draw air, and a higher full level can make it short too" {
  var installer = Installer("{roof_run()}faucet tub 12 0.5")
  expect installer.ask("test shower").last_items(2)
    == ["edge -0.178 0.300 AIR", failure_at("vent edge")]
  expect installer.ask("tank stand 0.3 low 0.15 full 1.4\ntest shower")
    .has("edge -0.178 0.100 AIR, SHORT")
}

test "a vent's head is never guessed at" {
  var installer = Installer("{roof_run()}faucet tub 21 0.5")
  expect installer.ask("test shower").last_items(2)
    == ["edge - 0.300 UNKNOWN", failure_at("tub, vent edge")]
}

// ## Spurs

const idle_spur = "back\npipe spur cu13\nlength 1\nvent idle cu19 1\n"

test "a vent on a spur has the head at its tee, and the clearance at its own top" {
  var installer = Installer(roof_run() + idle_spur)
  expect installer.ask("test shower").last_items(2)
    == ["idle 0.153 -0.500 SHORT", failure_at("vent idle")]
  expect installer.ask("undo\nrise 1\nvent dry cu19 1\ntest shower").has("dry 0.153 0.500 good")
}

test "a vent draws air through its spur, even one that climbs above the water" {
  (length, row, verdict) = each(
    ("20", "edge -0.951 0.300 AIR", failure_at("vent edge")),
    ("4", "edge 0.153 0.300 good", Text(pass)),
  )
  spur = "pipe spur cu13\nrise 1\nlength 0.5\nvent edge cu13 0.8\nback"
  var installer = Installer(roof_run(length).replace("vent edge cu13 1.8", spur))
  expect installer.ask("test shower").last_items(2) == [row, verdict]
}

test "a small, closed faucet on a vent's spur doesn't hide the air" {
  spur = "pipe spur cu13\nvent edge cu13 1.8\n{each("", "faucet tap 1 0")}\nback"
  var installer = Installer(roof_run(length: "20").replace("vent edge cu13 1.8", spur))
  expect installer.ask("test shower").last_items(2)
    == ["edge -0.951 0.300 AIR", failure_at("vent edge")]
}

test "a vent is only judged by its clearance if no pipe on the way to it feeds a faucet" {
  stub = "back\nback\npipe stub cu13\nlength 1\nvent lone cu13 1.4"
  var installer = Installer(roof_fork(length: "4") + stub)
  expect installer.ask("test shower").last_items(3)
    == ["edge 0.153 0.300 good", "lone - 0.200 good", pass]
}

// ## Faucets on other branches

test "a faucet on another branch makes a vent draw air, whether it's open or closed" {
  var installer = Installer(roof_fork())
  expect installer.ask("test {each("shower", "basin")}").last_items(2)
    == ["edge -0.261 0.300 AIR", failure_at("vent edge")]

  lines = installer.ask("remedies")
  expect lines[0] == "1 $1,223.50 0.391 m to spare at vent edge a 1 m stand, vent edge raised 0.6 m"
  expect lines[1].starts_with("2 $1,596.50 ") and lines[1].ends_with(" edge run in cu19")
  expect installer.ask("test all").has("edge -1.073 0.300 AIR")
}

test "another branch may leave a vent no head, but not a millimetre less" {
  var enough = Installer(roof_fork(length: "6.221"))
  var too_long = Installer(roof_fork(length: "6.222"))
  expect enough.ask("test shower").last_items(2) == ["edge 0.000 0.300 good", pass]
  expect too_long.ask("test shower").has("edge -0.001 0.300 AIR")

  cheapest = too_long.ask("remedies")[0]
  expect cheapest.starts_with("1 $1,010.91 ") and cheapest.ends_with(" edge run in cu19")
}

test "a vent's head is unknown if another branch takes the way to it beyond the tables" {
  var installer = Installer("{roof_fork(length: "4")}faucet tub 21 0.5")
  expect installer.ask("test shower").has("edge - 0.300 UNKNOWN")
  expect installer.ask("remedies")[0] == "1 $666.50 0.124 m to spare at vent edge run in cu19"
}

test "a vent's head includes the drop down its own branch" {
  script = roof_fork()
    .replace("length 1\nvent edge cu13 1.8", "drop 2\nvent edge cu13 3.8")
    .replace("kitchen cu13\ndrop 3", "kitchen cu13\ndrop 1")
  var installer = Installer(script)
  expect installer.ask("test shower").last_items(2)
    == ["edge 1.739 0.300 good", "{pass}; relies on suction in run"]
}

// ## Curing a vent that draws air

test "a vent that draws air is cured by a stand, a wider pipe or both" {
  var installer = Installer(roof_run(length: "20"))
  lines = installer.ask("test shower\nremedies")
  expect lines[0]
    == "1 $1,718.50 0.166 m to spare at vent edge a 1.5 m stand, vent edge raised 1.1 m"
  expect lines[2].starts_with("3 $3,146.50 ") and lines[2].ends_with(" edge run in cu19")
  expect lines[3].starts_with("4 $4,412.00 ")
  expect lines[3].ends_with(" edge a 1 m stand, run in cu19, vent edge raised 0.6 m")
}

test "a vent is cured for a closed faucet too, and a new full level withdraws that offer" {
  var installer = Installer("{roof_run()}faucet tub 12 0.5")
  expect installer.ask("test shower").count(line => line.ends_with(" good")) == 2
  expect installer.say("remedies\nconfirm 1").ends_with("ok $666.50 in materials for run in cu19")
  expect installer.say("tank stand 0.3 low 0.15 full 1.4\nconfirm 1") fails :nothing_on_offer
  expect installer.say("test shower\nremedies\nconfirm 1")
    .ends_with("ok $676.00 in materials for run in cu19, vent edge raised 0.1 m")
}

test "a vent that's beyond one size's table is cured by a size whose table reaches it" {
  var installer = Installer("{roof_run()}faucet tub 21 0.5")
  expect installer.ask("test shower\nremedies")[0]
    == "1 $666.50 0.124 m to spare at vent edge run in cu19"
}

test "no stand is sold that leaves another branch pulling air into a vent" {
  var installer = Installer(roof_fork(length: "20").replace("cu19\ndrop 3", "cu19\ndrop 1.5"))
  lines = installer.ask("test shower\nremedies")
  expect lines[0]
    == "1 $1,718.50 0.166 m to spare at vent edge a 1.5 m stand, vent edge raised 1.1 m"
  expect lines[3].starts_with("4 $4,412.00 ")
  expect lines[3].ends_with(" a 1 m stand, run in cu19, vent edge raised 0.6 m")
}

test "which faucet is the hardest on a vent can change with the remedy" {
  var installer = Installer(roof_fork(length: "4").replace("length 1\n", "length 20\n"))
  expect installer.ask("test shower").has("edge -0.012 0.300 AIR")

  lines = installer.ask("remedies")
  expect lines[0] == "1 $666.50 0.054 m to spare at vent edge run in cu19"
  expect lines[4].starts_with("5 ")
  expect lines[4].contains(" 3.598 m to spare at vent edge a 4 m stand,")
}

// ## Raising a vent

test "a taller stand comes with the pipe that raises a vent" {
  var installer = Installer(vented_house())
  lines = installer.ask("test shower\nremedies")
  expect prices(lines) == ["$1,223.50", "$1,718.50", "$1,813.50", "$2,413.50", "$5,893.50"]
  expect not lines[2].contains("stand") and not lines[2].contains("raised")
  expect installer.say("confirm 1") == """
      1 stand of 1 m      $1,100.00
      1.3 m of cu13 pipe    $123.50
    ok $1,223.50 in materials for a 1 m stand, vent roof raised 0.6 m
    """
}

test "raising a vent may be the whole remedy" {
  var installer = Installer(roof_run(vent_height: "1.699"))
  expect installer.say("test shower\nremedies\nconfirm 1") == """
      0.001 m of cu13 pipe  $0.10
    ok $0.10 in materials for vent edge raised 0.001 m
    """
}

test "each vent's cost is rounded by itself" {
  var installer = Installer("{roof_run(vent_height: "1.699")}back\nvent corner cu13 1.699")
  expect installer.say("test shower\nremedies\nconfirm 1") == """
      0.002 m of cu13 pipe  $0.20
    ok $0.20 in materials for vent edge raised 0.001 m, vent corner raised 0.001 m
    """
}

test "each vent is raised in its own size, and an exported plan gets the same answers" {
  var installer = Installer(roof_run() + idle_spur)
  var restored = Installer(exported_script(installer.say("export")))
  for line in ["test shower", "remedies", "confirm 1", "confirm 2"] {
    expect restored.say(line) == installer.say(line)
  }

  expect installer.say("confirm 1").ends_with("ok $108.50 in materials for vent idle raised 0.7 m")
  expect installer.ask("confirm 2") == [
    "1 stand of 1 m $1,100.00",
    "1.3 m of cu13 pipe $123.50",
    "1.4 m of cu19 pipe $217.00",
    "ok $1,440.50 in materials for a 1 m stand, vent edge raised 0.6 m, vent idle raised 1.4 m",
  ]
}

// By hand: each of the 40 vents lacks 3,958,000 m + 1,000 m + 0.2 m, at a million a metre.
test "the deepest vents are raised and priced exactly" {
  var installer = Installer("""
    size gold 1000 1000000
    friction gold 10000:0
    tank stand 0 low 0 full 1000
    pipe main gold
    {"drop 1000\n".repeat(3_958)}
    faucet tap 10000 1000
    {List.filled_by(40, i => "vent v{i} gold 0").join("\n")}
    """)
  expect installer.ask("test tap\nremedies\nconfirm 1")[0]
    == "158360008 m of gold pipe $158,360,008,000,000.00"
}

import ./fixtures { house_script, house_with_offers }
import ./helpers { Installer, exported_script, no_remedy_needed }

test "a test needs a tank, and faucets that exist" {
  var installer = Installer()
  expect installer.say("test all") fails :no_faucets
  expect installer.say("size s 13\npipe main s\nfaucet tap 4 1\ntest all") fails :no_tank
  expect installer.say("test tap tub") fails :unknown_faucet("tub")
}

test "remedies need a test of the plumbing as it is now" {
  var installer = Installer(house_script)
  expect installer.say("remedies") fails :not_tested
  expect installer.say(
    "test all\n{each("undo", "goto bath\nfaucet tub 2 1")}\nremedies"
  ) fails :not_tested
}

test "a system that passes is sold nothing" {
  var installer = Installer(house_script)
  expect installer.say("tank stand 0.3 low 1 full 2\ntest shower\nremedies") == no_remedy_needed
}

test "only a remedy on the list can be confirmed" {
  var installer = Installer(house_with_offers)
  expect installer.say(
    "confirm {each("0", "6", "one", "-9223372036854775808")}"
  ) fails :unknown_remedy
  expect installer.say("confirm 1").contains("ok $2,198.00")
}

test "any change to the plan withdraws the offers" {
  var installer = Installer(house_with_offers)
  _ = installer.say(
    each(
      "stand 1 1200",
      "friction cu19 30:90",
      "tank stand 0.3 low 0 full 1",
      "goto bath\nfaucet tub 9 9",
      "goto main\nvent roof cu13 9",
      "undo",
      "test all",
    )
  )
  expect installer.say("confirm 1") fails :nothing_on_offer
}

// Returns a line that uses the house's names, and numbers from both ends of their ranges.
fn odd_line(kind: u8, a: u8, b: u8) -> Text {
  size = ["cu13", "cu19", "cu25", "new"][a % 4]
  metres = ["0", "0.001", "1.3", "1000"][b % 4]
  litres = ["0.01", "5", "10000"][b % 3]
  price = ["0", "30", "1000000", ""][b % 7 % 4]
  lines: List<Text> = [
    "size {size} {1 + Int(b)} {price}",
    "friction {size} {litres}:{metres}",
    "fitting {size} elbow {metres} {price}",
    "stand {metres} {price}",
    "tank stand {a % 3} low {metres} full 1000",
    "pipe p{b % 5} {size}",
    "{["length", "drop", "rise"][a % 3]} {metres}",
    "bend elbow {b}",
    "faucet f{a % 5} {litres} {metres}",
    "vent v{a % 5} {size} {metres}",
    "goto {["main", "riser", "p0"][a % 3]}",
    "test {["all", "shower", "f0 sink"][a % 3]}",
    "test {["all", "shower", "f0 sink"][a % 3]} at {metres}",
    "back",
    "undo",
    "show",
    "remedies",
    "confirm {a % 4}",
  ]
  lines[Int(kind) % lines.size]
}

test "in any dialogue, a refused line changes nothing, and the plan can be exported" (
  picks: List<(u8, u8, u8)>,
) {
  var installer = Installer(house_script)
  ending: List<Text> = ["test all", "remedies", "confirm 1"]
  for line in picks.map(((kind, a, b)) => odd_line(kind, a, b)) + ending {
    before = installer
    _ = installer.say(line) catch _ {
      expect installer == before
      continue
    }
  }

  restored = Installer(exported_script(installer.say("export")))
  expect restored.session == Session { ..installer.session, open: Set(), comparison: none }
}

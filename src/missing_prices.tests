import ./fixtures { house_script, vented_house }
import ./helpers { Installer, prices }

test "a missing price that could hide a remedy is pointed out" {
  var installer = Installer(house_script)
  answer = installer.say("size cu13 14.5\nfitting cu19 tee 0.9\ntest shower\nremedies")
  expect answer.contains("no price for cu13,") and answer.contains("no price for cu19 tee,")
}

test "a wider size with no price is pointed out, when it's the only cure on a stand" {
  var installer = Installer(house_script)
  answer = installer.say("size cu19 20.6\nsize cu25 26.8\ntest shower\nremedies")
  expect answer.contains("no cure was found on the present stand")
  expect answer.contains("no price for cu19,") and answer.contains("no price for cu25,")
}

test "a stand is no cure if a vent that it would spill from has no price" {
  var installer = Installer("size pvc 10\n{vented_house(vent_size: "pvc")}")
  lines = installer.ask("test shower\nremedies")
  expect prices(lines) == ["$1,813.50"]
  expect lines[1..lines.size - 1] == [
    "no cure was found on a 1 m stand",
    "no cure was found on a 1.5 m stand",
    "no cure was found on a 2 m stand",
    "no cure was found on a 4 m stand",
    "your tables have no price for pvc, which may hide a remedy",
  ]
}

// By hand: its foot is 2.3 m down, and the tallest stand puts the full level 4.9 m up.
test "a vent that's tall enough for every stand needs no price" {
  (height, is_named) = each(("7.4", false), ("7.399", true))
  var installer = Installer("{house_script}size pvc 10\ngoto main\nvent tall pvc {height}")
  expect installer.say("test shower\nremedies").contains("no price for pvc") == is_named
}

test "each missing price is named once, with the pipes' before the vents'" {
  var installer = Installer(house_script)
  _ = installer.say("size cu13 14.5\nsize cu25 26.8\nfitting cu19 tee 0.9\nsize pvc 10")
  lines = installer.ask("goto main\nvent v pvc 4\ntest shower\nremedies")
  expect lines[..5].all(line => line.starts_with("no cure was found on "))
  expect lines[5..] == [
    "your tables have no price for cu13, which may hide a remedy",
    "your tables have no price for cu19 tee, which may hide a remedy",
    "your tables have no price for cu25, which may hide a remedy",
    "your tables have no price for pvc, which may hide a remedy",
    "ok no remedy was found in your tables for shower",
  ]
}

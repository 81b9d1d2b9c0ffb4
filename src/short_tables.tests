import ./fixtures { house_script }
import ./helpers { Installer, friction_notes, no_remedy_needed }

fn no_friction(size: Str, flow: Str) -> Text {
  "your tables have no friction for {size} at {flow} L/min, which may hide a remedy"
}

test "a table that's too short for a closed faucet is named, in the order of the sizes" {
  var installer = Installer(house_script)
  _ = installer.say("friction cu25 4:0.1\nfriction cu19 4:0.35 7:1\ntest basin")
  expect friction_notes(installer.ask("remedies"))
    == [no_friction("cu19", "8"), no_friction("cu25", "8")]

  _ = installer.say("friction cu19 4:0.35 8:1.25\ntest shower")
  expect friction_notes(installer.ask("remedies")) == [no_friction("cu25", "8")]
}

test "a pipe's own size is named, but not one that no pipe could become" {
  var installer = Installer(house_script)
  _ = installer.say("friction cu13 4:1.9 8:6.9\nsize cu10 {each("10", "14.5")} 60\ntest basin sink")
  lines = installer.ask("remedies")
  expect lines[0].starts_with("1 $1,813.50 ") and lines[lines.size - 1].starts_with("ok 5 remedies")
  expect friction_notes(lines) == [no_friction("cu13", "10")]
}

test "a size with no table is named, unless no water would go through it" {
  var installer = Installer(house_script)
  _ = installer.say("size cu32 32.8 420\nsize cu10 10 60\npipe capped cu10\nlength 1\ntest all")
  expect friction_notes(installer.ask("remedies")) == [no_friction("cu32", "18")]
}

test "a system that passes isn't told of short tables" {
  var installer = Installer(house_script)
  expect installer.say("friction cu25 4:0.1\ntank stand 0.3 low 1 full 2\ntest shower\nremedies")
    == no_remedy_needed
}

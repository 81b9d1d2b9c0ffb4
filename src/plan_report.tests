import ./fixtures { house_script }
import ./helpers { Installer }

test "show draws the plumbing that was walked" {
  var installer = Installer(house_script)
  expect installer.say("show") == """
      tank on a 0.3 m stand, judged with 0.15 m of water
      pipe main: 6.3 m of cu13, 2.3 m down, 1 valve, 2 elbow, 1 tee
        pipe bath: 2 m of cu13, 0 m down, 1 tee
          faucet basin: 4 L/min, needs 0.5 m
          pipe riser: 1.4 m of cu13, 1.4 m up, 1 elbow
            faucet shower: 8 L/min, needs 0.8 m
        pipe downstairs: 6.6 m of cu13, 2.6 m down, 1 elbow
          faucet sink: 6 L/min, needs 1 m
    ok at the tank
    """
}

test "each step says where the installer stands" {
  var installer = Installer(house_script)
  expect installer.say("goto bath") == "ok at the end of bath: 2 m of cu13, 0 m down, 1 tee"
  expect installer.say("pipe toilet cu19\ndrop 3")
    == "ok at the end of toilet: 3 m of cu19, 3 m down"
  expect installer.say("undo") == "ok at the end of toilet: 0 m of cu19, 0 m down"
  expect installer.say("back\nback\nback") == "ok at the tank"
}

const unmoved = "  the tank hasn't moved: the walk's drops are as you entered them\n"

test "a new height for the stand doesn't move the tank, and the reply says so" {
  var installer = Installer(house_script)
  stand = each("1", "0.301", "0")
  expect installer.say("tank stand {stand} low 0.15 full 1.2")
    == "{unmoved}ok tank on a {stand} m stand, judged with 0.15 m of water"
  expect installer.ask("test shower")
    .has("shower open 1.050 0.851 0.199 0.800 WEAK, though a full tank hides it")
  expect installer.say("tank stand {stand} low 0.2 full 1.2")
    == "ok tank on a {stand} m stand, judged with 0.2 m of water"
}

test "the tank is only said not to have moved if the plan had both a pipe and a tank" {
  tank = "tank stand 0.3 low 0 full 1"
  (earlier, is_said) = each(
    ("{tank}\npipe main s", true),
    ("pipe main s\nback\n{tank}", true),
    ("{tank}", false),
    ("{tank}\npipe main s\nundo", false),
    ("pipe main s", false),
  )
  var installer = Installer()
  expect installer.say("size s 13\n{earlier}\ntank stand 1 low 0 full 1").contains(unmoved)
    == is_said
}

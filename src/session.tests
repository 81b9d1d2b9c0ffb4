// Runs each line of the script, and returns the reply to the last one.
fn Session.say(edit self, script: Str) -> Text {
  var last = ""
  for line in script.lines() {
    if command.parse(line) is some(request) { last = @run(request) }
  }

  last
}

const house_script: Str = embed "../examples/house.txt"

fn house() -> Session {
  var session = Session()
  _ = session.say(house_script)
  session
}

test "show draws the plumbing that was walked" {
  var session = house()
  expect session.say("show") == """
      tank on a 0.3 m stand, judged with 0.15 m of water
      pipe main: 6.3 m of cu13, 2.3 m down, 1 valve, 2 elbow, 1 tee
        pipe bath: 2 m of cu13, 0 m down, 1 tee
          faucet basin: 4 L/min, needs 0.5 m
          pipe riser: 1.4 m of cu13, 1.4 m up, 1 elbow
            faucet shower: 8 L/min, needs 0.8 m
        pipe downstairs: 6.6 m of cu13, 2.6 m down, 1 elbow
          faucet sink: 6 L/min, needs 1 m
    ok at the tank
    """
}

test "each step says where the installer stands" {
  var session = house()
  expect session.say("goto bath") == "ok at the end of bath: 2 m of cu13, 0 m down, 1 tee"
  expect session.say("pipe toilet cu19\ndrop 3") == "ok at the end of toilet: 3 m of cu19, 3 m down"
  expect session.say("undo") == "ok at the end of toilet: 0 m of cu19, 0 m down"
  expect session.say("back\nback\nback") == "ok at the tank"
}

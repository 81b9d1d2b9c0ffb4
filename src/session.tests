import ./fixtures { house_script }

// Runs each line of the script, and returns the reply to the last one.
fn Session.say(edit self, script: Str) -> Text {
  var last = ""
  for line in script.lines() {
    if command.parse(line) is some(request) { last = @run(request) }
  }

  last
}

fn house() -> Session {
  var session = Session()
  _ = session.say(house_script)
  session
}

test "show draws the plumbing that was walked" {
  var session = house()
  expect session.say("show") == """
      tank on a 0.3 m stand, judged with 0.15 m of water
      pipe main: 6.3 m of cu13, 2.3 m down, 1 valve, 2 elbow, 1 tee
        pipe bath: 2 m of cu13, 0 m down, 1 tee
          faucet basin: 4 L/min, needs 0.5 m
          pipe riser: 1.4 m of cu13, 1.4 m up, 1 elbow
            faucet shower: 8 L/min, needs 0.8 m
        pipe downstairs: 6.6 m of cu13, 2.6 m down, 1 elbow
          faucet sink: 6 L/min, needs 1 m
    ok at the tank
    """
}

test "each step says where the installer stands" {
  var session = house()
  expect session.say("goto bath") == "ok at the end of bath: 2 m of cu13, 0 m down, 1 tee"
  expect session.say("pipe toilet cu19\ndrop 3") == "ok at the end of toilet: 3 m of cu19, 3 m down"
  expect session.say("undo") == "ok at the end of toilet: 0 m of cu19, 0 m down"
  expect session.say("back\nback\nback") == "ok at the tank"
}

// By hand: main counts as 7.9 m at 14.6%, bath as 2.6 m at 14.6%, and riser as 1.8 m at 6.9%.
test "a test subtracts friction from the height below the lowest level" {
  var session = house()
  expect session.say("test shower basin shower") == """
      pipe   size  L/min  friction
      main   cu13  12.00     1.154
      bath   cu13  12.00     0.380
      riser  cu13   8.00     0.125
      faucet  judged  height  friction    head  needs
      basin   open     2.450     1.534   0.916  0.500  good
      shower  open     1.050     1.659  -0.609  0.800  WEAK
      sink    alone    5.050     0.656   4.394  1.000  good
    ok FAIL at shower, with the tank down to 0.15 m
    """
}

test "a shower that needs a full tank fails, even while it's closed" {
  var session = house()
  results = session.say("test {each("shower", "sink")}")
  expect results.contains("0.199  0.800  WEAK, though a full tank hides it\n")
  expect results.ends_with("ok FAIL at shower, with the tank down to 0.15 m")
}

test "a faucet passes with exactly the head that it needs" {
  var session = house()
  expect session.say("tank stand 0.3 low 0.750 full 9\ntest shower").contains("ok FAIL")
  expect session.say("tank stand 0.3 low 0.751 full 9\ntest shower").contains("ok PASS")
}

test "a flow that's past the table is never guessed at" {
  var session = house()
  results = session.say("tank stand 0 low 900 full 900\ngoto bath\nfaucet tub 2.01 0\ntest all")
  expect results.contains("UNKNOWN: no friction for cu13 at 20.01 L/min")
  expect results.contains("ok FAIL at basin, shower, sink, tub,")
}

test "water doesn't climb over a parapet that's above the lowest level" {
  var session = house()
  (parapet, is_dry) = each(("0.15", false), ("0.151", true))
  results = session.say(
    "pipe over cu25\nrise {parapet}\ndrop 9\npipe yard cu25\nfaucet hose 4 1\ntest hose"
  )
  expect results.contains("DRY: over climbs above the water") == is_dry
  expect results.contains("FAIL at shower, hose,") == is_dry
}

test "a test needs a tank, and faucets that exist" {
  var session = Session()
  expect session.say("test all") fails :no_faucets
  expect session.say("size s 13\npipe main s\nfaucet tap 4 1\ntest all") fails :no_tank
  expect session.say("test tap tub") fails :unknown_faucet("tub")
}

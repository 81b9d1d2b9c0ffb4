import ./fixtures { house_script }
import ./helpers { Installer, failure_at }

// By hand: main counts as 7.9 m at 14.6%, bath as 2.6 m at 14.6%, and riser as 1.8 m at 6.9%.
test "a test subtracts friction from the height below the lowest level" {
  var installer = Installer(house_script)
  expect installer.say("test shower basin shower") == """
      pipe   size  L/min  friction
      main   cu13  12.00     1.154
      bath   cu13  12.00     0.380
      riser  cu13   8.00     0.125
      faucet  judged  height  friction    head  needs
      basin   open     2.450     1.534   0.916  0.500  good
      shower  open     1.050     1.659  -0.609  0.800  WEAK
      sink    alone    5.050     0.656   4.394  1.000  good
    ok FAIL at shower, with the tank down to 0.15 m
    """
}

test "a shower that needs a full tank fails, even while it's closed" {
  var installer = Installer(house_script)
  results = installer.say("test {each("shower", "sink")}")
  expect results.contains("0.199  0.800  WEAK, though a full tank hides it\n")
  expect results.ends_with(failure_at("shower"))
}

test "a faucet passes with exactly the head that it needs" {
  var installer = Installer(house_script)
  expect installer.say("tank stand 0.3 low 0.750 full 9\ntest shower").contains("ok FAIL")
  expect installer.say("tank stand 0.3 low 0.751 full 9\ntest shower").contains("ok PASS")
}

test "a flow that's past the table is never guessed at" {
  var installer = Installer(house_script)
  results = installer.say("tank stand 0 low 900 full 900\ngoto bath\nfaucet tub 2.01 0\ntest all")
  expect results.contains("UNKNOWN: no friction for cu13 at 20.01 L/min")
  expect results.contains("ok FAIL at basin, shower, sink, tub,")
}

test "water doesn't climb over a parapet that's above the lowest level" {
  var installer = Installer(house_script)
  (parapet, is_dry) = each(("0.15", false), ("0.151", true))
  results = installer.say(
    "pipe over cu25\nrise {parapet}\ndrop 9\npipe yard cu25\nfaucet hose 4 1\ntest hose"
  )
  expect results.contains("DRY: over climbs above the water") == is_dry
  expect results.contains("FAIL at shower, hose,") == is_dry
}

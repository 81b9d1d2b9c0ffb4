import ./fixtures { house_script, house_with_offers }
import ./helpers { Installer }

// By hand: the shower lacks 1.409 m. The 2 m stand adds 1.7 m, and its $161.50 of pipe loses 0.248.
test "remedies are compared, cheapest first" {
  var installer = Installer(house_script)
  expect installer.say("test shower basin\nremedies") == """
      1  $2,198.00  0.02 m to spare at shower   a 1.5 m stand, bath in cu19, riser in cu19
      2  $2,261.50  0.043 m to spare at shower  a 2 m stand
      3  $2,438.00  0.201 m to spare at shower  a 1 m stand, main in cu19
      4  $2,683.00  0.078 m to spare at shower  main in cu25, bath in cu19, riser in cu19
      5  $5,551.50  1.751 m to spare at shower  a 4 m stand
    ok 5 remedies, cheapest first; 'confirm' one by its number
    """
}

test "a closed faucet that nothing cures rules out every remedy" {
  var installer = Installer(house_script)
  answer = installer.say("goto riser\nfaucet jets 8 15\ntest shower\nremedies")
  expect answer.starts_with("  no cure was found on the present stand\n")
  expect answer.ends_with("ok no remedy was found in your tables for shower, jets")
}

test "confirming a remedy lists its materials, at the price that was quoted" {
  var installer = Installer(house_with_offers)
  expect installer.say("confirm 3") == """
      1 stand of 1 m    $1,100.00
      7 m of cu19 pipe  $1,085.00
      1 cu19 valve        $175.00
      2 cu19 elbow         $42.00
      1 cu19 tee           $36.00
    ok $2,438.00 in materials for a 1 m stand, main in cu19
    """
  expect installer.say("show\nconfirm 5").ends_with("ok $5,551.50 in materials for a 4 m stand")
}

// By hand: the pipe counts as 1,000 m + 79,940 × 1,000 m, and loses ten times that. Its
// replacement takes 1,000 m and 79,940 elbows, at a million each.
test "the largest numbers are worked out exactly, in a pipe that takes every step" {
  var installer = Installer("""
    size thin 1
    friction thin 10000:1000
    fitting thin elbow 1000
    size wide 1000 1000000
    friction wide 10000:0
    fitting wide elbow 1000 1000000
    tank stand 0 low 0 full 1000
    pipe main thin
    drop 1000
    {"bend elbow 20\n".repeat(3_997)}
    faucet tap 10000 1000
    """)
  expect installer.ask("test tap")
    .has("tap open 1000.000 799410000.000 -799409000.000 1000.000 WEAK")
  expect installer.say("remedies\nconfirm 1")
    .ends_with("ok $80,940,000,000.00 in materials for main in wide")
}

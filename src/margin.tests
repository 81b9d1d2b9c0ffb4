import ./fixtures { house_script, house_tables, roof_run }
import ./helpers { Installer, failure_at }

test "a house that's built as a remedy says passes, with the margin that was quoted" {
  rebuilt = house_script
    .replace("tank stand 0.3", "tank stand 1")
    .replace("pipe main cu13", "pipe main cu19\ndrop 0.7")
  var installer = Installer()
  results = installer.say("{rebuilt}test shower basin")
  expect results.contains("1.001  0.800  good") and results.contains("ok PASS")
}

test "a faucet wins a tie with a vent for the least head to spare" {
  var installer = Installer("{roof_run(vent_height: "1.6")}back\nvent corner cu13 1.8")
  expect installer.ask("test shower\nremedies")[0].contains("0.153 m to spare at vent corner ")
  expect installer.ask("faucet yard 8 0\ntest shower\nremedies")[0]
    .contains("0.153 m to spare at yard ")
}

test "of two faucets that tie, the name that sorts first is given" {
  branch = "cu13\ndrop 0.3\nlength 2\nfaucet"
  var installer =
    Installer("{house_tables}pipe west {branch} zinc 4 0.8\nback\npipe east {branch} basin 4 0.8")
  expect installer.ask("test all").last() == failure_at("zinc, basin")
  expect installer.say("remedies").lines()[0]
    == "  1  $1,233.00  0.293 m to spare at basin  a 1 m stand"

  // Both pipes have to reach the stand.
  expect installer.ask("confirm 1")[..2]
    == ["1 stand of 1 m $1,100.00", "1.4 m of cu13 pipe $133.00"]
}

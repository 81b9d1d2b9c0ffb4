import ./fixtures { house_script, roof_run }
import ./helpers { Installer }

test "a house that's built as a remedy says passes, with the margin that was quoted" {
  rebuilt = house_script
    .replace("tank stand 0.3", "tank stand 1")
    .replace("pipe main cu13", "pipe main cu19\ndrop 0.7")
  var installer = Installer()
  results = installer.say("{rebuilt}test shower basin")
  expect results.contains("1.001  0.800  good") and results.contains("ok PASS")
}

test "a faucet wins a tie with a vent for the least head to spare" {
  var installer = Installer("{roof_run(vent_height: "1.6")}back\nvent corner cu13 1.8")
  expect installer.ask("test shower\nremedies")[0].contains("0.153 m to spare at vent corner ")
  expect installer.ask("faucet yard 8 0\ntest shower\nremedies")[0]
    .contains("0.153 m to spare at yard ")
}

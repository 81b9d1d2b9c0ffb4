import ./fixtures { house_script, house_tables, parapet_walk, roof_run }
import ./helpers { Installer, failure_at, no_remedy_needed, pass }

const long_roof =
  "pipe run cu13\ndrop 0.3\nlength 20\npipe down cu19\ndrop 3\nfaucet shower 8 0.8\n"

test "a pass that relies on suction says so, at any level, and for a closed faucet too" {
  var installer = Installer(house_tables + long_roof)
  sink = "back\nback\npipe low cu19\ndrop 3\nfaucet sink 6 1\ntest sink"
  expect installer.ask(each("test shower", "test shower at 1.2", sink)).last()
    == "{pass}; relies on suction in run"
}

test "a head of exactly zero isn't suction, but a millimetre less is" {
  (length, warning) = each(("6.221", ""), ("6.222", "; relies on suction in run"))
  var installer =
    Installer("{house_tables}pipe run cu13\ndrop 0.3\nlength {length}\ndrop 3\nfaucet shower 8 0.8")
  expect installer.ask("test shower").last() == "{pass}{warning}"
}

// By hand: the head is -0.013 m after the bend, if that comes before the last drop.
test "the order of a pipe's steps decides its suction, and not its friction" {
  var installer = Installer("{house_tables}pipe run cu13\ndrop 0.3\nlength 6")
  bend_first = installer.ask("bend elbow\ndrop 3\nfaucet shower 8 0.8\ntest shower")
  drop_first =
    installer.ask("undo\nundo\nundo\ndrop 3\nbend elbow\nfaucet shower 8 0.8\ntest shower")
  row = "shower open 3.450 0.670 2.780 0.800 good"
  expect bend_first.last_items(2) == [row, "{pass}; relies on suction in run"]
  expect drop_first.last_items(2) == [row, pass]
}

test "a taller stand's extra drop comes before a valve at the outlet" {
  var installer = Installer(house_script.replace("low 0.15", "low 0"))
  expect installer.say("test shower\nremedies").lines()[..5] == [
    "  1  $1,404.50  0.001 m to spare at shower  a 1 m stand, riser in cu19",
    "  2  $1,614.00  0.367 m to spare at shower  a 1.5 m stand",
    "  3  $2,261.50  0.832 m to spare at shower  a 2 m stand",
    "  4  $2,683.00  0.004 m to spare at shower  main in cu25, bath in cu19, riser in cu19; relies on suction in main",
    "  5  $5,551.50  2.694 m to spare at shower  a 4 m stand",
  ]
}

test "a remedy that would rely on suction says so, in its row and when it's confirmed" {
  var installer = Installer(house_tables + parapet_walk)
  expect installer.ask("test shower").last() == failure_at("shower")
  expect installer.say("remedies") == """
      1  $1,166.50  2.394 m to spare at shower  a 1 m stand; relies on suction in main
      2  $1,614.00  2.859 m to spare at shower  a 1.5 m stand; relies on suction in main
      3  $2,261.50  3.325 m to spare at shower  a 2 m stand
      4  $5,551.50  5.187 m to spare at shower  a 4 m stand
      no cure was found on the present stand
    ok 4 remedies, cheapest first; 'confirm' one by its number
    """
  expect installer.ask("confirm 1").last()
    == "ok $1,166.50 in materials for a 1 m stand; relies on suction in main"
  expect installer.ask("confirm 3").last() == "ok $2,261.50 in materials for a 2 m stand"
}

test "a system that needs no remedy is still said to rely on suction" {
  var installer = Installer(house_tables + parapet_walk)
  expect installer.say("test shower\ntank stand 0.3 low 0.8 full 1.2\nremedies")
    == "{no_remedy_needed}; relies on suction in main"
}

test "the pipe that's named is the first that was entered, and a failure names none" {
  var installer =
    Installer("{house_tables}pipe yard cu13\nlength 20\ndrop 9\nback\n{long_roof}goto yard")
  expect installer.ask("test shower").last() == "{pass}; relies on suction in run"
  expect installer.ask("faucet hose 8 1\ntest shower").last() == "{pass}; relies on suction in yard"
  expect installer.ask("faucet jet 8 99\ntest shower").last() == failure_at("jet")
}

// By hand: the shower leaves 0.153 m at the end of run, which is 0.147 m too little for the hump.
test "a high point only counts while a faucet beyond it is judged" {
  var installer = Installer("{roof_run()}back\npipe hump cu19\nrise 0.3\ndrop 3\nfaucet tap 1 0")
  expect installer.ask("test shower").last() == pass
  expect installer.ask("test shower tap").last() == "{pass}; relies on suction in hump"
}

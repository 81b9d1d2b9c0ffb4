// How tests talk to a session without a network, and the pieces of replies that they share.
import ./command
import ./session { Session }

pub type Installer { pub session: Session }

// Begins a session by running each line of the script.
pub fn Installer.new(script: Str = "") -> Installer {
  var installer = Installer { session: Session() }
  _ = installer.say(script)
  installer
}

// Runs each line of the script, and returns the reply to the last one.
pub fn Installer.say(edit self, script: Str) -> Text {
  var last = ""
  for line in script.lines() {
    if command.request_in(line) is some(request) { last = @session.run(request) }
  }

  last
}

// Returns that reply's lines, without the spaces that line up its columns.
pub fn Installer.ask(edit self, script: Str) -> List<Text> {
  @say(script).lines().map(row => row.words().list().join(" "))
}

// Returns the lines of an export that enter the plan again.
pub fn exported_script(reply: Str) -> Text { "{reply.trim_end().cut_last('\n').0}\n" }

pub const pass = "ok PASS, with the tank down to 0.15 m"
pub const no_remedy_needed = "ok the whole system passes, so it needs no remedy"

pub fn failure_at(names: Str) -> Text { "ok FAIL at {names}, with the tank down to 0.15 m" }

// Returns the price that begins each remedy's row.
pub fn prices(lines: [Text]) -> List<Text> {
  lines.filter(line => line.contains(" to spare at ")).map(line => Text(line.words().list()[1]))
}

// Returns the first of those, in centavos.
pub fn first_price(lines: [Text]) -> Int? {
  (try prices(lines).first()).replace("$", "").replace(",", "").replace(".", "").to_int()
}

pub fn friction_notes(lines: [Text]) -> List<Text> {
  lines.filter(line => line.contains("no friction"))
}

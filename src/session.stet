// What one installer has entered so far, and what each command does to it.
import ./command { Command }
import ./report { reply }
import ./tables { Tables }
import ./tank { Tank }

pub type Session { tables: Tables = Tables(), tank: Tank? = none }

pub fn Session.new() -> Session { Session {} }

// Carries out a command, and returns its reply.
pub fn Session.run(edit self, request: Command) -> Text {
  match request {
    :enter(entry) => {
      @tables.enter(entry)
      reply(report.entry_summary(entry))
    }
    :tank(described) => {
      @tank = described
      reply(report.tank_summary(described))
    }
    :help => reply("M is in metres", command.help_lines())
    :quit => reply("goodbye")
  }
}

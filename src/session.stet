// What one installer has entered so far, and what each command does to it.
import ./command { Command }
import ./report { reply }
import ./survey { Survey }
import ./tables { Tables }
import ./tank { Tank }

pub type Session { tables: Tables = Tables(), tank: Tank? = none, survey: Survey = Survey() }

pub fn Session.new() -> Session { Session {} }

// Carries out a command, and returns its reply.
pub fn Session.run(edit self, request: Command) -> Text {
  match request {
    :enter(entry) => {
      @tables.enter(entry)
      reply(report.entry_summary(entry))
    }
    :tank(described) => {
      @tank = described
      reply(report.tank_summary(described))
    }
    :walk(step) => {
      @survey.walk(@tables, step)
      reply(report.position(@survey))
    }
    :undo => {
      @survey.undo(@tables)
      reply(report.position(@survey))
    }
    :show => {
      tank_line = @tank.map(report.tank_summary) else "no tank yet"
      reply(report.position(@survey), [tank_line] + report.tree(@survey.plumbing))
    }
    :help =>
      reply("M is in metres, FLOW in litres a minute, and PRICE in pesos", command.help_lines())
    :quit => reply("goodbye")
  }
}

// Answers each line of one connection, and warns the installer while a refused one may matter.
import ./backlog { Backlog, RefusedLine }
import ./command { Line }
import ./frame
import ./refusal { Refusal }
import ./session { Request, Session }

pub const max_line_size = 2_048
const earlier_test_warning = "; your last test was refused, so this is for the one before"

pub type Dialogue {
  session: Session = Session(),
  backlog: Backlog = Backlog(),
  was_test_refused: Bool = false,  // whether the last `test` got an error
  lines_read: Size = 0,
  has_begun: Bool = false,  // whether a well-formed command has arrived
  pub readonly is_over: Bool = false,
}

pub fn Dialogue.new() -> Dialogue { Dialogue {} }

// Returns none for a line that's blank or only has a comment.
pub fn Dialogue.answer(edit self, line: Line) -> Text? {
  spec parsed = line.parse() catch _ { none }
  claim @lines_read == old @lines_read + 1

  // No verdict, quote or export comes without a warning while a counted line is waiting.
  claim if parsed is some(:plan(:test(..) | :remedies | :confirm(_) | :export)) {
    result is some(reply)
      and (reply.starts_with("error ") or reply.ends_with((old @backlog).warning()))
  }

  // Only another test changes whether the last one was refused, and no quote keeps quiet about it.
  claim @was_test_refused
    == if line.is_test() {
      result is some(reply) and reply.starts_with("error ")
    } else {
      old @was_test_refused
    }

  claim if parsed is some(:plan(:remedies | :confirm(_))) and old @was_test_refused {
    result is some(reply)
      and (reply.starts_with("error ")
        or reply.ends_with(earlier_test_warning + (old @backlog).warning()))
  }

  // Only `refused` lowers the count, and it lists what was waiting.
  claim if parsed is some(:refused) {
    result == (old @backlog).listing() and @backlog.count == 0
  } else {
    @backlog.count >= old @backlog.count and (old @backlog.earliest).is_prefix_of(@backlog.earliest)
  }

  // A command about the dialogue is always accepted, and leaves the plan, the test and the offers
  // alone.
  claim if parsed is some(:refused | :help | :quit) {
    result is some(reply) and frame.is_ok_reply(reply) and identical(@session, old @session)
  }

  // An error leaves the plan, the test and the offers alone, and is counted if it may matter.
  claim if result is some(reply) and reply.starts_with("error ") {
    identical(@session, old @session)
      and @backlog.count == old @backlog.count + if line.may_describe_plan() { 1 } else { 0 }
  } else {
    @backlog.count <= old @backlog.count
  }

  @lines_read += 1
  @obey(line) catch reason {
    // A stranger may be speaking another protocol. Later on, a typo mustn't cost him the plan.
    if reason is :unknown_command and not @has_begun { @is_over = true }
    @refuse(line, reason, is_counted: line.may_describe_plan())
  }
}

// `start` is enough of the line to hold its first word.
pub fn Dialogue.answer_too_long(edit self, start: Line) -> Text {
  claim @lines_read == old @lines_read + 1
  claim identical(@session, old @session) and @backlog.count == old @backlog.count + 1
  claim @was_test_refused == (old @was_test_refused or start.is_test())

  @lines_read += 1
  @refuse(start, :too_long(max_line_size), is_counted: true)
}

fn Dialogue.refuse(edit self, line: Line, reason: Refusal, is_counted: Bool) -> Text {
  if line.is_test() { @was_test_refused = true }
  if is_counted { @backlog.add(RefusedLine { number: @lines_read, reason }) }
  "error {reason.message()}"
}

fn Dialogue.obey(edit self, line: Line) -> Text? {
  parsed = try line.parse()
  @has_begun = true
  match parsed {
    :plan(request) => @run(request)
    :refused => replace(edit @backlog, Backlog()).listing()
    :help => {
      legend = "M is in metres, FLOW in litres a minute, and PRICE in pesos"
      frame.reply(legend, frame.columns(command.help_rows()))
    }
    :quit => {
      @is_over = true
      frame.reply("goodbye")
    }
  }
}

// Returns the session's reply, with the warnings that a verdict, a quote or an export needs.
fn Dialogue.run(edit self, request: Request) -> Text {
  var reply = @session.run(request)
  match request {
    :test(..) => {
      @was_test_refused = false
      reply + @backlog.warning()
    }
    :remedies | :confirm(_) => {
      if @was_test_refused { reply.add(earlier_test_warning) }
      reply + @backlog.warning()
    }
    :export => reply + @backlog.warning()
    :enter(_) | :tank(_) | :walk(_) | :undo | :show => reply
  }
}

// Handles one connection, which has a dialogue of its own. A reply is any number of indented lines,
// and then one that begins with "ok" or "error".
import net
import tasks
import server/listener
import ./command { Line, byte_order_mark }
import ./dialogue { Dialogue, max_line_size }

const blanks = ascii_set_where(c => c.is_space() and c != '\n')

pub const options: listener.Options = listener.Options {
  idle_timeout: 4h,  // The installer is off measuring, and would lose his plan.
  shutdown_timeout: 4s,
  files_per_connection: 0,
  memory_per_connection: 16 << 20,  // The largest plan takes this while remedies are compared.
  limits: tasks.Limits { cpu: :per_slice(10s), memory: 64 << 20 },
}

pub fn handle_connection(edit connection: listener.Connection) {
  var dialogue = Dialogue()
  connection.send("ok rooftop tank pressure planner; 'help' lists the commands\n")
  loop {
    connection.mark_idle()  // A shutdown doesn't wait for a connection that is between requests.
    line = connection.read_line(max_line_size) catch :too_long {
      start = skip_long_line(edit connection)
      connection.send("{dialogue.answer_too_long(Line(start))}\n")
      continue
    }

    reply = dialogue.answer(Line(line)) else continue
    connection.send("{reply}\n")
    if dialogue.is_over { return }
  }
}

// Returns the line's start, from its first word on, however far that's indented.
fn skip_long_line(edit connection: listener.Connection) -> List<u8> {
  if connection.buffered().starts_with(byte_order_mark) { connection.skip(byte_order_mark.size) }
  while blanks.has(connection.peek(1)[0]) { connection.skip(connection.buffered().skip(0, blanks)) }
  connection.read_line(max_line_size) catch :too_long {
    start = connection.read_exact(max_line_size)
    connection.skip_line()
    start
  }
}

pub fn send_goodbye(socket: net.Conn, reason: listener.EndReason) {
  match reason {
    :full => _ = Net.write(socket, "error the server is full\n")
    :idle => _ = Net.write(socket, "error closed after a long silence\n")
    :draining => _ = Net.write(socket, "error the server is stopping\n")
    :too_long | :stopped(_) | :closed | :aborted => {}
  }
}

// Handles one connection, which has a dialogue of its own. A reply is any number of indented lines,
// and then one that begins with "ok" or "error".
import net
import tasks
import server/listener
import ./dialogue { Dialogue, max_line_size }

pub const options: listener.Options = listener.Options {
  idle_timeout: 4h,  // The installer is off measuring, and would lose his plan.
  shutdown_timeout: 4s,
  files_per_connection: 0,
  memory_per_connection: 16 << 20,  // The largest plan takes this while remedies are compared.
  limits: tasks.Limits { cpu: :per_slice(10s), memory: 64 << 20 },
}

pub fn handle_connection(edit connection: listener.Connection) {
  var dialogue = Dialogue()
  connection.send("ok rooftop tank pressure planner; 'help' lists the commands\n")
  loop {
    connection.mark_idle()  // A shutdown doesn't wait for a connection that is between requests.
    line = connection.read_line(max_line_size) catch :too_long {
      connection.skip_line()
      connection.send("{dialogue.answer_too_long()}\n")
      continue
    }

    reply = dialogue.answer(line) else continue
    connection.send("{reply}\n")
    if dialogue.is_over { return }
  }
}

pub fn send_goodbye(socket: net.Conn, reason: listener.EndReason) {
  match reason {
    :full => _ = Net.write(socket, "error the server is full\n")
    :idle => _ = Net.write(socket, "error closed after a long silence\n")
    :draining => _ = Net.write(socket, "error the server is stopping\n")
    :too_long | :stopped(_) | :closed | :aborted => {}
  }
}

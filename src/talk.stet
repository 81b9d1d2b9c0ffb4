// Handles one connection, which has a session of its own. A reply is any number of indented lines,
// and then one that begins with "ok" or "error".
import net
import tasks
import server/listener
import ./command
import ./session { Session }

const max_line_size = 2_048

pub const options: listener.Options = listener.Options {
  idle_timeout: 4h,  // The installer is off measuring, and would lose his plan.
  shutdown_timeout: 4s,
  files_per_connection: 0,
  memory_per_connection: 16 << 20,  // The largest plan takes this while remedies are compared.
  limits: tasks.Limits { cpu: :per_slice(10s), memory: 64 << 20 },
}

pub fn handle_connection(edit connection: listener.Connection) {
  var dialogue = Session(), has_begun = false
  connection.send("ok rooftop tank pressure planner; 'help' lists the commands\n")
  loop {
    connection.mark_idle()  // A shutdown doesn't wait for a connection that is between requests.
    line = connection.read_line(max_line_size) catch :too_long {
      connection.skip_line()
      connection.send("error a line can have at most {max_line_size} bytes\n")
      continue
    }

    parsed = command.parse(line) catch refusal {
      connection.send("error {refusal.message()}\n")

      // A stranger may be speaking another protocol. Later on, a typo mustn't cost him the plan.
      if refusal is :unknown_command and not has_begun { return }
      continue
    }

    request = parsed else continue
    has_begun = true
    reply = dialogue.run(request) catch refusal { "error {refusal.message()}" }
    connection.send("{reply}\n")
    if request is :quit { return }
  }
}

pub fn send_goodbye(socket: net.Conn, reason: listener.EndReason) {
  match reason {
    :full => _ = Net.write(socket, "error the server is full\n")
    :idle => _ = Net.write(socket, "error closed after a long silence\n")
    :draining => _ = Net.write(socket, "error the server is stopping\n")
    :too_long | :stopped(_) | :closed | :aborted => {}
  }
}

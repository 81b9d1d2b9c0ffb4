// The connection's tests, which run the real main on a simulated network and clock.
import tasks
import server/scenarios { checkpoint, close, send_sigterm, wait, write_bytes }
import ./fixtures { house_script }
import ./helpers { exported_script }

with scenarios

pub const greeting = "ok rooftop tank pressure planner; 'help' lists the commands\n"
const tank_line = "tank stand 0.3 low 0.15 full 1.2\n"
const tank_reply = "ok tank on a 0.3 m stand, judged with 0.15 m of water\n"
const empty_plan = "  no tank yet\nok at the tank\n"

pub fn with_server(scenario: fn()) {
  scenarios.run(main, settings: ["--listen", "127.0.0.1:8090"], scenario)
}

// Sends text on the named connection, which stays open, and returns what arrives within a second.
pub fn send(connection: Str, text: [u8]) -> Text {
  write_bytes(connection, text, 1s).bytes().utf8_lossy()
}

test "the server greets, answers each line, and hangs up at quit" {
  with_server(() => {
    expect send("a", "") == greeting
    expect send("a", "\n# the roof\r\n{tank_line}") == tank_reply
    expect send("a", "help\r\n").contains("  tank stand M low M full M  ")

    reply = write_bytes("a", "quit\n{tank_line}", 1s)
    expect reply.bytes() == "ok goodbye\n" and reply.is_closed()
  })
}

test "a connection that doesn't begin with a command is closed" {
  with_server(() => {
    reply = write_bytes("a", "EHLO there\n{tank_line}", 1s)
    expect reply.bytes() == "{greeting}error unknown command; 'help' lists them\n"
    expect reply.is_closed()
  })
}

test "'refused' begins a dialogue as any command does, but not if it's malformed" {
  unknown = "error unknown command; 'help' lists them\n"
  with_server(() => {
    expect send("a", "refused\noops\n") == "{greeting}ok no lines were refused\n{unknown}"
    expect send("a", "refused\n")
      == "  line 2: unknown command; 'help' lists them\nok 1 line was refused\n"

    expect send("b", "refused now\n") == "{greeting}error write it as: refused\n"
    reply = write_bytes("b", "oops\n", 1s)
    expect reply.bytes() == unknown and reply.is_closed()
  })
}

test "a plan that an editor saved with a byte order mark is read" {
  with_server(() => {
    expect send("a", "\u{feff}{tank_line}") == greeting + tank_reply
  })
}

test "a name in Latin-1 is refused for its encoding, and the dialogue goes on" {
  with_server(() => {
    expect send("a", concat(["size ca", [u8(0xf1)], "o 13\n{tank_line}"]))
      == "{greeting}error that line isn't in UTF-8; set your terminal or editor to it\n{tank_reply}"
  })
}

test "the dialogue goes on after a typo or a line that's too long" {
  with_server(() => {
    _ = send("a", tank_line)
    expect send("a", "tnak\n") == "error unknown command; 'help' lists them\n"
    expect send("a", "{"x".repeat(5_000)}\n{tank_line}")
      == "error a line can have at most 2048 bytes\n{tank_reply}"
  })
}

test "a line may have 2,048 bytes, and no part of a longer one is obeyed" {
  with_server(() => {
    _ = send("a", "")
    line = tank_line.trim()
    expect send("a", "{line.pad_end(2_049)}\n{line.pad_start(5_000)}\nshow\n")
      == "error a line can have at most 2048 bytes\n".repeat(2) + empty_plan
    expect send("a", "{line.pad_end(2_048)}\n") == tank_reply
  })
}

test "a line only counts once its newline arrives" {
  with_server(() => {
    _ = send("a", "")
    expect send("a", "tank stand 0.3 low 0.15 full 1") == ""
    expect send("a", ".2\n") == tank_reply
    expect send("a", "export\n").starts_with("  tank stand 0.300 low 0.150 full 1.200\n")
  })
}

test "a new connection gets nothing of a plan that was dropped" {
  with_server(() => {
    _ = send("a", "{house_script}test shower\nremedies\nconfirm")
    close("a")
    expect send("a", "show\n") == greeting + empty_plan
    expect send("a", "confirm 1\n").starts_with("error nothing is on offer")
  })
}

test "the widest friction table can be exported, and sent back" {
  with_server(() => {
    name = "s".repeat(40)
    rows = List.filled_by(100, i => "9999.{i.zero_pad(2)}:1000").join(" ")
    _ = send("a", "size {name} 13\nfriction {name} {rows}\n")
    exported = send("a", "export\n")
    expect send("b", exported_script(exported))
      .ends_with("ok friction of {name}, up to 9999.99 L/min\n")
    expect send("b", "export\n") == exported
  })
}

test "the installer may be silent for three hours, but not for five" {
  with_server(() => {
    _ = send("a", tank_line)
    wait(3h)
    expect send("a", tank_line) == tank_reply
    wait(5h)
    expect send("a", "") == "error closed after a long silence\n"
  })
}

test "the installer may go off to measure in the middle of a line" {
  with_server(() => {
    _ = send("a", "size s 13\npipe main s\n")
    _ = send("a", "length ")
    wait(11m)
    expect send("a", "4\n") == "ok at the end of main: 4 m of s, 0 m down\n"
  })
}

test "wherever the installer pauses, and however often, he has four hours each time" {
  pieces: List<Text> = [
    "",
    "\n",
    "# ro",
    "of\r",
    "\n",
    "tn",
    "x".repeat(3_000),
    "\n",
    " ".repeat(3_000),
    " ",
    "te",
    "st\nsh",
    "ow",
    "\n",
  ]
  last_pause = each(0..pieces.size)
  with_server(() => {
    _ = send("a", tank_line)
    var replies = ""
    for at, piece in pieces {
      replies.add(send("a", piece))
      wait(if at == last_pause { 4h + 1m } else { 4h - 1m })
      reply = write_bytes("a", "", 1s)
      expect reply.is_closed() == (at == last_pause)
      if at == last_pause { break }
    }

    expect replies.contains("tank on a 0.3 m stand") == (last_pause == pieces.size - 1)
  })
}

test "a shutdown doesn't wait for an idle installer" {
  with_server(() => {
    _ = send("a", tank_line)
    since = checkpoint()
    send_sigterm()
    expect since.exit_codes() == [0]
    elapsed_ms = checkpoint().at - since.at
    expect elapsed_ms < 1000
  })
}

test "installers who work at once each get their own plan's materials" {
  with_server(() => {
    simulate(only: [], () => {
      _ = tasks.map_index(3, i => {
        _ = send("installer-{i}", "{house_script}stand 2 {100 + i}\ntest shower basin\n")
        send("installer-{i}", "remedies\n")
      })

      for i, list in tasks.map_index(3, i => send("installer-{i}", "confirm 1\n")) {
        expect list.ends_with("ok ${261 + i}.50 in materials for a 2 m stand\n")
      }
    })
  })
}

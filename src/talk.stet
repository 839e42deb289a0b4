// Handles one connection: it reads each line, parses it, and sends the reply.
import net
import server/listener
import ./protocol { Request }
import ./refusal { Refusal }
import ./state { database }

const max_line_size = 4_096
const page_size = 100

pub const options: listener.Options = listener.Options {
  shutdown_timeout: 4s,
  files_per_connection: 0,
}

pub fn handle_connection(edit connection: listener.Connection) {
  loop {
    connection.mark_idle()  // A shutdown doesn't wait for a connection that is between requests.
    line = connection.read_line(max_line_size)
    reply = respond(protocol.parse(line)) catch refusal {
      // The client may be speaking another protocol, so its later lines mustn't run as commands.
      return connection.send(refusal_line(refusal))
    }

    connection.send(reply)
  }
}

fn respond(request: Request) -> Text {
  match request {
    :minutes(after) =>
      tagged("INFO", database.state().minutes.lines_after(after, page_size)) + "OK\n"
  }
}

fn tagged(tag: Str, lines: [Text]) -> Text { lines.map(line => "{tag} {line}\n").join("") }

fn refusal_line(refusal: Refusal) -> Text { "ERR {refusal.name} {refusal.explanation}\n" }

// The listener calls this whenever a connection ends, unless handle_connection returned normally.
pub fn send_goodbye(socket: net.Conn, reason: listener.EndReason) {
  match reason {
    :full => _ = Net.write(socket, "BYE full\n")
    :draining => _ = Net.write(socket, "BYE shutdown\n")
    :idle => _ = Net.write(socket, "BYE idle\n")
    :too_long => _ = Net.write(socket, "BYE too_long\n")
    :stopped(_) | :closed | :aborted => {}
  }
}

// Handles one connection: it reads each line, parses it, and sends the reply.
import net
import server/auth_throttle
import server/config
import server/listener
import ./board { Board, Role }
import ./protocol { Request }
import ./refusal { Refusal }
import ./state { database }
import ./words { Name }

const max_line_size = 4_096
const page_size = 100

pub const options: listener.Options = listener.Options {
  shutdown_timeout: 4s,
  files_per_connection: 0,
}

pub fn handle_connection(
  edit connection: listener.Connection,
  board: Board,
  tokens: config.Tokens,
) {
  connection.mark_idle()  // A shutdown doesn't wait for a connection that is between requests.
  first_line = connection.read_line(max_line_size)

  // A stranger may be speaking another protocol, so their later lines mustn't run as commands.
  (name, role) = identify(connection.socket, first_line, board, tokens) catch refusal {
    return connection.send(refusal_line(refusal))
  }

  connection.send("OK {name} {role.name}\n")
  connection.idle_timeout = forever  // A member may only listen. TCP keepalive drops a dead one.
  loop {
    connection.mark_idle()
    line = connection.read_line(max_line_size) catch :too_long {
      connection.skip_line()
      connection.send(refusal_line(:too_long))
      continue
    }

    connection.send(respond(protocol.parse(line)) catch refusal { refusal_line(refusal) })
  }
}

fn identify(socket: net.ConnId, line: [u8], board: Board, tokens: config.Tokens) -> (Name, Role) {
  token = protocol.parse_login(line) else fail Refusal.denied
  match auth_throttle.verify_token_text(socket, token, tokens) {
    :valid(holder) => {
      name = Name.of(holder) else fail Refusal.denied
      (name, board.role_of(name) else fail Refusal.denied)
    }
    :invalid => fail Refusal.denied
    :try_later => fail Refusal.try_later
  }
}

fn respond(request: Request) -> Text {
  match request {
    :minutes(after) =>
      tagged("INFO", database.state().minutes.lines_after(after, page_size)) + "OK\n"
  }
}

fn tagged(tag: Str, lines: [Text]) -> Text { lines.map(line => "{tag} {line}\n").join("") }

fn refusal_line(refusal: Refusal) -> Text { "ERR {refusal.name} {refusal.explanation}\n" }

// The listener calls this whenever a connection ends, unless handle_connection returned normally.
pub fn send_goodbye(socket: net.Conn, reason: listener.EndReason) {
  match reason {
    :full => _ = Net.write(socket, "BYE full\n")
    :draining => _ = Net.write(socket, "BYE shutdown\n")
    :idle => _ = Net.write(socket, "BYE idle\n")
    :too_long => _ = Net.write(socket, "BYE too_long\n")
    :stopped(_) | :closed | :aborted => {}
  }
}

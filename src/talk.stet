// Handles one connection: it signs its owner in, answers their commands, and passes on each new
// line of the minutes. Nobody hears of a change until it's on disk.
import codec
import net
import sockets { OptionValue, SocketOption, Sockets }
import tasks
import server/auth_throttle
import server/config
import server/listener
import server/saved_state
import ./attendance { Session }
import ./board { Board, Role }
import ./departures { Visit }
import ./hearing
import ./outages
import ./protocol { Query }
import ./refusal { Refusal }
import ./report
import ./state { database, State }
import ./under_way
import ./words { Name }
import ./writes

const max_line_size = 4_096
const page_size = 100
const sign_in_time = 1m

// With these, the system ends a connection whose other end has acknowledged nothing for 30 seconds.
// Keepalive isn't enough, since it stops while an event is on its way.
const dead_link_options: List<(SocketOption, OptionValue)> = [
  (:user_timeout, :time(30s)),
  (:keepalive_idle, :time(10s)),
  (:keepalive_interval, :time(5s)),
  (:keepalive_probes, :number(4)),
]

pub const options: listener.Options = listener.Options {
  shutdown_timeout: 4s,
  files_per_connection: 0,
}

pub fn handle_connection(
  edit connection: listener.Connection,
  board: Board,
  tokens: config.Tokens,
) {
  // A connection acts only as the person whose token it gave, and before this board.
  claim before hearing.sign_in(_, used, session, _) {
    identical(used, board) and any identify(_, _, _, _) returned person { person.0 == session.name }
  }

  claim before hearing.run(_, used, session, _, _) {
    identical(used, board) and any identify(_, _, _, _) returned person { person.0 == session.name }
  }

  // The record isn't read or changed for a stranger.
  claim before saved_state.Database.state { identify returned _ }
  claim before saved_state.Database.change { identify returned _ }

  connection.mark_idle()  // A shutdown doesn't wait for a connection that is between requests.

  // The idle timeout wouldn't do for this, since it starts again with each byte.
  first_line = tasks.limit_waits(sign_in_time, () => connection.read_line(max_line_size))

  // A stranger may be speaking another protocol, so their later lines mustn't run as commands.
  (name, role) = identify(connection.socket, first_line, board, tokens) catch refusal {
    return connection.send(refusal_line(refusal))
  }

  // The Visit comes first, since a sign-in that fails may still have taken effect.
  visit = Visit(Session { name, id: codec.hex(Random.bytes(16)) })
  session = visit.session
  heard = writes.save(board, (state, now) => {
    earlier = state.minutes.last_number()
    hearing.sign_in(edit state, board, session, now)
    earlier
  }) catch refusal {
    return connection.send(refusal_line(refusal))
  }

  connection.idle_timeout = forever  // A member may only listen.
  end_if_link_dies(connection.socket)
  converse(edit connection, board, session, heard, "OK {name} {role.name}\n")
}

fn end_if_link_dies(socket: net.Conn) {
  for (option, value) in dead_link_options {
    if Sockets.set_option(socket, option, value) is :failed(e) {
      Log.line("can't set {option.name}, so a dead link may go unnoticed: {e}")
    }
  }
}

// The client is sent every line of the minutes after number `last_heard`.
fn converse(
  edit connection: listener.Connection,
  board: Board,
  session: Session,
  last_heard: Size,
  greeting: Text,
) {
  claim before hearing.run(_, used, sender, _, _) { identical(used, board) and sender == session }

  var heard = last_heard, reply = greeting
  loop {
    // Events come before the reply, so a client that has its reply has seen what its command did.
    send_events(edit connection, edit heard)
    connection.send(replace(edit reply, ""))
    if not database.state().attendance.is_current(session) {
      return connection.send("BYE replaced\n")
    }

    news = database.watch(state => {
      state.minutes.last_number() > heard or not state.attendance.is_current(session)
    }) catch _ {
      fail listener.EndReason.aborted
    }

    connection.mark_idle()
    line = connection.read_line_or(max_line_size, news.key, () => news.is_due()) catch :too_long {
      connection.skip_line()
      reply = refusal_line(:too_long)
      continue
    }

    answer = respond(line else continue, board, session) catch refusal { refusal_line(refusal) }
    reply = answer else return connection.send("BYE quit\n")
  }
}

// Returns none if the client has asked to quit.
fn respond(line: [u8], board: Board, session: Session) -> Text? {
  // The command that runs is the one in the line. It isn't acknowledged until it has been saved.
  claim before hearing.run(_, used, sender, command, _) {
    identical(used, board) and sender == session and protocol.parse(line) returned :command(command)
  }

  claim if succeeds {
    after protocol.parse(_) returned :command(_) {
      writes.save returned _ or writes.save_timed returned _
    }
  }

  // Those who are known to have left are signed out first, so they don't make up its quorum.
  claim before hearing.run { departures.record_all returned _ }

  // An outage is made up for first. A command that goes by the clock waits for the other writes.
  claim before hearing.run(_, _, _, command, _) {
    writes.catch_up returned _ and (not command.is_timed() or under_way.wait_for_all returned _)
  }

  // And it runs only once the clock has shown no pause since the record caught up.
  claim before hearing.run(_, _, _, command, _) {
    not command.is_timed()
      or any writes.catch_up(_) returned at { outages.may_have_paused(at) returned false }
  }

  match protocol.parse(line) {
    :quit => none
    :query(query) => tagged("INFO", look_up(database.state(), board, query)) + "OK\n"
    :command(command) => {
      if command.is_timed() {
        writes.save_timed(
          board,
          (state, now) => hearing.run(edit state, board, session, command, now),
        )
      } else {
        writes.save(board, (state, now) => hearing.run(edit state, board, session, command, now))
      }

      "OK\n"
    }
  }
}

fn look_up(state: State, board: Board, query: Query) -> List<Text> {
  match query {
    :status => report.status(state, board)
    :case_status(case) => report.case_status(state, board, case)
    :docket => report.docket(state, board)
    :minutes(after) => state.minutes.lines_after(after, page_size)
  }
}

fn send_events(edit connection: listener.Connection, edit heard: Size) {
  latest = database.state().minutes.last_number()
  while heard < latest {
    lines = database.state().minutes.lines_after(heard, page_size)
    connection.send(tagged("EVENT", lines))
    heard += lines.size
  }
}

fn identify(socket: net.ConnId, line: [u8], board: Board, tokens: config.Tokens) -> (Name, Role) {
  claim if succeeds {
    any auth_throttle.verify_token_text(_, _, _) returned outcome {
      outcome is :valid(holder) and holder == result.0
    }
  }

  claim before auth_throttle.verify_token_text(_, token, known) {
    protocol.parse_login(line) == token and identical(known, tokens)
  }

  claim if succeeds { board.members.has(result.0) or board.clerks.has(result.0) }

  token = protocol.parse_login(line) else fail Refusal.denied
  match auth_throttle.verify_token_text(socket, token, tokens) {
    :valid(holder) => {
      name = Name.of(holder) else fail Refusal.denied
      (name, board.role_of(name) else fail Refusal.denied)
    }
    :invalid => fail Refusal.denied
    :try_later => fail Refusal.try_later
  }
}

fn tagged(tag: Str, lines: [Text]) -> Text { lines.map(line => "{tag} {line}\n").join("") }

fn refusal_line(refusal: Refusal) -> Text { "ERR {refusal.name} {refusal.explanation}\n" }

// The listener calls this whenever a connection ends, unless handle_connection returned normally.
pub fn send_goodbye(socket: net.Conn, reason: listener.EndReason) {
  match reason {
    :full => _ = Net.write(socket, "BYE full\n")
    :draining => _ = Net.write(socket, "BYE shutdown\n")
    :idle => _ = Net.write(socket, "BYE idle\n")
    :too_long => _ = Net.write(socket, "BYE too_long\n")
    :stopped(_) | :closed | :aborted => {}
  }
}

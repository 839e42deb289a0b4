// zoning --listen HOST:PORT --board FILE [--data DIR]
//
// Runs a zoning board's hearings. TOKENS holds each person's token, as in "ann:…,bo:…".
// README.md describes the board's file and the protocol.

import cli
import io
import net
import semaphore
import system
import tasks
import unix { Stderr }
import server/config
import server/listener
import server/rules
import server/saved_state
import ./attendance
import ./board { BadBoard, Board }
import ./hearing
import ./outages { Outages }
import ./state { database }
import ./talk
import ./writes { Turns }

// So that nothing goes round the claims in talk.stet and hearing.stet, only a connection signs in
// or gives a command, and only a command does business on a case.
claim never uses hearing.sign_in except [talk.handle_connection]
claim never uses hearing.run except [talk.handle_connection]
claim never uses hearing.update except [hearing.run]
claim never uses attendance.Attendance.enter except [hearing.sign_in]

// After the start, the store is changed only where a failure is noted, and only catching up after
// an outage extends a roll call.
claim never uses saved_state.Database.change except [
  open_hearing,
  writes.save,
  writes.save_timed,
  writes.catch_up,
]

claim never uses hearing.extend_roll except [writes.catch_up]

data Options is cli.Cli {
  listen: net.Address,  // where clients connect
  board: cli.File,      // the JSON file that describes the board
  data: cli.File?,      // the folder that holds the record (data by default)
}

fn open_hearing(the_board: Board) {
  warnings = database.change(rules.no_caller(), (state, tx) => {
    tx.allow_when_full()
    hearing.start(edit state, the_board, tx.now)
  })

  // Log.line would put quotes around a name such as o'neil, and every Name is safe without them.
  for line in warnings { _ = Stderr.write("{line}\n") }
}

fn serve(address: net.Address, the_board: Board, tokens: config.Tokens) {
  has_listened = listener.serve(
    address.host,
    address.port,
    talk.options,
    port => Console.line("listening on {address.line_with_port(port)}"),
    connection => talk.handle_connection(edit connection, the_board, tokens),
    talk.send_goodbye,
    background: () => _ =
      tasks.all(() => writes.catch_up_in_background(the_board), outages.watch_for_pauses),
  )
  if not has_listened { tasks.quit(1) }
}

// The exit code is 2 for a bad setting, 3 if the data is in use, 4 if it's damaged, and 1 for any
// other failure.
fn main() {
  system.private_file_modes()  // so that this machine's other users can't read what it saves
  options = cli.read<Options>("zoning")
  the_board = board.from_json(io.read(options.board.path())) catch BadBoard(bad) {
    fail config.invalid("--board", "{bad.problem}")
  }

  tokens = config.tokens_from_env("TOKENS")
  data: Path = options.data?.path() else "data"
  with saved_state.Store = database.open_in(data, saved_state.Options {}),
      Outages = outages.new(),
      Turns = semaphore.Semaphore.new(1) {
    open_hearing(the_board)
    database.upkeep().run(() => serve(options.listen, the_board, tokens))
  }
}

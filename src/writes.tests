// A scene's disk can't fail one write while the next succeeds, so these tests use slow stand-ins
// for the writes, beside a real store.
import system { FakeDisk }
import server/saved_state
import ./attendance { Session }
import ./board as boards
import ./helpers { example_board }
import ./hearing
import ./protocol
import ./state { database }

with Fs, Disk, FileInfo, FileControl = FakeDisk.new(),
  Outages = outages.new(),
  Turns = semaphore.Semaphore.new(1)

fn say(board: Board, name: Str, line: Str) {
  :command(command) = protocol.parse(line) else panic("that isn't a command")
  database.change(rules.no_caller(), (state, tx) => {
    hearing.run(edit state, board, Session { name, id: name }, command, tx.now)
  })
}

// Four members are here, and all but Di have answered roll 1.
fn begin_vote(board: Board) {
  for name in ["ann", "bo", "cy", "di"] {
    database.change(rules.no_caller(), (state, tx) => {
      hearing.sign_in(edit state, board, Session { name, id: name }, tx.now)
    })
  }

  for line in ["CALL Z-1", "MOVE Approve", "ROLL"] { say(board, "ann", line) }
  for name in ["ann", "bo", "cy"] { say(board, name, "VOTE 1 aye") }
}

fn fail_after(delay: Duration) {
  _ = tasks.sleep(delay)
  fail error.new(507, "full")
}

test "a CLOSE waits to learn whether a ballot that's being saved will fail" {
  board = boards.from_json(example_board)
  with saved_state.Store = database.open_in("data") {
    database.upkeep().run(() => {
      begin_vote(board)
      _ = tasks.all(
        () => expect in_turn(board, () => fail_after(2m)) fails _,
        () => {
          _ = tasks.sleep(90s)
          expect alone(board, _ => some(say(board, "ann", "CLOSE"))) fails :waiting
        },
      )
    })
  }
}

test "other writes don't wait for each other" {
  board = boards.from_json(example_board)
  with saved_state.Store = database.open_in("data") {
    began = Clock.monotonic()
    _ = tasks.map_index(5, _ => in_turn(board, () => tasks.sleep(1s)))
    expect Clock.monotonic() - began < 2s
  }
}

// A scene can pause the server only where it waits, but a real pause can come between any two
// instructions. So these tests have one come before each reading of the clock in turn.
import semaphore
import system { FakeDisk }
import ./board as boards
import ./helpers { board_waiting }
import ./outages { Outages }
import ./writes { Turns }

shared type PausingClock { readings_left: Int? = none, lost: Duration = 0s }

fn PausingClock.pause_after(edit self, readings: Int) { @readings_left = readings }

PausingClock is Clock {
  forward monotonic, monotonic_micros

  fn now(edit self) -> Moment {
    if @readings_left == 0 { @lost += 2s }
    @readings_left = @readings_left.map(left => left - 1)
    Clock.now() + @lost
  }
}

with Clock = PausingClock {},
  Fs, Disk, FileInfo, FileControl = FakeDisk.new(),
  Outages = outages.new(),
  Turns = semaphore.Semaphore.new(1)

pub fn say(board: Board, name: Str, line: Str) {
  _ = respond(line, board, Session { name, id: name })
}

// Ann, Bo, Cy and Di are here, and these have voted aye on roll 1. It needs a store, but no server.
pub fn begin_vote(board: Board, ayes: [Str]) {
  for name in ["ann", "bo", "cy", "di"] {
    writes.save(board, (state, now) => {
      hearing.sign_in(edit state, board, Session { name, id: name }, now)
    })
  }

  for line in ["CALL Z-1", "MOVE Approve", "ROLL"] { say(board, "ann", line) }
  for name in ayes { say(board, name, "VOTE 1 aye") }
}

test "wherever a pause falls, a member who had time left isn't closed out or set aside" {
  board = boards.from_json(board_waiting(seconds: 1))
  (line, refusal) = each(("CLOSE", Refusal.waiting), ("CALL Z-2", Refusal.roll_open))
  with saved_state.Store = database.open_in("data") {
    database.upkeep().run(() => {
      begin_vote(board, ayes: ["ann", "bo"])
      if line == "CLOSE" { say(board, "cy", "VOTE 1 aye") }  // Closing takes a quorum of answers.

      // It goes on until the pause would come after the command's last reading.
      for readings in 0..100 {
        Clock.pause_after(readings)
        expect say(board, "ann", line) fails e and e == refusal
        if Clock.readings_left is some(left) and left >= 0 { return }
      }

      panic("a command doesn't read the clock so often")
    })
  }
}

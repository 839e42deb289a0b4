// A scene's disk can't fail one write while the next succeeds, so these tests use slow stand-ins
// for the writes, beside a real store.
import system { FakeDisk }
import ./board as boards
import ./helpers { example_board }
import ./talk { begin_vote, say }

with Fs, Disk, FileInfo, FileControl = FakeDisk.new(),
  Outages = outages.new(),
  Turns = semaphore.Semaphore.new(1)

fn fail_after(delay: Duration) {
  _ = tasks.sleep(delay)
  fail error.new(507, "full")
}

test "a CLOSE waits to learn whether a ballot that's being saved will fail" {
  board = boards.from_json(example_board)
  with saved_state.Store = database.open_in("data") {
    database.upkeep().run(() => {
      begin_vote(board, ayes: ["ann", "bo", "cy"])
      _ = tasks.all(
        () => expect run_beside_others(board, () => fail_after(2m)) fails _,
        () => {
          _ = tasks.sleep(90s)
          expect say(board, "ann", "CLOSE") fails :waiting
        },
      )
    })
  }
}

test "other writes don't wait for each other" {
  board = boards.from_json(example_board)
  with saved_state.Store = database.open_in("data") {
    began = Clock.monotonic()
    _ = tasks.map_index(5, _ => run_beside_others(board, () => tasks.sleep(1s)))
    expect Clock.monotonic() - began < 2s
  }
}

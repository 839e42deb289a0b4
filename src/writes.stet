// Keeps a roll call's time from running out while the record can't be written.
//
// A write that fails leaves word here, since it can't in the store. Before anything else is done,
// the roll call that was running is given its whole time again.
import error
import semaphore
import tasks
import server/listener
import server/rules
import ./board { Board }
import ./departures { Departures }
import ./hearing
import ./refusal { Refusal }
import ./state { database }

const retry_delay = 1s
const write_ended = tasks.Notify.new()

// A write waits here for its turn to begin, in the order of arrival.
pub shared port Turns = semaphore.Semaphore

pub shared port Writes = Progress {
  begin,
  end,
  is_idle,
  note_failure,
  forget_failure,
  has_failed,
  note_failed_try,
  failed_tries,
}

pub type Progress {
  under_way: Int = 0,
  is_interrupted: Bool = false,  // A write has failed, and that hasn't been made up for.
  tries: Int = 0,                // How many tries to catch up have ever failed.
}

pub fn new() -> Progress { Progress {} }

fn Progress.begin(edit self) { @under_way += 1 }

fn Progress.end(edit self) {
  @under_way -= 1
  write_ended.wake_all()
}

fn Progress.is_idle(self) -> Bool { @under_way == 0 }

fn Progress.note_failure(edit self) {
  @is_interrupted = true
  departures.needs_recording.wake_all()
}

fn Progress.forget_failure(edit self) { @is_interrupted = false }

fn Progress.has_failed(self) -> Bool { @is_interrupted }

fn Progress.note_failed_try(edit self) {
  @tries += 1
  @note_failure()
}

fn Progress.failed_tries(self) -> Int { @tries }

// A write that has had its turn, and hasn't ended.
unique type UnderWay {} cleanup Writes.end()

// Runs `write` once the record has caught up. Most writes overlap, so that they can share a sync.
// One that's `is_timed` may find that a roll call's time is up. It runs alone, since a ballot
// that's being saved could still fail.
pub fn in_turn<T: Copy + Owned>(
  board: Board,
  is_timed: Bool,
  write: fn() -> T fails Refusal | error.Error,
) -> T fails Refusal {
  if is_timed {
    return take_turn(() => {
      wait_for_others()
      catch_up(board)
      attempt(write)
    })
  }

  _under_way = take_turn(() => {
    catch_up(board)
    Writes.begin()
    UnderWay {}
  })

  attempt(write)
}

// A try to catch up is slow when it fails, so those in line are refused together. It takes two,
// since the first may have begun before they came, and before there was room.
fn take_turn<T: Owned>(work: fn() -> T fails Refusal) -> T fails Refusal {
  tries_before = Writes.failed_tries()
  semaphore.with_permit(Turns, () => {
    if Writes.has_failed() and Writes.failed_tries() - tries_before >= 2 { fail Refusal.not_saved }
    work()
  }) catch tasks.CancelReason(_) {
    fail Refusal.not_saved
  }
}

fn attempt<T: Copy + Owned>(write: fn() -> T fails Refusal | error.Error) -> T fails Refusal {
  write() catch error.Error(e) {
    Writes.note_failure()
    Log.line("can't save a change: {e}")
    fail if e.had_no_effect() { Refusal.not_saved } else { Refusal.unconfirmed }
  }
}

fn wait_for_others() {
  if not write_ended.wait_until(forever, () => Writes.is_idle()) { fail Refusal.not_saved }
}

// Departures come first, since a roll call that they suspend needs no extension.
fn catch_up(board: Board) {
  claim if succeeds { last Writes.has_failed returned false }

  {
    departures.record_all(board)
    while Writes.has_failed() {
      wait_for_others()  // They may fail in the same outage, which gets just one extension.
      extend_roll(board)
      departures.record_all(board)
    }
  } catch e {
    Writes.note_failed_try()
    Log.line("can't bring the record up to date yet: {e}")
    fail Refusal.not_saved
  }
}

// Unlike a departure, this isn't allowed while the store is full. The time mustn't begin until a
// ballot could be saved.
fn extend_roll(board: Board) {
  database.change(rules.no_caller(), (state, tx) => hearing.extend_roll(edit state, board, tx.now))
  Writes.forget_failure()
}

// Records each departure and extension as soon as it can, so that everyone hears of it at once.
pub fn keep_up(board: Board) {
  while tasks.may_wait() and departures.needs_recording.wait_until(forever, is_behind) {
    if listener.is_stopping() { return }  // The next start finds everyone gone.
    take_turn(() => catch_up(board)) catch _ { _ = tasks.sleep(retry_delay) }
  }
}

fn is_behind() -> Bool { Departures.first() is not none or Writes.has_failed() }

// Keeps a roll call's time from running out in an outage: while the record can't be written, or
// the server is paused.
//
// A write that fails leaves word here, since it can't in the store. A pause leaves a gap between
// two looks at the clock. Before anything else is done, the roll call that was running is given its
// whole time again.
import error
import semaphore
import tasks
import server/listener
import server/rules
import ./board { Board }
import ./departures { Departures }
import ./hearing
import ./refusal { Refusal }
import ./state { database }

const retry_delay = 1s
const shortest_pause = 2s
const look_interval = 250ms  // So a server that's only idle leaves no gap of that length.
const write_ended = tasks.Notify.new()

// A write waits here for its turn to begin, in the order of arrival.
pub shared port Turns = semaphore.Semaphore

pub shared port Writes = Progress {
  begin,
  end,
  is_idle,
  note_outage,
  note_awake,
  outages_noted,
  note_made_up,
  is_interrupted,
  note_failed_try,
  failed_tries,
}

pub type Progress {
  under_way: Int = 0,
  awake_at: Moment,  // The last look at the clock.
  outages: Int = 0,  // How many writes have ever failed, and pauses been noticed.
  made_up: Int = 0,  // How many of those have been made up for.
  tries: Int = 0,    // How many tries to catch up have ever failed.
}

pub fn new() -> Progress { Progress { awake_at: Clock.now() } }

fn Progress.begin(edit self) { @under_way += 1 }

fn Progress.end(edit self) {
  @under_way -= 1
  write_ended.wake_all()
}

fn Progress.is_idle(self) -> Bool { @under_way == 0 }

fn Progress.note_outage(edit self) {
  @outages += 1
  departures.needs_recording.wake_all()
}

fn Progress.note_awake(edit self, now: Moment) {
  if is_pause(@awake_at, now) { @note_outage() }
  @awake_at = now
}

fn Progress.outages_noted(self) -> Int { @outages }

fn Progress.note_made_up(edit self, outages: Int) { @made_up = outages }

fn Progress.is_interrupted(self) -> Bool { @made_up < @outages }

fn Progress.note_failed_try(edit self) {
  @tries += 1
  @note_outage()
}

fn Progress.failed_tries(self) -> Int { @tries }

// Whether there was time for a pause between two readings of the date. The steady clock wouldn't
// do, since it stops while the machine sleeps, and a roll call's time doesn't.
fn is_pause(earlier: Moment, later: Moment) -> Bool { later - earlier >= shortest_pause }

pub fn may_have_paused(since: Moment) -> Bool { is_pause(since, Clock.now()) }

// A write that has had its turn, and hasn't ended.
unique type UnderWay {} cleanup Writes.end()

// Runs `write` once the record has caught up. Such writes overlap, so that they can share a sync.
pub fn in_turn<T: Copy + Owned>(board: Board, write: fn() -> T fails Refusal | error.Error) -> T
    fails Refusal {
  _under_way = take_turn(() => {
    _ = catch_up(board)
    Writes.begin()
    UnderWay {}
  })

  attempt(write)
}

// The same, for a write that may find that a roll call's time is up. It runs alone, since a ballot
// that's being saved could still fail. It's told when the record caught up, and if there has been a
// pause since, it should return none, to be run again once that has been made up for.
pub fn alone<T: Copy + Owned>(
  board: Board,
  write: fn(Moment) -> T? fails Refusal | error.Error,
) -> T fails Refusal {
  take_turn(() => {
    loop {
      wait_for_others()
      caught_up_at = catch_up(board)
      if attempt(() => write(caught_up_at)) is some(done) { return done }
    }
  })
}

// A try to catch up is slow when it fails, so those in line are refused together. It takes two,
// since the first may have begun before they came, and before there was room.
fn take_turn<T: Owned>(work: fn() -> T fails Refusal) -> T fails Refusal {
  tries_before = Writes.failed_tries()
  semaphore.with_permit(Turns, () => {
    if Writes.is_interrupted() and Writes.failed_tries() - tries_before >= 2 {
      fail Refusal.not_saved
    }

    work()
  }) catch tasks.CancelReason(_) {
    fail Refusal.not_saved
  }
}

fn attempt<T: Copy + Owned>(write: fn() -> T fails Refusal | error.Error) -> T fails Refusal {
  write() catch error.Error(e) {
    Writes.note_outage()
    Log.line("can't save a change: {e}")
    fail if e.had_no_effect() { Refusal.not_saved } else { Refusal.unconfirmed }
  }
}

fn wait_for_others() {
  if not write_ended.wait_until(forever, () => Writes.is_idle()) { fail Refusal.not_saved }
}

// Returns a time by which every outage has been made up for.
fn catch_up(board: Board) -> Moment {
  claim if succeeds { last Writes.is_interrupted returned false }

  {
    loop {
      departures.record_all(board)  // A roll call that they suspend needs no extension.
      now = Clock.now()
      Writes.note_awake(now)
      if not Writes.is_interrupted() { return now }
      wait_for_others()  // They may fail in the same outage, which gets just one extension.
      extend_roll(board)
    }
  } catch e {
    Writes.note_failed_try()
    Log.line("can't bring the record up to date yet: {e}")
    fail Refusal.not_saved
  }
}

// Unlike a departure, this isn't allowed while the store is full. The time mustn't begin until a
// ballot could be saved.
fn extend_roll(board: Board) {
  outages = Writes.outages_noted()  // A pause during this write needs an extension of its own.
  database.change(rules.no_caller(), (state, tx) => hearing.extend_roll(edit state, board, tx.now))
  Writes.note_made_up(outages)
}

// Records each departure and extension as soon as it can, so that everyone hears of it at once.
pub fn keep_up(board: Board) {
  while tasks.may_wait() and departures.needs_recording.wait_until(forever, is_behind) {
    if listener.is_stopping() { return }  // The next start finds everyone gone.
    _ = take_turn(() => catch_up(board)) catch _ { _ = tasks.sleep(retry_delay) }
  }
}

fn is_behind() -> Bool { Departures.first() is not none or Writes.is_interrupted() }

// This needs a task of its own, so that waiting for a slow disk isn't taken for a pause.
pub fn watch_for_pauses() {
  while tasks.sleep(look_interval) is :woke { Writes.note_awake(Clock.now()) }
}

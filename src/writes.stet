// Saves each sign-in and command, once the record has caught up: those who have left have been
// signed out, and every outage has been made up for.
import error
import semaphore
import tasks
import server/listener
import server/rules
import server/saved_state
import ./board { Board }
import ./departures
import ./outages { Outages }
import ./refusal { Refusal }
import ./state { database, State }
import ./under_way

const retry_delay = 1s

// A write waits here for its turn to begin, in the order of arrival.
pub shared port Turns = semaphore.Semaphore

shared port FailedCatchUps = Counter { add_one, total }
default FailedCatchUps = Counter {}

type Counter { count: Int = 0 }

fn Counter.add_one(edit self) { @count += 1 }

fn Counter.total(self) -> Int { @count }

// Runs `apply` on a draft of the State, and waits until its edits are on disk. If it's refused,
// they're discarded.
pub fn save<T: Copy + Owned>(
  board: Board,
  apply: pure fn(edit State, Moment) -> T fails Refusal uses nothing,
) -> T fails Refusal {
  claim if succeeds { was_saved() }

  run_beside_others(board, () => {
    database.change(rules.no_caller(), (state, tx) => apply(edit state, tx.now))
  })
}

// The same, for a change that may find that a roll call's time is up. No outage may be left to make
// up for at the time that it's given. So it runs alone, since a ballot that's being saved could
// still fail, and it starts again if the server is paused before it has read the clock.
pub fn save_timed(board: Board, apply: pure fn(edit State, Moment) fails Refusal uses nothing)
    fails Refusal {
  claim if succeeds { was_saved() }

  with_turn(() => {
    loop {
      under_way.wait_for_all()
      caught_up_at = catch_up(board)
      was_paused = note_outage_if_it_fails(() => database.change(rules.no_caller(), (state, tx) => {
        // `tx.now` has been read already, so no pause can come between this test and that time.
        has_paused = outages.may_have_paused(caught_up_at)
        if not has_paused { apply(edit state, tx.now) }
        has_paused
      }))

      if not was_paused { return }
    }
  })
}

spec fn was_saved() -> Bool {
  saved_state.Database.change returned _ and saved_state.Database.change never failed
}

// The write gives up its turn as it begins, so that several can share a sync.
fn run_beside_others<T: Copy + Owned>(
  board: Board,
  write: fn() -> T fails Refusal | error.Error,
) -> T fails Refusal {
  _under_way = with_turn(() => {
    _ = catch_up(board)
    under_way.begin()
  })

  note_outage_if_it_fails(write)
}

// A try to catch up is slow when it fails, so those in line are refused together. It takes two,
// since the first may have begun before they came, and before there was room.
fn with_turn<T: Owned>(work: fn() -> T fails Refusal) -> T fails Refusal {
  tries_before = FailedCatchUps.total()
  semaphore.with_permit(Turns, () => {
    if Outages.is_outstanding() and FailedCatchUps.total() - tries_before >= 2 {
      fail Refusal.not_saved
    }

    work()
  }) catch tasks.CancelReason(_) {
    fail Refusal.not_saved
  }
}

fn note_outage_if_it_fails<T: Copy + Owned>(write: fn() -> T fails Refusal | error.Error) -> T
    fails Refusal {
  write() catch error.Error(e) {
    Outages.note()
    Log.line("can't save a change: {e}")
    fail if e.had_no_effect() { Refusal.not_saved } else { Refusal.unconfirmed }
  }
}

// Returns a time by which every outage has been made up for.
fn catch_up(board: Board) -> Moment {
  claim if succeeds { last Outages.is_outstanding returned false }

  {
    loop {
      departures.record_all(board)  // A roll call that they suspend needs no extension.
      now = Clock.now()
      Outages.note_awake(now)
      if not Outages.is_outstanding() { return now }
      under_way.wait_for_all()  // They may fail in the same outage, which gets just one extension.
      outages.make_up(board)
    }
  } catch e {
    FailedCatchUps.add_one()
    Outages.note()
    Log.line("can't bring the record up to date yet: {e}")
    fail Refusal.not_saved
  }
}

// So that everyone hears of a departure or an extension at once, and not with the next command.
pub fn catch_up_in_background(board: Board) {
  loop {
    _ = tasks.race(departures.wait_for_one, outages.wait_for_one)

    // A shutdown's departures needn't be recorded, since the next start finds everyone gone.
    if listener.is_stopping() or not tasks.may_wait() { return }
    _ = with_turn(() => catch_up(board)) catch _ { _ = tasks.sleep(retry_delay) }
  }
}

// Keeps a roll call's time from running out in an outage, which is a write that fails or a pause of
// the server. Each is noted here, since it can't be in the store, and is made up for by giving the
// running roll call its whole time again.
import tasks
import server/rules
import ./board { Board }
import ./hearing
import ./state { database }

const shortest_pause = 2s
const look_interval = 250ms  // So a server that's only idle leaves no gap of that length.
const outage_noted = tasks.Notify.new()

pub shared port Outages = Tally { note, note_awake, total, note_made_up, is_outstanding }

pub type Tally {
  awake_at: Moment,  // The last look at the clock.
  noted: Int = 0,    // How many outages there have ever been.
  made_up: Int = 0,  // How many of those have been made up for.
}

pub fn new() -> Tally { Tally { awake_at: Clock.now() } }

fn Tally.note(edit self) {
  @noted += 1
  outage_noted.wake_all()
}

// A pause shows as a gap between two looks at the clock.
fn Tally.note_awake(edit self, now: Moment) {
  if is_pause(@awake_at, now) { @note() }
  @awake_at = now
}

fn Tally.total(self) -> Int { @noted }

fn Tally.note_made_up(edit self, total: Int) { @made_up = total }

fn Tally.is_outstanding(self) -> Bool { @made_up < @noted }

// Whether there was time for a pause between two readings of the date. The steady clock wouldn't
// do, since it stops while the machine sleeps, and a roll call's time doesn't.
fn is_pause(earlier: Moment, later: Moment) -> Bool { later - earlier >= shortest_pause }

pub fn may_have_paused(since: Moment) -> Bool { is_pause(since, Clock.now()) }

// This needs a task of its own, so that waiting for a slow disk isn't taken for a pause.
pub fn watch_for_pauses() {
  while tasks.sleep(look_interval) is :woke { Outages.note_awake(Clock.now()) }
}

// Returns once there's one to make up for, or the task is canceled.
pub fn wait_for_one() {
  _ = outage_noted.wait_until(forever, () => Outages.is_outstanding())
}

// Unlike a departure, this isn't allowed while the store is full. The time mustn't begin until a
// ballot could be saved.
pub fn make_up(board: Board) {
  total = Outages.total()  // A pause during this write needs an extension of its own.
  database.change(rules.no_caller(), (state, tx) => hearing.extend_roll(edit state, board, tx.now))
  Outages.note_made_up(total)
}

// Signs out the sessions whose connections have ended.
//
// Signing out is a change to the store, which can fail. So a connection only leaves word here that
// it has ended, which can't. Every later change is made after that word has been recorded, so a
// full disk never leaves an absent member counted toward the quorum.
import tasks
import server/listener
import server/rules
import ./attendance { Session }
import ./board { Board }
import ./hearing
import ./state { database }

const retry_delay = 1s
const someone_left = tasks.Notify.new()

pub shared port Departures = Unrecorded { add, first, remove }

pub type Unrecorded { sessions: List<Session> = [] }

pub fn new() -> Unrecorded { Unrecorded {} }

fn Unrecorded.add(edit self, session: Session) {
  @sessions.push_unique(session)
  someone_left.wake_all()
}

fn Unrecorded.first(self) -> Session? { @sessions.first() }

fn Unrecorded.remove(edit self, session: Session) { @sessions.retain(other => other != session) }

// However a connection ends, even in a panic, its Visit is dropped, and that runs the cleanup.
pub unique type Visit { pub readonly session: Session } cleanup Departures.add(session)

pub fn Visit.new(session: Session) -> Visit { Visit { session } }

pub fn record_all(board: Board) {
  // It goes on until none is left, and forgets a session only after signing it out.
  claim if succeeds { last Departures.first returned none }
  claim before Departures.remove(session) { hearing.sign_out(session: session) returned _ }

  while Departures.first() is some(session) {
    database.change(rules.no_caller(), (state, tx) => {
      tx.allow_when_full()
      hearing.sign_out(edit state, board, session, tx.now)
    })

    Departures.remove(session)
  }
}

// Records each departure as it happens, so that the others hear of it at once.
pub fn keep_recording(board: Board) {
  while tasks.may_wait()
      and someone_left.wait_until(forever, () => Departures.first() is not none) {
    if listener.is_stopping() { return }  // The next start finds everyone gone.
    record_all(board) catch e {
      Log.line("can't record a departure yet: {e}")
      _ = tasks.sleep(retry_delay)
    }
  }
}

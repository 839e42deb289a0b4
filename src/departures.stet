// Signs out the sessions whose connections have ended.
//
// Signing out is a change to the store, which can fail. So a connection only leaves word here that
// it has ended, which can't. Every later change is made after that word has been recorded, so a
// full disk never leaves an absent member counted toward the quorum.
import tasks
import server/rules
import ./attendance { Session }
import ./board { Board }
import ./hearing
import ./state { database }

const session_ended = tasks.Notify.new()

shared port Departures = Unrecorded { add, first, remove }
default Departures = Unrecorded {}

type Unrecorded { sessions: List<Session> = [] }

fn Unrecorded.add(edit self, session: Session) {
  @sessions.push_unique(session)
  session_ended.wake_all()
}

fn Unrecorded.first(self) -> Session? { @sessions.first() }

fn Unrecorded.remove(edit self, session: Session) { @sessions.retain(other => other != session) }

// However a connection ends, even in a panic, its Visit is dropped, and that runs the cleanup.
pub unique type Visit { pub readonly session: Session } cleanup Departures.add(session)

pub fn Visit.new(session: Session) -> Visit { Visit { session } }

// Returns once there's one to record, or the task is canceled.
pub fn wait_for_one() {
  _ = session_ended.wait_until(forever, () => Departures.first() is not none)
}

pub fn record_all(board: Board) {
  // It goes on until none is left, and forgets a session only after signing it out.
  claim if succeeds { last Departures.first returned none }
  claim before Departures.remove(session) { hearing.sign_out(session: session) returned _ }

  while Departures.first() is some(session) {
    database.change(rules.no_caller(), (state, tx) => {
      tx.allow_when_full()
      hearing.sign_out(edit state, board, session, tx.now)
    })

    Departures.remove(session)
  }
}

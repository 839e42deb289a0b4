// Carries out what people do, on a draft of the State, and enters it in the minutes. Nothing here
// waits, and the draft is discarded if an action is refused.
import ./attendance { Session }
import ./board { Board }
import ./report
import ./state { State }

pub fn start(edit state: State, now: Moment) { state.minutes.add(now, "started") }

pub fn sign_in(edit state: State, board: Board, session: Session, now: Moment) {
  tracking_quorum(edit state, board, now, draft => {
    verb = if draft.attendance.present().has(session.name) { "reconnected" } else { "joined" }
    draft.attendance.enter(session)
    draft.minutes.add(now, "{verb} {session.name}")
  })
}

pub fn sign_out(edit state: State, board: Board, session: Session, now: Moment) {
  tracking_quorum(edit state, board, now, draft => {
    if draft.attendance.leave(session) { draft.minutes.add(now, "left {session.name}") }
  })
}

// Runs an action, and then announces the quorum if the action changed it.
fn tracking_quorum<E>(edit state: State, board: Board, now: Moment, act: fn(edit State) fails E) {
  before = report.quorum_line(state, board)
  act(edit state)
  after = report.quorum_line(state, board)
  if after != before { state.minutes.add(now, after) }
}

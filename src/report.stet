// Puts the state of the hearing into words, for STATUS and for the minutes.
import ./board { Board }
import ./quorum
import ./state { State }
import ./words { Name }

pub fn status(state: State, board: Board) -> List<Text> {
  ["present {names(state.attendance.present().keys())}", quorum_line(state, board)]
}

pub fn quorum_line(state: State, board: Board) -> Text {
  present = state.attendance.present()
  verdict = if quorum.is_met(board, present) { "met" } else { "lacking" }
  sitting = quorum.sitting(board, present).size
  presiding = quorum.presiding(board, present) else "-"
  "quorum {verdict} sitting={sitting} needed={board.quorum} presiding={presiding}"
}

fn names(list: [Name]) -> Text {
  if list.is_empty() { "-" } else { list.join(",") }
}

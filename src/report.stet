// Puts the state of the hearing into words, for STATUS and for the minutes.
import ./board { Board }
import ./quorum
import ./state { State }
import ./words { Name }

pub fn status(state: State, board: Board) -> List<Text> {
  present = names(state.attendance.present().keys())
  lines: List<Text> = ["present {present}", quorum_line(state, board)]
  lines + case_status(state, board, state.floor else return lines)
}

pub fn docket(state: State, board: Board) -> List<Text> {
  board.cases.map((id, _) => case_line(state, board, id))
}

pub fn case_status(state: State, board: Board, id: Name) -> List<Text> {
  heading = case_line(state, board, id)
  proceeding = state.proceeding(id)
  [heading, "recused {names(proceeding.recused.keys())}"]
}

fn case_line(state: State, board: Board, id: Name) -> Text {
  stage = if state.floor == id { "hearing" } else { "waiting" }
  "case {id} {stage} {board.case(id).title}"
}

pub fn quorum_line(state: State, board: Board) -> Text {
  (present, recused) = (state.attendance.present(), state.recused())
  verdict = if quorum.is_met(board, present, recused) { "met" } else { "lacking" }
  sitting = quorum.sitting(board, present, recused).size
  presiding = quorum.presiding(board, present, recused) else "-"
  "quorum {verdict} sitting={sitting} needed={board.quorum} presiding={presiding}"
}

fn names(list: [Name]) -> Text {
  if list.is_empty() { "-" } else { list.join(",") }
}

// Puts the state of the hearing into words, for STATUS and for the minutes.
import ./board { Board }
import ./continuance { Continued }
import ./land { Protest }
import ./proceeding { Pending, Proceeding, Question }
import ./quorum
import ./roll { Outcome }
import ./share { Threshold }
import ./state { State }
import ./words { Name }

pub fn status(state: State, board: Board) -> List<Text> {
  present = names(state.attendance.present().keys())
  lines: List<Text> = ["present {present}", quorum_line(state, board)]
  lines + case_status(state, board, state.floor else return lines)
}

pub fn docket(state: State, board: Board) -> List<Text> {
  board.cases.map((id, _) => case_line(state, board, id))
}

pub fn case_status(state: State, board: Board, id: Name) -> List<Text> {
  proceeding = state.proceeding(id)
  var lines: List<Text> = [
    case_line(state, board, id),
    "recused {names(proceeding.recused.keys())}",
    "signers {names(proceeding.signers.keys())}",
    match proceeding.decision {
      some(decision) => final_protest_line(id, decision)
      none => protest_line(board, id, proceeding.signers)
    },
  ]
  lines.append(unmatched_lines(board, id, proceeding))
  if proceeding.amended_motion() is some(motion) {
    lines.push("motion {motion.mover} {motion.wording}")
  }

  for index, amendment in proceeding.amendments {
    stage = proceeding.settled.get(index).map(vote => verdict(vote)) else "pending"
    lines.push("{label(:amendment(index + 1))} {stage} {amendment.mover} {amendment.wording}")
  }

  if proceeding.continuance is some(moved) {
    lines.push("continuance pending {moved.mover} {moved.until}")
  }

  if proceeding.continued is some(standing) { lines.push(continued_line(id, standing)) }
  lines.append(roll_lines(state, board, id))
  if proceeding.decision is some(vote) { lines.push(result_line(id, :motion, vote)) }
  lines
}

// No edit of the board's file changes what's said of a decided case, while it's on the docket.
pub proof fn decided_case_reads_the_same(state: State, board: Board, edited: Board, id: Name) {
  require state.proceeding(id).decided_title is not none
  require board.cases.has(id), edited.cases.has(id)

  claim case_line(state, board, id) == case_line(state, edited, id)
  claim case_status(state, board, id) == case_status(state, edited, id)
}

fn case_line(state: State, board: Board, id: Name) -> Text {
  listed = board.case(id)
  proceeding = state.proceeding(id)
  stage = match proceeding.decision {
    some(decision) => proceeding.ruling()?.name else verdict(decision)
    none if proceeding.continued is not none => "continued"
    none => if state.floor == id { "hearing" } else { "waiting" }
  }

  "case {id} {stage} {proceeding.decided_title else listed.title}"
}

fn continued_line(case: Name, standing: Continued) -> Text { "continued {case} {standing.until}" }

pub fn protest_line(board: Board, case: Name, signers: Set<Name>) -> Text {
  weighed_line(case, board.case(case).nearby.weigh_protest(signers, board.protest_share))
}

// The protest that the case was decided on. The board's file may have changed since.
fn final_protest_line(case: Name, decision: Outcome) -> Text {
  if decision.protest is some(protest) { return weighed_line(case, protest) }
  "protest {case} {validity(decision.threshold is :at_least(_))}"
}

fn weighed_line(case: Name, protest: Protest) -> Text {
  area = "{protest.signed_area}/{protest.total_area}"
  "protest {case} {validity(protest.is_valid)} area={area} needs>={protest.needed}"
}

fn validity(is_valid: Bool) -> Str {
  if is_valid { "valid" } else { "short" }
}

// The signatures and recusals that have no effect, since the board's file no longer has their
// names.
pub fn unmatched_lines(board: Board, case: Name, proceeding: Proceeding) -> List<Text> {
  if proceeding.decision is not none { return [] }
  signers = board.case(case).nearby.strangers(proceeding.signers)
  recused = proceeding.recused.keys().filter(name => not board.members.has(name))
  signers.map(name => "unmatched {case} signer {name}")
    + recused.map(name => "unmatched {case} recused {name}")
}

// All that a member needs to answer a case's roll call, if it has one.
pub fn roll_lines(state: State, board: Board, case: Name) -> List<Text> {
  (proceeding, present) = (state.proceeding(case), state.attendance.present())
  open = proceeding.roll else return []
  pending = proceeding.pending() else panic("a roll has a question")
  is_running = state.floor == case and quorum.is_met(board, present, proceeding.recused)
  stage = if is_running { "open" } else { "suspended" }
  threshold = proceeding.threshold(board, board.case(case).nearby)
  so_far = ballots(open.voters(board, :aye), open.voters(board, :nay), open.voters(board, :abstain))
  awaited = names(proceeding.awaited(board, present))
  [
    "question {open.number} {case} {label(proceeding.question())} {wording(pending)}",
    "roll {open.number} {stage} {needs(threshold)} {so_far} awaited={awaited}",
  ]
}

// A roll call's result, and what it has done to the case, which is now as `after` has it.
pub fn closing_lines(
  case: Name,
  question: Question,
  outcome: Outcome,
  after: Proceeding,
) -> List<Text> {
  var lines: List<Text> = [result_line(case, question, outcome)]
  if after.ruling() is some(ruling) { lines.push("decided {case} {ruling.name}") }
  if question is :motion and after.motion is none { lines.push("cleared {case} motion") }
  if after.continued is some(standing) { lines.push(continued_line(case, standing)) }
  lines
}

fn result_line(case: Name, question: Question, outcome: Outcome) -> Text {
  Outcome { roll, ayes, nays, abstentions, threshold, .. } = outcome
  count = "{ayes.size}-{nays.size}-{abstentions.size}"
  "result {roll.number} {case} {label(question)} {verdict(outcome)} {count} {needs(threshold)} "
    + ballots(ayes, nays, abstentions)
}

// Amendments are numbered by position, so any that came after a withdrawn one have moved up.
pub fn withdrawal_lines(case: Name, question: Question, amendments_left: Size) -> List<Text> {
  var lines: List<Text> = ["withdrawn {case} {label(question)}"]
  :amendment(withdrawn) = question else return lines
  for number in withdrawn..=amendments_left {
    lines.push("renumbered {case} {label(:amendment(number + 1))} {label(:amendment(number))}")
  }

  lines
}

pub fn label(question: Question) -> Text {
  match question {
    :motion => "motion"
    :amendment(number) => "amendment-{number}"
    :continuance(_) => "continuance"
  }
}

fn wording(pending: Pending) -> Text {
  match pending {
    :proposal(proposal) => proposal.wording
    :continuance(moved) => "{moved.until}"
  }
}

fn verdict(outcome: Outcome) -> Str {
  if outcome.is_carried { "carried" } else { "failed" }
}

fn needs(threshold: Threshold) -> Text {
  match threshold {
    :more_than(share) => "needs>{share}"
    :at_least(share) => "needs>={share}"
  }
}

fn ballots(ayes: [Name], nays: [Name], abstentions: [Name]) -> Text {
  "aye={names(ayes)} nay={names(nays)} abstain={names(abstentions)}"
}

pub fn quorum_line(state: State, board: Board) -> Text {
  (present, recused) = (state.attendance.present(), state.current().recused)
  standing = if quorum.is_met(board, present, recused) { "met" } else { "lacking" }
  sitting = quorum.sitting(board, present, recused).size
  presiding = quorum.presiding(board, present, recused) else "-"
  "quorum {standing} sitting={sitting} needed={board.quorum} presiding={presiding}"
}

fn names(list: [Name]) -> Text {
  if list.is_empty() { "-" } else { list.join(",") }
}

// Carries out what people do, on a draft of the State, and enters it in the minutes. Nothing here
// waits, and the draft is discarded if an action is refused.
import ./attendance { Session }
import ./board { Board }
import ./continuance { Continuance }
import ./order { Act }
import ./proceeding { Proceeding, Proposal }
import ./protocol { Command }
import ./quorum
import ./refusal { Refusal }
import ./report
import ./state { State }
import ./words { Name }

// Returns the lines that the operator should see too.
pub fn start(edit state: State, board: Board, now: Moment) -> List<Text> {
  // A start changes no case, and takes one off the floor only if it's no longer on the docket.
  claim state.floor == if order.has_listed_floor(board, old state) { old state.floor } else { none }
  claim identical(state, State { ..old state, minutes: state.minutes, floor: state.floor })

  state.minutes.add(now, "started")
  if state.floor is some(case) and not board.cases.has(case) {
    state.minutes.add(now, "dropped {case}")
    state.floor = none
  }

  var warnings = List<Text>()
  for case, _ in board.cases {
    warnings.append(report.unmatched_lines(board, case, state.proceeding(case)))
  }

  for line in warnings { state.minutes.add(now, line) }
  warnings
}

pub fn sign_in(edit state: State, board: Board, session: Session, now: Moment) {
  // It replaces that person's session, and does no business, so reconnecting earns nothing.
  claim if order.has_listed_floor(board, old state) { succeeds }
  claim if succeeds { order.is_arrival(old state, state, session) }
  claim if succeeds { order.does_no_business(old state, state) }
  spec ran = order.running_roll(board, old state)
  claim if succeeds {
    order.gives_time_to_answer(board, old state, state, ran, now)
  }

  claim if succeeds { order.lists_everyone_sitting(board, state) }

  with_follow_up(edit state, board, now, draft => {
    verb = if draft.attendance.present().has(session.name) { "reconnected" } else { "joined" }
    draft.attendance.enter(session)
    ["{verb} {session.name}"]
  })
}

pub fn sign_out(edit state: State, board: Board, session: Session, now: Moment) {
  claim if order.has_listed_floor(board, old state) { succeeds }
  claim if succeeds { order.is_departure(old state, state, session) }
  claim if succeeds { order.does_no_business(old state, state) }
  spec ran = order.running_roll(board, old state)
  claim if succeeds {
    order.gives_time_to_answer(board, old state, state, ran, now)
  }

  claim if succeeds { order.lists_everyone_sitting(board, state) }

  with_follow_up(edit state, board, now, draft => {
    if draft.attendance.leave(session) { ["left {session.name}"] } else { [] }
  })
}

// After an outage, the roll call that's running gives its members their whole time again.
pub fn extend_roll(edit state: State, board: Board, now: Moment) {
  claim order.does_no_business(old state, state)
  spec is_running = order.running_roll(board, old state) is not none
  claim if is_running {
    order.gives_time_to_answer(board, old state, state, none, now)
  } else {
    identical(state, old state)
  }

  claim identical(state.attendance, old state.attendance)

  number = running_roll(state, board) else return
  resume_roll(edit state, board, now)
  state.minutes.add(now, "roll {number} extended")
}

pub fn run(edit state: State, board: Board, session: Session, command: Command, now: Moment) {
  spec present = (old state).attendance.present()
  spec act = Act { board, session, command, now, before: old state, present }
  claim if succeeds { act.is_authorized() and act.is_in_order() }
  claim if succeeds { act.leads_to(state) }
  claim if succeeds { identical(state.attendance, old state.attendance) }
  claim if succeeds { order.erases_nothing(old state, state) }
  spec ran = order.running_roll(board, old state)
  claim if succeeds {
    order.gives_time_to_answer(board, old state, state, ran, now)
  }

  claim if succeeds { order.lists_everyone_sitting(board, state) }

  // Nothing else is ever a reason to refuse it.
  spec has_listed_floor = order.has_listed_floor(board, old state)
  claim if has_listed_floor and act.is_authorized() and act.is_in_order() { succeeds }
  claim if has_listed_floor and succeeds { order.has_listed_floor(board, state) }

  if not state.attendance.is_current(session) { fail Refusal.replaced }
  check_authority(state, board, session.name, command)
  with_follow_up(
    edit state,
    board,
    now,
    draft => carry_out(edit draft, board, session, command, now),
  )
}

// Runs an action and enters the lines that it returns. Every action comes through here, so this is
// where the quorum is recomputed, and where a roll call is suspended or goes on.
fn with_follow_up<E>(
  edit state: State,
  board: Board,
  now: Moment,
  act: fn(edit State) -> List<Text> fails E,
) {
  quorum_before = report.quorum_line(state, board)
  roll_before = running_roll(state, board)
  var lines = act(edit state)

  quorum_after = report.quorum_line(state, board)
  if quorum_after != quorum_before { lines.push(quorum_after) }
  follow_up(edit state, board, now, roll_before, lines)
}

// Suspends or resumes the roll call, or adds to those whom it awaits, as the action requires. Then
// it enters all the lines.
fn follow_up(
  edit state: State,
  board: Board,
  now: Moment,
  roll_before: Int?,
  take lines: List<Text>,
) {
  claim order.does_no_business(old state, state)
  claim order.gives_time_to_answer(board, old state, state, roll_before, now)
  claim order.lists_everyone_sitting(board, state)
  claim order.erases_nothing(old state, state)
  claim identical(state.attendance, old state.attendance)
  claim if order.has_listed_floor(board, old state) { succeeds }

  roll_after = running_roll(state, board)
  if roll_after != roll_before and roll_after is not none {
    resume_roll(edit state, board, now)
  } else {
    await_latecomers(edit state, board)
  }

  if roll_after != roll_before and state.floor is some(case) {
    lines.append(report.roll_lines(state, board, case))
  }

  for line in lines { state.minutes.add(now, line) }
}

// The number of the roll call that members can answer now.
fn running_roll(state: State, board: Board) -> Int? {
  claim result == order.running_roll(board, state)

  (current, present) = (state.current(), state.attendance.present())
  has_quorum = quorum.is_met(board, present, current.recused)
  prove has_quorum == current.has_quorum(board, present)  // This keeps the proof quick.
  if has_quorum { current.roll?.number } else { none }
}

fn resume_roll(edit state: State, board: Board, now: Moment) {
  case = state.floor else panic("a roll call runs only on the case that's being heard")
  present = state.attendance.present()
  _ = state.proceedings.update(case, proceeding => proceeding.resume_roll(board, present, now))
}

// The case's row is written only if it has changed, since it can be large.
fn await_latecomers(edit state: State, board: Board) {
  case = state.floor else return
  present = state.attendance.present()
  if state.current().has_latecomers(board, present) {
    _ = state.proceedings.update(case, proceeding => proceeding.await_latecomers(board, present))
  }
}

fn check_authority(state: State, board: Board, name: Name, command: Command) {
  match command {
    :recuse(_) | :move(_) | :amend(_) | :move_to_continue(_) | :withdraw | :vote(_, _) => {
      if not board.members.has(name) { fail Refusal.not_a_member }
    }
    :protest(_, _) | :retract(_, _) => if not board.clerks.has(name) { fail Refusal.not_a_clerk }
    :call(case) => {
      (present, named) = (state.attendance.present(), state.proceeding(case))
      caller = quorum.caller(board, present, state.current().recused, named.recused)
      if caller != name { fail Refusal.not_presiding }
    }
    :call_roll | :close_roll => {
      presiding = quorum.presiding(board, state.attendance.present(), state.current().recused)
      if presiding != name { fail Refusal.not_presiding }
    }
  }
}

// Returns the lines for the minutes.
fn carry_out(
  edit state: State,
  board: Board,
  session: Session,
  command: Command,
  now: Moment,
) -> List<Text> {
  spec here = (old state).attendance.present()
  spec act = Act { board, session, command, now, before: old state, present: here }
  claim succeeds == act.is_in_order() by {
    cases succeeds
    cases command
  }

  claim if succeeds { act.leads_to_timing(state) }
  claim if succeeds { act.leads_to(state) } by { cases command }
  claim if succeeds { order.erases_nothing(old state, state) }

  (name, present) = (session.name, state.attendance.present())
  match command {
    :call(case) => call(edit state, board, case, now)
    :recuse(case) =>
      update(edit state, board, case, proceeding => recuse(edit proceeding, case, name))
    :move(wording) => update_current(edit state, board, (case, proceeding) => {
      proceeding.move(board, present, Proposal(name, wording))
      ["moved {case} {name} {wording}"]
    })
    :amend(wording) => update_current(edit state, board, (case, proceeding) => {
      proceeding.amend(board, present, Proposal(name, wording))
      ["proposed {case} {report.label(proceeding.question())} {name} {wording}"]
    })
    :move_to_continue(until) => update_current(edit state, board, (case, proceeding) => {
      proceeding.move_to_continue(board, present, Continuance { mover: name, until }, now)
      ["proposed {case} continuance {name} {until}"]
    })
    :withdraw => update_current(edit state, board, (case, proceeding) => {
      question = proceeding.question()
      proceeding.withdraw(board, present, name)
      report.withdrawal_lines(case, question, proceeding.amendments.size)
    })
    :call_roll => {
      state.rolls_called += 1
      number = state.rolls_called
      update_current(edit state, board, (_, proceeding) => {
        proceeding.call_roll(board, present, name, number, now)
        []  // `with_follow_up` announces it.
      })
    }
    :vote(number, choice) => update_current(edit state, board, (_, proceeding) => {
      proceeding.vote(board, present, name, number, choice)
      ["voted {number} {name} {choice.name}"]
    })
    :close_roll => {
      lines = update_current(edit state, board, (case, proceeding) => {
        question = proceeding.question()
        listed = board.case(case)
        outcome = proceeding.close_roll(board, listed.title, listed.nearby, present, name, now)
        report.closing_lines(case, question, outcome, proceeding)
      })

      closed = state.current()
      if closed.decision is not none or closed.continued is not none { state.floor = none }
      lines
    }
    :protest(case, owner) => update(
      edit state,
      board,
      case,
      proceeding => file_signature(edit proceeding, board, case, owner),
    )
    :retract(case, owner) => update(edit state, board, case, proceeding => {
      proceeding.remove_signer(owner)
      ["retracted {case} {owner}", report.protest_line(board, case, proceeding.signers)]
    })
  }
}

// The case that was being heard is set aside as it stands, and can be called again.
fn call(edit state: State, board: Board, case: Name, now: Moment) -> List<Text> {
  title = board.case(case).title
  if state.proceeding(case).decision is not none { fail Refusal.decided }
  if not state.current().can_be_set_aside(board, state.attendance.present(), now) {
    fail Refusal.roll_open
  }

  if state.proceeding(case).continued is not none {
    update(edit state, board, case, proceeding => proceeding.take_up(now))
  }

  state.floor = case
  ["called {case} {title}"] + report.unmatched_lines(board, case, state.proceeding(case))
}

// A member who signs has taken a side, so the same change recuses them.
fn file_signature(
  edit proceeding: Proceeding,
  board: Board,
  case: Name,
  owner: Name,
) -> List<Text> {
  proceeding.add_signer(board.case(case).nearby, owner)
  var lines: List<Text> = [
    "signed {case} {owner}",
    report.protest_line(board, case, proceeding.signers),
  ]
  if board.members.has(owner) and not proceeding.recused.has(owner) {
    lines.append(recuse(edit proceeding, case, owner))
  }

  lines
}

fn recuse(edit proceeding: Proceeding, case: Name, member: Name) -> List<Text> {
  (settled_before, roll_before) = (proceeding.settled.size, proceeding.roll?.number)
  was_continued = proceeding.continued is not none
  proceeding.recuse(member)

  var lines: List<Text> = ["recused {case} {member}"]
  for index in proceeding.settled.size..settled_before {
    lines.push("reopened {case} {report.label(:amendment(index + 1))}")
  }

  if roll_before is some(number) and proceeding.roll is none {
    lines.push("roll {number} canceled")
  }

  if was_continued and proceeding.continued is none { lines.push("lapsed {case}") }
  lines
}

fn update_current(
  edit state: State,
  board: Board,
  act: fn(Name, edit Proceeding) -> List<Text> fails Refusal,
) -> List<Text> {
  case = state.floor else fail Refusal.no_case
  update(edit state, board, case, proceeding => act(case, edit proceeding))
}

fn update<T: Owned>(
  edit state: State,
  board: Board,
  case: Name,
  act: fn(edit Proceeding) -> T fails Refusal,
) -> T {
  if not board.cases.has(case) { fail Refusal.no_such_case }
  var proceeding = state.proceeding(case)
  answer = act(edit proceeding)
  state.proceedings.put(case, proceeding)
  answer
}

// The rules of order for the whole board, as the claims in hearing.stet state them. None of this
// runs. It reads the stored rows for itself, so that it doesn't share the code's mistakes.
import ./attendance { Session }
import ./board { Board }
import ./continuance { Continuance }
import ./kind
import ./proceeding { Proceeding, Proposal }
import ./protocol { Command }
import ./state { State }
import ./words { Name, Wording }

// A command, who sent it and when, and all that was stored just before it.
pub spec data Act {
  board: Board,
  session: Session,
  command: Command,
  now: Moment,
  before: State,
  present: Set<Name>,
}

// The case that the command names, or else the one that's being heard.
spec fn Act.case(self) -> Name? {
  match @command {
    :call(case) | :recuse(case) | :protest(case, _) | :retract(case, _) => case
    else => @before.floor
  }
}

// The sender's motion or amendment in these words.
spec fn Act.proposal(self, wording: Wording) -> Proposal {
  Proposal { mover: @session.name, wording, kind: kind.of_wording(wording) }
}

spec fn row_of(state: State, case: Name) -> Proceeding {
  state.proceedings.row(case) else Proceeding.new()
}

// Nothing has been called, moved, signed or voted on in any case.
pub spec fn does_no_business(before: State, after: State) -> Bool {
  after.floor == before.floor
    and after.rolls_called == before.rolls_called
    and every case: Name { row_of(after, case).is_same_business(row_of(before, case)) }
}

// No case's row is removed, and no line of the minutes is changed.
pub spec fn erases_nothing(before: State, after: State) -> Bool {
  after.minutes.extends(before.minutes) and every case: Name {
    before.proceedings.row(case) is none or after.proceedings.row(case) is not none
  }
}

// ## Who is present

// The person is now here on this session, and everyone else is as they were.
pub spec fn is_arrival(before: State, after: State, session: Session) -> Bool {
  every name: Name {
    after.attendance.session_of(name)
      == if name == session.name { session.id } else { before.attendance.session_of(name) }
  }
}

// The person has gone, unless they had signed in again on another session, and nobody else has.
pub spec fn is_departure(before: State, after: State, session: Session) -> Bool {
  every name: Name {
    was = before.attendance.session_of(name)
    after.attendance.session_of(name)
      == if name == session.name and was == session.id { none } else { was }
  }
}

// ## Who may do what

// The sender is signed in, on this connection, and has the role that the command takes.
pub spec fn Act.is_authorized(self) -> Bool {
  @before.attendance.session_of(@session.name) == @session.id and match @command {
    :recuse(_) | :move(_) | :amend(_) | :move_to_continue(_) | :withdraw | :vote(_, _) =>
      @board.members.has(@session.name)
    :protest(_, _) | :retract(_, _) => @board.clerks.has(@session.name)
    :call(case) => @caller(case) == @session.name
    :call_roll | :close_roll => @presiding() == @session.name
  }
}

spec fn Act.recused_from_floor(self) -> Set<Name> {
  if @before.floor is some(case) { row_of(@before, case).recused } else { Set() }
}

// The first member who is here and hasn't recused from the case that's being heard, or else the
// first who is here.
spec fn Act.presiding(self) -> Name? {
  recused = @recused_from_floor()
  members = @board.members.keys()
  members.first_where(name => @present.has(name) and not recused.has(name))
    else members.first_where(name => @present.has(name))
}

// The first member who is here and has recused from neither the case that's being heard nor this
// one, or else the first who is here and hasn't recused from this one.
spec fn Act.caller(self, case: Name) -> Name? {
  (from_floor, from_case) = (@recused_from_floor(), row_of(@before, case).recused)
  members = @board.members.keys()
  members.first_where(
    name => @present.has(name) and not from_floor.has(name) and not from_case.has(name)
  ) else members.first_where(name => @present.has(name) and not from_case.has(name))
}

// Whoever puts a case on the floor, by whatever command, hasn't recused from it.
pub proof fn nobody_recused_calls_a_case(act: Act, after: State, case: Name) {
  require act.is_authorized(), act.leads_to(after)

  claim if act.command == :call(case) or (after.floor == case and act.before.floor != case) {
    not row_of(act.before, case).recused.has(act.session.name)
  }
}

// Nor can they hold it back: while any member is here who hasn't recused, one of those may call it.
pub proof fn someone_else_may_call_it(act: Act, case: Name, member: Name) {
  require act.board.members.has(member), act.present.has(member)
  require not row_of(act.before, case).recused.has(member)

  claim act.caller(case) is some(caller)
    and act.present.has(caller)
    and not row_of(act.before, case).recused.has(caller)
}

// ## When a command is in order

// The case that's being heard is on the docket. Each start sees to that, and nothing undoes it.
pub spec fn has_listed_floor(board: Board, state: State) -> Bool {
  case = state.floor else return true
  board.cases.has(case)
}

// All that a command needs, apart from its sender's role.
pub spec fn Act.is_in_order(self) -> Bool {
  case = @case() else return false
  listed = @board.cases.get(case) else return false
  (row, name) = (row_of(@before, case), @session.name)
  can_act = row.can_act(@board, @present, name)
  row.decision is none and match @command {
    :call(_) => @can_leave_floor() and not row.is_put_off(@now)
    :recuse(_) => not row.recused.has(name)
    :protest(_, owner) => listed.nearby.is_neighbor(owner) and not row.signers.has(owner)
    :retract(_, owner) => row.signers.has(owner)
    :move(wording) => can_act and row.takes_motion(@proposal(wording))
    :amend(wording) => can_act and row.takes_amendment(@proposal(wording))
    :move_to_continue(until) =>
      can_act and row.takes_continuance(Continuance { mover: name, until }, @now)
    :withdraw => can_act and row.roll is none and row.may_withdraw(name)
    :call_roll =>
      can_act and row.roll is none and (row.motion is not none or row.continuance is not none)
    :vote(number, _) => can_act and row.roll?.number == number and row.ballot(name) is none
    :close_roll => can_act
      and row.is_answered_by_quorum(@board, @present)
      and (row.is_time_up(@now) or row.has_every_answer(@board, @present))
  }
}

// The time makes no difference to any other command.
pub proof fn only_timed_commands_go_by_the_clock(act: Act, now: Moment) {
  claim act.command.is_timed() or act.is_in_order() == Act { ..act, now }.is_in_order()
}

// A roll call is set aside only if it has no quorum, or its time is up with too few answers.
spec fn Act.can_leave_floor(self) -> Bool {
  case = @before.floor else return true
  row = row_of(@before, case)
  row.roll is none
    or not row.has_quorum(@board, @present)
    or (row.is_time_up(@now) and not row.is_answered_by_quorum(@board, @present))
}

// ## What a command does

// The command has changed its own case as the rules below say, and no other case at all.
pub spec fn Act.leads_to(self, after: State) -> Bool {
  case = @case() else return false
  later = row_of(after, case)
  is_over = later.decision is not none or (@command is :close_roll and later.continued is not none)
  after.floor == (if @command is :call(_) { case } else if is_over { none } else { @before.floor })
    and after.rolls_called == @before.rolls_called + (if @command is :call_roll { 1 } else { 0 })
    and @leads_to_row(case, row_of(@before, case), later)
    and every other: Name {
      other == case or row_of(after, other).is_same_business(row_of(@before, other))
    }
}

spec fn Act.leads_to_row(self, case: Name, earlier: Proceeding, later: Proceeding) -> Bool {
  @leads_to_recusals(earlier, later)
    and @leads_to_signers(earlier, later)
    and @leads_to_roll(earlier, later)
    and @leads_to_ballots(earlier, later)
    and @leads_to_words(earlier, later)
    and @leads_to_continuance(earlier, later)
    and @leads_to_motions_used(earlier, later)
    and @leads_to_results(case, earlier, later)
    and (@recusing(earlier) is not none or @defeats_denial(earlier) or later.keeps_carried(earlier))
}

// Whom the command recuses: its sender, or a member whose signature it files, if they hadn't been.
spec fn Act.recusing(self, earlier: Proceeding) -> Name? {
  match @command {
    :recuse(_) => @session.name
    :protest(_, owner) if @board.members.has(owner) and not earlier.recused.has(owner) => owner
    else => none
  }
}

spec fn Act.defeats_denial(self, earlier: Proceeding) -> Bool {
  @command is :close_roll and earlier.is_failing_denial(@board)
}

// Nobody else is recused, and no recusal is taken back.
spec fn Act.leads_to_recusals(self, earlier: Proceeding, later: Proceeding) -> Bool {
  every name: Name {
    later.recused.has(name) == (earlier.recused.has(name) or @recusing(earlier) == name)
  }
}

// A signature comes or goes only by a command that names it.
spec fn Act.leads_to_signers(self, earlier: Proceeding, later: Proceeding) -> Bool {
  every owner: Name {
    later.signers.has(owner) == match @command {
      :protest(_, signer) if signer == owner => true
      :retract(_, signer) if signer == owner => false
      else => earlier.signers.has(owner)
    }
  }
}

// A roll call begins only at ROLL, with the next number. It ends only at CLOSE, or when someone who
// voted on one of the case's amendments recuses.
spec fn Act.leads_to_roll(self, earlier: Proceeding, later: Proceeding) -> Bool {
  match @command {
    :call_roll => later.roll is some(open) and open.number == @before.rolls_called + 1
    :close_roll => later.roll is none
    _
      if @recusing(earlier) is some(member)
        and earlier.settled.any(vote => vote.roll.ballots.has(member)) => later.roll is none
    else => later.roll?.number == earlier.roll?.number
  }
}

// While a roll call is open, a ballot is added only by its own member's VOTE, with the choice that
// they sent. It's struck only by their own recusal.
spec fn Act.leads_to_ballots(self, earlier: Proceeding, later: Proceeding) -> Bool {
  later.roll is none or every name: Name {
    match @command {
      :vote(_, choice) if name == @session.name =>
        earlier.ballot(name) is none and later.ballot(name) == choice
      _ if @recusing(earlier) == name => later.ballot(name) is none
      else => later.ballot(name) == earlier.ballot(name)
    }
  }
}

// A motion or an amendment has its sender's name and words, and stays until it's withdrawn, or a
// motion to deny fails.
spec fn Act.leads_to_words(self, earlier: Proceeding, later: Proceeding) -> Bool {
  match @command {
    :move(wording) => later.motion == @proposal(wording) and later.amendments.is_empty()
    :amend(wording) => later.motion == earlier.motion
      and later.amendments == earlier.amendments + [@proposal(wording)]
    :withdraw => later.is_withdrawal_from(earlier)
    :close_roll if @defeats_denial(earlier) => later.motion is none and later.amendments.is_empty()
    else => later.motion == earlier.motion and later.amendments == earlier.amendments
  }
}

// A continuance has its sender's name and time, and is pending until it's withdrawn or voted on. If
// it carries, it stands until the case is called, or a recusal leaves it without the votes.
spec fn Act.leads_to_continuance(self, earlier: Proceeding, later: Proceeding) -> Bool {
  pending: Continuance? = match @command {
    :move_to_continue(until) => Continuance { mover: @session.name, until }
    :withdraw | :close_roll => none
    else => earlier.continuance
  }

  later.continuance == pending and match @command {
    :close_roll => later.is_continued_by_roll(earlier, @board)
    :call(_) => later.continued is none
    _ if @recusing(earlier) is some(member) => later.recounts_for(earlier, member)
    else => later.continued == earlier.continued
  }
}

// A motion to deny or to continue counts against its sender once it's made, and nothing else does.
spec fn Act.leads_to_motions_used(self, earlier: Proceeding, later: Proceeding) -> Bool {
  is_denial = @command is :move(wording) and @proposal(wording).kind == :deny
  (denials, continuances) = (earlier.denial_movers, earlier.continuance_movers)
  later.denial_movers == (if is_denial { denials + [@session.name] } else { denials })
    and later.continuance_movers
      == if @command is :move_to_continue(_) {
        continuances + [@session.name]
      } else {
        continuances
      }
}

// Only CLOSE settles an amendment or decides a case, and it weighs the protest by the land that's
// near that case. A decision keeps the case's title. A result is lost only to a recusal, or with a
// motion that's withdrawn or cleared.
spec fn Act.leads_to_results(self, case: Name, earlier: Proceeding, later: Proceeding) -> Bool {
  match @command {
    :close_roll if @defeats_denial(earlier) => later.settled.is_empty() and later.decision is none
    :close_roll if earlier.continuance is none => {
      is_motion = earlier.is_on_motion()
      outcome = (if is_motion { later.decision } else { later.settled.last() }) else return false
      @board.cases.get(case) is some(listed)
        and earlier.is_counted_as(outcome, @board, listed.nearby)
        and if is_motion {
          identical(later.settled, earlier.settled) and later.decided_title == listed.title
        } else {
          identical(later.settled, earlier.settled + [outcome]) and later.decision is none
        }
    }
    _ if @recusing(earlier) is some(member) =>
      later.reopens_for(earlier, member) and later.decision is none
    :withdraw => later.is_withdrawal_from(earlier) and later.decision is none
    else => identical(later.settled, earlier.settled) and later.decision is none
  }
}

// ## Members who sign

// No member both protests a case and has a say in it. State's rules keep the recusal for good.
pub proof fn signer_has_no_say(act: Act, after: State, case: Name, member: Name) {
  require act.command == :protest(case, member), act.board.members.has(member), act.leads_to(after)

  spec later = row_of(after, case)
  claim later.signers.has(member) and later.recused.has(member)
  claim later.ballot(member) is none and later.decision is none
  claim every vote in later.settled { not vote.roll.ballots.has(member) }
  claim if later.continued is some(standing) {
    not standing.voters.has(member) and not standing.ayes.has(member)
  }
}

// Nobody loses their seat on a case but by their own RECUSE, or their own signature against it.
pub proof fn nobody_else_is_recused(act: Act, after: State, case: Name, name: Name) {
  require act.leads_to(after)

  claim if row_of(after, case).recused.has(name) {
    row_of(act.before, case).recused.has(name)
      or (act.command == :recuse(case) and act.session.name == name)
      or (act.command == :protest(case, name) and act.board.members.has(name))
  }
}

// ## Continuances

// Whoever went home on a continuance misses nothing, whatever command is carried out.
pub proof fn no_case_is_heard_early(act: Act, after: State, case: Name) {
  require act.is_in_order(), act.leads_to(after)

  // A case isn't on the floor while a continuance stands. A new or an old record has none at all.
  claim if not is_heard_while_continued(act.before, case) {
    not is_heard_while_continued(after, case)
  }

  // It stands until its time, unless a member who voted on it has just recused or signed.
  claim if row_of(act.before, case).continued is some(was) and act.now < was.until {
    row_of(after, case).continued?.until == was.until
      or (act.command == :recuse(case)
        and (was.voters.has(act.session.name) or was.ayes.has(act.session.name)))
      or (act.command is :protest(protested, owner)
        and protested == case
        and act.board.members.has(owner)
        and (was.voters.has(owner) or was.ayes.has(owner)))
  }
}

pub spec fn is_heard_while_continued(state: State, case: Name) -> Bool {
  state.floor == case and row_of(state, case).continued is not none
}

// ## Time to answer

// The number of the roll call that members can answer: it's on the floor, and has a quorum.
pub spec fn running_roll(board: Board, state: State) -> Int? {
  case = state.floor else return none
  row = row_of(state, case)
  if row.has_quorum(board, state.attendance.present()) { row.roll?.number } else { none }
}

// If the case that's being heard has an open roll call, each member who is sitting is on its list.
pub spec fn lists_everyone_sitting(board: Board, state: State) -> Bool {
  case = state.floor else return true
  (row, present) = (row_of(state, case), state.attendance.present())
  open = row.roll else return true
  every name in board.members {
    if present.has(name) and not row.recused.has(name) { open.called.has(name) }
  }
}

// A roll call that begins to run, for the first time or again, gives its members their whole time.
// Nothing else cuts that time short, or draws it out. Only sitting on the case while it's heard
// puts a member on its list. `ran` is the one that was running before.
pub spec fn gives_time_to_answer(
  board: Board,
  before: State,
  after: State,
  ran: Int?,
  now: Moment,
) -> Bool {
  (runs, present) = (running_roll(board, after), after.attendance.present())
  every case: Name {
    (earlier, later) = (row_of(before, case), row_of(after, case))
    if after.floor != case {
      later.has_same_timing(earlier)
    } else if runs is not none and runs != ran {
      later.gives_full_time(earlier, board, present, now)
    } else {
      later.gives_remaining_time(earlier, board, present)
    }
  }
}

// The same for a command alone, before the roll call that it lets go on has been resumed.
pub spec fn Act.leads_to_timing(self, after: State) -> Bool {
  every case: Name {
    if @command is :call_roll and @before.floor == case {
      row_of(after, case).gives_full_time(row_of(@before, case), @board, @present, @now)
    } else {
      row_of(after, case).has_same_timing(row_of(@before, case))
    }
  }
}

// The rules of order for the whole board, as the claims in hearing.stet state them. None of this
// runs. It reads the stored rows for itself, so that it doesn't share the code's mistakes.
import ./attendance { Session }
import ./board { Board }
import ./proceeding { Proceeding }
import ./protocol { Command }
import ./state { State }
import ./words { Name }

// A command, who sent it and when, and all that was stored just before it.
pub spec data Act {
  board: Board,
  session: Session,
  command: Command,
  now: Moment,
  before: State,
  present: Set<Name>,
}

spec fn row_of(state: State, case: Name) -> Proceeding {
  state.proceedings.row(case) else Proceeding.new()
}

// Nothing has been called, moved, signed or voted on in any case.
pub spec fn keeps_business(before: State, after: State) -> Bool {
  after.floor == before.floor
    and after.rolls_called == before.rolls_called
    and every case: Name { row_of(after, case).is_same_business(row_of(before, case)) }
}

// ## Who may do what

// The sender is signed in, on this connection, and has the role that the command takes.
pub spec fn Act.is_authorized(self) -> Bool {
  @before.attendance.session_of(@session.name) == @session.id and match @command {
    :recuse(_) | :move(_) | :amend(_) | :withdraw | :vote(_, _) => @board.members.has(@session.name)
    :protest(_, _) | :retract(_, _) => @board.clerks.has(@session.name)
    :call(_) | :call_roll | :close_roll => @presiding() == @session.name
  }
}

// The first member who is here and hasn't recused from the case that's being heard, or else the
// first who is here.
spec fn Act.presiding(self) -> Name? {
  recused = if @before.floor is some(case) { row_of(@before, case).recused } else { Set() }
  members = @board.members.keys()
  members.first_where(name => @present.has(name) and not recused.has(name))
    else members.first_where(name => @present.has(name))
}

// ## What a command does

// The case that the command names, or else the one that's being heard.
pub spec fn Act.case(self) -> Name? {
  match @command {
    :call(case) | :recuse(case) | :protest(case, _) | :retract(case, _) => case
    else => @before.floor
  }
}

// The command has changed its own case as the rules below say, and no other case at all.
pub spec fn Act.leads_to(self, after: State) -> Bool {
  case = @case() else return false
  @changes(row_of(@before, case), row_of(after, case)) and every other: Name {
    other == case or row_of(after, other).is_same_business(row_of(@before, other))
  }
}

pub spec fn Act.changes(self, earlier: Proceeding, later: Proceeding) -> Bool {
  @keeps_recusals(earlier, later)
    and @keeps_signers(earlier, later)
    and @keeps_roll(earlier, later)
    and @keeps_ballots(earlier, later)
}

// Members recuse only themselves.
spec fn Act.keeps_recusals(self, earlier: Proceeding, later: Proceeding) -> Bool {
  every name: Name {
    later.recused.has(name)
      == (earlier.recused.has(name) or (@command is :recuse(_) and name == @session.name))
  }
}

// A signature comes or goes only by a command that names it.
spec fn Act.keeps_signers(self, earlier: Proceeding, later: Proceeding) -> Bool {
  every owner: Name {
    later.signers.has(owner) == match @command {
      :protest(_, signer) if signer == owner => true
      :retract(_, signer) if signer == owner => false
      else => earlier.signers.has(owner)
    }
  }
}

// A roll call begins only at ROLL, with the next number. It ends only at CLOSE, or when someone who
// voted on one of the case's amendments recuses.
spec fn Act.keeps_roll(self, earlier: Proceeding, later: Proceeding) -> Bool {
  match @command {
    :call_roll => later.roll is some(open) and open.number == @before.rolls_called + 1
    :close_roll => later.roll is none
    :recuse(_) if earlier.settled.any(vote => vote.roll.ballots.has(@session.name)) =>
      later.roll is none
    else => later.roll?.number == earlier.roll?.number
  }
}

// While a roll call is open, a ballot is added only by its own member's VOTE, with the choice that
// they sent. It's struck only by their own recusal.
spec fn Act.keeps_ballots(self, earlier: Proceeding, later: Proceeding) -> Bool {
  later.roll is none or every name: Name {
    match @command {
      :vote(_, choice) if name == @session.name =>
        earlier.ballot(name) is none and later.ballot(name) == choice
      :recuse(_) if name == @session.name => later.ballot(name) is none
      else => later.ballot(name) == earlier.ballot(name)
    }
  }
}

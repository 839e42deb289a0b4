// The rules of order for the whole board, as the claims in hearing.stet state them. None of this
// runs. It reads the stored rows for itself, so that it doesn't share the code's mistakes.
import ./attendance { Session }
import ./board { Board }
import ./proceeding { Proceeding }
import ./protocol { Command }
import ./state { State }
import ./words { Name }

// A command, who sent it and when, and all that was stored just before it.
pub spec data Act {
  board: Board,
  session: Session,
  command: Command,
  now: Moment,
  before: State,
  present: Set<Name>,
}

spec fn record(state: State, case: Name) -> Proceeding {
  state.proceedings.row(case) else Proceeding.new()
}

// ## Who may do what

// The sender is signed in, on this connection, and has the role that the command takes.
pub spec fn Act.is_authorized(self) -> Bool {
  @before.attendance.session_of(@session.name) == @session.id and match @command {
    :recuse(_) | :move(_) | :amend(_) | :withdraw | :vote(_, _) => @board.members.has(@session.name)
    :protest(_, _) | :retract(_, _) => @board.clerks.has(@session.name)
    :call(_) | :call_roll | :close_roll => @presiding() == @session.name
  }
}

// The first member who is here and hasn't recused from the case that's being heard, or else the
// first who is here.
spec fn Act.presiding(self) -> Name? {
  recused = if @before.floor is some(case) { record(@before, case).recused } else { Set() }
  members = @board.members.keys()
  members.first_where(name => @present.has(name) and not recused.has(name))
    else members.first_where(name => @present.has(name))
}

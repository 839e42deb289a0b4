// The stored data, and the rules that every change to it has to follow.
import server/saved_state
import server/store
import ./attendance { Attendance }
import ./minutes { Minutes }
import ./proceeding { Proceeding }
import ./words { Name }

pub data State {
  minutes: Minutes = Minutes.new(),
  attendance: Attendance = Attendance.new(),
  proceedings: store.Table<Name, Proceeding> = store.Table(),  // By case, once one has begun.
  floor: Name? = none,                                         // The case that's being heard.
  rolls_called: Int = 0,
}

pub State is store.Tables

pub const database = saved_state.Database<State>.new()

pub State is saved_state.Stored {
  // This runs after every change, and nothing is saved if a rule is broken.
  fn rules(before: State, after: State, edit tx: saved_state.Tx) {
    recusals_stand = after.proceedings.all_changes(before.proceedings, (_, earlier, later) => {
      was = earlier else return true
      later is some(now) and now.recused.has_all(was.recused)
    })

    tx.guard_rule("a recusal is never taken back", recusals_stand)

    decisions_stand =
      after.proceedings.all_old_rows(before.proceedings, was => was.decision is none)
    tx.guard_rule("a decided case never changes", decisions_stand)
  }
}

pub fn State.proceeding(self, case: Name) -> Proceeding {
  @proceedings.get(case) else Proceeding.new()
}

// The case that's being heard. Between cases it's a blank one, from which nobody has recused.
pub fn State.current(self) -> Proceeding { @proceeding(@floor else return Proceeding.new()) }

// The stored data, and the rules that every change to it has to follow.
import server/saved_state
import server/store
import ./attendance { Attendance }
import ./minutes { Minutes }
import ./proceeding { Proceeding }
import ./words { Name }

pub data State {
  minutes: Minutes = Minutes.new(),
  attendance: Attendance = Attendance.new(),
  proceedings: store.Table<Name, Proceeding> = store.Table(),  // By case, once one has begun.
  floor: Name? = none,                                         // The case that's being heard.
  rolls_called: Int = 0,
}

pub State is store.Tables

pub const database = saved_state.Database<State>.new()

pub State is saved_state.Stored {
  // No change can break these, as `stet prove` shows. They also run after each one.
  fn rules(before: State, after: State, edit tx: saved_state.Tx) {
    recusals_stand = after.proceedings.all_changes(before.proceedings, (_, earlier, later) => {
      was = earlier else return true
      later is some(now) and now.recused.has_all(was.recused)
    })

    kept_recusals = tx.keeps_rule("a recusal is never taken back", recusals_stand)
    proved require kept_recusals

    decisions_stand =
      after.proceedings.all_old_rows(before.proceedings, was => was.decision is none)
    kept_decisions = tx.keeps_rule("a decided case never changes", decisions_stand)
    proved require kept_decisions

    // The count never falls, and a roll call that begins takes the new count. Only the case on the
    // floor can begin one, so two can't take it at once.
    numbers_are_new = after.rolls_called >= before.rolls_called
      and after.proceedings.all_changes(before.proceedings, (case, earlier, later) => {
        number = later?.roll?.number else return true
        number == earlier?.roll?.number
          or (after.floor == case and before.rolls_called < number and number == after.rolls_called)
      })

    kept_numbers = tx.keeps_rule("no roll call's number is used again", numbers_are_new)
    proved require kept_numbers

    kept_minutes =
      tx.keeps_rule("the minutes are only added to", after.minutes.keeps(before.minutes))
    proved require kept_minutes
  }
}

pub fn State.proceeding(self, case: Name) -> Proceeding {
  @proceedings.get(case) else Proceeding.new()
}

// The case that's being heard. Between cases it's a blank one, from which nobody has recused.
pub fn State.current(self) -> Proceeding { @proceeding(@floor else return Proceeding.new()) }

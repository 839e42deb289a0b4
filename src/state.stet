// The stored data, and the rules that every change to it has to follow.
import server/saved_state
import server/store
import ./attendance { Attendance }
import ./minutes { Minutes }

pub data State { minutes: Minutes = Minutes.new(), attendance: Attendance = Attendance.new() }

pub State is store.Tables

pub const database = saved_state.Database<State>.new()

pub State is saved_state.Stored {
  fn rules(_before: State, _after: State, edit _tx: saved_state.Tx) {}
}

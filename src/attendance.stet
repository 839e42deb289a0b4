// Who is signed in. It's kept in the store so that arrivals, departures and votes happen in one
// order, but it isn't saved: after a restart, nobody is here until they sign in again.
import server/store
import ./words { Name }

// One connection's stay. A person has one session at most, and a newer one replaces it.
pub data Session { name: Name, id: Text }

pub type Attendance { session_ids: store.Table<Name, Text, store.Unsaved> = store.Table() }
pub Attendance is store.Tables

pub fn Attendance.new() -> Attendance { Attendance {} }

// The id of the session that a person is signed in on.
pub spec fn Attendance.session_of(self, name: Name) -> Text? { @session_ids.row(name) }

pub fn Attendance.present(self) -> Set<Name> {
  claim every name: Name { result.has(name) == (@session_of(name) is not none) }

  Set.of(@session_ids.all().keys())
}

pub fn Attendance.is_current(self, session: Session) -> Bool {
  @session_ids.get(session.name) == session.id
}

pub fn Attendance.enter(edit self, session: Session) { @session_ids.put(session.name, session.id) }

// Returns false if the session had already ended or been replaced.
pub fn Attendance.leave(edit self, session: Session) -> Bool {
  if not @is_current(session) { return false }
  @session_ids.remove(session.name)
  true
}

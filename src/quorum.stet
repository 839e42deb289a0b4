// Who can take part in a case, and whether there are enough of them.
must not panic

import ./board { Board }
import ./words { Name }

// The members who are here and haven't recused, in the board's order.
pub fn sitting(board: Board, present: Set<Name>, recused: Set<Name>) -> List<Name> {
  board.members.keys().filter(name => present.has(name) and not recused.has(name))
}

pub fn is_met(board: Board, present: Set<Name>, recused: Set<Name>) -> Bool {
  spec count = board.members.keys().count(name => present.has(name) and not recused.has(name))
  claim result == (count >= board.quorum)

  sitting(board, present, recused).size >= board.quorum
}

// The chair presides, or else the first member who is sitting. If everyone here has recused, the
// first of them does, though they can do nothing on the case.
pub fn presiding(board: Board, present: Set<Name>, recused: Set<Name>) -> Name? {
  spec members = board.members.keys()
  claim result
    == (members.first_where(name => present.has(name) and not recused.has(name))
      else members.first_where(name => present.has(name)))

  sitting(board, present, recused).first() else sitting(board, present, Set()).first()
}

// Who may call a case. It's someone who sits on the case being heard too, if there's any such.
pub fn caller(
  board: Board,
  present: Set<Name>,
  recused_from_floor: Set<Name>,
  recused_from_case: Set<Name>,
) -> Name? {
  spec members = board.members.keys()
  claim result
    == (members.first_where(
      name => present.has(name)
        and not recused_from_floor.has(name)
        and not recused_from_case.has(name)
    ) else members.first_where(name => present.has(name) and not recused_from_case.has(name)))

  eligible = sitting(board, present, recused_from_case)
  eligible.first_where(name => not recused_from_floor.has(name)) else eligible.first()
}

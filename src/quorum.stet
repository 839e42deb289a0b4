// Who can take part in the business at hand, and whether there are enough of them.
must not panic

import ./board { Board }
import ./words { Name }

// The members who are here, in the board's order.
pub fn sitting(board: Board, present: Set<Name>) -> List<Name> {
  board.members.keys().filter(name => present.has(name))
}

pub fn is_met(board: Board, present: Set<Name>) -> Bool {
  sitting(board, present).size >= board.quorum
}

// The chair presides, or else the first member who is sitting.
pub fn presiding(board: Board, present: Set<Name>) -> Name? { sitting(board, present).first() }

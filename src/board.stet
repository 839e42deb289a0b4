// What the operator says about the board, in a JSON file that's read at each start.
import json { Json }
import settings
import ./words { Name }

pub type Role = member | clerk

data BoardFile is Json { members: List<Name>, clerks: List<Name>, quorum: Int }

pub type Board {
  pub readonly members: Set<Name>,  // The chair, and then the others in the order they stand in.
  pub readonly clerks: Set<Name>,
  pub readonly quorum: Int,
}

// The file is well formed, but describes a board that can't work.
pub data BadBoard { problem: Text }

pub fn read(path: Path) -> Board { from_file(settings.json_file<BoardFile>(path)) }

fn from_file(file: BoardFile) -> Board {
  check_distinct(file.members + file.clerks, "members and clerks")
  if file.clerks.is_empty() { fail BadBoard { problem: "there has to be a clerk" } }
  if not (1 <= file.quorum <= file.members.size) {
    fail BadBoard { problem: "the quorum has to be from 1 to the number of members" }
  }

  Board { members: Set.of(file.members), clerks: Set.of(file.clerks), quorum: file.quorum }
}

fn check_distinct(names: [Name], place: Str) {
  var seen = Set<Name>()
  for name in names {
    if not seen.add(name) {
      fail BadBoard { problem: "{name} is listed twice in {place}" }
    }
  }
}

pub fn Board.role_of(self, name: Name) -> Role? {
  if @members.has(name) { :member } else if @clerks.has(name) { :clerk } else { none }
}

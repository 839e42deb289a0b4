// What the operator says about the board, in a JSON file that's read at each start.
import json { Json }
import ./refusal { Refusal }
import ./words { Name, Wording }

pub type Role = member | clerk

data BoardFile is Json {
  members: List<Name>,
  clerks: List<Name>,
  quorum: Int,
  cases: Map<Name, Case>,
}

pub data Case { title: Wording }

pub type Board {
  pub readonly members: Set<Name>,  // The chair, and then the others in the order they stand in.
  pub readonly clerks: Set<Name>,
  pub readonly quorum: Int,
  pub readonly cases: Map<Name, Case>,
}

// The file is malformed, or describes a board that can't work.
pub data BadBoard { problem: Text }

pub fn from_json(text: [u8]) -> Board {
  from_file(json.decode_strict<BoardFile>(text) catch e { fail BadBoard { problem: "{e}" } })
}

fn from_file(file: BoardFile) -> Board {
  check_distinct(file.members + file.clerks, "members and clerks")
  if file.clerks.is_empty() { fail BadBoard { problem: "there has to be a clerk" } }
  if not (1 <= file.quorum <= file.members.size) {
    fail BadBoard { problem: "the quorum has to be from 1 to the number of members" }
  }

  Board {
    members: Set.of(file.members),
    clerks: Set.of(file.clerks),
    quorum: file.quorum,
    cases: file.cases,
  }
}

fn check_distinct(names: [Name], place: Str) {
  var seen = Set<Name>()
  for name in names {
    if not seen.add(name) {
      fail BadBoard { problem: "{name} is listed twice in {place}" }
    }
  }
}

pub fn Board.role_of(self, name: Name) -> Role? {
  if @members.has(name) { :member } else if @clerks.has(name) { :clerk } else { none }
}

pub fn Board.case(self, id: Name) -> read Case { @cases.get(id) else fail Refusal.no_such_case }

// What the operator says about the board, in a JSON file that's read at each start.
import json { Json }
import ./land { Land, Parcel }
import ./refusal { Refusal }
import ./share { Share }
import ./words { Name, Wording }

const half = Share { numerator: 1, denominator: 2 }

pub type Role = member | clerk

type Seconds = Int where it >= 1

data BoardFile is Json {
  members: List<Name>,
  clerks: List<Name>,
  quorum: Int,
  majority: Share,
  supermajority: Share,
  protest_share: Share,
  answer_seconds: Seconds = 60,
  parcels: Map<Name, Parcel>,
  cases: Map<Name, CaseFile>,
}

data CaseFile { title: Wording, nearby: List<Name> }

pub data Case { title: Wording, nearby: Land }

pub type Board {
  pub readonly members: Set<Name>,  // The chair, and then the others in the order they stand in.
  pub readonly clerks: Set<Name>,
  pub readonly quorum: Int,
  pub readonly majority: Share,  // A question carries with more than this share of the answers.
  pub readonly supermajority: Share,  // A protested motion to approve needs at least this share.
  pub readonly protest_share: Share,  // A protest is valid with at least this share of the land.
  pub readonly answer_time: Duration,  // How long a roll call waits for members.
  pub readonly cases: Map<Name, Case>,
}
  claim @quorum >= 1 and 2 * @majority.numerator >= @majority.denominator
  claim @supermajority.is_above(@majority)

// The file is malformed, or describes a board that can't work.
pub data BadBoard { problem: Text }

pub fn from_json(text: [u8]) -> Board {
  file = json.decode_strict<BoardFile>(text) catch e {
    fail BadBoard { problem: "{e}".replace("\"", "") }  // The log would escape each quote.
  }

  from_file(file)
}

fn from_file(file: BoardFile) -> Board {
  // The board has the file's people, in its order, and its numbers.
  claim if succeeds {
    result.members.keys() == file.members and result.clerks.keys() == file.clerks
  }

  claim if succeeds {
    result.quorum == file.quorum
      and result.majority == file.majority
      and result.supermajority == file.supermajority
      and result.protest_share == file.protest_share
      and result.answer_time == Duration.from_seconds(file.answer_seconds)
  }

  // It has the file's cases, each with its own land.
  claim if succeeds {
    every id: Name {
      if file.cases.get(id) is some(listed) {
        result.cases.get(id) is some(case) and is_land_of(case.nearby, listed.nearby, file.parcels)
      } else {
        not result.cases.has(id)
      }
    }
  }

  // Whoever files the protests has no vote.
  claim if succeeds {
    every name in result.clerks { not result.members.has(name) }
  }

  check_distinct(file.members + file.clerks, "members and clerks")
  if file.clerks.is_empty() { fail BadBoard { problem: "there has to be a clerk" } }
  if not (1 <= file.quorum <= file.members.size) {
    fail BadBoard { problem: "the quorum has to be from 1 to the number of members" }
  }

  if half.is_above(file.majority) {
    fail BadBoard { problem: "the majority has to be at least 1/2" }
  }

  if not file.supermajority.is_above(file.majority) {
    fail BadBoard { problem: "the supermajority has to be larger than the majority" }
  }

  var cases = Map<Name, Case>()
  for id, case in file.cases {
    cases[id] = Case { title: case.title, nearby: nearby_land(id, case.nearby, file.parcels) }
  }

  Board {
    members: Set.of(file.members),
    clerks: Set.of(file.clerks),
    quorum: file.quorum,
    majority: file.majority,
    supermajority: file.supermajority,
    protest_share: file.protest_share,
    answer_time: Duration.from_seconds(file.answer_seconds),
    cases,
  }
}

// The land has just the parcels that are named, each with the area and owners that the file gives.
spec fn is_land_of(land: Land, nearby: [Name], all_parcels: Map<Name, Parcel>) -> Bool {
  every name: Name {
    if nearby.has(name) {
      land.parcels.has(name) and land.parcels.get(name) == all_parcels.get(name)
    } else {
      not land.parcels.has(name)
    }
  }
}

fn nearby_land(case: Name, nearby: [Name], all_parcels: Map<Name, Parcel>) -> Land {
  claim if succeeds { is_land_of(result, nearby, all_parcels) }

  check_distinct(nearby, "the land near {case}")
  var parcels = Map<Name, Parcel>()
  for name in nearby {
    parcels[name] = all_parcels.get(name)
      else fail BadBoard { problem: "{name} is near {case}, but isn't among the parcels" }
  }

  Land { parcels }
}

fn check_distinct(names: [Name], place: Str) {
  claim if succeeds {
    every i in 0..names.size {
      every j in 0..i { names[i] != names[j] }
    }
  }

  var seen = Set<Name>()
  for name in names {
    if not seen.add(name) {
      fail BadBoard { problem: "{name} is listed twice in {place}" }
    }
  }
}

pub fn Board.role_of(self, name: Name) -> Role? {
  if @members.has(name) { :member } else if @clerks.has(name) { :clerk } else { none }
}

pub fn Board.case(self, id: Name) -> read Case { @cases.get(id) else fail Refusal.no_such_case }

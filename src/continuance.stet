// Putting off a case's hearing until a later time.
must not panic

import ./board { Board }
import ./roll { Roll }
import ./share { Threshold }
import ./words { Name }

const max_delay = 24h * 366

// A motion to continue.
pub data Continuance { mover: Name, until: Moment }

pub fn Continuance.is_timely(self, now: Moment) -> Bool {
  claim result == (0 < @until.micros() - now.micros() <= 366 * 24 * 60 * 60 * 1_000_000)

  0s < @until - now <= max_delay
}

// A continuance that has carried. It keeps the rules that it was counted by, so that an edit to the
// board's file can't make it lapse.
pub data Continued {
  until: Moment,
  voters: List<Name>,  // Everyone whose ballot counts, whatever they answered.
  ayes: List<Name>,
  quorum: Int,
  threshold: Threshold,
}

pub fn Continued.new(until: Moment, roll: Roll, board: Board) -> Continued {
  claim result.until == until and result.is_count_of(roll, board)
  claim result.voters.size == board.members.keys().count(name => roll.ballots.has(name))
  claim result.ayes.size == board.members.keys().count(name => roll.ballots.get(name) == :aye)

  Continued {
    until,
    voters: board.members.keys().filter(name => roll.ballots.has(name)),
    ayes: roll.voters(board, :aye),
    quorum: board.quorum,
    threshold: :more_than(board.majority),
  }
}

// It has the members' ballots on this roll call, the board's quorum and the usual majority.
pub spec fn Continued.is_count_of(self, roll: Roll, board: Board) -> Bool {
  @voters == board.members.keys().filter(name => roll.ballots.has(name))
    and @ayes == board.members.keys().filter(name => roll.ballots.get(name) == :aye)
    and @quorum == board.quorum
    and @threshold == :more_than(board.majority)
}

// Its ballots make a quorum, and carry it.
pub fn Continued.stands(self) -> Bool {
  claim result == (@voters.size >= @quorum and @threshold.is_reached(@ayes.size, @voters.size))

  @voters.size >= @quorum and @ayes.size >= @threshold.ayes_needed(@voters.size)
}

// Counts it again without a member's ballot. It's none if it has lapsed.
pub fn Continued.without(self, member: Name) -> Continued? {
  claim is_recount(self, result, member)

  rest = Continued {
    ..self,
    voters: @voters.filter(name => name != member),
    ayes: @ayes.filter(name => name != member),
  }

  if rest.stands() { rest } else { none }
}

// `later` is `earlier` without the member's ballot, if the others' make a quorum and carry it.
pub spec fn is_recount(earlier: Continued, later: Continued?, member: Name) -> Bool {
  voters = earlier.voters.filter(name => name != member)
  ayes = earlier.ayes.filter(name => name != member)
  if voters.size >= earlier.quorum and earlier.threshold.is_reached(ayes.size, voters.size) {
    later is some(rest)
      and rest.until == earlier.until
      and rest.voters == voters
      and rest.ayes == ayes
      and rest.quorum == earlier.quorum
      and rest.threshold == earlier.threshold
  } else {
    later is none
  }
}

// One roll call. Ballots are kept by name and not by connection, so they outlast a disconnection.
must not panic

import server/store
import ./board { Board }
import ./land { Protest }
import ./refusal { Refusal }
import ./share { Threshold }
import ./words { Name }

pub type Choice = aye | nay | abstain

pub type Roll {
  pub readonly number: Int,  // No two roll calls have the same one.
  pub readonly ballots: Map<Name, Choice> = Map(),
  pub readonly called: Set<Name>,  // Every member who has sat during it.
  pub readonly deadline: Moment,   // Until then, it can't close without their answers.
}

pub Roll is store.Row

// How a roll call ended. It has the voters and the protest, so that it reads the same after the
// board changes.
pub data Outcome {
  roll: Roll,
  ayes: List<Name>,
  nays: List<Name>,
  abstentions: List<Name>,
  threshold: Threshold,
  is_carried: Bool,
  protest: Protest? = none,  // At the close. It's none if that was before results saved it.
}

// Each member is listed under the answer that they gave, and nobody else is listed.
pub spec fn Outcome.names_voters(self, board: Board) -> Bool {
  members = board.members.keys()
  @ayes == members.filter(name => @roll.ballots.get(name) == :aye)
    and @nays == members.filter(name => @roll.ballots.get(name) == :nay)
    and @abstentions == members.filter(name => @roll.ballots.get(name) == :abstain)
}

pub fn Roll.new(number: Int, sitting: [Name], deadline: Moment) -> Roll {
  Roll { number, called: Set.of(sitting), deadline }
}

pub fn Roll.call_on(edit self, sitting: [Name]) { @called.extend(sitting) }

pub fn Roll.resume(edit self, sitting: [Name], deadline: Moment) {
  @call_on(sitting)
  @deadline = deadline
}

pub fn Roll.cast(edit self, member: Name, choice: Choice) {
  // A member's first ballot is taken, and no later one is.
  claim succeeds == not (old @ballots).has(member)
  claim if succeeds { @ballots.get(member) == choice } else { identical(self, old self) }
  claim every other: Name {
    other == member or @ballots.get(other) == (old @ballots).get(other)
  }

  if @ballots.has(member) { fail Refusal.already_voted }
  @ballots[member] = choice
}

pub fn Roll.strike(edit self, member: Name) { @ballots.retain((name, _) => name != member) }

// Going by the board's list leaves out anyone who has lost their seat since they voted.
pub fn Roll.voters(self, board: Board, choice: Choice) -> List<Name> {
  board.members.keys().filter(name => @ballots.get(name) == choice)
}

pub fn Roll.count(self, board: Board, threshold: Threshold, protest: Protest) -> Outcome {
  claim identical(result.roll, self) and result.threshold == threshold and result.protest == protest
  claim result.names_voters(board)
  claim result.is_carried == threshold.is_reached(
    board.members.keys().count(name => @ballots.get(name) == :aye),
    board.members.keys().count(name => @ballots.has(name)),
  )

  ayes = @voters(board, :aye)
  answers = board.members.keys().count(name => @ballots.has(name))
  Outcome {
    roll: self,
    ayes,
    nays: @voters(board, :nay),
    abstentions: @voters(board, :abstain),
    threshold,
    is_carried: ayes.size >= threshold.ayes_needed(answers),
    protest,
  }
}

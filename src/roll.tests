import ./board as boards
import ./helpers { example_board }

fn outcome_of(ballots: [(Str, Choice)]) -> Outcome {
  board = boards.from_json(example_board) catch _ { panic("the example is valid") }
  var roll = Roll(1, [], Moment.epoch())
  for (name, choice) in ballots { roll.cast(name, choice) }
  no_protest = board.case("Z-1").nearby.weigh_protest(Set(), board.protest_share)
  roll.count(board, :more_than(board.majority), no_protest)
}

test "an abstention doesn't help a motion" {
  expect outcome_of([("ann", :aye), ("bo", :aye), ("cy", :abstain)]).is_carried
  expect outcome_of([("ann", :aye), ("bo", :aye), ("cy", :abstain), ("di", :nay)])
    is Outcome { ayes: ["ann", "bo"], nays: ["di"], abstentions: ["cy"], is_carried: false, .. }
}

test "a member has one ballot" {
  expect outcome_of([("ann", :aye), ("ann", each(Choice.all))]) fails :already_voted
}

test "the ballot of someone who is no longer a member isn't counted" {
  expect outcome_of([("ann", :aye), ("bo", :nay), ("former", :aye)])
    is Outcome { ayes: ["ann"], nays: ["bo"], is_carried: false, .. }
}

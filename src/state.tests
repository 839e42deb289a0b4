// These tests break each rule in `State.rules` on purpose, which the commands never do.
import ./board
import ./helpers { example_board }
import ./proceeding { Proposal }

fn with_recusal() -> Proceeding {
  var case = Proceeding.new()
  case.recuse("ed")
  case
}

fn decided() -> Proceeding {
  the_board = board.from_json(example_board)
  (present, now) = (the_board.members, Moment.epoch())
  var case = Proceeding.new()
  case.move(the_board, present, Proposal { mover: "ann", wording: "Approve it" })
  case.call_roll(the_board, present, "ann", 1, now)
  for name in present { case.vote(the_board, present, name, 1, :aye) }
  _ = case.close_roll(the_board, the_board.case("Z-1").nearby, present, "ann", now)
  case
}

fn may_replace(earlier: Proceeding, later: Proceeding) -> Bool {
  var before = State {}
  before.proceedings.put("Z-1", earlier)
  var after = copy before, tx = saved_state.fake_tx("", Moment.epoch())
  after.proceedings.put("Z-1", later)
  saved_state.run_rules(before, after, edit tx)
  tx.broken_rule is none
}

expect may_replace(Proceeding.new(), with_recusal())
expect not may_replace(with_recusal(), Proceeding.new())
expect may_replace(Proceeding.new(), decided())
expect not may_replace(decided(), Proceeding.new())

// These tests break each rule in `State.rules` on purpose, which the commands never do.
import ./board
import ./helpers { example_board }
import ./proceeding { Proposal }

fn with_recusal() -> Proceeding {
  var case = Proceeding.new()
  case.recuse("ed")
  case
}

fn voting(number: Int) -> Proceeding {
  the_board = board.from_json(example_board)
  var case = Proceeding.new()
  case.move(the_board, the_board.members, Proposal("ann", "Approve it"))
  case.call_roll(the_board, the_board.members, "ann", number, Moment.epoch())
  case
}

fn decided() -> Proceeding {
  the_board = board.from_json(example_board)
  (present, now) = (the_board.members, Moment.epoch())
  var case = voting(1)
  for name in present { case.vote(the_board, present, name, 1, :aye) }
  listed = the_board.case("Z-1")
  _ = case.close_roll(the_board, listed.title, listed.nearby, present, "ann", now)
  case
}

fn allows(before: State, change: fn(edit State)) -> Bool {
  var after = copy before, tx = saved_state.fake_tx("", Moment.epoch())
  change(edit after)
  saved_state.run_rules(before, after, edit tx)
  tx.broken_rule is none
}

fn may_replace(earlier: Proceeding, later: Proceeding) -> Bool {
  var before = State {}
  before.proceedings.put("Z-1", earlier)
  allows(before, state => state.proceedings.put("Z-1", later))
}

expect may_replace(Proceeding.new(), with_recusal())
expect not may_replace(with_recusal(), Proceeding.new())
expect may_replace(Proceeding.new(), decided())
expect not may_replace(decided(), Proceeding.new())

// Whether a roll call may begin after five others, while Z-1 is being heard.
fn may_begin(case: Name, number: Int, new_count: Int) -> Bool {
  roll = voting(number)
  allows(State { floor: "Z-1", rolls_called: 5 }, state => {
    state.proceedings.put(case, roll)
    state.rolls_called = new_count
  })
}

test may_begin {
  "Z-1", 6, 6 => true
  "Z-1", 5, 5 => false
  "Z-1", 5, 6 => false
  "Z-1", 6, 5 => false
  "Z-1", 7, 6 => false
  "Z-2", 6, 6 => false
}

expect may_replace(voting(1), voting(1))
expect not may_replace(voting(2), voting(1))
expect not allows(State { rolls_called: 5 }, state => state.rolls_called = 4)

test "a line of the minutes can be added, but not taken out" {
  var before = State {}
  before.minutes.add(Moment.epoch(), "started")
  expect allows(before, state => state.minutes.add(Moment.epoch(), "joined ann"))
  expect not allows(before, state => state.minutes = Minutes.new())
}

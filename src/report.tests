import ./roll { Roll }
import ./share { Share }

// A decision from before results saved their protest.
fn without_protest(threshold: Threshold) -> Outcome {
  roll = Roll(1, [], Moment.epoch())
  Outcome { roll, ayes: [], nays: [], abstentions: [], threshold, is_carried: false }
}

test "if a decision was saved without its protest, its threshold shows whether that was valid" {
  share = Share { numerator: 3, denominator: 4 }
  expect final_protest_line("Z-1", without_protest(:at_least(share))) == "protest Z-1 valid"
  expect final_protest_line("Z-1", without_protest(:more_than(share))) == "protest Z-1 short"
}

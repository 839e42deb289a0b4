fn share(text: Str) -> Share { Share.read(text) else panic("that isn't a share") }

expect "{share("20/100")}" == "20/100"

test "a share is a fraction of a whole" {
  expect Share.read(each("", "1", "0/4", "1/0", "5/4", "-1/4", "1/2/3", "0.75", "1/1000001"))
    is none
}

test "a tie isn't a majority, but exactly three quarters is a supermajority" {
  majority = Threshold.more_than(share("1/2"))
  supermajority = Threshold.at_least(share("3/4"))
  expect [1, 2, 3, 4, 5, 8].map(n => majority.ayes_needed(n)) == [1, 2, 2, 3, 3, 5]
  expect [1, 2, 3, 4, 5, 8].map(n => supermajority.ayes_needed(n)) == [1, 2, 3, 3, 4, 6]
}

const example: Str = embed "../example/board.json"

// Returns what's wrong with the example's file once `from` is replaced by `to`.
fn problem_with(from: Str, to: Str) -> Text {
  expect example.contains(from)
  _ = from_json(example.replace(from, to)) catch e { return e.problem }
  "nothing"
}

test "nobody holds two seats, or is both a member and a clerk" {
  expect problem_with(`"ed"`, `"bo"`) == "bo is listed twice in members and clerks"
  expect problem_with(`"kim"`, `"ann"`) == "ann is listed twice in members and clerks"
  expect problem_with(`"kim"`, "") == "there has to be a clerk"
}

test "the quorum is one that the board can meet" {
  expect problem_with(`"quorum": 3`, `"quorum": ` + each("1", "5")) == "nothing"
  expect problem_with(`"quorum": 3`, `"quorum": ` + each("0", "6", "-1"))
    == "the quorum has to be from 1 to the number of members"
}

test "a name is one word" {
  expect problem_with(`"ed"`, each(`"e d"`, `""`, `"e,d"`, `"e\nd"`))
    .starts_with("members[4]: must be 1 to 64")
}

test "a misspelled setting, or a case that's listed twice, is an error" {
  expect problem_with(`"quorum": 3`, `"quorum": 3, "qourum": 4`).contains("qourum")
  expect problem_with(`"Z-2"`, `"Z-1"`).ends_with("appears twice")
}

test "a majority is one that a tie doesn't reach, and that ayes can" {
  expect problem_with(`"1/2"`, `"49/100"`) == "the majority has to be at least 1/2"
  expect problem_with(`"1/2"`, each(`"2/2"`, `"6/8"`))
    == "the supermajority has to be larger than the majority"
  expect problem_with(`"1/2"`, `"half"`).contains("must be a fraction")
}

test "the land near a case is made of known parcels, each listed once" {
  expect problem_with(`"5-mill"]`, `"1-mill"]`) == "1-mill is listed twice in the land near Z-2"
  expect problem_with(`"5-mill"]`, `"7-mill"]`) == "7-mill is near Z-2, but isn't among the parcels"
  expect problem_with("7501", each("0", "-1", "1000000000001")).contains("must be 1 to")
}

expect parse("vote  7  AYE ") is :command(:vote(7, :aye))
expect parse("MOVE Approve,  with a café") is :command(:move("Approve,  with a café"))

// The proofs begin with the parsed command, so each one is spelled out here.
test parse {
  "CALL Z-1"           => :command(:call("Z-1"))
  "RECUSE Z-1"         => :command(:recuse("Z-1"))
  "MOVE Deny it"       => :command(:move("Deny it"))
  "AMEND Two floors"   => :command(:amend("Two floors"))
  "WITHDRAW"           => :command(:withdraw)
  "ROLL"               => :command(:call_roll)
  "VOTE 12 nay"        => :command(:vote(12, :nay))
  "VOTE 12 abstain"    => :command(:vote(12, :abstain))
  "CLOSE"              => :command(:close_roll)
  "PROTEST Z-1 O'Neil" => :command(:protest("Z-1", "O'Neil"))
  "RETRACT Z-1 O'Neil" => :command(:retract("Z-1", "O'Neil"))
  "STATUS"             => :query(:status)
  "status z-1"         => :query(:case_status("z-1"))
  "DOCKET"             => :query(:docket)
  "MINUTES"            => :query(:minutes(0))
  "MINUTES 12"         => :query(:minutes(12))
  "QUIT"               => :quit
}

test "a continuance's time is read in its zone" {
  line = each("CONTINUE 2027-03-10T19:00:00-05:00", "continue 2027-03-11T00:00:00Z")
  expect parse(line) == :command(:move_to_continue(Moment.from_seconds(1_804_723_200)))
}

test "a name may have 64 bytes and a motion 2,000, and no more" {
  expect parse("CALL " + "n".repeat(64)) succeeds
  expect parse("MOVE " + "é".repeat(1_000)) succeeds
  expect parse(each("CALL " + "n".repeat(65), "MOVE x" + "é".repeat(1_000))) fails :bad_arguments
}

test "a malformed argument is refused" {
  line = each(
    "VOTE aye",
    "VOTE 1 yes",
    "VOTE -1 aye",
    "VOTE 99999999999999999999 aye",
    "VOTE 1 aye bo",
    "RECUSE Z-1 bo",
    "ROLL 1",
    "MOVE",
    "CALL a,b",
    "CONTINUE",
    "CONTINUE March",
    "CONTINUE 2027-03-10",
    "CONTINUE 2027-03-10T19:00:00",
    "CONTINUE 2027-02-30T19:00:00Z",
    "CONTINUE 2027-03-10T19:00:00Z sharp",
  )
  expect parse(line) fails :bad_arguments
}

test "a motion can't forge a line, or act on the reader's terminal" {
  expect parse("MOVE x{Char(each(0, 13, 27))}EVENT 9") fails :bad_arguments
}

test "any line is parsed or refused" (verb: u8, rest: List<u8>) {
  _ = parse(concat([verbs[verb % verbs.size], " ", rest])) catch refusal {
    expect refusal is :bad_arguments | :unknown_command
    return
  }
}

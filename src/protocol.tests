expect parse("vote  7  AYE ") is :command(:vote(7, :aye))
expect parse("MOVE Approve,  with a café") is :command(:move("Approve,  with a café"))

test "a malformed argument is refused" {
  line = each(
    "VOTE aye",
    "VOTE 1 yes",
    "VOTE -1 aye",
    "VOTE 99999999999999999999 aye",
    "ROLL 1",
    "MOVE",
    "CALL a,b",
  )
  expect parse(line) fails :bad_arguments
}

test "a motion can't forge a line, or act on the reader's terminal" {
  expect parse("MOVE x{Char(each(0, 13, 27))}EVENT 9") fails :bad_arguments
}

test "any line is parsed or refused" (verb: u8, rest: List<u8>) {
  _ = parse(concat([verbs[verb % verbs.size], " ", rest])) catch refusal {
    expect refusal is :bad_arguments | :unknown_command
    return
  }
}

// Scenes in which the board's file isn't the example, or is edited between starts.
import server/scenarios { checkpoint, kill, power_loss, start, wait }
import ../helpers {
  all_five, begin_vote, board_waiting, case_status, edited_board, events, everyone, everyone_but_ed,
  example_board, exchange, minutes_after, reconnect, result, send, sign_in, status, token_of, vote,
  vote_two_to_one,
}
import ../main { restart_with, with_server }

with scenarios

// ## An edited board file

test "a roll call waits by the real clock, for as long as the board's file says" {
  with_server(board_waiting(seconds: 300), () => {
    wait(1h)
    begin_vote(["ann", "bo", "cy", "di"])
    vote("aye", ["ann", "bo", "cy"])
    wait(295s)
    expect send("ann", "CLOSE") == "ERR waiting"
    wait(5s)
    expect send("ann", "CLOSE") == "OK"
  })
}

test "a roll call that may wait forever is still saved and read back" {
  with_server(board_waiting(seconds: Int.max_value()), () => {
    begin_vote(["ann", "bo", "cy", "di"])
    vote("aye", ["ann", "bo", "cy"])
    power_loss()
    start([])
    reconnect(["ann", "bo", "cy"])
    expect send("ann", "CLOSE") == "ERR waiting"
  })
}

test "a member who has lost their seat can't sign in, and their ballot isn't counted" {
  with_server(() => {
    begin_vote(all_five)
    vote("aye", ["ann", "bo", "ed"])
    vote("nay", ["cy", "di"])
    restart_with(edited_board(`, "ed"`, ""))
    reconnect(everyone_but_ed)
    expect send("ed-again", "LOGIN {token_of("ed")}") == "ERR denied"
    expect send("ann", "CLOSE") == "OK"
    expect result().contains(" failed 2-2-0 ")
  })
}

test "land that has changed hands no longer counts for the protest of its old owner" {
  with_server(() => {
    begin_vote(["ann", "bo", "cy"])
    expect send("kim", "PROTEST Z-1 city") == "OK"
    vote_two_to_one()
    restart_with(edited_board(`["city"]`, `["tom"]`))
    reconnect(["kim", "ann", "bo", "cy"])
    expect send("ann", "CLOSE") == "OK"
    expect result().contains(" carried 2-1-0 needs>1/2 ")
  })
}

test "land that changes hands after a decision doesn't change the protest that it was made on" {
  with_server(() => {
    begin_vote(["ann", "bo", "cy"])
    expect send("kim", "PROTEST Z-1 lee") == "OK"
    vote_two_to_one()
    expect send("ann", "CLOSE") == "OK"
    restart_with(edited_board(`["city"]`, `["lee"]`))
    reconnect(["kim"])
    expect result().contains(" carried 2-1-0 needs>1/2 ")
    expect case_status("Z-1").has("protest Z-1 short area=1500/10000 needs>=1/5")
  })
}

test "a decided case keeps its title, and an undecided one follows the file" {
  with_server(() => {
    begin_vote(all_five)
    vote("aye", all_five)
    expect send("ann", "CLOSE") == "OK"
    as_decided = case_status("Z-1")

    edited = example_board
      .replace("Rezone 12 Elm Street for apartments", "Allow a quarry at 12 Elm Street")
      .replace("boatyard", "marina")
    kill()
    restart_with(edited)
    reconnect(everyone)
    expect exchange("ed", "DOCKET") == [
      "INFO case Z-1 approved Rezone 12 Elm Street for apartments",
      "INFO case Z-2 waiting Allow a marina at 3 Mill Lane",
      "OK",
    ]
    expect case_status("Z-1") == as_decided

    restart_with(edited_board("Z-1", "Z-3"))
    reconnect(["kim"])
    expect send("kim", "STATUS Z-1") == "ERR no_such_case"
  })
}

test "a case that's taken out of the file keeps its record, and goes on once it's back" {
  with_server(() => {
    begin_vote(["ann", "bo", "cy"])
    vote("nay", ["bo"])
    restart_with(edited_board("Z-1", "Z-3"))
    reconnect(["ann", "bo", "cy"])
    expect send("ann", "VOTE 1 aye") == "ERR no_case"
    expect send("ann", "STATUS Z-1") == "ERR no_such_case"
    expect exchange("ann", "DOCKET") == [
      "INFO case Z-3 waiting Rezone 12 Elm Street for apartments",
      "INFO case Z-2 waiting Allow a boatyard at 3 Mill Lane",
      "OK",
    ]

    restart_with(example_board)
    reconnect(["ann", "bo", "cy"])
    expect send("ann", "CALL Z-1") == "OK"
    expect status("ann").last() == "roll 1 open needs>1/2 aye=- nay=bo abstain=- awaited=ann,cy"
  })
}

// ## Names that match nobody

fn unmatched(lines: [Text]) -> List<Text> { lines.filter(line => line.contains("unmatched")) }

test "a renamed owner's signature is reported, until it's filed under the new name" {
  with_server(() => {
    sign_in(everyone)
    expect send("kim", "PROTEST Z-1 city") == "OK"
    since = checkpoint()
    restart_with(edited_board(`"city"`, `"city-of-elm"`))
    reconnect(everyone)
    warning = "unmatched Z-1 signer city"
    expect unmatched(since.log_lines()) == [warning]
    expect minutes_after("started")[0] == warning
    expect case_status("Z-1") == [
      "case Z-1 waiting Rezone 12 Elm Street for apartments",
      "recused -",
      "signers city",
      "protest Z-1 short area=0/10000 needs>=1/5",
      warning,
    ]

    for name in everyone { _ = events(name) }
    called = "called Z-1 Rezone 12 Elm Street for apartments"
    expect exchange("ann", "CALL Z-1") is [first, second, "OK"]
      and first.ends_with(" {called}")
      and second.ends_with(" {warning}")
    for name in ["kim", "bo", "cy", "di", "ed"] { expect events(name) == [called, warning] }

    for line in ["RETRACT Z-1 city", "PROTEST Z-1 city-of-elm"] { expect send("kim", line) == "OK" }
    expect case_status("Z-1") == [
      "case Z-1 hearing Rezone 12 Elm Street for apartments",
      "recused -",
      "signers city-of-elm",
      "protest Z-1 valid area=7501/10000 needs>=1/5",
    ]

    start([])
    reconnect(everyone)
    expect unmatched(minutes_after("started")).is_empty()
    expect unmatched(since.log_lines()) == [warning]
  })
}

test "the log gives an unmatched name whole and without quotes, as the minutes do" {
  owner = each("o'neil", "n".repeat(64))
  with_server(edited_board("city", owner), () => {
    sign_in(["kim"])
    expect send("kim", "PROTEST Z-1 {owner}") == "OK"
    since = checkpoint()
    restart_with(example_board)
    expect unmatched(since.log_lines()) == ["unmatched Z-1 signer {owner}"]
  })
}

test "a renamed member's recusal is reported on each case that's undecided" {
  with_server(() => {
    sign_in(everyone)
    for line in ["RECUSE Z-1", "RECUSE Z-2"] { expect send("ed", line) == "OK" }
    for line in ["CALL Z-2", "MOVE Approve it", "ROLL"] { expect send("ann", line) == "OK" }
    vote("aye", ["ann", "bo", "cy", "di"])
    expect send("ann", "CLOSE") == "OK"
    as_decided = case_status("Z-2")

    since = checkpoint()
    restart_with(edited_board(`"ed"`, `"ed.jones"`))
    reconnect(everyone_but_ed)
    sign_in(["ed.jones"])
    warning = "unmatched Z-1 recused ed"
    expect unmatched(since.log_lines()) == [warning]
    expect unmatched(minutes_after("started")) == [warning]
    expect case_status("Z-2") == as_decided

    expect send("ed.jones", "RECUSE Z-1") == "OK"
    expect case_status("Z-1") == [
      "case Z-1 waiting Rezone 12 Elm Street for apartments",
      "recused ed,ed.jones",
      "signers -",
      "protest Z-1 short area=0/10000 needs>=1/5",
      warning,
    ]
  })
}

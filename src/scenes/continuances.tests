// Scenes in which a continuance meets the clock, a race or a crash.
import tasks
import server/scenarios { kill, power_loss, start, wait }
import ../helpers {
  all_five, begin_hearing, case_status, continue_for, edited_board, events, everyone,
  put_three_to_two, reconnect, send, stage, status, vote,
}
import ../main { restart_with, with_server }

with scenarios

test "a continued case isn't called early, even after a restart, and is taken up where it stood" {
  with_server(() => {
    begin_hearing(all_five)
    expect send("bo", "MOVE Approve 80 units") == "OK"
    expect send("cy", "AMEND Approve 40 units") == "OK"
    until = Clock.now() + 1m
    expect send("di", "CONTINUE {until}") == "OK"
    expect put_three_to_two(roll: 1) == [
      "result 1 Z-1 continuance carried 3-2-0 needs>1/2 aye=ann,bo,cy nay=di,ed abstain=-",
      "continued Z-1 {until}",
    ]
    expect send("ann", "CALL Z-1") == "ERR continued"

    if each(true, false) { kill() } else { power_loss() }
    start([])
    reconnect(everyone)
    expect stage() == "continued" and case_status("Z-1").has("continued Z-1 {until}")
    expect send("kim", "PROTEST Z-1 city") == "OK"
    wait(until - Clock.now() - 1s)
    expect send("ann", "CALL Z-1") == "ERR continued"
    wait(1s)
    for line in ["CALL Z-1", "ROLL"] { expect send("ann", line) == "OK" }
    expect status("ann").has("question 2 Z-1 amendment-1 Approve 40 units")
  })
}

test "a continuance's ballots, and the motions that members have used up, outlast a restart" {
  with_server(() => {
    begin_hearing(all_five)
    for _ in 0..3 {
      for line in ["MOVE Deny it", "WITHDRAW"] { expect send("di", line) == "OK" }
      expect continue_for("di", 1h) == "OK" and send("di", "WITHDRAW") == "OK"
    }

    expect continue_for("ed", 1h) == "OK"
    _ = put_three_to_two(roll: 1)
    expect send("ed", "RECUSE Z-1") == "OK"
    power_loss()
    start([])
    reconnect(everyone)
    expect send("cy", "RECUSE Z-1") == "OK" and stage() == "continued"
    expect send("bo", "RECUSE Z-1") == "OK" and stage() == "waiting"

    restart_with(edited_board(`"quorum": 3`, `"quorum": 2`))
    reconnect(everyone)
    expect send("ann", "CALL Z-1") == "OK"
    expect send("di", "MOVE Deny it") == "ERR too_many_motions"
    expect continue_for("di", 1h) == "ERR too_many_motions"
  })
}

test "of several who move to continue at once, one gets the floor" {
  with_server(() => {
    begin_hearing(all_five)
    replies = simulate(only: [], () => tasks.map(all_five, name => continue_for(name, 1h)))
    expect replies.count(it => it == "OK") == 1
    expect replies.count(it => it == "ERR continuance_pending") == 4
  })
}

test "a call that races a recusal gets the case early only once the continuance has lapsed" {
  with_server(() => {
    begin_hearing(all_five)
    expect continue_for("di", 1h) == "OK"
    _ = put_three_to_two(roll: 1)
    (recusal, calling) = simulate(
      only: [],
      () => tasks.all(() => send("bo", "RECUSE Z-1"), () => send("ann", "CALL Z-1")),
    )
    expect recusal == "OK" and events("kim")[..2] == ["recused Z-1 bo", "lapsed Z-1"]
    expect (calling, stage()) is ("OK", "hearing") | ("ERR continued", "waiting")
  })
}

test "whatever fails, a continuance that anyone heard of is kept" {
  with_server(() => {
    begin_hearing(all_five)
    expect continue_for("di", 24h) == "OK" and send("ann", "ROLL") == "OK"
    vote("aye", all_five)
    _ = events("kim")
    (reply, heard) = simulate(() => (send("ann", "CLOSE"), events("kim")))

    reconnect(everyone)
    is_continued = stage() == "continued"
    expect is_continued or (reply != "OK" and not heard.any(line => line.starts_with("continued ")))
    expect not (is_continued and reply == "ERR not_saved")
    expect send("ann", "CLOSE") == if is_continued { "ERR no_case" } else { "OK" }
    expect send("ann", "CALL Z-1") == "ERR continued"
  })
}

// Scenes in which a vote meets a race, a crash or a failing disk.
import tasks
import server/scenarios { close, power_loss, set_disk_fault, start, wait, write_bytes }
import ../helpers {
  all_five, begin_vote, events, everyone, everyone_but_ed, exchange, minutes, reconnect, result,
  send, sign_in, status, token_of, vote, vote_two_to_one,
}
import ../main { with_server }

with scenarios

test "a member who votes from two connections at once has one ballot" {
  with_server(() => {
    begin_vote(["ann", "bo", "cy"])
    (first, second) = simulate(
      only: [],
      () => tasks.all(
        () => exchange("bo", "VOTE 1 aye"),
        () => exchange("bo-again", "LOGIN {token_of("bo")}\nVOTE 1 nay"),
      ),
    )
    expect first.has("OK") != second.has("OK")

    vote("abstain", ["ann", "cy"])
    expect send("ann", "CLOSE") == "OK"
    expect result().contains(if first.has("OK") { " 1-0-2 " } else { " 0-1-2 " })
  })
}

test "a recusal that races the close either strikes the ballot or is refused" {
  with_server(() => {
    begin_vote(["ann", "bo", "cy", "di"])
    vote("aye", ["ann", "bo", "cy"])
    vote("nay", ["di"])
    (recusal, closing) = simulate(
      only: [],
      () => tasks.all(() => send("bo", "RECUSE Z-1"), () => send("ann", "CLOSE")),
    )
    expect closing == "OK"
    expect recusal == if result().contains("aye=ann,cy ") { "OK" } else { "ERR decided" }
  })
}

test "a member who left while the disk was full doesn't count toward the quorum" {
  with_server(() => {
    begin_vote(["ann", "bo", "cy"])
    vote("aye", ["ann", "bo", "cy"])
    set_disk_fault(:full)
    close("cy")
    expect send("ann", "CLOSE") == "ERR not_saved"
    set_disk_fault(:ok)
    expect send("ann", "CLOSE") == "ERR no_quorum"
  })
}

test "several who left while the disk was full don't count, though one tried to sign in again" {
  with_server(() => {
    begin_vote(["ann", "bo", "cy", "di"])
    vote("aye", ["ann", "bo", "cy", "di"])
    set_disk_fault(:full)
    close("di")
    expect send("cy-again", "LOGIN {token_of("cy")}") == "ERR not_saved"
    close("cy")
    set_disk_fault(:ok)
    expect send("ann", "CLOSE") == "ERR no_quorum"
    expect status("ann").has("present ann,bo,kim")
  })
}

test "a ballot whose sync fails is called unconfirmed, since it may have been saved" {
  with_server(() => {
    begin_vote(["ann", "bo", "cy"])
    set_disk_fault(:error)
    expect send("bo", "VOTE 1 nay") == "ERR unconfirmed"
  })
}

test "after a power failure, a vote resumes with its ballots and recusals" {
  with_server(() => {
    begin_vote(all_five)
    vote("aye", ["ann", "bo", "cy", "ed"])
    expect send("ed", "RECUSE Z-1") == "OK"
    power_loss()
    wait(5m)
    start([])
    for name in everyone { close(name) }

    sign_in(["kim", "ann", "bo", "ed"])
    expect send("ann", "CLOSE") == "ERR no_quorum"
    sign_in(["cy"])
    expect send("bo", "VOTE 1 aye") == "ERR already_voted"
    expect send("ed", "VOTE 1 aye") == "ERR recused"
    expect send("ann", "CLOSE") == "ERR waiting"
    sign_in(["di"])
    vote("nay", ["di"])
    expect send("ann", "CLOSE") == "OK"
    expect result() == "result 1 Z-1 motion carried 3-1-0 needs>1/2 aye=ann,bo,cy nay=di abstain=-"
  })
}

test "a restart is the way past a chair who is connected but silent" {
  with_server(() => {
    begin_vote(["ann", "bo", "cy", "di"])
    vote("aye", ["bo", "cy", "di"])
    wait(5m)
    expect send("bo", "CLOSE") == "ERR not_presiding"
    start([])
    reconnect(["kim", "bo", "cy", "di"])
    wait(1m)
    expect send("bo", "CLOSE") == "OK"
    expect result().contains(" carried 3-0-0 ")
  })
}

// This runs many times, each with a different fault inside `simulate`: a crash, a power loss, a
// full disk or a failed sync.
test "whatever fails, a ballot that was acknowledged is kept, and sending it again is harmless" {
  with_server(() => {
    begin_vote(["ann", "bo", "cy"])
    reply = simulate(() => send("bo", "VOTE 1 nay"))

    reconnect(["kim", "ann", "bo", "cy"])
    again = send("bo", "VOTE 1 nay")
    expect again == "ERR already_voted" or (again == "OK" and reply != "OK")
    vote("aye", ["ann", "cy"])
    expect send("ann", "CLOSE") == "OK"
    expect result().contains(" carried 2-1-0 ")
  })
}

test "whatever fails, a recusal that anyone heard of is kept, and strikes the ballot with it" {
  with_server(() => {
    begin_vote(["ann", "bo", "cy", "di"])
    vote("aye", ["ann", "bo", "cy"])
    vote("nay", ["di"])
    _ = events("kim")
    (reply, heard) = simulate(() => (send("bo", "RECUSE Z-1"), events("kim")))

    reconnect(everyone_but_ed)
    has_recused = status("kim").has("recused bo")
    expect has_recused or (reply != "OK" and not heard.has("recused Z-1 bo"))
    expect not (has_recused and reply == "ERR not_saved")
    expect send("ann", "CLOSE") == "OK"
    expect result().contains(if has_recused { " aye=ann,cy " } else { " aye=ann,bo,cy " })
  })
}

test "whatever fails, a decision that anyone heard of is kept, and is made only once" {
  with_server(() => {
    begin_vote(["ann", "bo", "cy"])
    vote_two_to_one()
    _ = events("kim")
    (reply, heard) = simulate(() => (send("ann", "CLOSE"), events("kim")))

    reconnect(["kim", "ann", "bo", "cy"])
    is_decided = result() != "none"
    expect is_decided or (reply != "OK" and not heard.any(line => line.starts_with("result ")))
    expect not (is_decided and reply == "ERR not_saved")
    expect send("ann", "CLOSE") == if is_decided { "ERR no_case" } else { "OK" }
    expect result() == "result 1 Z-1 motion carried 2-1-0 needs>1/2 aye=ann,bo nay=cy abstain=-"
    expect minutes().count(line => line.starts_with("result 1 ")) == 1
  })
}

test "nobody hears of a ballot, or can look it up, until it's on disk" {
  with_server(() => {
    begin_vote(["ann", "bo", "cy"])
    _ = (events("kim"), events("bo"))
    set_disk_fault(:slow(3s))
    expect write_bytes("bo", "VOTE 1 nay\n", 1s).bytes() == ""
    expect not exchange("kim", "STATUS")
      .any(line => line.contains("nay=bo") or line.contains("voted"))
    wait(10s)
    expect events("bo") == ["voted 1 bo nay", "OK"]
    expect events("kim") == ["voted 1 bo nay"]
  })
}

test "after a power failure, a protest and an amendment stand, and roll numbers go on" {
  with_server(() => {
    sign_in(["kim", "ann", "bo", "cy"])
    expect send("kim", "PROTEST Z-1 city") == "OK"
    for line in ["CALL Z-1", "MOVE Approve it", "AMEND Approve 2 floors", "ROLL"] {
      expect send("ann", line) == "OK"
    }

    vote("aye", ["ann", "bo", "cy"])

    // This takes a number, in a draft that's dropped.
    expect send("ann", "ROLL") == "ERR roll_open"
    expect send("ann", "CLOSE") == "OK"
    power_loss()
    start([])
    reconnect(["ann", "bo", "cy"])
    expect send("ann", "ROLL") == "OK"
    expect status("ann").last_items(2) == [
      "question 2 Z-1 motion Approve 2 floors",
      "roll 2 open needs>=3/4 aye=- nay=- abstain=- awaited=ann,bo,cy",
    ]
    expect send("bo", "VOTE 1 aye") == "ERR no_roll"
  })
}

test "while the disk is full, nothing is done, but those who are signed in can read" {
  with_server(() => {
    begin_vote(["ann", "bo", "cy"])
    before = status("kim")
    set_disk_fault(:full)
    expect send("bo", each("VOTE 1 aye", "RECUSE Z-1")) == "ERR not_saved"
    expect status("kim") == before
    expect send("bo", each("DOCKET", "MINUTES")) == "OK"
  })
}

// Scenes in which a member's time to answer a roll call is at stake.
import random
import tasks
import server/scenarios {
  checkpoint, close, kill, main_host, move_clock, set_disk_fault, start, wait, write_bytes,
}
import ../helpers {
  all_five, begin_hearing, begin_vote, board_waiting, events, minutes, minutes_after, reconnect,
  result, send, sign_in, status, times_in_minutes, token_of, vote, vote_two_to_one,
}
import ../main { with_server }

with scenarios

// ## Outages

const tied = "result 1 Z-1 motion failed 2-2-0 needs>1/2 aye=ann,bo nay=cy,di abstain=-"
const without_di = "result 1 Z-1 motion carried 2-1-0 needs>1/2 aye=ann,bo nay=cy abstain=-"

// The scene begins with the roll call at two to one, and two seconds for Di to answer.
fn with_di_awaited(scene: fn()) {
  with_server(board_waiting(seconds: 2), () => {
    begin_vote(["ann", "bo", "cy", "di"])
    vote_two_to_one()
    scene()
  })
}

// The disk is full for three seconds, from the moment that `attempt` begins.
fn with_outage(attempt: fn()) {
  set_disk_fault(:full)
  attempt()
  wait(3s)
  set_disk_fault(:ok)
}

// What has happened since the vote stood at two to one.
fn later_minutes() -> List<Text> { minutes_after("voted 1 cy nay") }

test "a member whose ballot couldn't be saved is waited for once there's room" {
  with_di_awaited(() => {
    with_outage(() => expect send("di", "VOTE 1 nay") == "ERR not_saved")
    expect send("ann", "CLOSE") == "ERR waiting"
    vote("nay", ["di"])
    expect send("ann", "CLOSE") == "OK"
    expect result() == tied
    expect later_minutes()[..3] == ["roll 1 extended", "voted 1 di nay", tied]
  })
}

test "an extension lasts just the time to answer, which a refused CLOSE doesn't put off" {
  with_di_awaited(() => {
    with_outage(() => expect send("di", "VOTE 1 nay") == "ERR not_saved")
    expect send("ann", "CLOSE") == "ERR waiting"
    wait(3s)
    expect send("ann", "CLOSE") == "OK"
    expect result() == without_di
  })
}

test "a member whose sign-in couldn't be saved is waited for once there's room" {
  with_di_awaited(() => {
    close("di")
    expect events("kim").has("left di")
    with_outage(() => expect send("di", "LOGIN {token_of("di")}") == "ERR not_saved")
    expect send("ann", "CLOSE") == "ERR waiting"
    reconnect(["di"])
    vote("nay", ["di"])
    expect send("ann", "CLOSE") == "OK"
    expect result() == tied
  })
}

test "a roll call isn't extended while the server is only idle" {
  with_di_awaited(() => {
    wait(3s)
    expect send("ann", "CLOSE") == "OK"
    expect result() == without_di
    expect not later_minutes().any(line => line.contains("extended"))
  })
}

test "everyone hears of an extension as soon as there's room, without having to ask" {
  with_di_awaited(() => {
    _ = events("di")
    with_outage(() => expect send("di", "VOTE 1 nay") == "ERR not_saved")
    wait(1s)
    expect events("di") == ["roll 1 extended"]
  })
}

test "a roll call that loses its quorum in an outage has no extension, and resumes as usual" {
  with_di_awaited(() => {
    with_outage(() => {
      expect send("di", "VOTE 1 nay") == "ERR not_saved"
      for name in ["cy", "di"] { close(name) }
    })

    expect send("ann", "CLOSE") == "ERR no_quorum"
    wait(1m)
    sign_in(["cy"])
    expect send("ann", "CLOSE") == "ERR waiting"
    expect not later_minutes().any(line => line.contains("extended"))
  })
}

test "an outage before a roll call doesn't extend it" {
  with_server(() => {
    begin_hearing(["ann", "bo", "cy"])
    expect send("ann", "MOVE Approve") == "OK"
    with_outage(() => expect send("ann", "ROLL") == "ERR not_saved")
    expect send("ann", "ROLL") == "OK"
    wait(5s)
    expect not minutes().any(line => line.contains("extended"))
  })
}

test "a roll call isn't set aside for want of the answers that couldn't be saved" {
  with_server(() => {
    begin_vote(["ann", "bo", "cy"])
    wait(58s)
    with_outage(() => expect send("bo", "VOTE 1 aye") == "ERR not_saved")
    expect send("ann", "CALL Z-2") == "ERR roll_open"
  })
}

test "an outage has one line, however many act at once during it and after it" {
  with_server(() => {
    begin_vote(all_five)
    vote_two_to_one()
    lines = [("di", "VOTE 1 nay"), ("ed", "VOTE 1 nay"), ("kim", "PROTEST Z-2 raj")]
    simulate(only: [], () => {
      with_outage(() => {
        expect tasks.map(lines, ((name, line)) => send(name, line)).all(it => it == "ERR not_saved")
      })

      expect tasks.map(lines, ((name, line)) => send(name, line)).all(it => it == "OK")
    })

    later = later_minutes()
    expect later[0] == "roll 1 extended" and later.count(line => line.contains("extended")) == 1
  })
}

test "whatever fails, a member whose ballot wasn't acknowledged still has time to send it again" {
  with_di_awaited(() => {
    reply = simulate(() => {
      answer = send("di", "VOTE 1 nay")
      wait(3s)
      answer
    })

    reconnect(["kim", "ann", "bo", "cy"])
    closing = send("ann", "CLOSE")
    expect (closing == "OK" and result() == tied) or (closing == "ERR waiting" and reply != "OK")
  })
}

// Does one thing of any kind while the disk is full, and returns whether it needed a write.
fn try_anything(edit rng: random.Rng, edit is_ed_here: Bool) -> Bool {
  match rng.below(7) {
    0 => expect send("di", "VOTE 1 nay") == "ERR not_saved"
    1 => expect send("di", "RECUSE Z-1") == "ERR not_saved"
    2 => expect send("kim", "PROTEST Z-2 raj") == "ERR not_saved"
    3 => {
      expect send("bo-again", "LOGIN {token_of("bo")}") == "ERR not_saved"
      close("bo-again")
    }
    4 if is_ed_here => {
      close("ed")
      is_ed_here = false
    }
    else => {
      expect send("di", "STATUS") == "OK"
      return false
    }
  }

  true
}

// Di never gets a ballot in. Her time begins again when an outage ends, within the second or so
// that the server takes to notice.
test "whichever writes fail, and when, a member has the whole time after the last outage" (
  seed: u64,
) {
  set_time_limit(120s)
  with_server(board_waiting(seconds: 10), () => {
    var rng = random.new(seed), outages = 0
    begin_vote(all_five)
    vote_two_to_one()
    var not_before = Clock.now() + 9s, not_after = Clock.now() + 10s
    for _ in 0..4 {
      set_disk_fault(:full, optional: true)
      var has_failed = false, is_ed_here = true
      for _ in 0..=rng.below(3) {
        if try_anything(edit rng, edit is_ed_here) { has_failed = true }
        wait(1s * rng.below(8) + 100ms)
      }

      set_disk_fault(:ok)
      if has_failed {
        outages += 1
        not_before = Clock.now() + 10s
        not_after = not_before + 1.5s
      }

      wait(500ms * rng.below(26))
      sent_at = Clock.now()
      reply = send("ann", "CLOSE")
      expect reply != "OK" or sent_at >= not_before
      expect reply == "OK" or (reply == "ERR waiting" and sent_at < not_after)
      expect later_minutes().count(line => line == "roll 1 extended") == outages
      if reply == "OK" { break }
      if not is_ed_here { sign_in(["ed"]) }
    }
  })
}

// ## Pauses

// The server's process is stopped for this long, from the moment that `meanwhile` begins. Returns
// just before it wakes.
fn with_pause(length: Duration, meanwhile: fn()) {
  end = Clock.now() + length
  main_host().pause(length)
  meanwhile()
  wait(end - Clock.now() - 10ms)
}

// Sends a line to the paused server.
fn post(name: Str, line: Str) { expect write_bytes(name, "{line}\n", 1ms).bytes() == "" }

// The last lines of the replies that have reached a connection, without their explanations.
fn replies(name: Str) -> List<Text> {
  ends = events(name).filter(line => line.starts_with("OK") or line.starts_with("ERR "))
  ends.map(line => line.words().list().first_items(2).join(" "))
}

test "a ballot that was sent in time counts, though the server was paused until after a CLOSE" {
  with_di_awaited(() => {
    for name in ["ann", "di"] { _ = write_bytes(name, "", 1ms) }  // They read their events first.
    with_pause(3s, () => post("di", "STATUS\nVOTE 1 nay"))
    post("ann", "CLOSE")
    expect replies("di") == ["OK", "OK"]
    if replies("ann") == ["ERR waiting"] { expect send("ann", "CLOSE") == "OK" }
    expect result() == tied
  })
}

test "a pause gives a roll call its time again, once" {
  with_di_awaited(() => {
    with_pause(3s, () => {})
    expect send("ann", "CLOSE") == "ERR waiting"
    expect later_minutes() == ["roll 1 extended"]
    wait(3s)
    expect send("ann", "CLOSE") == "OK"
    expect result() == without_di
  })
}

test "everyone hears of a pause's extension as the server wakes, without having to ask" {
  with_di_awaited(() => {
    _ = events("di")
    with_pause(2s, () => {})
    expect events("di") == ["roll 1 extended"]
  })
}

test "a pause while an extension is being saved gets another" {
  with_di_awaited(() => {
    set_disk_fault(:slow(500ms))
    with_pause(3s, () => {})
    wait(300ms)
    with_pause(3s, () => {})
    expect send("ann", "CLOSE") == "ERR waiting"
    expect later_minutes() == ["roll 1 extended", "roll 1 extended"]
  })
}

test "a pause while the disk is full is part of the same outage" {
  with_di_awaited(() => {
    with_outage(() => {
      expect send("di", "VOTE 1 nay") == "ERR not_saved"
      with_pause(3s, () => {})
    })

    expect send("ann", "CLOSE") == "ERR waiting"
    expect later_minutes() == ["roll 1 extended"]
  })
}

test "a pause before a roll call doesn't extend it, and nor does a slow write or a long silence" {
  with_server(() => {
    begin_hearing(["ann", "bo", "cy"])
    expect send("ann", "MOVE Approve") == "OK"
    with_pause(3s, () => {})
    expect send("ann", "ROLL") == "OK"
    set_disk_fault(:slow(3s))
    vote("aye", ["bo"])
    set_disk_fault(:ok)  // The store's upkeep would freeze the server for real.
    wait(9m)
    expect times_in_minutes("roll 1 extended") == 0
  })
}

// Stops the server for two seconds or more. If its whole machine sleeps, only the date shows that.
fn pause_somehow(edit rng: random.Rng) {
  length = 2s + [0s, 1ms * rng.below(1_000), 1s * rng.below(20)][rng.below(3)]
  if rng.below(3) == 0 { return move_clock(length) }
  main_host().pause(length)
  wait(length)
}

fn server_time() -> Moment { Moment.from_ms(checkpoint().at) }

// Di never answers. With Cy's ballot the roll could be closed, and without it, set aside.
test "whenever the server is paused, a member has the whole time after the last pause" (seed: u64) {
  set_time_limit(120s)
  with_server(board_waiting(seconds: 10), () => {
    var rng = random.new(seed), pauses = 0
    begin_vote(["ann", "bo", "cy", "di"])
    var not_before = server_time() + 9s, not_after = server_time() + 10s
    can_close = rng.below(2) == 0
    vote("aye", ["ann", "bo"])
    if can_close { vote("aye", ["cy"]) }
    (line, refusal) = if can_close {
      ("CLOSE", "ERR waiting")
    } else {
      ("CALL Z-2", "ERR roll_open")
    }

    for _ in 0..4 {
      wait(1ms * rng.below(4_000))
      if rng.below(4) > 0 {
        pause_somehow(edit rng)
        pauses += 1
        not_before = server_time() + 10s
        not_after = not_before + 1s
      }

      if rng.below(2) == 0 { wait(1ms * rng.below(13_000)) }
      sent_at = server_time()
      reply = send("ann", line)
      expect reply != "OK" or sent_at >= not_before
      expect reply == "OK" or (reply == refusal and sent_at < not_after)
      expect times_in_minutes("roll 1 extended") == pauses
      if reply == "OK" { break }
    }
  })
}

// ## Latecomers

test "a latecomer is waited for after dropping off, and after a restart" {
  with_server(() => {
    begin_vote(["ann", "bo", "cy"])
    vote_two_to_one()
    sign_in(["di"])
    close("di")
    expect events("kim").has("left di")
    expect status("ann").last() == "roll 1 open needs>1/2 aye=ann,bo nay=cy abstain=- awaited=di"
    expect send("ann", "CLOSE") == "ERR waiting"

    kill()
    start([])
    reconnect(["kim", "ann", "bo", "cy"])
    expect send("ann", "CLOSE") == "ERR waiting"
    sign_in(["di"])
    vote("nay", ["di"])
    expect send("ann", "CLOSE") == "OK"
    expect result() == tied
  })
}

test "calling the case again gives no more time, but a late ballot is taken until the close" {
  with_server(board_waiting(seconds: 2), () => {
    begin_vote(all_five)
    vote("aye", ["ann", "bo"])
    wait(3s)
    expect send("ann", "CALL Z-1") == "OK"
    expect send("ann", "CLOSE") == "ERR too_few_answers"
    vote("nay", ["cy"])
    expect send("ann", "CLOSE") == "OK"
    expect result() == without_di
  })
}

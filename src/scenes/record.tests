// Scenes that read the minutes, or open a record that an earlier build saved.
import time
import server/scenarios { power_loss, start, wait, write_bytes }
import ../helpers {
  all_five, begin_hearing, continue_for, edited_board, events, everyone, example_board, exchange,
  info, put_three_to_two, reconnect, send, sign_in, stage, status, token_of,
}
import ../main { restart_with, with_server }

with scenarios

// ## The record

test "the minutes survive a power failure, but nobody is present after it" {
  with_server(() => {
    sign_in(["ann"])
    power_loss()
    start([])
    sign_in(["kim"])
    expect exchange("kim", "MINUTES 1") is [joined, _, started, _, "OK"]
      and joined.starts_with("INFO 2 ")
      and joined.ends_with(" joined ann")
      and started.ends_with(" started")
    expect exchange("kim", "MINUTES 5") == ["OK"]
    expect status("kim").has("present kim")
  })
}

// The numbers of the lines that have this tag.
fn numbers(tag: Str, lines: [Text]) -> List<Int> {
  lines.filter_map(line => (try line.strip_prefix("{tag} ")).cut(' ').0.to_int())
}

test "in a burst, everyone gets each line of the minutes once and in order" {
  with_server(() => {
    sign_in(["ann", "kim"])  // The minutes now have four lines.
    _ = events("ann")
    sent = exchange("kim", "PROTEST Z-1 raj\nRETRACT Z-1 raj\n".repeat(60) + "DOCKET")
    expected = List.filled_by(240, index => index + 5)
    expect numbers("EVENT", sent) == expected
    expect numbers("EVENT", exchange("ann", "DOCKET")) == expected
    expect numbers("INFO", exchange("ann", "MINUTES 4")) == expected[..100]
    expect numbers("INFO", exchange("ann", "MINUTES 204")) == expected[200..]
  })
}

test "a client that's far behind gets all its events before its next reply" {
  with_server(() => {
    sign_in(["ann", "kim"])
    _ = write_bytes("ann", "x".repeat(5_000), 1s)  // No events go out while this line is skipped.
    _ = exchange("kim", "PROTEST Z-1 raj\nRETRACT Z-1 raj\n".repeat(60) + "DOCKET")
    lines = exchange("ann", "")
    expect numbers("EVENT", lines) == List.filled_by(240, index => index + 5)
    expect lines.last() == "ERR too_long the line is too long"
  })
}

test "a newcomer hears the minutes from their own arrival on, and each line has its time" {
  with_server(() => {
    started = Clock.now()
    wait(1h)
    expect numbers("EVENT", exchange("kim", "LOGIN {token_of("kim")}")) == [2]
    times = exchange("kim", "MINUTES").filter_map(line => time.parse(try line.words().get(2)))
    expect times is [first, second]
      and started - 1s < first <= started
      and started + 1h <= second < started + 1h + 1s
  })
}

// ## Old records

// The last build before motions had kinds saved this. City has signed against Z-1, and Bo has moved
// "Grant it". Z-2's motion carried on roll 1. On a case Z-3, with Z-2's land, Raj has signed and Bo
// has moved "Deny it".
const old_record = embed "../../test/old_record/"

test "an old motion is decided as it would have been, and its case reads carried or failed" {
  with_server(record: old_record, () => {
    begin_hearing(all_five)
    expect put_three_to_two(roll: 2)
      == ["result 2 Z-1 motion failed 3-2-0 needs>=3/4 aye=ann,bo,cy nay=di,ed abstain=-"]
    expect exchange("kim", "DOCKET") == [
      "INFO case Z-1 failed Rezone 12 Elm Street for apartments",
      "INFO case Z-2 carried Allow a boatyard at 3 Mill Lane",
      "OK",
    ]
    expect send("ann", "CALL Z-1") == "ERR decided"
  })
}

test "an old motion has no kind even if it begins with Deny, and can be amended to anything" {
  with_server(edited_board("Z-2", "Z-3"), old_record, () => {
    sign_in(everyone)
    expect send("ann", "CALL Z-3") == "OK"
    expect send("cy", each("AMEND Table it", "AMEND Approve it", "AMEND Deny it all")) == "OK"
    expect put_three_to_two(roll: 2)[0].contains(" amendment-1 carried 3-2-0 needs>1/2 ")
    expect put_three_to_two(roll: 3)
      == ["result 3 Z-3 motion failed 3-2-0 needs>=3/4 aye=ann,bo,cy nay=di,ed abstain=-"]
    expect info("kim", "DOCKET").has("case Z-3 failed Allow a boatyard at 3 Mill Lane")
  })
}

test "a case that an old build decided follows the file's title, and one decided since doesn't" {
  with_server(record: old_record, () => {
    begin_hearing(all_five)
    _ = put_three_to_two(roll: 2)
    restart_with(example_board.replace("apartments", "flats").replace("boatyard", "marina"))
    reconnect(["kim"])
    expect exchange("kim", "DOCKET") == [
      "INFO case Z-1 failed Rezone 12 Elm Street for apartments",
      "INFO case Z-2 carried Allow a marina at 3 Mill Lane",
      "OK",
    ]
  })
}

test "an old motion can be continued, and has no kind when it's taken up" {
  with_server(record: old_record, () => {
    begin_hearing(all_five)
    expect continue_for("di", 1m) == "OK"
    expect put_three_to_two(roll: 2)[0].contains(" continuance carried 3-2-0 needs>1/2 ")
    expect send("ann", "CALL Z-1") == "ERR continued"
    wait(1m)
    expect send("ann", "CALL Z-1") == "OK"
    expect put_three_to_two(roll: 3)[0].contains(" motion failed 3-2-0 needs>=3/4 ")
    expect stage() == "failed"
  })
}

test "once an old motion is withdrawn, the next needs a kind" {
  with_server(record: old_record, () => {
    begin_hearing(all_five)
    expect send("bo", "WITHDRAW") == "OK"
    expect send("bo", "MOVE Grant it") == "ERR wrong_kind"
    expect send("bo", "MOVE Deny it") == "OK"
    expect put_three_to_two(roll: 2)[1] == "decided Z-1 denied"
  })
}

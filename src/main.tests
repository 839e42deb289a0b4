// These tests run the real main on a simulated network, disk and clock.
import tasks
import time
import server/scenarios {
  checkpoint, close, count_files_containing, power_loss, send_sigterm, set_disk_fault, start, wait,
  write_bytes, write_file,
}
import ./helpers {
  all_five, begin_hearing, continue_for, edited_board, events, everyone, example_board, exchange,
  info, put_three_to_two, reconnect, send, server_settings, sign_in, stage, status, token_of,
}

with scenarios

// Starts the server on this board, with these files in its data folder, and runs the scene.
pub fn with_server(board_file: Str = example_board, record: [(Str, [u8])] = [], scene: fn()) {
  paths = record.map(((name, _)) => "data/{name}")
  var files: List<(Str, [u8])> = [("board.json", board_file.bytes)]
  for index, (_, contents) in record { files.push((paths[index], contents)) }
  scenarios.run(main, settings: server_settings().map(setting => setting[..]), files: files, scene)
}

pub fn restart_with(board_file: Str) {
  write_file("board.json", board_file)
  start([])
}

// ## Connecting

test "a token says who someone is" {
  with_server(() => {
    expect send("a", "LOGIN {token_of("ann")}") == "OK ann member"
    expect send("k", "login {token_of("kim")}\r") == "OK kim clerk"
    expect send("a", "LOGIN {token_of("bo")}") == "ERR signed_in"
  })
}

test "a connection is closed unless it begins with the token of someone on the board" {
  with_server(() => {
    first_line = each(
      "LOGIN wrong",
      "LOGIN {token_of("stranger")}",
      "MINUTES",
      "HELLO",
      "HELLO {token_of("ann")}",
    )
    reply = write_bytes("x", "{first_line}\nLOGIN {token_of("ann")}\n", 1s)
    expect reply.bytes() == "ERR denied begin with LOGIN and your token\n"
    expect reply.is_closed()
  })
}

test "a token that's nearly right gets the same answer as any other" {
  with_server(() => {
    token = token_of("ann")
    guess =
      each(token[..token.size - 1], token + "0", token.upper_ascii(), "ann", "ann:{token}", "")
    reply = write_bytes("x", "LOGIN {guess}\n", 1s)
    expect reply.bytes() == "ERR denied begin with LOGIN and your token\n" and reply.is_closed()
  })
}

test "a token is never repeated, logged or saved, even when it's sent by mistake" {
  with_server(() => {
    since = checkpoint()
    secret = "0123456789abcdef"  // Every token ends with this.
    sign_in(["kim", "ann"])
    token = token_of("ann")
    var seen = exchange("x", "LOGIN {token_of("stranger")}") + exchange("y", token)
    for line in ["LOGIN {token}", token, "CALL {token}", "RECUSE {token}", "STATUS", "MINUTES"] {
      seen.append(exchange("ann", line))
    }

    expect seen.last() == "OK" and not (seen + events("kim")).any(line => line.contains(secret))
    expect not since.was_logged(secret)
    expect count_files_containing(secret) == 0 and count_files_containing("joined ann") > 0
  })
}

test "a slip of the keyboard doesn't cost a member their connection" {
  with_server(() => {
    sign_in(["ann"])
    expect send("ann", "HELLO") == "ERR unknown_command"
    expect send("ann", "MINUTES x") == "ERR bad_arguments"
    expect send("ann", "x".repeat(70_000)) == "ERR too_long"
    expect send("ann", "MINUTES") == "OK"
  })
}

test "a line may have 4,096 bytes, and no more" {
  with_server(() => {
    sign_in(["ann"])
    expect send("ann", "DOCKET".pad_end(4_096)) == "OK"
    expect send("ann", "DOCKET".pad_end(4_097)) == "ERR too_long"
    expect exchange("x", "LOGIN {token_of("bo")}".pad_end(4_097)) == ["BYE too_long"]
  })
}

test "a connection that doesn't sign in within a minute is closed, having heard nothing" {
  with_server(() => {
    expect write_bytes("x", "", 1s).bytes() == ""
    sign_in(["ann"])
    expect not write_bytes("x", "", 55s).is_closed()
    reply = write_bytes("x", "", 6s)
    expect reply.bytes() == "BYE idle\n" and reply.is_closed()
  })
}

test "a stranger can't keep a connection open by sending a byte now and then" {
  with_server(() => {
    for _ in 0..5 { expect not write_bytes("x", "L", 11s).is_closed() }
    reply = write_bytes("x", "L", 11s)
    expect reply.bytes() == "BYE idle\n" and reply.is_closed()
  })
}

test "a member who stops partway through a line stays, and hears what happens meanwhile" {
  with_server(() => {
    sign_in(["ann"])
    _ = write_bytes("ann", "CALL ", 5m)
    sign_in(["kim"])
    expect events("ann") == ["joined kim"]
    expect send("ann", "Z-1") == "OK"
  })
}

test "the server doesn't start with a board that can't work" {
  with_server(() => {
    since = checkpoint()
    restart_with(edited_board(`"quorum": 3`, `"quorum": 6`))
    expect since.exit_codes() == [0, 2]
  })
}

test "a shutdown doesn't wait for an idle client" {
  with_server(() => {
    sign_in(["ann"])
    since = checkpoint()
    send_sigterm()
    expect since.exit_codes() == [0]
    expect checkpoint().at - since.at < 1000
    expect events("ann") == ["BYE shutdown"]
  })
}

// ## Attendance

test "everyone hears the quorum change as members come and go, and a clerk isn't one" {
  with_server(() => {
    sign_in(["kim", "cy", "ann", "bo"])
    close("ann")
    expect exchange("bo", "QUIT").last() == "BYE quit"
    expect events("kim") == [
      "joined cy",
      "quorum lacking sitting=1 needed=3 presiding=cy",
      "joined ann",
      "quorum lacking sitting=2 needed=3 presiding=ann",
      "joined bo",
      "quorum met sitting=3 needed=3 presiding=ann",
      "left ann",
      "quorum lacking sitting=2 needed=3 presiding=bo",
      "left bo",
      "quorum lacking sitting=1 needed=3 presiding=cy",
    ]
  })
}

test "a member who only listens stays present" {
  with_server(() => {
    sign_in(["ann"])
    wait(3h)
    expect status("ann").has("present ann")
  })
}

test "a member who signs in several times at once is present once, on one connection" {
  with_server(() => {
    sign_in(["kim"])
    _ = simulate(
      only: [],
      () => tasks.map_index(3, i => send("ann-{i}", "LOGIN {token_of("ann")}")),
    )
    expect status("kim") == ["present ann,kim", "quorum lacking sitting=1 needed=3 presiding=ann"]
    expect [0, 1, 2].count(i => status("ann-{i}").has("present ann,kim")) == 1
  })
}

test "a connection that's replaced is told so, and its end doesn't sign the member out" {
  with_server(() => {
    sign_in(["kim", "ann"])
    _ = events("kim")
    expect send("ann-again", "LOGIN {token_of("ann")}") == "OK ann member"
    expect events("ann") == ["reconnected ann", "BYE replaced"]
    close("ann")
    expect events("kim") == ["reconnected ann"]
    expect send("ann-again", "CALL Z-1") == "OK"
  })
}

test "a member who stops reading doesn't hold up the others, and is signed out" {
  with_server(() => {
    sign_in(["ann", "bo", "cy", "di"])
    expect send("ann", "CALL Z-1") == "OK"
    for _ in 0..50 {
      for line in ["MOVE Approve {"w".repeat(1_992)}", "WITHDRAW"] {
        expect send("ann", line) == "OK"
      }

      for name in ["bo", "cy"] { _ = events(name) }
    }

    wait(2m)
    expect status("ann").has("present ann,bo,cy")
  })
}

test "someone who leaves while the disk is full is signed out once there's room" {
  with_server(() => {
    sign_in(["ann", "bo", "cy", "kim"])
    set_disk_fault(:full)
    close("cy")
    wait(10s)
    expect send("di", "LOGIN {token_of("di")}") == "ERR not_saved"
    set_disk_fault(:ok)
    wait(2s)
    expect events("kim") == ["left cy", "quorum lacking sitting=2 needed=3 presiding=ann"]
  })
}

// ## The record

test "the minutes survive a power failure, but nobody is present after it" {
  with_server(() => {
    sign_in(["ann"])
    power_loss()
    start([])
    sign_in(["kim"])
    expect exchange("kim", "MINUTES 1") is [joined, _, started, _, "OK"]
      and joined.starts_with("INFO 2 ")
      and joined.ends_with(" joined ann")
      and started.ends_with(" started")
    expect exchange("kim", "MINUTES 5") == ["OK"]
    expect status("kim").has("present kim")
  })
}

// The numbers of the lines that have this tag.
fn numbers(tag: Str, lines: [Text]) -> List<Int> {
  lines.filter_map(line => (try line.strip_prefix("{tag} ")).cut(' ').0.to_int())
}

test "in a burst, everyone gets each line of the minutes once and in order" {
  with_server(() => {
    sign_in(["ann", "kim"])  // The minutes now have four lines.
    _ = events("ann")
    sent = exchange("kim", "PROTEST Z-1 raj\nRETRACT Z-1 raj\n".repeat(60) + "DOCKET")
    expected = List.filled_by(240, index => index + 5)
    expect numbers("EVENT", sent) == expected
    expect numbers("EVENT", exchange("ann", "DOCKET")) == expected
    expect numbers("INFO", exchange("ann", "MINUTES 4")) == expected[..100]
    expect numbers("INFO", exchange("ann", "MINUTES 204")) == expected[200..]
  })
}

test "a client that's far behind gets all its events before its next reply" {
  with_server(() => {
    sign_in(["ann", "kim"])
    _ = write_bytes("ann", "x".repeat(5_000), 1s)  // No events go out while this line is skipped.
    _ = exchange("kim", "PROTEST Z-1 raj\nRETRACT Z-1 raj\n".repeat(60) + "DOCKET")
    lines = exchange("ann", "")
    expect numbers("EVENT", lines) == List.filled_by(240, index => index + 5)
    expect lines.last() == "ERR too_long the line is too long"
  })
}

test "a newcomer hears the minutes from their own arrival on, and each line has its time" {
  with_server(() => {
    started = Clock.now()
    wait(1h)
    expect numbers("EVENT", exchange("kim", "LOGIN {token_of("kim")}")) == [2]
    times = exchange("kim", "MINUTES").filter_map(line => time.parse(try line.words().get(2)))
    expect times is [first, second]
      and started - 1s < first <= started
      and started + 1h <= second < started + 1h + 1s
  })
}

// ## Old records

// The last build before motions had kinds saved this. City has signed against Z-1, and Bo has moved
// "Grant it". Z-2's motion carried on roll 1. On a case Z-3, with Z-2's land, Raj has signed and Bo
// has moved "Deny it".
const old_record = embed "../test/old_record/"

test "an old motion is decided as it would have been, and its case reads carried or failed" {
  with_server(record: old_record, () => {
    begin_hearing(all_five)
    expect put_three_to_two(roll: 2)
      == ["result 2 Z-1 motion failed 3-2-0 needs>=3/4 aye=ann,bo,cy nay=di,ed abstain=-"]
    expect exchange("kim", "DOCKET") == [
      "INFO case Z-1 failed Rezone 12 Elm Street for apartments",
      "INFO case Z-2 carried Allow a boatyard at 3 Mill Lane",
      "OK",
    ]
    expect send("ann", "CALL Z-1") == "ERR decided"
  })
}

test "an old motion has no kind even if it begins with Deny, and can be amended to anything" {
  with_server(edited_board("Z-2", "Z-3"), old_record, () => {
    sign_in(everyone)
    expect send("ann", "CALL Z-3") == "OK"
    expect send("cy", each("AMEND Table it", "AMEND Approve it", "AMEND Deny it all")) == "OK"
    expect put_three_to_two(roll: 2)[0].contains(" amendment-1 carried 3-2-0 needs>1/2 ")
    expect put_three_to_two(roll: 3)
      == ["result 3 Z-3 motion failed 3-2-0 needs>=3/4 aye=ann,bo,cy nay=di,ed abstain=-"]
    expect info("kim", "DOCKET").has("case Z-3 failed Allow a boatyard at 3 Mill Lane")
  })
}

test "a case that an old build decided follows the file's title, and one decided since doesn't" {
  with_server(record: old_record, () => {
    begin_hearing(all_five)
    _ = put_three_to_two(roll: 2)
    restart_with(example_board.replace("apartments", "flats").replace("boatyard", "marina"))
    reconnect(["kim"])
    expect exchange("kim", "DOCKET") == [
      "INFO case Z-1 failed Rezone 12 Elm Street for apartments",
      "INFO case Z-2 carried Allow a marina at 3 Mill Lane",
      "OK",
    ]
  })
}

test "an old motion can be continued, and has no kind when it's taken up" {
  with_server(record: old_record, () => {
    begin_hearing(all_five)
    expect continue_for("di", 1m) == "OK"
    expect put_three_to_two(roll: 2)[0].contains(" continuance carried 3-2-0 needs>1/2 ")
    expect send("ann", "CALL Z-1") == "ERR continued"
    wait(1m)
    expect send("ann", "CALL Z-1") == "OK"
    expect put_three_to_two(roll: 3)[0].contains(" motion failed 3-2-0 needs>=3/4 ")
    expect stage() == "failed"
  })
}

test "once an old motion is withdrawn, the next needs a kind" {
  with_server(record: old_record, () => {
    begin_hearing(all_five)
    expect send("bo", "WITHDRAW") == "OK"
    expect send("bo", "MOVE Grant it") == "ERR wrong_kind"
    expect send("bo", "MOVE Deny it") == "OK"
    expect put_three_to_two(roll: 2)[1] == "decided Z-1 denied"
  })
}

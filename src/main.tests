// These tests run the real main on a simulated network, disk and clock.
import tasks
import server/scenarios {
  checkpoint, close, count_files_containing, send_sigterm, set_disk_fault, start, wait, write_bytes,
  write_file,
}
import ./helpers {
  edited_board, events, example_board, exchange, send, server_settings, sign_in, status, token_of,
}

with scenarios

// Starts the server on this board, with these files in its data folder, and runs the scene.
pub fn with_server(board_file: Str = example_board, record: [(Str, [u8])] = [], scene: fn()) {
  paths = record.map(((name, _)) => "data/{name}")
  var files: List<(Str, [u8])> = [("board.json", board_file.bytes)]
  for index, (_, contents) in record { files.push((paths[index], contents)) }
  scenarios.run(main, settings: server_settings().map(setting => setting[..]), files: files, scene)
}

pub fn restart_with(board_file: Str) {
  write_file("board.json", board_file)
  start([])
}

// ## Connecting

test "a token says who someone is" {
  with_server(() => {
    expect send("a", "LOGIN {token_of("ann")}") == "OK ann member"
    expect send("k", "login {token_of("kim")}\r") == "OK kim clerk"
    expect send("a", "LOGIN {token_of("bo")}") == "ERR signed_in"
  })
}

test "a connection is closed unless it begins with the token of someone on the board" {
  with_server(() => {
    first_line = each(
      "LOGIN wrong",
      "LOGIN {token_of("stranger")}",
      "MINUTES",
      "HELLO",
      "HELLO {token_of("ann")}",
    )
    reply = write_bytes("x", "{first_line}\nLOGIN {token_of("ann")}\n", 1s)
    expect reply.bytes() == "ERR denied begin with LOGIN and your token\n"
    expect reply.is_closed()
  })
}

test "a token that's nearly right gets the same answer as any other" {
  with_server(() => {
    token = token_of("ann")
    guess =
      each(token[..token.size - 1], token + "0", token.upper_ascii(), "ann", "ann:{token}", "")
    reply = write_bytes("x", "LOGIN {guess}\n", 1s)
    expect reply.bytes() == "ERR denied begin with LOGIN and your token\n" and reply.is_closed()
  })
}

test "a token is never repeated, logged or saved, even when it's sent by mistake" {
  with_server(() => {
    since = checkpoint()
    secret = "0123456789abcdef"  // Every token ends with this.
    sign_in(["kim", "ann"])
    token = token_of("ann")
    var seen = exchange("x", "LOGIN {token_of("stranger")}") + exchange("y", token)
    for line in ["LOGIN {token}", token, "CALL {token}", "RECUSE {token}", "STATUS", "MINUTES"] {
      seen.append(exchange("ann", line))
    }

    expect seen.last() == "OK" and not (seen + events("kim")).any(line => line.contains(secret))
    expect not since.was_logged(secret)
    expect count_files_containing(secret) == 0 and count_files_containing("joined ann") > 0
  })
}

test "a slip of the keyboard doesn't cost a member their connection" {
  with_server(() => {
    sign_in(["ann"])
    expect send("ann", "HELLO") == "ERR unknown_command"
    expect send("ann", "MINUTES x") == "ERR bad_arguments"
    expect send("ann", "x".repeat(70_000)) == "ERR too_long"
    expect send("ann", "MINUTES") == "OK"
  })
}

test "a line may have 4,096 bytes, and no more" {
  with_server(() => {
    sign_in(["ann"])
    expect send("ann", "DOCKET".pad_end(4_096)) == "OK"
    expect send("ann", "DOCKET".pad_end(4_097)) == "ERR too_long"
    expect exchange("x", "LOGIN {token_of("bo")}".pad_end(4_097)) == ["BYE too_long"]
  })
}

test "a connection that doesn't sign in within a minute is closed, having heard nothing" {
  with_server(() => {
    expect write_bytes("x", "", 1s).bytes() == ""
    sign_in(["ann"])
    expect not write_bytes("x", "", 55s).is_closed()
    reply = write_bytes("x", "", 6s)
    expect reply.bytes() == "BYE idle\n" and reply.is_closed()
  })
}

test "a stranger can't keep a connection open by sending a byte now and then" {
  with_server(() => {
    for _ in 0..5 { expect not write_bytes("x", "L", 11s).is_closed() }
    reply = write_bytes("x", "L", 11s)
    expect reply.bytes() == "BYE idle\n" and reply.is_closed()
  })
}

test "a member who stops partway through a line stays, and hears what happens meanwhile" {
  with_server(() => {
    sign_in(["ann"])
    _ = write_bytes("ann", "CALL ", 5m)
    sign_in(["kim"])
    expect events("ann") == ["joined kim"]
    expect send("ann", "Z-1") == "OK"
  })
}

test "the server doesn't start with a board that can't work" {
  with_server(() => {
    since = checkpoint()
    restart_with(edited_board(`"quorum": 3`, `"quorum": 6`))
    expect since.exit_codes() == [0, 2]
  })
}

test "a shutdown doesn't wait for an idle client" {
  with_server(() => {
    sign_in(["ann"])
    since = checkpoint()
    send_sigterm()
    expect since.exit_codes() == [0]
    expect checkpoint().at - since.at < 1000
    expect events("ann") == ["BYE shutdown"]
  })
}

// ## Attendance

test "everyone hears the quorum change as members come and go, and a clerk isn't one" {
  with_server(() => {
    sign_in(["kim", "cy", "ann", "bo"])
    close("ann")
    expect exchange("bo", "QUIT").last() == "BYE quit"
    expect events("kim") == [
      "joined cy",
      "quorum lacking sitting=1 needed=3 presiding=cy",
      "joined ann",
      "quorum lacking sitting=2 needed=3 presiding=ann",
      "joined bo",
      "quorum met sitting=3 needed=3 presiding=ann",
      "left ann",
      "quorum lacking sitting=2 needed=3 presiding=bo",
      "left bo",
      "quorum lacking sitting=1 needed=3 presiding=cy",
    ]
  })
}

test "a member who only listens stays present" {
  with_server(() => {
    sign_in(["ann"])
    wait(3h)
    expect status("ann").has("present ann")
  })
}

test "a member who signs in several times at once is present once, on one connection" {
  with_server(() => {
    sign_in(["kim"])
    _ = simulate(
      only: [],
      () => tasks.map_index(3, i => send("ann-{i}", "LOGIN {token_of("ann")}")),
    )
    expect status("kim") == ["present ann,kim", "quorum lacking sitting=1 needed=3 presiding=ann"]
    expect [0, 1, 2].count(i => status("ann-{i}").has("present ann,kim")) == 1
  })
}

test "a connection that's replaced is told so, and its end doesn't sign the member out" {
  with_server(() => {
    sign_in(["kim", "ann"])
    _ = events("kim")
    expect send("ann-again", "LOGIN {token_of("ann")}") == "OK ann member"
    expect events("ann") == ["reconnected ann", "BYE replaced"]
    close("ann")
    expect events("kim") == ["reconnected ann"]
    expect send("ann-again", "CALL Z-1") == "OK"
  })
}

test "a member who stops reading doesn't hold up the others, and is signed out" {
  with_server(() => {
    sign_in(["ann", "bo", "cy", "di"])
    expect send("ann", "CALL Z-1") == "OK"
    for _ in 0..50 {
      for line in ["MOVE Approve {"w".repeat(1_992)}", "WITHDRAW"] {
        expect send("ann", line) == "OK"
      }

      for name in ["bo", "cy"] { _ = events(name) }
    }

    wait(2m)
    expect status("ann").has("present ann,bo,cy")
  })
}

test "someone who leaves while the disk is full is signed out once there's room" {
  with_server(() => {
    sign_in(["ann", "bo", "cy", "kim"])
    set_disk_fault(:full)
    close("cy")
    wait(10s)
    expect send("di", "LOGIN {token_of("di")}") == "ERR not_saved"
    set_disk_fault(:ok)
    wait(2s)
    expect events("kim") == ["left cy", "quorum lacking sitting=2 needed=3 presiding=ann"]
  })
}

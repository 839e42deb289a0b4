// These tests run the real main on a simulated network, disk and clock.
import tasks
import server/scenarios {
  checkpoint, close, power_loss, send_sigterm, set_disk_fault, start, wait, write_bytes, write_file,
}
import ./helpers {
  example_board, events, exchange, send, server_settings, sign_in, status, token_of,
}

with scenarios

fn with_server(scenario: fn()) {
  scenarios.run(
    main,
    settings: server_settings().map(setting => setting[..]),
    files: [("board.json", example_board.bytes)],
    scenario,
  )
}

// ## Connecting

test "a token says who someone is" {
  with_server(() => {
    expect send("a", "LOGIN {token_of("ann")}") == "OK ann member"
    expect send("k", "login {token_of("kim")}\r") == "OK kim clerk"
    expect send("a", "LOGIN {token_of("bo")}") == "ERR signed_in"
  })
}

test "a connection is closed unless it begins with the token of someone on the board" {
  with_server(() => {
    first_line = each("LOGIN wrong", "LOGIN {token_of("stranger")}", "MINUTES", "HELLO")
    reply = write_bytes("x", "{first_line}\nLOGIN {token_of("ann")}\n", 1s)
    expect reply.bytes() == "ERR denied begin with LOGIN and your token\n"
    expect reply.is_closed()
  })
}

test "a slip of the keyboard doesn't cost a member their connection" {
  with_server(() => {
    sign_in(["ann"])
    expect send("ann", "HELLO") == "ERR unknown_command"
    expect send("ann", "MINUTES x") == "ERR bad_arguments"
    expect send("ann", "x".repeat(70_000)) == "ERR too_long"
    expect send("ann", "MINUTES") == "OK"
  })
}

test "the server doesn't start with a board that can't work" {
  with_server(() => {
    write_file("board.json", example_board.replace(`"quorum": 3`, `"quorum": 6`))
    since = checkpoint()
    start([])
    expect since.exit_codes() == [0, 2]
  })
}

test "a shutdown doesn't wait for an idle client" {
  with_server(() => {
    sign_in(["ann"])
    since = checkpoint()
    send_sigterm()
    expect since.exit_codes() == [0]
    expect checkpoint().at - since.at < 1000
    expect events("ann") == ["BYE shutdown"]
  })
}

// ## Attendance

test "everyone hears the quorum change as members come and go, and a clerk isn't one" {
  with_server(() => {
    sign_in(["kim", "cy", "ann", "bo"])
    close("ann")
    expect exchange("bo", "QUIT").last() == "BYE quit"
    expect events("kim") == [
      "joined cy",
      "quorum lacking sitting=1 needed=3 presiding=cy",
      "joined ann",
      "quorum lacking sitting=2 needed=3 presiding=ann",
      "joined bo",
      "quorum met sitting=3 needed=3 presiding=ann",
      "left ann",
      "quorum lacking sitting=2 needed=3 presiding=bo",
      "left bo",
      "quorum lacking sitting=1 needed=3 presiding=cy",
    ]
  })
}

test "a member who only listens stays present" {
  with_server(() => {
    sign_in(["ann"])
    wait(3h)
    expect status("ann").has("present ann")
  })
}

test "a member who signs in several times at once is present once, on one connection" {
  with_server(() => {
    sign_in(["kim"])
    _ = simulate(
      only: [],
      () => tasks.map_index(3, i => send("ann-{i}", "LOGIN {token_of("ann")}")),
    )
    expect status("kim") == ["present ann,kim", "quorum lacking sitting=1 needed=3 presiding=ann"]
    expect [0, 1, 2].count(i => status("ann-{i}").has("present ann,kim")) == 1
  })
}

test "someone who leaves while the disk is full is signed out once there's room" {
  with_server(() => {
    sign_in(["ann", "bo", "cy", "kim"])
    set_disk_fault(:full)
    close("cy")
    wait(10s)
    expect send("di", "LOGIN {token_of("di")}") == "ERR not_saved"
    set_disk_fault(:ok)
    wait(2s)
    expect events("kim") == ["left cy", "quorum lacking sitting=2 needed=3 presiding=ann"]
  })
}

// ## The record

test "the minutes survive a power failure, but nobody is present after it" {
  with_server(() => {
    sign_in(["ann"])
    power_loss()
    start([])
    sign_in(["kim"])
    expect exchange("kim", "MINUTES 1") is [joined, _, started, _, "OK"]
      and joined.starts_with("INFO 2 ")
      and joined.ends_with(" joined ann")
      and started.ends_with(" started")
    expect exchange("kim", "MINUTES 5") == ["OK"]
    expect status("kim").has("present kim")
  })
}

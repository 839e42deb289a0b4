// These tests run the real main on a simulated network, disk and clock.
import server/scenarios { checkpoint, power_loss, start, write_bytes, write_file }
import ./helpers { example_board, exchange, send, server_settings, sign_in, token_of }

with scenarios

fn with_server(scenario: fn()) {
  scenarios.run(
    main,
    settings: server_settings().map(setting => setting[..]),
    files: [("board.json", example_board.bytes)],
    scenario,
  )
}

// ## Connecting

test "a token says who someone is" {
  with_server(() => {
    expect send("a", "LOGIN {token_of("ann")}") == "OK ann member"
    expect send("k", "login {token_of("kim")}\r") == "OK kim clerk"
    expect send("a", "LOGIN {token_of("bo")}") == "ERR signed_in"
  })
}

test "a connection is closed unless it begins with the token of someone on the board" {
  with_server(() => {
    first_line = each("LOGIN wrong", "LOGIN {token_of("stranger")}", "MINUTES", "HELLO")
    reply = write_bytes("x", "{first_line}\nLOGIN {token_of("ann")}\n", 1s)
    expect reply.bytes() == "ERR denied begin with LOGIN and your token\n"
    expect reply.is_closed()
  })
}

test "a slip of the keyboard doesn't cost a member their connection" {
  with_server(() => {
    sign_in(["ann"])
    expect send("ann", "HELLO") == "ERR unknown_command"
    expect send("ann", "MINUTES x") == "ERR bad_arguments"
    expect send("ann", "x".repeat(70_000)) == "ERR too_long"
    expect send("ann", "MINUTES") == "OK"
  })
}

test "the server doesn't start with a board that can't work" {
  with_server(() => {
    write_file("board.json", example_board.replace(`"quorum": 3`, `"quorum": 6`))
    since = checkpoint()
    start([])
    expect since.exit_codes() == [0, 2]
  })
}

// ## The record

test "the minutes survive a power failure" {
  with_server(() => {
    power_loss()
    start([])
    sign_in(["kim"])
    expect exchange("kim", "MINUTES") is [first, second, "OK"]
      and first.starts_with("INFO 1 ")
      and second.ends_with(" started")
    expect exchange("kim", "MINUTES 2") == ["OK"]
  })
}

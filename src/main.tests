// These tests run the real main on a simulated network, disk and clock.
import server/scenarios { power_loss, start, write_bytes }

with scenarios

fn with_server(scenario: fn()) {
  scenarios.run(main, settings: ["--listen", "127.0.0.1:8090"], scenario)
}

// Sends a line on the named connection, which stays open, and returns the lines that come back.
fn send(connection: Str, line: Str) -> List<Text> {
  write_bytes(connection, "{line}\n", 10s).bytes().utf8_lossy().lines().map(each => copy each)
}

test "the minutes survive a power failure" {
  with_server(() => {
    power_loss()
    start([])
    expect send("reader", "MINUTES") is [first, second, "OK"]
      and first.starts_with("INFO 1 ")
      and second.ends_with(" started")
    expect send("reader", "MINUTES 2") == ["OK"]
  })
}

test "a line that isn't a command closes the connection" {
  with_server(() => {
    reply = write_bytes("stranger", "HELLO\nMINUTES\n", 1s)
    expect reply.bytes() == "ERR unknown_command that isn't a command\n"
    expect reply.is_closed()
  })
}

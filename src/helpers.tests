// What the tests of the whole server share.
import server/scenarios { write_bytes }

pub const example_board: Str = embed "../example/board.json"

// The example's board, with land that Ed and Eve own near Z-1, and some of Ann's near Z-2.
pub const oak_board: Text = example_board
  .replace(`"parcels": {`, `"parcels": { "oak-1": { "area": 2500, "owners": ["ed", "eve"] },`)
  .replace(`"parcels": {`, `"parcels": { "oak-2": { "area": 500, "owners": ["ann"] },`)
  .replace(`"elm-park"]`, `"elm-park", "oak-1"]`)
  .replace(`"5-mill"]`, `"5-mill", "oak-2"]`)

pub const all_five: [Str] = ["ann", "bo", "cy", "di", "ed"]

const people: List<Text> = ["ann", "bo", "cy", "di", "ed", "ed.jones", "kim", "stranger"]

pub fn token_of(name: Str) -> Text { "{name}-0123456789abcdef" }

pub fn server_settings() -> List<Text> {
  tokens = people.map(name => "{name}:{token_of(name)}").join(",")
  ["--listen", "127.0.0.1:8090", "--board", "board.json", "TOKENS={tokens}"]
}

// Sends a line on the named connection, which stays open, and returns the lines that come back.
pub fn exchange(connection: Str, line: Str) -> List<Text> {
  write_bytes(connection, "{line}\n", 10s).bytes().utf8_lossy().lines().map(each => copy each)
}

// Returns just the line that ends the reply, without an error's explanation.
pub fn send(connection: Str, line: Str) -> Text {
  for reply in exchange(connection, line) {
    if reply.starts_with("OK") { return reply }
    if reply.words().list() is ["ERR", code, ..] { return "ERR {code}" }
  }

  "no reply"
}

// Signs each person in, on a connection with their own name.
pub fn sign_in(names: [Str]) {
  for name in names {
    expect send(name, "LOGIN {token_of(name)}").starts_with("OK {name} ")
  }
}

// Returns the events that have reached a connection since it last looked, without their numbers
// and times.
pub fn events(connection: Str) -> List<Text> {
  arrived = write_bytes(connection, "", 1s).bytes().utf8_lossy()
  arrived.lines().map(line => match line.words().list() {
    ["EVENT", _, _, ..] => line.words().list()[3..].join(" ")
    else => copy line
  })
}

pub fn status(connection: Str) -> List<Text> {
  exchange(connection, "STATUS")
    .filter_map(line => line.strip_prefix("INFO ").map(text => copy text))
}

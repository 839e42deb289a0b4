// What the tests of the whole server share.
import server/scenarios { close, write_bytes }

pub const example_board: Str = embed "../example/board.json"

// The example's board, with land that Ed and Eve own near Z-1, and some of Ann's near Z-2.
pub const oak_board: Text = example_board
  .replace(`"parcels": {`, `"parcels": { "oak-1": { "area": 2500, "owners": ["ed", "eve"] },`)
  .replace(`"parcels": {`, `"parcels": { "oak-2": { "area": 500, "owners": ["ann"] },`)
  .replace(`"elm-park"]`, `"elm-park", "oak-1"]`)
  .replace(`"5-mill"]`, `"5-mill", "oak-2"]`)

// The example's board, with each `from` replaced by `to`.
pub fn edited_board(from: Str, to: Str) -> Text {
  expect example_board.contains(from)
  example_board.replace(from, to)
}

// The example's board, with this long for members to answer a roll call.
pub fn board_waiting(seconds: Int) -> Text {
  edited_board(`"quorum": 3`, `"quorum": 3, "answer_seconds": ` + "{seconds}")
}

pub const all_five: [Str] = ["ann", "bo", "cy", "di", "ed"]
pub const everyone: [Str] = ["kim", "ann", "bo", "cy", "di", "ed"]
pub const everyone_but_ed: [Str] = ["kim", "ann", "bo", "cy", "di"]

pub fn token_of(name: Str) -> Text { "{name}-0123456789abcdef" }

pub fn server_settings() -> List<Text> {
  holders = everyone + ["ed.jones", "stranger"]  // The example's board has neither of these two.
  tokens = holders.map(name => "{name}:{token_of(name)}").join(",")
  ["--listen", "127.0.0.1:8090", "--board", "board.json", "TOKENS={tokens}"]
}

// ## Talking

// Sends a line on the named connection, which stays open, and returns the lines that come back.
pub fn exchange(connection: Str, line: Str) -> List<Text> {
  write_bytes(connection, "{line}\n", 10s).bytes().utf8_lossy().lines().map(each => copy each)
}

// Returns just the line that ends the reply, without an error's explanation.
pub fn send(connection: Str, line: Str) -> Text {
  for reply in exchange(connection, line) {
    if reply.starts_with("OK") { return reply }
    if reply.words().list() is ["ERR", code, ..] { return "ERR {code}" }
  }

  "no reply"
}

// Signs each person in, on a connection with their own name.
pub fn sign_in(names: [Str]) {
  for name in names {
    expect send(name, "LOGIN {token_of(name)}").starts_with("OK {name} ")
  }
}

// Their connections are dropped, as they may have been already, and they sign in again.
pub fn reconnect(names: [Str]) {
  for name in names { close(name) }
  sign_in(names)
}

// ## Holding a hearing

// Kim, the clerk, and these members sign in, and Ann calls Z-1.
pub fn begin_hearing(members: [Str]) {
  sign_in(["kim"])
  sign_in(members)
  expect send("ann", "CALL Z-1") == "OK"
}

// Bo then moves to approve it, and Ann calls roll 1.
pub fn begin_vote(members: [Str]) {
  begin_hearing(members)
  expect send("bo", "MOVE Approve it") == "OK"
  expect send("ann", "ROLL") == "OK"
}

pub fn vote(choice: Str, members: [Str], roll: Int = 1) {
  for name in members { expect send(name, "VOTE {roll} {choice}") == "OK" }
}

pub fn vote_two_to_one() {
  vote("aye", ["ann", "bo"])
  vote("nay", ["cy"])
}

// Ann calls the roll and closes it, with Di and Ed voting nay. Returns the minutes from the result
// on.
pub fn put_three_to_two(roll: Int) -> List<Text> {
  expect send("ann", "ROLL") == "OK"
  vote("aye", ["ann", "bo", "cy"], roll)
  vote("nay", ["di", "ed"], roll)
  _ = events("kim")
  expect send("ann", "CLOSE") == "OK"
  events("kim")
}

pub fn continue_for(name: Str, delay: Duration) -> Text {
  send(name, "CONTINUE {Clock.now() + delay}")
}

// ## Reading

// What a line of the minutes says, after its number and its time.
pub fn entry_text(entry: Str) -> Text { entry.words().list()[2..].join(" ") }

// Returns the lines that have reached a connection since it last looked, with just the text of each
// event.
pub fn events(connection: Str) -> List<Text> {
  arrived = write_bytes(connection, "", 1s).bytes().utf8_lossy()
  arrived.lines().map(line => match line.words().list() {
    ["EVENT", _, _, ..] => entry_text(line.trim_prefix("EVENT "))
    else => copy line
  })
}

// Sends a query, and returns its INFO lines without that word.
pub fn info(connection: Str, query: Str) -> List<Text> {
  exchange(connection, query).filter_map(line => line.strip_prefix("INFO ").map(text => copy text))
}

pub fn status(connection: Str) -> List<Text> { info(connection, "STATUS") }

// Kim does the rest of the reading, so she has to be signed in.
pub fn case_status(case: Str) -> List<Text> { info("kim", "STATUS {case}") }

// The lines of Z-1's status that begin with any of these words.
pub fn status_lines(words: [Str]) -> List<Text> {
  case_status("Z-1").filter(line => words.has(line.cut(' ').0))
}

pub fn result() -> Text { status_lines(["result"]).first() else "none" }

// What DOCKET calls Z-1.
pub fn stage() -> Text {
  line = info("kim", "DOCKET").first_where(line => line.starts_with("case Z-1 "))
  line?.trim_prefix("case Z-1 ").cut(' ').0 else "none"
}

pub fn minutes() -> List<Text> { info("kim", "MINUTES").map(entry => entry_text(entry)) }

// The lines of the minutes after the last that reads so.
pub fn minutes_after(text: Str) -> List<Text> {
  lines = minutes()
  lines[(lines.find_last_where(line => line == text) else panic("no line is {text}")) + 1..]
}

pub fn times_in_minutes(text: Str) -> Int { minutes().count(line => line == text) }

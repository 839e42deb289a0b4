// A hearing room for tests. It runs the rules of order on a plain State, with no server.
import ./attendance { Session }
import ./board as boards { Board }
import ./hearing
import ./helpers { all_five, entry_text, example_board }
import ./protocol
import ./report
import ./state { State }

pub data Room { board: Board, state: State = State {}, now: Moment = Moment.epoch() }

// ## Setting one up

pub fn empty_room(board_file: Str) -> Room { Room { board: boards.from_json(board_file) } }

// Kim, the clerk, and these members have signed in. Ann is the chair, and the quorum is three.
pub fn room_before_call(members: [Str], board_file: Str = example_board) -> Room {
  var room = empty_room(board_file)
  room.join("kim")
  for name in members { room.join(name) }
  room
}

// The first of them has then called case Z-1.
pub fn room_with(members: [Str], board_file: Str = example_board) -> Room {
  var room = room_before_call(members, board_file)
  room.ok(members[0], "CALL Z-1")
  room
}

// Roll call 1, on a motion of the first member's, has just begun.
pub fn room_voting(members: [Str]) -> Room {
  var room = room_with(members)
  room.ok(members[0], "MOVE Approve it")
  room.ok(members[0], "ROLL")
  room
}

// All five are here, and have voted on Cy's amendment of Bo's 80 units to 40.
pub fn room_amended(ayes: [Str], board_file: Str = example_board) -> Room {
  var room = room_with(all_five, board_file)
  room.ok("bo", "MOVE Approve 80 units")
  room.ok("cy", "AMEND Approve 40 units")
  _ = room.put(ayes)
  room
}

// Z-1 has been continued for an hour, over a valid protest and with no motion made.
pub fn room_continued(ayes: [Str], board_file: Str = example_board) -> Room {
  var room = room_with(all_five, board_file)
  room.file_signatures(["city"])
  room.ok("di", room.continue_for(1h))
  expect room.put(ayes).contains(" continuance carried {ayes.size}-{5 - ayes.size}-0 needs>1/2 ")
  room
}

// ## Acting in it

fn session_of(name: Str) -> Session { Session { name, id: name } }

pub fn Room.join(edit self, name: Str) {
  hearing.sign_in(edit @state, @board, session_of(name), @now)
}

pub fn Room.leave(edit self, name: Str) {
  hearing.sign_out(edit @state, @board, session_of(name), @now)
}

// Does what the server does as it starts, but signs nobody out.
pub fn Room.start(edit self) { _ = hearing.start(edit @state, @board, @now) }

// Runs a command, and discards its edits if it's refused, as the store does.
pub fn Room.say(edit self, name: Str, line: Str) {
  :command(command) = protocol.parse(line) else panic("that isn't a command")
  var draft = copy @state
  hearing.run(edit draft, @board, session_of(name), command, @now)
  @state = draft
}

pub fn Room.ok(edit self, name: Str, line: Str) {
  @say(name, line) catch refusal { panic("{line} was refused: {refusal.name}") }
}

// Ann calls Z-1, and then the roll on Bo's motion to approve it.
pub fn Room.begin_vote(edit self) {
  for (name, line) in [("ann", "CALL Z-1"), ("bo", "MOVE Approve it"), ("ann", "ROLL")] {
    @ok(name, line)
  }
}

pub fn Room.vote(edit self, choice: Str, members: [Str]) {
  open = @state.current().roll else panic("no roll call is open")
  for name in members { @ok(name, "VOTE {open.number} {choice}") }
}

// Has the chair close the roll, and returns its result.
pub fn Room.close(edit self) -> Text {
  @ok("ann", "CLOSE")
  @latest(3).last_where(line => line.starts_with("result ")) else panic("there's no result")
}

// Ann calls the roll and closes it. These members vote aye, and the rest of the five nay.
pub fn Room.put(edit self, ayes: [Str]) -> Text {
  @ok("ann", "ROLL")
  @vote("aye", ayes)
  @vote("nay", all_five.filter(name => not ayes.has(name)))
  @close()
}

// Has Bo propose an amendment, and the members vote on it.
pub fn Room.settle(edit self, wording: Str, ayes: [Str], nays: [Str]) -> Text {
  @ok("bo", "AMEND {wording}")
  @ok("ann", "ROLL")
  @vote("aye", ayes)
  @vote("nay", nays)
  @close()
}

// Near Z-1, Lee and Pat share 15% of the land, Raj has 5% and Sue has just under that.
pub fn Room.file_signatures(edit self, owners: [Str]) {
  for owner in owners { @ok("kim", "PROTEST Z-1 {owner}") }
}

pub fn Room.continue_for(self, delay: Duration) -> Text { "CONTINUE {@now + delay}" }

// ## Reading it

// The lines of the minutes after the one with this number, without their numbers and times.
pub fn Room.minutes_after(self, number: Int) -> List<Text> {
  lines = @state.minutes.lines_after(number, @state.minutes.last_number())
  lines.map(line => entry_text(line))
}

pub fn Room.latest(self, count: Size) -> List<Text> {
  @minutes_after(@state.minutes.last_number() - count)
}

// The question of the roll call that has just been announced.
pub fn Room.question(self) -> Text {
  [question, _roll] = @latest(2) else panic("a roll call is announced in two lines")
  question
}

pub fn Room.status(self) -> List<Text> { report.status(@state, @board) }

pub fn Room.case_status(self, case: Str) -> List<Text> { report.case_status(@state, @board, case) }

pub fn Room.docket(self) -> List<Text> { report.docket(@state, @board) }

// The line of a case's status that begins with this word.
pub fn Room.status_line(self, case: Str, word: Str) -> Text {
  @case_status(case).first_where(line => line.starts_with("{word} "))
    else panic("there's no {word} line")
}

// What's before the board on Z-1, which is all of the status after the protest.
pub fn Room.business(self) -> List<Text> {
  lines = @status()
  protest =
    lines.find_where(line => line.starts_with("protest Z-1 ")) else panic("Z-1 isn't being heard")
  lines[protest + 1..]
}

pub fn Room.recusals(self, case: Str) -> Text { @status_line(case, "recused") }

pub fn Room.awaited(self) -> Text {
  line = @status().last() else panic("a status is never empty")
  line.cut_text("awaited=").1 else panic("no roll call is open")
}

// What DOCKET and STATUS both call Z-1.
pub fn Room.stage(self) -> Text {
  line = @status_line("Z-1", "case")
  expect @docket().first() == line
  line.trim_prefix("case Z-1 ").trim_suffix(" Rezone 12 Elm Street for apartments")
}

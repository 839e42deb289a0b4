// Hearings of random steps on a Room, whose minutes and status are checked as they go.
import random
import ./attendance
import ./audit { audited_board, Auditor }
import ./board as boards { Board }
import ./helpers { all_five, example_board }
import ./quorum
import ./refusal { Refusal }
import ./room { empty_room, Room }
import ./state { State }
import ./words { Name }

// ## Random steps

fn pick(edit rng: random.Rng, choices: [Str]) -> Text { choices[rng.below(choices.size)] }

fn pick_kind(edit rng: random.Rng) -> Text { pick(edit rng, ["Approve", "Approve", "Deny"]) }

// A member recuses, or the clerk files their signature.
fn Room.step_aside(edit self, edit rng: random.Rng, member: Str, case: Str) {
  if rng.below(2) == 0 { return @say(member, "RECUSE {case}") }
  if not @state.attendance.present().has("kim") { return @join("kim") }
  @say("kim", "PROTEST {case} {member}")
}

fn Room.caller(self, case: Str) -> Name? {
  (present, named) = (@state.attendance.present(), @state.proceeding(case))
  quorum.caller(@board, present, @state.current().recused, named.recused)
}

// Takes one step of any kind, though mostly the kinds that move a vote along.
fn Room.take_random_step(edit self, edit rng: random.Rng) {
  member = pick(edit rng, all_five)
  presiding = quorum.presiding(@board, @state.attendance.present(), @state.current().recused)
  chair = pick(edit rng, [presiding else member, presiding else member, member])
  case = pick(edit rng, ["Z-1", "Z-2"])
  owner = pick(edit rng, ["lee", "pat", "raj", "sue", "tom", "city"])
  choice = pick(edit rng, ["aye", "aye", "aye", "nay", "abstain"])
  roll = @state.rolls_called - rng.below(8) / 7
  match rng.below(200) {
    0 => {
      @state.attendance = attendance.Attendance.new()
      @start()
    }
    1..=2 => @step_aside(edit rng, member, case)
    3..=8 => @leave(member)
    9..=34 => @join(pick(edit rng, [member, member, member, "kim"]))
    35..=39 => @now += 1m
    40..=47 => @say("kim", "PROTEST {case} {owner}")
    48..=53 => @say("kim", "RETRACT {case} {pick(edit rng, [owner, owner, member])}")
    54..=63 => @say(pick(edit rng, [@caller(case) else member, chair]), "CALL {case}")
    64..=73 => @say(member, "MOVE {pick_kind(edit rng)} {rng.below(99)} floors")
    74..=81 => @say(member, "AMEND {pick_kind(edit rng)} {rng.below(99)} units")
    82..=85 => @say(member, "WITHDRAW")
    86..=100 => @say(chair, "ROLL")
    101..=120 => @say(chair, "CLOSE")
    121..=123 => @say(member, @continue_for(1m * rng.below(4)))
    else => @say(member, "VOTE {max(roll, 0)} {choice}")
  }
}

// Takes a step in a hearing of Z-1 that piles up amendments, and then reopens and withdraws them.
fn Room.take_amending_step(edit self, edit rng: random.Rng) {
  member = pick(edit rng, all_five)
  (case, present) = (@state.current(), @state.attendance.present())
  chair = quorum.presiding(@board, present, case.recused) else member
  if not present.has(member) { return @join(member) }
  if @state.floor is none { return @say(@caller("Z-1") else member, "CALL Z-1") }

  if case.roll is some(open) {
    voter = case.awaited(@board, present).first() else return @say(chair, "CLOSE")
    return @say(voter, "VOTE {open.number} {pick(edit rng, ["aye", "nay"])}")
  }

  kind = pick_kind(edit rng)
  motion = case.motion else return @say(member, "MOVE {kind} {rng.below(99)} floors")
  pending = case.pending() else panic("a motion has been made")
  match (case.question(), rng.below(12)) {
    (_, 0) => @step_aside(edit rng, member, "Z-1")
    (:motion, _) => @say(member, "AMEND {motion.wording.cut(' ').0} {rng.below(99)} units")
    (_, 1..=4) => @say(pending.mover(), "WITHDRAW")
    else => @say(chair, "ROLL")
  }
}

// Takes a step in a hearing of Z-1 that's continued again and again, with recusals in between.
fn Room.take_continuing_step(edit self, edit rng: random.Rng) {
  member = pick(edit rng, all_five)
  case = @state.proceeding("Z-1")
  if not @state.attendance.present().has(member) { return @join(member) }
  if case.continued is not none and rng.below(2) == 0 {
    return if rng.below(2) == 0 { @step_aside(edit rng, member, "Z-1") } else { @now += 1m }
  }

  if @state.floor is none or case.roll is not none or rng.below(4) == 0 {
    return @take_amending_step(edit rng)
  }

  @say(member, if case.continuance is none { @continue_for(2m) } else { "ROLL" })
}

// ## Audits

fn audit_hearing(
  seed: u64,
  steps: Int,
  take_step: fn(edit Room, edit random.Rng) fails Refusal,
) -> Auditor {
  var room = empty_room(audited_board)
  var auditor = Auditor(), rng = random.new(seed)
  for _ in 0..steps {
    before = room.state.minutes.last_number()
    take_step(edit room, edit rng) catch _ {}  // Many steps are out of order, and are refused.
    lines = room.minutes_after(before)
    if lines.is_empty() { continue }
    auditor.read(lines, room.now)
    for case in ["Z-1", "Z-2"] { expect room.case_status(case) == auditor.status(case) }
  }

  auditor
}

fn audit_random_hearing(seed: u64) -> Int {
  audit_hearing(seed, 600, (room, rng) => room.take_random_step(edit rng)).results
}

test "the minutes of any hearing pass an audit" (seed: u64) {
  set_time_limit(120s)
  _ = audit_random_hearing(seed)
}

test "the minutes of a hearing with many amendments pass an audit" (seed: u64) {
  set_time_limit(120s)
  _ = audit_hearing(seed, 150, (room, rng) => room.take_amending_step(edit rng))
}

fn audit_continued_hearing(seed: u64) -> Auditor {
  audit_hearing(seed, 200, (room, rng) => room.take_continuing_step(edit rng))
}

test "the minutes of a hearing with many continuances pass an audit" (seed: u64) {
  set_time_limit(120s)
  _ = audit_continued_hearing(seed)
}

test "in random hearings some continuances lapse, some run their time, and some members sign" {
  audits = List.filled_by(20, seed => audit_continued_hearing(u64(seed)))
  expect audits.sum(it => it.lapses) >= 5 and audits.sum(it => it.returns) >= 10
  expect audits.sum(it => it.signers_recused) >= 10
}

test "random hearings get far enough to give the audit results to check" {
  expect List.filled_by(20, seed => audit_random_hearing(u64(seed))).sum() >= 40
}

// ## Edited boards

// The example's board with other people, rules, land and titles. Only its cases' names stay.
fn random_board(edit rng: random.Rng) -> Board {
  var file = copy example_board
  file = file.replace(`"cy"`, pick(edit rng, [`"cy"`, `"flo"`, `"gus", "cy"`]))
  file = file.replace(`"quorum": 3`, `"quorum": ` + pick(edit rng, ["1", "3", "5"]))
  file = file.replace("1/2", pick(edit rng, ["1/2", "3/5"]))
  file = file.replace("3/4", pick(edit rng, ["3/4", "2/3", "1/1"]))
  file = file.replace("1/5", pick(edit rng, ["1/5", "1/100", "9/10"]))
  file = file.replace("7501", pick(edit rng, ["7501", "1", "90000"]))
  file = file.replace(`["raj"]`, pick(edit rng, [`["raj"]`, `["lee", "tom"]`, `["val"]`]))
  file = file.replace(`"5-mill"]`, pick(edit rng, [`"5-mill"]`, `"5-mill", "10-elm"]`]))
  file = file.replace("apartments", pick(edit rng, ["apartments", "a quarry", "flats"]))
  boards.from_json(file)
}

test "a decided case reads the same, whatever becomes of the board" (seed: u64) {
  set_time_limit(120s)
  var room = empty_room(audited_board), rng = random.new(seed)
  while room.state.proceeding("Z-1").decision is none {
    // The title changes at every step, so only the one at the close will do.
    title = "Rezone 12 Elm Street for {rng.below(1_000)} homes"
    room.board =
      boards.from_json(audited_board.replace("Rezone 12 Elm Street for apartments", title))
    room.take_random_step(edit rng) catch _ {}

    // Recusals can leave a case without a quorum for good.
    if room.state.proceeding("Z-1").recused.size > 2 { room.state = State {} }
  }

  as_decided = room.case_status("Z-1")
  heading = room.status_line("Z-1", "case")
  expect heading.ends_with(" {room.board.case("Z-1").title}")
  room.board = random_board(edit rng)
  expect room.case_status("Z-1") == as_decided
  expect room.docket().first() == heading
}

// The audited board, after some of its owners, members and cases have been renamed or removed.
fn renamed_board(edit rng: random.Rng) -> Board {
  edits = [
    (`["city"]`, `["city-of-elm"]`),
    (`["lee", "pat"]`, `["pat"]`),
    (`500, "owners": ["raj"]`, `500, "owners": ["Raj"]`),  // He still has land near Z-2.
    (`"11-elm", "14-elm"`, `"11-elm"`),
    (`"members": ["ann", "bo"`, `"members": ["ann", "bo.smith"`),  // Bo is still an owner.
    (`"ed"`, `"ed.jones"`),
    (`"cy", "di"`, `"cy"`),
    (`["kim"]`, `["kim", "di"]`),
    ("Z-1", "Z-3"),
    ("Z-2", "Z-1"),
  ]
  loop {
    var file = copy audited_board
    for (from, to) in edits {
      if rng.below(4) == 0 { file = file.replace(from, to) }
    }

    return boards.from_json(file) catch _ { continue }  // A name may have come out twice.
  }
}

// The lines that a case should have, worked out from the names that its STATUS lists.
fn Room.warnings(self, case: Name) -> List<Text> {
  if @status_line(case, "case").words().get(2) is some("approved" | "denied") { return [] }
  owners = @board.case(case).nearby.parcels.values().flat_map(parcel => copy parcel.owners)
  var lines = List<Text>()
  for (word, role, known) in [
    ("signers", "signer", owners),
    ("recused", "recused", @board.members.keys()),
  ] {
    for name in (@status_line(case, word).words().get(1) else "-").split(',') {
      if name != "-" and not known.has(name) { lines.push("unmatched {case} {role} {name}") }
    }
  }

  lines
}

// The warnings come from this position on, and there are no others.
fn expect_warnings(lines: [Text], position: Size, warnings: [Text]) {
  expect lines.filter(line => line.starts_with("unmatched ")) == warnings
  expect lines[position..position + warnings.size] == warnings
}

// Returns the warnings that came as cases were called.
fn hear_through_edits(seed: u64) -> List<Text> {
  var room = empty_room(audited_board), rng = random.new(seed)
  var heard = List<Text>()
  for _ in 0..300 {
    before = room.state.minutes.last_number()
    (member, named) = (pick(edit rng, all_five), pick(edit rng, ["Z-1", "Z-2"]))
    {
      match rng.below(60) {
        0..=1 => {
          room.board = renamed_board(edit rng)
          room.start()
        }
        2..=3 => room.step_aside(edit rng, member, named)
        4..=9 => room.say(room.caller(named) else member, "CALL {named}")
        else => room.take_random_step(edit rng)
      }
    } catch _ {}

    lines = room.minutes_after(before)
    match (lines.first() else continue).words().list() {
      ["started"] => {
        position = 1 + lines.count(line => line.starts_with("dropped "))
        expect_warnings(lines, position, room.board.cases.keys().flat_map(it => room.warnings(it)))
      }
      ["called", case, ..] => {
        expect_warnings(lines, 1, room.warnings(case))
        heard.append(room.warnings(case))
      }
      else => expect_warnings(lines, 0, [])
    }

    for case, _ in room.board.cases {
      status = room.case_status(case)
      protest = status.find_where(line => line.starts_with("protest "))
        else panic("there's no protest line")
      expect_warnings(status, protest + 1, room.warnings(case))
    }
  }

  heard
}

test "however the file is edited, each start, call and STATUS says just who matches nobody" (
  seed: u64,
) {
  set_time_limit(120s)
  _ = hear_through_edits(seed)
}

test "hearings with edited files call cases with unmatched signers, and with unmatched recusals" {
  heard = List.filled_by(20, seed => hear_through_edits(u64(seed))).flat_map(lines => copy lines)
  for role in [" signer ", " recused "] { expect heard.count(line => line.contains(role)) >= 10 }
}

// An auditor who has only the minutes and the spec. It checks each quorum, question and result in
// them word for word, which the proofs don't. It knows its board by heart, and calls none of the
// server's code.
import time
import ./helpers { example_board }

// The example's board, except that every member shares Sue's land, and Ann shares Tom's too.
pub const audited_board: Text = example_board
  .replace(`["sue"]`, `["sue", "ann", "bo", "cy", "di", "ed"]`)
  .replace(`["tom"]`, `["tom", "ann"]`)

const members: List<Text> = ["ann", "bo", "cy", "di", "ed"]

type Amendment {
  label: Text,  // What the minutes have said that it's called.
  mover: Text,
  words: Text,
  verdict: Text = "pending",
  voters: List<Text> = [],
}

// A continuance that carried.
type PutOff { until: Text, voters: List<Text>, ayes: List<Text> }

type CaseNotes {
  recused: List<Text> = [],
  signers: List<Text> = [],
  motion: (Text, Text)? = none,  // Its mover and its first words.
  amendments: List<Amendment> = [],
  roll: Text? = none,           // The number of its open roll call.
  have_sat: Set<Text> = Set(),  // On this case, since that roll call began.
  result: Text? = none,         // The line that decided it.
  ruling: Text? = none,
  continuance: (Text, Text)? = none,  // Its mover and its time.
  put_off: PutOff? = none,
  stalls: Map<(Text, Text), Int> = Map(),  // Motions to deny or to continue, by kind and mover.
}

fn CaseNotes.settled(self) -> Int { @amendments.count(each => each.verdict != "pending") }

fn CaseNotes.motion_words(self) -> Text {
  var words = @motion?.1 else ""
  for each in @amendments {
    if each.verdict == "carried" { words = each.words }
  }

  words
}

fn CaseNotes.is_to(self, verb: Str) -> Bool { @motion_words().lower_ascii().starts_with(verb) }

// The label and the words of what has to be settled next.
fn CaseNotes.question(self) -> (Text, Text) {
  if @continuance is some((_, until)) { return ("continuance", until) }
  next = @amendments.get(@settled()) else return ("motion", @motion_words())
  (next.label, next.words)
}

fn CaseNotes.count_stall(edit self, kind: Text, mover: Text) {
  @stalls.increment((kind, mover))
  expect @stalls[(kind, mover)] <= 3
}

// Counts a continuance by the ballots of those who haven't recused.
fn CaseNotes.has_lapsed(self) -> Bool {
  put_off = @put_off else return false
  voters = put_off.voters.count(name => not @recused.has(name))
  voters < 3 or 2 * put_off.ayes.count(name => not @recused.has(name)) <= voters
}

fn time_of(text: Str) -> Moment { time.parse(text) else panic("{text} isn't a time") }

// Each later amendment takes the name of the one before it. Returns the lines that say so.
fn CaseNotes.withdraw_amendment(edit self, case: Str) -> List<Text> {
  first = @settled()
  var free_label = @amendments.remove(first).label, lines = List<Text>()
  for edit each in @amendments[first..] {
    lines.push("renumbered {case} {each.label} {free_label}")
    swap(edit each.label, edit free_label)
  }

  lines
}

pub type Auditor {
  present: Set<Text> = Set(),
  floor: Text = "",
  cases: Map<Text, CaseNotes> =
    Map.of_pairs([("", CaseNotes {}), ("Z-1", CaseNotes {}), ("Z-2", CaseNotes {})]),
  ballots: Map<(Text, Text), Text> = Map(),  // By roll call and member.
  rolls: Int = 0,
  pub readonly results: Int = 0,
  pub readonly lapses: Int = 0,
  pub readonly returns: Int = 0,  // Calls of a case that had been continued.
  pub readonly signers_recused: Int = 0,
}

pub fn Auditor.new() -> Auditor { Auditor {} }

// Reads the lines that one action added. The first says what was done, and the rest follow from it.
pub fn Auditor.read(edit self, lines: [Text], now: Moment) {
  first = lines.first() else return
  if first == "started" {
    @present = Set()
    return
  }

  (quorum_before, roll_before) = (@quorum_line(), @running_roll())
  var expected = @read_line(first, now)
  if @quorum_line() != quorum_before { expected.push(@quorum_line()) }
  sitting = @sitting()
  @notes(@floor).have_sat.extend(sitting)
  if @running_roll() != roll_before { expected.append(@roll_lines(@floor)) }

  expect lines == expected
  for _, case in @cases {
    for each in case.amendments { expect not each.voters.any(name => case.recused.has(name)) }
  }
}

// Returns the lines that the action should have, before those on the quorum and the roll call.
fn Auditor.read_line(edit self, line: Str, now: Moment) -> List<Text> {
  words = line.words().list()
  match words[..] {
    ["joined", name] => expect @present.add(name)
    ["reconnected", name] => expect @present.has(name)
    ["left", name] => expect @present.swap_remove(name)
    ["called", case, ..] => {
      if @notes(case).put_off.take() is some(put_off) {
        expect now >= time_of(put_off.until)
        @returns += 1
      }

      @floor = case
      return ["called {case} {title(case)}"]
    }
    ["recused", case, name] => {
      lines = [line] + @recuse(case, name)
      if not @cases[case].has_lapsed() { return lines }
      @notes(case).put_off = none
      @lapses += 1
      return lines + ["lapsed {case}"]
    }
    ["signed", case, owner] => {
      @notes(case).signers.push(owner)
      lines: List<Text> = [line, @protest_line(case)]
      if not members.has(owner) or @cases[case].recused.has(owner) { return lines }
      @signers_recused += 1
      return lines + @read_line("recused {case} {owner}", now)
    }
    ["retracted", case, owner] => {
      @notes(case).signers.retain(signer => signer != owner)
      return [line, @protest_line(case)]
    }
    ["moved", case, mover, ..] => {
      expect case == @floor and @sitting().has(mover) and @cases[case].motion is none
      @notes(case).motion = (copy mover, words[3..].join(" "))
      expect @cases[case].is_to("approve") or @cases[case].is_to("deny")
      expect @cases[case].continuance is none
      if @cases[case].is_to("deny") { @notes(case).count_stall("deny", mover) }
    }
    ["proposed", case, "continuance", mover, until] => {
      expect case == @floor and @sitting().has(mover) and now < time_of(until)
      edit notes = @notes(case)
      expect notes.continuance is none and notes.roll is none
      notes.continuance = (copy mover, copy until)
      notes.count_stall("continue", mover)
    }
    ["proposed", case, label, mover, ..] => {
      @notes(case).amendments.push(Amendment { label, mover, words: words[4..].join(" ") })
      expect case == @floor and @sitting().has(mover) and label == @cases[case].question().0
      expect label == "amendment-{@cases[case].amendments.size}"
      expect @cases[case].is_to(words[4].lower_ascii())
    }
    ["withdrawn", case, label] => {
      expect case == @floor and label == @cases[case].question().0
      edit notes = @notes(case)
      if label == "continuance" {
        notes.continuance = none
      } else if label == "motion" {
        expect not notes.amendments.any(each => each.verdict == "carried")
        notes.motion = none
        notes.amendments = []
      } else {
        return [line] + notes.withdraw_amendment(case)
      }
    }
    ["question", ..] => {
      expect @cases[@floor].roll is none
      @rolls += 1
      @notes(@floor).roll = "{@rolls}"
      @notes(@floor).have_sat = Set()
      return []
    }
    ["voted", roll, name, choice] => {
      expect @running_roll() == roll and @sitting().has(name) and not @ballots.has((roll, name))
      @ballots[(roll, name)] = choice
    }
    ["result", ..] => return @close()
    else => panic("nobody could have done this: {line}")
  }

  [line]
}

fn Auditor.notes(edit self, case: Str) -> edit CaseNotes { @cases[case] }

fn Auditor.recuse(edit self, case: Str, name: Str) -> List<Text> {
  edit notes = @notes(case)
  expect notes.result is none
  notes.recused.push(name)
  first = notes.amendments.find_where(each => each.voters.has(name)) else return []

  var lines = List<Text>()
  for index in first..notes.settled() {
    notes.amendments[index].verdict = "pending"
    notes.amendments[index].voters = []
    lines.push("reopened {case} {notes.amendments[index].label}")
  }

  if notes.roll.take() is some(roll) { lines.push("roll {roll} canceled") }
  lines
}

// Counts the roll call on the floor, and returns the lines that should announce its result.
fn Auditor.close(edit self) -> List<Text> {
  case = copy @floor
  roll = @running_roll() else panic("no roll call is running")
  expect @cases[case].result is none
  voters = members.filter(name => @answer(case, name) is not none)
  expect voters.count(name => @present.has(name)) >= 3

  in_favor = @voters(case, "aye")
  (ayes, nays) = (in_favor.size, @voters(case, "nay").size)
  has_enough = if @is_raised(case) { 4 * ayes >= 3 * voters.size } else { 2 * ayes > voters.size }
  verdict = if has_enough { "carried" } else { "failed" }
  label = @cases[case].question().0
  count = "{ayes}-{nays}-{voters.size - ayes - nays}"
  line = "result {roll} {case} {label} {verdict} {count} {@tally(case)}"

  @results += 1
  edit notes = @notes(case)
  notes.roll = none
  if notes.continuance.take() is some((_, until)) {
    if not has_enough { return [line] }
    notes.put_off = PutOff { until, voters, ayes: in_favor }
    @floor = ""
    return [line, "continued {case} {until}"]
  }

  if label != "motion" {
    index = notes.settled()
    notes.amendments[index].verdict = verdict
    notes.amendments[index].voters = voters
    return [line]
  }

  if notes.is_to("deny") and not has_enough {
    notes.motion = none
    notes.amendments = []
    return [line, "cleared {case} motion"]
  }

  ruling = if notes.is_to("approve") and has_enough { "approved" } else { "denied" }
  notes.result = line
  notes.ruling = ruling
  @floor = ""
  [line, "decided {case} {ruling}"]
}

// ## Where things stand

fn Auditor.sitting(self) -> List<Text> {
  members.filter(name => @present.has(name) and not @cases[@floor].recused.has(name))
}

fn Auditor.running_roll(self) -> Text? {
  if @sitting().size >= 3 { @cases[@floor].roll } else { none }
}

// How a member's answer to the case's open roll call counts.
fn Auditor.answer(self, case: Str, name: Str) -> Text? {
  if @cases[case].recused.has(name) { none } else { @ballots.get((try @cases[case].roll, name)) }
}

fn Auditor.voters(self, case: Str, choice: Str) -> List<Text> {
  members.filter(name => @answer(case, name) == choice)
}

fn Auditor.is_raised(self, case: Str) -> Bool {
  notes = @cases[case]
  notes.question().0 == "motion" and notes.is_to("approve") and is_protested(case, notes.signers)
}

// Worked out by hand from the board's parcels.
fn is_protested(case: Str, signers: [Text]) -> Bool {
  if case == "Z-2" {
    return signers.has("raj") or signers.has("tom") or signers.has("ann")
  }

  signers.has("city") or (signers.has("raj") and (signers.has("lee") or signers.has("pat")))
}

// ## How it should read

fn title(case: Str) -> Str {
  if case == "Z-1" {
    "Rezone 12 Elm Street for apartments"
  } else {
    "Allow a boatyard at 3 Mill Lane"
  }
}

fn listed(names: [Text]) -> Text {
  if names.is_empty() { "-" } else { names.join(",") }
}

fn Auditor.quorum_line(self) -> Text {
  sitting = @sitting()
  presiding = sitting.first() else members.first_where(name => @present.has(name)) else "-"
  standing = if sitting.size >= 3 { "met" } else { "lacking" }
  "quorum {standing} sitting={sitting.size} needed=3 presiding={presiding}"
}

fn Auditor.protest_line(self, case: Str) -> Text {
  signers = @cases[case].signers
  parcels: List<(Int, List<Text>)> = if case == "Z-1" {
    [(1500, ["lee", "pat"]), (500, ["raj"]), (499, members + ["sue"]), (7501, ["city"])]
  } else {
    [(9000, ["raj"]), (4000, ["tom", "ann"])]
  }

  signed = parcels.sum(((area, owners)) => if owners.any(it => signers.has(it)) { area } else { 0 })
  standing = if is_protested(case, signers) { "valid" } else { "short" }
  "protest {case} {standing} area={signed}/{parcels.sum(parcel => parcel.0)} needs>=1/5"
}

fn Auditor.tally(self, case: Str) -> Text {
  needs = if @is_raised(case) { "needs>=3/4" } else { "needs>1/2" }
  needs
    + ["aye", "nay", "abstain"].map(choice => " {choice}={listed(@voters(case, choice))}").join("")
}

fn Auditor.roll_lines(self, case: Str) -> List<Text> {
  notes = @cases[case]
  roll = notes.roll else return []
  (label, words) = notes.question()
  stage = if @running_roll() == roll { "open" } else { "suspended" }
  awaited = members
    .filter(name => @present.has(name) or notes.have_sat.has(name))
    .filter(name => not notes.recused.has(name) and @answer(case, name) is none)
  [
    "question {roll} {case} {label} {words}",
    "roll {roll} {stage} {@tally(case)} awaited={listed(awaited)}",
  ]
}

// What `STATUS case` should say.
pub fn Auditor.status(self, case: Str) -> List<Text> {
  notes = @cases[case]
  stage = match notes.ruling {
    some(ruling) => ruling[..]
    none if notes.put_off is not none => "continued"
    none => if @floor == case { "hearing" } else { "waiting" }
  }

  var lines: List<Text> = [
    "case {case} {stage} {title(case)}",
    "recused {listed(notes.recused)}",
    "signers {listed(notes.signers)}",
    @protest_line(case),
  ]
  if notes.motion is some((mover, _)) { lines.push("motion {mover} {notes.motion_words()}") }
  for each in notes.amendments {
    lines.push("{each.label} {each.verdict} {each.mover} {each.words}")
  }

  if notes.continuance is some((mover, until)) { lines.push("continuance pending {mover} {until}") }
  if notes.put_off is some(put_off) { lines.push("continued {case} {put_off.until}") }
  lines.append(@roll_lines(case))
  if notes.result is some(line) { lines.push(line) }
  lines
}

// An auditor who has only the minutes and the spec, and checks each quorum and result in them. It
// knows the example's board by heart, and calls none of the server's code.

const members: List<Text> = ["ann", "bo", "cy", "di", "ed"]

type CaseNotes {
  recused: Set<Text> = Set(),
  signers: Set<Text> = Set(),
  amendment_voters: Map<Text, List<Text>> = Map(),  // For each amendment that stands settled.
  unsettled: Int = 0,
  is_decided: Bool = false,
}

pub type Auditor {
  present: Set<Text> = Set(),
  floor: Text = "",
  cases: Map<Text, CaseNotes> =
    Map.of_pairs([("", CaseNotes {}), ("Z-1", CaseNotes {}), ("Z-2", CaseNotes {})]),
  ballots: Map<(Text, Text), Text> = Map(),  // By roll call and member.
  announced_sitting: Text = "sitting=0",
  pub readonly results: Int = 0,
}

pub fn Auditor.new() -> Auditor { Auditor {} }

// Reads the lines that one action added.
pub fn Auditor.read(edit self, lines: [Text]) {
  for line in lines { @read_line(line) }

  expect @announced_sitting == "sitting={@sitting().size}"
  for _, case in @cases {
    for _, voters in case.amendment_voters { expect not voters.any(name => case.recused.has(name)) }
  }
}

fn Auditor.read_line(edit self, line: Str) {
  match line.words().list()[..] {
    ["started"] => {
      @present = Set()
      @announced_sitting = "sitting=0"
    }
    ["joined", name] => _ = @present.add(name)
    ["left", name] => _ = @present.swap_remove(name)
    ["called", case, ..] => @floor = case
    ["recused", case, name] => _ = @notes(case).recused.add(name)
    ["signed", case, owner] => _ = @notes(case).signers.add(owner)
    ["retracted", case, owner] => _ = @notes(case).signers.swap_remove(owner)
    ["proposed", case, ..] => @notes(case).unsettled += 1
    ["withdrawn", case, "motion"] => @notes(case).amendment_voters = Map()
    ["withdrawn", case, _] => @notes(case).unsettled -= 1
    ["reopened", case, amendment] => {
      _ = @notes(case).amendment_voters.swap_remove(amendment)
      @notes(case).unsettled += 1
    }
    ["quorum", standing, sitting, ..] => {
      expect (standing == "met") == (@sitting().size >= 3)
      @announced_sitting = sitting
    }
    ["voted", roll, name, choice] => {
      expect @sitting().has(name) and not @ballots.has((roll, name))
      @ballots[(roll, name)] = choice
    }
    ["result", roll, case, question, verdict, count, ..] =>
      @check_result(roll, case, question, verdict, count)
    else => {}
  }
}

fn Auditor.notes(edit self, case: Str) -> edit CaseNotes { @cases[case] }

fn Auditor.sitting(self) -> List<Text> {
  members.filter(name => @present.has(name) and not @cases[@floor].recused.has(name))
}

fn Auditor.check_result(edit self, roll: Str, case: Str, question: Str, verdict: Str, count: Str) {
  expect case == @floor and not @cases[case].is_decided
  voters = members.filter(name => @ballots.has((roll, name)) and not @cases[case].recused.has(name))
  expect voters.count(name => @present.has(name)) >= 3

  ayes = voters.count(name => @ballots[(roll, name)] == "aye")
  nays = voters.count(name => @ballots[(roll, name)] == "nay")
  expect count == "{ayes}-{nays}-{voters.size - ayes - nays}"

  is_raised = question == "motion" and is_protested(case, @cases[case].signers)
  has_enough = if is_raised { 4 * ayes >= 3 * voters.size } else { 2 * ayes > voters.size }
  expect (verdict == "carried") == has_enough

  @results += 1
  if question == "motion" {
    expect @cases[case].unsettled == 0
    @notes(case).is_decided = true
    @floor = ""
  } else {
    @notes(case).unsettled -= 1
    @notes(case).amendment_voters[question] = voters
  }
}

// Worked out by hand from the example's parcels.
fn is_protested(case: Str, signers: Set<Text>) -> Bool {
  if case == "Z-2" { return signers.has("raj") or signers.has("tom") }
  signers.has("city") or (signers.has("raj") and (signers.has("lee") or signers.has("pat")))
}

// A test of each rule of order, on a Room, with no server.
import ./board as boards
import ./helpers { all_five, example_board, oak_board }
import ./room { Room, room_amended, room_before_call, room_continued, room_voting, room_with }

const three: [Str] = ["ann", "bo", "cy"]
const three_to_two = "aye=ann,bo,cy nay=di,ed abstain=-"

// ## Cases and recusals

test "only whoever presides calls a case, and only a member recuses" {
  var room = room_with(["ann", "bo", "cy"])
  expect room.say(each("bo", "kim"), "CALL Z-2") fails :not_presiding
  expect room.say("kim", "RECUSE Z-1") fails :not_a_member
  expect room.say("ann", each("CALL Z-9", "RECUSE Z-9")) fails :no_such_case
  expect room.say("di", "RECUSE Z-1") fails :replaced
}

test "a recusal changes the quorum and the chair on that case alone" {
  var room = room_with(["ann", "bo", "cy"])
  room.ok("ann", "RECUSE Z-1")
  expect room.latest(2) == ["recused Z-1 ann", "quorum lacking sitting=2 needed=3 presiding=bo"]
  expect room.say("ann", "CALL Z-2") fails :not_presiding

  room.ok("bo", "CALL Z-2")
  expect room.latest(1) == ["quorum met sitting=3 needed=3 presiding=ann"]
  expect room.docket() == [
    "case Z-1 waiting Rezone 12 Elm Street for apartments",
    "case Z-2 hearing Allow a boatyard at 3 Mill Lane",
  ]
}

test "a recusal can come before the case is called, and outlasts a connection" {
  var room = room_with(["ann", "bo", "cy"])
  room.ok("bo", "RECUSE Z-2")
  room.leave("bo")
  room.join("bo")
  room.ok("ann", "CALL Z-2")
  expect room.status().has("quorum lacking sitting=2 needed=3 presiding=ann")
  expect room.status().has("recused bo")
}

test "a board whose members have all recused can go on to another case" {
  var room = room_with(all_five)
  for name in room.board.members.keys() { room.ok(name, "RECUSE Z-1") }
  room.ok("ann", "CALL Z-2")
  expect room.latest(1) == ["quorum met sitting=5 needed=3 presiding=ann"]
}

test "a chair doesn't call a case from which she has recused" {
  var room = room_before_call(all_five)
  room.ok("ann", "RECUSE Z-2")
  expect room.say(each("ann", "cy"), "CALL Z-2") fails :not_presiding
  room.ok("ann", "CALL Z-1")
  expect room.say("ann", "CALL Z-2") fails :not_presiding
  room.ok("bo", "CALL Z-2")
  expect room.status().has("quorum met sitting=4 needed=3 presiding=bo")
  expect room.say("ann", "CALL Z-1") fails :not_presiding
  room.ok("bo", "CALL Z-1")
}

test "if nobody here sits on both cases, the first who sits on the named one calls it" {
  var room = room_before_call(["ann", "bo"])
  room.ok("ann", "RECUSE Z-2")
  room.ok("bo", "RECUSE Z-1")
  room.ok("ann", "CALL Z-1")
  expect room.say("ann", "CALL Z-2") fails :not_presiding
  room.ok("bo", "CALL Z-2")
  room.ok("bo", "RECUSE Z-2")
  expect room.say(each("ann", "bo"), "CALL Z-2") fails :not_presiding
  expect room.say("bo", "CALL Z-1") fails :not_presiding
  room.ok("ann", "CALL Z-1")
}

test "a case that has been taken out of the board's file leaves the floor" {
  var room = room_with(["ann"])
  room.board = boards.from_json(example_board.replace("Z-1", "Z-3"))
  room.start()
  expect room.latest(1) == ["dropped Z-1"]
  expect room.state.floor is none
}

// ## Motions and roll calls

test "a motion is decided by a roll call, once and for all" {
  var room = room_voting(["ann", "bo", "cy", "di"])
  room.vote("aye", ["ann", "cy", "di"])
  expect room.say("ann", "CLOSE") fails :waiting
  room.vote("nay", ["bo"])
  expect room.close()
    == "result 1 Z-1 motion carried 3-1-0 needs>1/2 aye=ann,cy,di nay=bo abstain=-"
  expect room.say("ann", each("CALL Z-1", "RECUSE Z-1")) fails :decided
  expect room.say("ann", each("MOVE Deny it", "ROLL", "VOTE 1 nay", "CLOSE")) fails :no_case
}

test "CALL checks its sender before it checks that the case is undecided" {
  var room = room_before_call(all_five)
  room.ok("ann", "RECUSE Z-1")
  for line in ["CALL Z-1", "MOVE Approve it", "ROLL"] { room.ok("bo", line) }
  room.vote("aye", ["bo", "cy", "di", "ed"])
  room.ok("bo", "CLOSE")
  expect room.stage() == "approved"
  expect room.say("ann", "CALL Z-1") fails :not_presiding
  expect room.say("bo", "CALL Z-1") fails :decided
}

test "a result reads the same after the board has changed" {
  var room = room_voting(["ann", "bo", "cy"])
  room.vote("aye", ["ann", "bo", "cy"])
  result = room.close()
  room.board = boards.from_json(example_board.replace(`"cy"`, `"flo"`).replace("1/2", "3/5"))
  expect room.case_status("Z-1").last() == result
}

test "a tie fails" {
  var room = room_voting(["ann", "bo", "cy", "di"])
  room.vote("aye", ["ann", "bo"])
  room.vote("nay", ["cy", "di"])
  expect room.close().contains("failed 2-2-0")
}

test "there's one motion at a time, which its mover can withdraw until the roll is called" {
  var room = room_with(["ann", "bo", "cy"])
  expect room.say("ann", each("ROLL", "WITHDRAW")) fails :no_motion
  room.ok("bo", "MOVE Approve it")
  expect room.say("cy", "MOVE Deny it") fails :motion_pending
  expect room.say("ann", "WITHDRAW") fails :not_the_mover
  expect room.say("ann", each("VOTE 1 aye", "CLOSE")) fails :no_roll
  room.ok("bo", "WITHDRAW")
  room.ok("ann", "MOVE Deny it")
  room.ok("ann", "ROLL")
  expect room.latest(2) == [
    "question 1 Z-1 motion Deny it",
    "roll 1 open needs>1/2 aye=- nay=- abstain=- awaited=ann,bo,cy",
  ]
  expect room.say("ann", each("WITHDRAW", "ROLL", "CALL Z-2")) fails :roll_open
  expect room.say("ann", "VOTE 2 aye") fails :no_roll
}

test "a clerk doesn't take part, and only whoever presides runs the roll" {
  var room = room_voting(["ann", "bo", "cy"])
  expect room.say(
    "kim",
    each("MOVE Deny it", "AMEND x", "WITHDRAW", "VOTE 1 aye"),
  ) fails :not_a_member
  expect room.say(each("kim", "bo"), each("ROLL", "CLOSE")) fails :not_presiding
}

test "no business is done without a quorum, even if every ballot is in" {
  var room = room_voting(["ann", "bo", "cy"])
  room.vote("aye", ["ann", "bo", "cy"])
  if each(true, false) { room.leave("cy") } else { room.ok("cy", "RECUSE Z-1") }
  expect room.say(
    "ann",
    each("CLOSE", "ROLL", "VOTE 1 aye", "MOVE x", "AMEND x", "WITHDRAW"),
  ) fails :no_quorum
}

test "a recusal strikes the member's ballot, and they take no further part" {
  var room = room_voting(all_five)
  room.vote("aye", ["ann", "bo", "cy"])
  room.vote("nay", ["di", "ed"])
  room.ok("bo", "RECUSE Z-1")
  expect room.say(
    "bo",
    each("VOTE 1 aye", "MOVE x", "AMEND x", "WITHDRAW", "RECUSE Z-1"),
  ) fails :recused
  expect room.close().contains("failed 2-2-0")
}

test "a recused member's motion stays before the board, and can be amended but not withdrawn" {
  var room = room_with(all_five)
  for line in ["MOVE Approve one unit", "RECUSE Z-1"] { room.ok("ed", line) }
  expect room.say("ed", "WITHDRAW") fails :recused
  expect room.say("ann", "WITHDRAW") fails :not_the_mover
  expect room.status().has("motion ed Approve one unit")
  room.ok("bo", "AMEND Approve ten units")
}

test "a ballot outlasts its member's connection, and can't be cast again" {
  var room = room_voting(["ann", "bo", "cy", "di"])
  room.vote("nay", ["bo"])
  room.leave("bo")
  room.join("bo")
  expect room.say("bo", each("VOTE 1 nay", "VOTE 1 aye")) fails :already_voted
  room.leave("bo")
  room.vote("aye", ["ann", "cy"])
  room.vote("nay", ["di"])
  expect room.close().contains("failed 2-2-0")
}

// ## Interrupted votes

test "a roll call is suspended without a quorum, and resumes where it stopped" {
  var room = room_voting(["ann", "bo", "cy"])
  room.vote("aye", ["ann"])
  room.leave("cy")
  expect room.latest(1) == ["roll 1 suspended needs>1/2 aye=ann nay=- abstain=- awaited=bo,cy"]

  room.now += 1h
  room.join("di")
  expect room.latest(1) == ["roll 1 open needs>1/2 aye=ann nay=- abstain=- awaited=bo,cy,di"]
  room.vote("aye", ["bo", "di"])
  expect room.say("ann", "CLOSE") fails :waiting
  room.join("cy")
  room.vote("nay", ["cy"])
  expect room.close().contains("carried 3-1-0")
}

test "a member who is silent or has dropped off is waited for, but only for a minute" {
  var room = room_voting(["ann", "bo", "cy", "di"])
  room.vote("aye", ["ann", "bo", "cy"])
  if each(true, false) { room.leave("di") }
  room.now += 59999ms
  expect room.say("ann", "CLOSE") fails :waiting
  room.now += 1ms
  expect room.say("ann", "CALL Z-2") fails :roll_open
  expect room.close().contains("carried 3-0-0")
}

test "a silent member doesn't make up a vote's quorum, or keep the board from other cases" {
  var room = room_voting(["ann", "bo", "cy"])
  room.vote("aye", ["ann", "bo"])
  room.now += 1m
  expect room.say("ann", "CLOSE") fails :too_few_answers
  room.ok("ann", "CALL Z-2")
}

test "a suspended roll call waits while another case is heard" {
  var room = room_voting(["ann", "bo", "cy"])
  room.vote("nay", ["bo"])
  room.ok("cy", "RECUSE Z-1")
  room.ok("ann", "CALL Z-2")
  expect room.say("ann", "VOTE 1 aye") fails :no_roll

  room.join("di")
  room.ok("ann", "CALL Z-1")
  expect room.latest(1) == ["roll 1 open needs>1/2 aye=- nay=bo abstain=- awaited=ann,di"]
  expect room.say("bo", "VOTE 1 aye") fails :already_voted
}

test "a latecomer who drops off is waited for, but gets no more time" {
  var room = room_voting(["ann", "bo", "cy"])
  room.vote("aye", ["ann", "bo", "cy"])
  room.now += 59s
  room.join("di")
  room.leave("di")
  expect room.say("ann", "CLOSE") fails :waiting
  room.now += 1s
  expect room.close().contains("carried 3-0-0")
}

test "a member who came and went while a roll call was suspended is awaited, unless they recused" {
  var room = room_voting(["ann", "bo", "cy"])
  room.vote("aye", ["ann", "bo", "cy"])
  for name in ["bo", "cy"] { room.leave(name) }
  room.join("di")
  room.leave("di")
  room.join("ed")
  room.ok("ed", "RECUSE Z-1")
  room.join("ed")
  for name in ["bo", "cy"] { room.join(name) }
  expect room.awaited() == "di"
  expect room.say("ann", "CLOSE") fails :waiting
}

test "a member who was here when a case was called again is awaited, but not one who missed it" {
  var room = room_voting(["ann", "bo", "cy"])
  room.vote("aye", ["ann", "bo", "cy"])
  for name in ["bo", "cy"] { room.leave(name) }
  room.ok("ann", "CALL Z-2")
  room.join("ed")
  room.leave("ed")
  room.join("di")
  room.ok("ann", "CALL Z-1")
  room.leave("di")
  for name in ["bo", "cy"] { room.join(name) }
  expect room.awaited() == "di"
}

// ## Amendments

test "amendments are settled one at a time, and the motion takes the words of the last that carried" {
  var room = room_with(["ann", "bo", "cy"])
  expect room.say("bo", "AMEND Approve 2 floors") fails :no_motion
  room.ok("ann", "MOVE Approve it")
  expect room.settle("Approve 2 floors", ["ann", "bo"], ["cy"])
    .contains("amendment-1 carried 2-1-0")
  expect room.settle("Approve 3 floors", ["bo", "cy"], ["ann"]).contains("amendment-2 carried")
  expect room.settle("Approve 9 floors", ["bo"], ["ann", "cy"]).contains("amendment-3 failed")

  room.ok("cy", "AMEND Approve 0 floors")
  expect room.say("bo", "AMEND Approve 1 floor") fails :amendment_pending
  expect room.say("ann", "WITHDRAW") fails :not_the_mover
  expect room.business() == [
    "motion ann Approve 3 floors",
    "amendment-1 carried bo Approve 2 floors",
    "amendment-2 carried bo Approve 3 floors",
    "amendment-3 failed bo Approve 9 floors",
    "amendment-4 pending cy Approve 0 floors",
  ]

  room.ok("cy", "WITHDRAW")
  room.ok("ann", "ROLL")
  expect room.question() == "question 4 Z-1 motion Approve 3 floors"
  expect room.say("bo", "AMEND Approve 1 floor") fails :roll_open
  expect room.say("bo", "VOTE 3 aye") fails :no_roll
}

test "a withdrawn motion takes its failed amendments with it" {
  var room = room_with(["ann", "bo", "cy"])
  room.ok("ann", "MOVE Approve it")
  _ = room.settle("Approve 2 floors", [], ["ann", "bo", "cy"])
  room.ok("ann", "WITHDRAW")
  room.ok("cy", "MOVE Deny it")
  expect room.business() == ["motion cy Deny it"]
}

test "a motion that the board has amended can't be withdrawn, though a pending amendment can" {
  var room = room_amended(ayes: ["ann", "cy", "di", "ed"])
  expect room.say("bo", "WITHDRAW") fails :amended
  expect room.say("di", "WITHDRAW") fails :not_the_mover
  proposer = each("di", "bo")
  room.ok(proposer, "AMEND Approve 50 units")
  room.ok(proposer, "WITHDRAW")
  expect room.say("bo", "WITHDRAW") fails :amended
  expect room.status().has("motion bo Approve 40 units")
}

test "a failed amendment doesn't free an amended motion, and other refusals come before amended" {
  var room = room_amended(ayes: ["ann", "cy", "di", "ed"])
  _ = room.settle("Approve 80 units", ["bo"], ["ann", "cy", "di", "ed"])
  expect room.say("bo", "WITHDRAW") fails :amended
  room.ok("ann", "ROLL")
  expect room.say("bo", "WITHDRAW") fails :roll_open
  for name in ["cy", "di", "ed"] { room.leave(name) }
  expect room.say("bo", "WITHDRAW") fails :no_quorum
}

test "an amendment that failed leaves the motion with its mover" {
  var room = room_amended(ayes: ["cy"])
  expect room.say("bo", "WITHDRAW") succeeds
}

test "an amendment that a recusal has reopened leaves the motion with its mover" {
  var room = room_amended(ayes: ["ann", "cy", "di", "ed"])
  room.ok("ed", "RECUSE Z-1")
  for name in ["cy", "bo"] { expect room.say(name, "WITHDRAW") succeeds }
}

test "a recusal reopens the amendments from the first that the member voted on" {
  var room = room_with(["ann", "bo", "cy"])
  room.ok("ann", "MOVE Approve it")
  _ = room.settle("Approve 2 floors", ["ann", "bo", "cy"], [])
  room.join("di")
  _ = room.settle("Approve 3 floors", ["ann", "bo", "di"], ["cy"])
  room.leave("di")
  _ = room.settle("Approve 9 floors", ["bo", "cy"], ["ann"])
  room.ok("ann", "ROLL")

  room.join("di")
  room.ok("di", "RECUSE Z-1")
  expect room.latest(5) == [
    "recused Z-1 di",
    "reopened Z-1 amendment-2",
    "reopened Z-1 amendment-3",
    "roll 4 canceled",
    "quorum met sitting=3 needed=3 presiding=ann",
  ]
  expect room.status().has("motion ann Approve 2 floors")
  room.ok("ann", "ROLL")
  expect room.question() == "question 5 Z-1 amendment-2 Approve 3 floors"
}

test "when a reopened amendment is withdrawn, the minutes say that the later ones have moved up" {
  var room = room_with(["ann", "bo", "cy", "di"])
  room.ok("ann", "MOVE Approve it")
  for wording in ["Approve 2 floors", "Approve 3 floors", "Approve 9 floors"] {
    _ = room.settle(wording, ["ann", "bo", "cy"], ["di"])
  }

  room.ok("di", "RECUSE Z-1")
  room.ok("bo", "WITHDRAW")
  expect room.latest(3) == [
    "withdrawn Z-1 amendment-1",
    "renumbered Z-1 amendment-2 amendment-1",
    "renumbered Z-1 amendment-3 amendment-2",
  ]

  room.ok("ann", "ROLL")
  expect room.question() == "question 4 Z-1 amendment-1 Approve 3 floors"
}

test "one member's amendments run out, and the others' don't" {
  var room = room_with(["ann", "bo", "cy"])
  room.ok("ann", "MOVE Approve it")
  for _ in 0..10 { _ = room.settle("Approve later", ["bo"], ["ann", "cy"]) }
  expect room.say("bo", each("AMEND Approve later", "AMEND Deny it")) fails :too_many_amendments
  room.ok("cy", "AMEND Approve sooner")
}

// ## Protests

test "only a clerk files a signature, and only a neighbor's" {
  var room = room_with(["ann"])
  room.file_signatures(["lee"])
  expect room.say("ann", each("PROTEST Z-1 raj", "RETRACT Z-1 lee")) fails :not_a_clerk
  expect room.say("kim", each("PROTEST Z-1 tom", "PROTEST Z-1 nobody")) fails :not_a_neighbor
  expect room.say("kim", "PROTEST Z-1 lee") fails :already_signed
  expect room.say("kim", "RETRACT Z-1 pat") fails :not_signed
}

test "co-owners, land that's far away and another case's protest add nothing" {
  var room = room_voting(["ann", "bo", "cy"])
  room.ok("kim", "PROTEST Z-2 raj")
  room.file_signatures(["lee", "pat", "sue"])
  expect room.latest(1) == ["protest Z-1 short area=1999/10000 needs>=1/5"]
  room.vote("aye", ["ann", "bo"])
  room.vote("nay", ["cy"])
  expect room.close().contains("carried 2-1-0 needs>1/2")
  expect room.say("kim", each("PROTEST Z-1 raj", "RETRACT Z-1 lee")) fails :decided
}

test "a protest that becomes valid during the roll call raises the votes needed" {
  var room = room_voting(all_five)
  room.vote("aye", ["ann", "bo", "cy"])
  room.vote("nay", ["di", "ed"])
  room.file_signatures(["lee", "raj"])
  expect room.latest(1) == ["protest Z-1 valid area=2000/10000 needs>=1/5"]
  expect room.close().contains("failed 3-2-0 needs>=3/4")
}

test "a protest stands on a co-owner's signature, and falls when the last is retracted" {
  var room = room_voting(["ann", "bo", "cy"])
  room.file_signatures(["lee", "pat", "raj"])
  room.ok("kim", "RETRACT Z-1 lee")
  expect room.latest(1) == ["protest Z-1 valid area=2000/10000 needs>=1/5"]
  room.ok("kim", "RETRACT Z-1 pat")
  room.vote("aye", ["ann", "bo"])
  room.vote("nay", ["cy"])
  expect room.close().contains("carried 2-1-0 needs>1/2")
}

test "under a protest, an amendment takes a majority and its motion the supermajority" {
  var room = room_with(all_five)
  room.file_signatures(["city"])
  room.ok("ann", "MOVE Approve it")
  expect room.settle("Approve 2 floors", ["ann", "bo", "cy"], ["di", "ed"])
    .contains("carried 3-2-0 needs>1/2")
  room.leave("ed")
  room.ok("ann", "ROLL")
  room.vote("aye", ["ann", "bo", "cy"])
  room.vote("abstain", ["di"])
  expect room.close().contains("motion carried 3-0-1 needs>=3/4")
}

// ## Approving and denying

test "a motion is to approve or to deny, and its amendments are of the same kind" {
  var room = room_with(all_five)
  expect room.say("bo", each("MOVE Table it", "MOVE Approved")) fails :wrong_kind
  room.ok("bo", "MOVE Approve 80 units")
  expect room.say("cy", "MOVE Table it") fails :motion_pending
  expect room.say("cy", each("AMEND Deny it", "AMEND 40 units")) fails :wrong_kind
  room.ok("cy", "AMEND APPROVE 40 units")
  expect room.say("di", "AMEND Deny it") fails :amendment_pending
}

test "a motion to deny can't be amended into an approval" {
  var room = room_with(all_five)
  room.ok("bo", "MOVE Deny it")
  expect room.say("cy", "AMEND Approve it") fails :wrong_kind
}

test "a protest doesn't raise the vote on a motion to deny" {
  var room = room_with(all_five)
  room.file_signatures(["city"])
  room.ok("bo", "MOVE Deny the rezoning")
  _ = room.put(three)
  expect room.latest(2)
    == ["result 1 Z-1 motion carried 3-2-0 needs>1/2 {three_to_two}", "decided Z-1 denied"]
  expect room.stage() == "denied"
  expect room.status()
    == ["present ann,bo,cy,di,ed,kim", "quorum met sitting=5 needed=3 presiding=ann"]
  expect room.state.floor is none
  expect room.status_line("Z-1", "protest").starts_with("protest Z-1 valid ")
  expect room.say("ann", "CALL Z-1") fails :decided
}

test "a motion to approve decides the case either way" {
  (is_protested, count, ruling) = each(
    (true, "failed 3-2-0 needs>=3/4", "denied"),
    (false, "carried 3-2-0 needs>1/2", "approved"),
  )
  var room = room_with(all_five)
  if is_protested { room.file_signatures(["city"]) }
  room.ok("bo", "MOVE Approve the rezoning")
  _ = room.put(three)
  expect room.latest(2) == ["result 1 Z-1 motion {count} {three_to_two}", "decided Z-1 {ruling}"]
  expect room.stage() == ruling
  expect room.say("ann", "CALL Z-1") fails :decided
}

test "a motion to deny that fails is cleared with its amendments, and the hearing goes on" {
  var room = room_with(all_five)
  room.ok("bo", "MOVE Deny it")
  room.ok("cy", "AMEND Deny it for the traffic")
  expect room.put(three).contains(" amendment-1 carried 3-2-0 ")
  _ = room.put(["bo"])
  expect room.latest(2) == [
    "result 2 Z-1 motion failed 1-4-0 needs>1/2 aye=bo nay=ann,cy,di,ed abstain=-",
    "cleared Z-1 motion",
  ]
  expect room.stage() == "hearing"
  expect room.status_line("Z-1", "protest") == "protest Z-1 short area=0/10000 needs>=1/5"
  expect room.business().is_empty()

  room.ok("di", "MOVE approve, with a fence")
  expect room.put(three).starts_with("result 3 Z-1 motion carried 3-2-0 ")
  expect room.stage() == "approved"
}

test "a member has three motions to deny on each case, whatever becomes of them" {
  var room = room_with(all_five)
  for _ in 0..3 {
    room.ok("bo", "MOVE Deny it")
    expect room.say("bo", "MOVE Deny it") fails :motion_pending
    if each(true, false) { room.ok("bo", "WITHDRAW") } else { _ = room.put(["bo"]) }
  }

  expect room.say("bo", "MOVE DENY, please") fails :too_many_motions
  for (name, line) in [("bo", "MOVE Approve it"), ("cy", "MOVE Deny it")] {
    room.ok(name, line)
    room.ok(name, "WITHDRAW")
  }

  room.ok("ann", "CALL Z-2")
  room.ok("bo", "MOVE Deny it")
  room.ok("ann", "CALL Z-1")
  expect room.say("bo", "MOVE Deny it") fails :too_many_motions
}

// ## Continuing

test "a continuance comes ahead of an amendment, which waits until the case is called again" {
  var room = room_with(all_five)
  room.ok("bo", "MOVE Approve 80 units")
  room.ok("cy", "AMEND Approve 40 units")
  room.ok("di", "CONTINUE 1970-03-10T19:00:00-05:00")
  until = "1970-03-11T00:00:00.000Z"
  expect room.latest(1) == ["proposed Z-1 continuance di {until}"]
  expect room.status().last() == "continuance pending di {until}"
  expect room.say("cy", "WITHDRAW") fails :not_the_mover
  expect room.say("ed", room.continue_for(1h)) fails :continuance_pending

  _ = room.put(three)
  expect room.latest(2)
    == ["result 1 Z-1 continuance carried 3-2-0 needs>1/2 {three_to_two}", "continued Z-1 {until}"]
  expect room.stage() == "continued"
  expect room.case_status("Z-1").last() == "continued Z-1 {until}"
  expect room.say("ann", each("ROLL", "MOVE Deny it", room.continue_for(1h))) fails :no_case

  room.now += 24h * 69 - 1us
  expect room.say("ann", "CALL Z-1") fails :continued
  room.now += 1us
  expect room.stage() == "continued"
  room.ok("ann", "CALL Z-1")
  expect room.stage() == "hearing"
  room.ok("ann", "ROLL")
  expect room.question() == "question 2 Z-1 amendment-1 Approve 40 units"
}

test "nothing is moved or amended while a continuance is pending, and refusals come in order" {
  var room = room_with(all_five)
  room.ok("di", room.continue_for(1h))
  expect room.say("bo", each("MOVE Deny it", "MOVE x")) fails :continuance_pending
  expect room.say("bo", "AMEND Deny it") fails :no_motion
  room.ok("di", "WITHDRAW")
  expect room.latest(1) == ["withdrawn Z-1 continuance"]

  room.ok("bo", "MOVE Deny it")
  room.ok("di", room.continue_for(1h))
  expect room.say("cy", each("AMEND Deny it all", "AMEND x")) fails :continuance_pending
  expect room.say("cy", "MOVE Approve it") fails :motion_pending
  room.ok("ann", "ROLL")
  expect room.say(
    "di",
    each("AMEND Deny it all", "WITHDRAW", room.continue_for(1h)),
  ) fails :roll_open
}

test "a pending continuance waits with its case while another is heard" {
  var room = room_with(all_five)
  until = room.now + 1h
  room.ok("di", "CONTINUE {until}")
  room.ok("ann", "CALL Z-2")
  expect room.say("di", "WITHDRAW") fails :no_motion
  expect room.stage() == "waiting"
  expect room.case_status("Z-1").last() == "continuance pending di {until}"
  for line in ["CALL Z-1", "ROLL"] { room.ok("ann", line) }
  expect room.question() == "question 1 Z-1 continuance {until}"
}

test "a sitting member moves to continue, with a quorum, to a time within the next 366 days" {
  var room = room_with(["ann", "bo", "cy", "di"])
  room.ok("di", "RECUSE Z-1")
  expect room.say("di", room.continue_for(1h)) fails :recused
  expect room.say("kim", room.continue_for(1h)) fails :not_a_member
  too_soon_or_late = each(-1h, 0s, 24h * 366 + 1us, 24h * 400)
  expect room.say("bo", room.continue_for(too_soon_or_late)) fails :bad_time
  room.ok("bo", room.continue_for(each(1us, 24h * 366)))
  room.leave("cy")
  expect room.say("bo", room.continue_for(too_soon_or_late)) fails :no_quorum
}

test "if a continuance fails or is withdrawn, business goes on where it was" {
  var room = room_amended(ayes: three)
  before = room.status()
  room.ok("ed", room.continue_for(1h))
  if each(true, false) {
    room.ok("ed", "WITHDRAW")
  } else {
    expect room.put(["ed"]).starts_with("result 2 Z-1 continuance failed 1-4-0 needs>1/2 ")
  }

  expect room.status() == before
}

test "a continuance whose time has passed by the close lets the case be called at once" {
  var room = room_with(all_five)
  room.ok("di", room.continue_for(5s))
  room.now += 1m
  _ = room.put(three)
  expect room.stage() == "continued"
  room.ok("ann", "CALL Z-1")
}

test "a member has three motions to continue, apart from their three to deny" {
  var room = room_with(all_five)
  for _ in 0..3 {
    expect room.say("di", room.continue_for(-1h)) fails :bad_time
    room.ok("di", room.continue_for(1h))
    room.ok("di", "WITHDRAW")
  }

  expect room.say("di", room.continue_for(1h)) fails :too_many_motions
  room.ok("di", "MOVE Deny it")
  room.ok("ed", room.continue_for(1h))
  expect room.put(["ed"]).contains(" continuance failed 1-4-0 ")
  room.ok("ann", "ROLL")
  expect room.question() == "question 2 Z-1 motion Deny it"
  expect room.say(each("ed", "di"), room.continue_for(1h)) fails :roll_open
}

test "continuances that fail or carry count toward a member's three, but only on their own case" {
  var room = room_with(all_five)
  for round in 0..3 {
    room.ok("di", room.continue_for(1h))
    _ = if round == 1 { room.put(["di"]) } else { room.put(three) }
    room.now += 1h
    room.ok("ann", "CALL Z-1")
  }

  expect room.say("di", room.continue_for(1h)) fails :too_many_motions
  room.ok("ann", "CALL Z-2")
  room.ok("di", room.continue_for(1h))
}

fn Room.expect_to_stand(edit self, recusing: Str) {
  @ok(recusing, "RECUSE Z-1")
  expect @latest(1) == ["recused Z-1 {recusing}"]
  expect @say("ann", "CALL Z-1") fails :continued
}

fn Room.expect_to_lapse(edit self, recusing: Str) {
  @ok(recusing, "RECUSE Z-1")
  expect @latest(2) == ["recused Z-1 {recusing}", "lapsed Z-1"]
  expect @stage() == "waiting"
  @ok("ann", "CALL Z-1")
}

test "a continuance is counted again after each recusal, and lapses when it no longer carries" {
  var room = room_continued(three)
  for name in ["ed", "cy"] { room.expect_to_stand(name) }
  room.expect_to_lapse("bo")
}

test "a continuance lapses on a tie, even once its time has come" {
  var room = room_continued(three)
  room.now += each(0s, 2h)
  room.expect_to_lapse("cy")
}

test "a continuance lapses without a quorum of ballots, though they're all ayes" {
  var room = room_continued(all_five)
  for name in ["ed", "di"] { room.expect_to_stand(name) }
  room.expect_to_lapse("cy")
}

test "an abstention is a ballot in a continuance's recount, and it doesn't matter who is here" {
  var room = room_with(["ann", "bo", "cy"])
  for line in [room.continue_for(1h), "ROLL"] { room.ok("ann", line) }
  room.vote("aye", ["ann", "bo"])
  room.vote("abstain", ["cy"])
  _ = room.close()
  room.leave("bo")
  room.join("di")
  room.expect_to_stand("di")
  for name in ["bo", "ed"] { room.join(name) }
  room.expect_to_lapse("cy")
}

test "a continuance is counted again by the board that voted, whatever the file says now" {
  var room = room_continued(three)
  (from, to) = each((`"bo"`, `"flo"`), (`"quorum": 3`, `"quorum": 5`), ("1/2", "2/3"))
  room.board = boards.from_json(example_board.replace(from, to))
  for name in ["ed", "cy"] { room.expect_to_stand(name) }
}

test "a continuance can't lapse once its case has been called again" {
  var room = room_continued(three)
  room.now += 1h
  room.ok("ann", "CALL Z-1")
  room.ok("cy", "RECUSE Z-1")
  expect room.latest(2) == ["recused Z-1 cy", "quorum met sitting=4 needed=3 presiding=ann"]
}

test "a recusal that reopens an amendment cancels a continuance's roll call, like any other" {
  var room = room_amended(ayes: three)
  for line in [room.continue_for(1h), "ROLL"] { room.ok("ann", line) }
  room.ok("ed", "RECUSE Z-1")
  expect room.latest(4) == [
    "recused Z-1 ed",
    "reopened Z-1 amendment-1",
    "roll 2 canceled",
    "quorum met sitting=4 needed=3 presiding=ann",
  ]
  room.ok("ann", "ROLL")
  expect room.question() == "question 3 Z-1 continuance 1970-01-01T01:00:00.000Z"
}

// ## Members who sign

const oak_protest = "protest Z-1 valid area=2500/12500 needs>=1/5"
const ed_signs: List<Text> = ["signed Z-1 ed", oak_protest]

test "a member who signs is recused from that case, and their land counts" {
  var room = room_before_call(all_five, oak_board)
  room.file_signatures(["ed"])
  expect room.latest(3) == ed_signs + ["recused Z-1 ed"]
  expect (room.recusals("Z-1"), room.recusals("Z-2")) == ("recused ed", "recused -")

  room.begin_vote()
  expect room.awaited() == "ann,bo,cy,di"
  expect room.say("ed", "VOTE 1 nay") fails :recused
  room.vote("aye", three)
  room.vote("nay", ["di"])
  expect room.close()
    == "result 1 Z-1 motion carried 3-1-0 needs>=3/4 aye=ann,bo,cy nay=di abstain=-"
  expect room.stage() == "approved"
}

test "a co-owner's signature doesn't recuse a member" {
  var room = room_before_call(all_five, oak_board)
  room.file_signatures(["eve"])
  expect room.latest(1) == [oak_protest] and room.recusals("Z-1") == "recused -"
  room.begin_vote()
  room.vote("aye", three)
  room.vote("nay", ["di", "ed"])
  expect room.close() == "result 1 Z-1 motion failed 3-2-0 needs>=3/4 {three_to_two}"
  expect room.say("kim", "PROTEST Z-1 ed") fails :decided
}

test "a chair who signs no longer presides over that case, even if the protest is short" {
  var room = room_before_call(all_five, oak_board)
  room.ok("ann", "CALL Z-2")
  room.ok("kim", "PROTEST Z-2 ann")
  expect room.latest(4) == [
    "signed Z-2 ann",
    "protest Z-2 short area=500/13500 needs>=1/5",
    "recused Z-2 ann",
    "quorum met sitting=4 needed=3 presiding=bo",
  ]
  expect room.say("ann", "CALL Z-1") fails :not_presiding
  room.ok("bo", "CALL Z-1")
  expect room.status().has("quorum met sitting=5 needed=3 presiding=ann")
  expect room.status().has("recused -")
}

test "a member's signature can cost the case its quorum" {
  var room = room_before_call(["ann", "bo", "ed"], oak_board)
  room.ok("ann", "CALL Z-1")
  room.file_signatures(["ed"])
  expect room.status().has("quorum lacking sitting=2 needed=3 presiding=ann")
  expect room.say("bo", "MOVE Approve it") fails :no_quorum
  room.join("cy")
  room.ok("bo", "MOVE Approve it")
}

test "a refused signature recuses nobody, and a member who has recused can still sign" {
  var room = room_before_call(all_five, oak_board)
  expect room.say("kim", "PROTEST Z-2 ed") fails :not_a_neighbor
  expect room.say("bo", "PROTEST Z-1 ed") fails :not_a_clerk
  expect room.recusals(each("Z-1", "Z-2")) == "recused -"
  room.ok("ed", "RECUSE Z-1")
  room.file_signatures(["ed"])
  expect room.latest(3) == ["recused Z-1 ed"] + ed_signs
}

test "an owner is a member only if the name is exactly a member's" {
  owner = each("Ed", "ed.", "kim")
  var room = room_before_call(all_five, oak_board.replace("eve", owner))
  room.file_signatures([owner])
  expect room.latest(1) == [oak_protest] and room.recusals("Z-1") == "recused -"
}

test "a signature from before its owner was a member doesn't recuse them, unless it's filed again" {
  var room = room_before_call(all_five, oak_board)
  room.file_signatures(["eve"])
  room.board = boards.from_json(oak_board.replace(`"di", "ed"`, `"di", "ed", "eve"`))
  room.start()
  room.join("eve")
  room.file_signatures(["lee"])
  expect room.say("kim", "PROTEST Z-1 eve") fails :already_signed
  room.ok("kim", "RETRACT Z-1 eve")
  expect room.recusals("Z-1") == "recused -"
  room.file_signatures(["eve"])
  expect room.recusals("Z-1") == "recused eve"
}

test "a member's signature strikes the ballot that they have cast" {
  var room = room_before_call(all_five, oak_board)
  room.begin_vote()
  room.vote("aye", three)
  room.vote("nay", ["di", "ed"])
  room.file_signatures(["ed"])
  expect room.close().contains(" carried 3-1-0 needs>=3/4 ")
}

test "a member's signature reopens an amendment that they voted on, and cancels the roll call" {
  var room = room_amended(ayes: three, board_file: oak_board)
  room.ok("ann", "ROLL")
  room.file_signatures(["ed"])
  expect room.latest(6)
    == ed_signs + [
      "recused Z-1 ed",
      "reopened Z-1 amendment-1",
      "roll 2 canceled",
      "quorum met sitting=4 needed=3 presiding=ann",
    ]
}

test "a member's signature makes a continuance lapse just if it needed their ballot" {
  is_needed = each(true, false)
  var room = room_continued(if is_needed { ["ann", "bo", "ed"] } else { three }, oak_board)
  room.file_signatures(["ed"])
  if is_needed {
    expect room.latest(2) == ["recused Z-1 ed", "lapsed Z-1"]
    room.ok("ann", "CALL Z-1")
  } else {
    expect room.latest(1) == ["recused Z-1 ed"]
    expect room.say("ann", "CALL Z-1") fails :continued
  }
}

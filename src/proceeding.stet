// The board's work on one case, and the rules of order for it. Other modules can't write its
// fields, and each method makes its own checks. `present` is everyone who is signed in.
must not panic

import server/store
import ./board { Board }
import ./quorum
import ./refusal { Refusal }
import ./roll { Choice, Outcome, Roll }
import ./share { Threshold }
import ./words { Name, Wording }

pub data Proposal { mover: Name, wording: Wording }

pub type Proceeding {
  pub readonly recused: Set<Name> = Set(),
  pub readonly motion: Proposal? = none,
  pub readonly roll: Roll? = none,         // The roll call that has begun and hasn't closed.
  pub readonly decision: Outcome? = none,  // The vote on the motion, which ends the case.
}
  // **Recusal.** No vote on a case, open or closed, has the ballot of a member who has recused.
  claim if @roll is some(open) {
    every name in @recused { not open.ballots.has(name) }
  }
  claim if @decision is some(last) {
    every name in @recused { not last.roll.ballots.has(name) }
  }

pub Proceeding is store.Row

pub fn Proceeding.new() -> Proceeding { Proceeding {} }

fn Proceeding.check_undecided(self) {
  if @decision is not none { fail Refusal.decided }
}

fn Proceeding.check_can_act(self, board: Board, present: Set<Name>, member: Name) {
  @check_undecided()
  if @recused.has(member) { fail Refusal.recused }
  if not quorum.is_met(board, present, @recused) { fail Refusal.no_quorum }
}

// ## Recusals

pub fn Proceeding.recuse(edit self, member: Name) {
  // A member can always step aside, until the case is decided.
  claim succeeds == (old @decision is none and not (old @recused).has(member))
  claim if succeeds { @recused.has(member) }

  @check_undecided()
  if @recused.has(member) { fail Refusal.recused }
  if edit @roll is some(open) { open.strike(member) }
  @recused.add(member)
}

// ## Motions

pub fn Proceeding.move(edit self, board: Board, present: Set<Name>, motion: Proposal) {
  @check_can_act(board, present, motion.mover)
  if @motion is not none { fail Refusal.motion_pending }
  @motion = motion
}

pub fn Proceeding.withdraw(edit self, board: Board, present: Set<Name>, member: Name) {
  @check_can_act(board, present, member)
  if @roll is not none { fail Refusal.roll_open }
  motion = @motion else fail Refusal.no_motion
  if motion.mover != member { fail Refusal.not_the_mover }
  @motion = none
}

// ## Roll calls

pub fn Proceeding.call_roll(
  edit self,
  board: Board,
  present: Set<Name>,
  chair: Name,
  number: Int,
  now: Moment,
) {
  @check_can_act(board, present, chair)
  if @roll is not none { fail Refusal.roll_open }
  if @motion is none { fail Refusal.no_motion }
  @roll = Roll(number, quorum.sitting(board, present, @recused), now + board.answer_time)
}

// After an interruption the ballots stand, and the other members get their full time again.
pub fn Proceeding.resume_roll(edit self, board: Board, present: Set<Name>, now: Moment) {
  sitting = quorum.sitting(board, present, @recused)
  if edit @roll is some(open) { open.resume(sitting, now + board.answer_time) }
}

// A ballot names its roll call, so one that's late or sent again can't land on the next question.
pub fn Proceeding.vote(
  edit self,
  board: Board,
  present: Set<Name>,
  member: Name,
  number: Int,
  choice: Choice,
) {
  @check_can_act(board, present, member)
  edit open = @roll else fail Refusal.no_roll
  if open.number != number { fail Refusal.no_roll }
  open.cast(member, choice)
}

pub fn Proceeding.threshold(self, board: Board) -> Threshold { :more_than(board.majority) }

// The members who have yet to answer the open roll call. That includes any who were called and
// have dropped off, so that a bad line doesn't cost a member their vote.
pub fn Proceeding.awaited(self, board: Board, present: Set<Name>) -> List<Name> {
  open = @roll else return []
  board.members.keys().filter(name => {
    is_expected = present.has(name) or open.called.has(name)
    is_expected and not @recused.has(name) and not open.ballots.has(name)
  })
}

// A connection can be dead long before the server finds out, so only an answer shows that a member
// is really there.
fn Proceeding.has_quorum_of_answers(self, board: Board, present: Set<Name>, open: Roll) -> Bool {
  quorum.sitting(board, present, @recused).count(name => open.ballots.has(name)) >= board.quorum
}

// A chair can set aside a vote that can't finish, but not one that's just going badly.
pub fn Proceeding.can_be_set_aside(self, board: Board, present: Set<Name>, now: Moment) -> Bool {
  open = @roll else return true
  if not quorum.is_met(board, present, @recused) { return true }
  now >= open.deadline and not @has_quorum_of_answers(board, present, open)
}

pub fn Proceeding.close_roll(
  edit self,
  board: Board,
  present: Set<Name>,
  chair: Name,
  now: Moment,
) -> Outcome {
  // **Quorum.** A vote ends only while a quorum is here that has answered and hasn't recused.
  claim if succeeds {
    board.members.keys().count(name => {
      present.has(name) and not @recused.has(name) and result.roll.ballots.has(name)
    }) >= board.quorum
  }

  @check_can_act(board, present, chair)
  open = @roll else fail Refusal.no_roll
  if now < open.deadline and not @awaited(board, present).is_empty() { fail Refusal.waiting }
  if not @has_quorum_of_answers(board, present, open) { fail Refusal.too_few_answers }

  outcome = open.count(board, @threshold(board))
  @roll = none
  @decision = outcome
  outcome
}

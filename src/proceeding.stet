// The board's work on one case, and the rules of order for it. Other modules can't write its
// fields, and each method makes its own checks. `present` is everyone who is signed in.
must not panic

import server/store
import ./board { Board }
import ./continuance { Continuance, Continued }
import ./kind { Kind }
import ./land { Land }
import ./quorum
import ./refusal { Refusal }
import ./roll { Choice, Outcome, Roll }
import ./share { Threshold }
import ./words { Name, Wording }

// So that one member can't put off a motion forever.
const max_amendments_each = 10

// Nor a case, by moving again and again to deny it or to continue it.
const max_motions_each = 3

// A motion, or an amendment, which gives the motion's whole new wording.
pub data Proposal {
  mover: Name,
  wording: Wording,
  kind: Kind? = none,  // One saved before motions had kinds has none, whatever its words are.
}

pub fn Proposal.new(mover: Name, wording: Wording) -> Proposal {
  Proposal { mover, wording, kind: kind.of_wording(wording) }
}

// What a roll call decides. Amendments are numbered from 1.
pub type Question = motion | amendment(number: Int) | continuance(until: Moment)

// What a member has moved, and the board has yet to settle.
pub type Pending = proposal(Proposal) | continuance(Continuance)

pub fn Pending.mover(self) -> Name {
  match self {
    :proposal(proposal) => proposal.mover
    :continuance(moved) => moved.mover
  }
}

// What has become of the application.
pub type Ruling = approved | denied

pub type Proceeding {
  pub readonly recused: Set<Name> = Set(),
  pub readonly signers: Set<Name> = Set(),  // The owners who have signed a protest.
  pub readonly motion: Proposal? = none,
  pub readonly amendments: List<Proposal> = [],
  pub readonly settled: List<Outcome> = [],  // The votes on the first amendments, in order.
  pub readonly roll: Roll? = none,  // The roll call that has begun and hasn't closed.
  pub readonly decision: Outcome? = none,  // The vote on a motion that ended the case.
  pub readonly continuance: Continuance? = none,  // It has been moved, and not yet settled.
  pub readonly continued: Continued? = none,  // It stands, and the case hasn't been called since.
  pub readonly denial_movers: List<Name> = [],  // A name for each motion to deny that was made.
  pub readonly continuance_movers: List<Name> = [],  // And for each to continue.

  // The case's title at the decision. It's none if that was made before titles were saved.
  pub readonly decided_title: Wording? = none,
}
  // **Recusal.** No vote on a case, open or closed, has the ballot of a member who has recused.
  claim if @roll is some(open) {
    every name in @recused { not open.ballots.has(name) }
  }
  // allow(slow-guard): both loops are limited by the size of the board.
  claim every vote in @settled {
    every name in @recused { not vote.roll.ballots.has(name) }
  }
  claim if @decision is some(last) {
    every name in @recused { not last.roll.ballots.has(name) }
  }

  // A continuance stands only on the ballots of the others, which make a quorum and carry it.
  claim if @continued is some(standing) {
    standing.stands() and every name in @recused {
      not standing.voters.has(name) and not standing.ayes.has(name)
    }
  }

  // **Amendments first.** A decided motion has no amendment left to settle.
  claim @settled.size <= @amendments.size
  claim if @decision is not none { @settled.size == @amendments.size and @roll is none }

  // **The words.** There's no vote without a motion or a continuance. While a roll call is open,
  // and when it decides the case, the motion and its amendments stay as they were put.
  claim if @motion is none {
    @amendments.is_empty() and (@roll is none or @continuance is not none) and @decision is none
  }
  claim every method {
    if old @roll is not none and (@roll is not none or @decision is not none) {
      @motion == old @motion
        and @amendments == old @amendments
        and identical(@settled, old @settled)
    }
  }

  // **The board's vote stands.** Only a recusal undoes an amendment that carried, or the defeat of
  // the motion to deny that it amends.
  claim every method except [recuse, close_roll] { @keeps_carried(old self) }

  // **Rulings.** Only a roll call decides a case.
  claim every method except [close_roll] { identical(@decision, old @decision) }
  claim if @decision is none { @decided_title is none }

  // **Continuances.** While one stands, only signatures and recusals are taken, until the case is
  // taken up. Only a roll call makes one stand.
  claim if @continued is not none { @roll is none and @continuance is none and @decision is none }
  claim if @decision is not none { @continuance is none }
  claim every method except [recuse, take_up] {
    if old @continued is not none {
      identical(self, Proceeding { ..old self, signers: @signers })
    }
  }
  claim every method except [close_roll] {
    if old @continued is none { @continued is none }
  }

  // **Finality.** Nothing changes a case that has been decided.
  claim every method {
    if old @decision is not none { identical(self, old self) }
  }

  // **One vote each.** While a roll call is open, it's about the same question, and a ballot stays
  // as it was cast unless its member recuses.
  claim every method {
    if old @roll is some(before) and @roll is some(after) {
      after.number == before.number
        and @question() == (old self).question()
        and every name, choice in before.ballots {
          @recused.has(name) or after.ballots.get(name) == choice
        }
    }
  }

  // Only voting adds a ballot, so a roll call begins with none.
  claim every method except [vote] {
    every name: Name {
      @ballot(name) is none or @ballot(name) == (old self).ballot(name)
    }
  }

  // A roll call isn't dropped so that everyone votes again. It's counted, or a recusal cancels it.
  claim every method except [close_roll, recuse] {
    if old @roll is not none { @roll is not none }
  }

  // **Time to answer.** Only these two change whom a roll call waits for, or until when.
  claim every method except [resume_roll, await_latecomers] {
    if old @roll is not none { @has_same_timing(old self) }
  }

  // Nobody is taken off its list, so a member who has sat is awaited even if they drop off.
  claim every method {
    if old @roll is some(before) and @roll is some(after) { after.called.has_all(before.called) }
  }

  // **No stalling.** A motion stays counted against its mover, whatever becomes of it.
  claim every method except [move] { @denial_movers == old @denial_movers }
  claim every method except [move_to_continue] { @continuance_movers == old @continuance_movers }

  // **Signatures.** Only filing and retracting change who has signed.
  claim every method except [add_signer, remove_signer] { identical(@signers, old @signers) }

pub Proceeding is store.Row

pub fn Proceeding.new() -> Proceeding {
  claim result.recused.is_empty() and result.signers.is_empty() and result.motion is none
  claim result.continuance is none and result.continued is none
  claim result.denial_movers.is_empty() and result.continuance_movers.is_empty()

  Proceeding {}
}

// How a member has answered the open roll call.
pub spec fn Proceeding.ballot(self, member: Name) -> Choice? {
  if @roll is some(open) { open.ballots.get(member) } else { none }
}

// Nothing differs but whom the open roll call waits for, and until when.
pub spec fn Proceeding.is_same_business(self, earlier: Proceeding) -> Bool {
  identical(@recused, earlier.recused)
    and identical(@signers, earlier.signers)
    and @motion == earlier.motion
    and @amendments == earlier.amendments
    and identical(@settled, earlier.settled)
    and identical(@decision, earlier.decision)
    and @decided_title == earlier.decided_title
    and @continuance == earlier.continuance
    and @continued == earlier.continued
    and @denial_movers == earlier.denial_movers
    and @continuance_movers == earlier.continuance_movers
    and @roll?.number == earlier.roll?.number
    and identical(@roll?.ballots, earlier.roll?.ballots)
}

// Each amendment that stood as carried in `earlier` still does, and amends the same motion.
pub spec fn Proceeding.keeps_carried(self, earlier: Proceeding) -> Bool {
  every index, vote in earlier.settled {
    if vote.is_carried {
      identical(@settled.get(index), vote)
        and @amendments.get(index) == earlier.amendments.get(index)
        and @motion == earlier.motion
    }
  }
}

// The case is neither decided nor continued, the member hasn't recused from it, and there's a
// quorum for it.
pub spec fn Proceeding.can_act(self, board: Board, present: Set<Name>, member: Name) -> Bool {
  @decision is none
    and @continued is none
    and not @recused.has(member)
    and @has_quorum(board, present)
}

pub spec fn Proceeding.has_quorum(self, board: Board, present: Set<Name>) -> Bool {
  board.members.keys().count(name => present.has(name) and not @recused.has(name)) >= board.quorum
}

fn Proceeding.check_undecided(self) {
  if @decision is not none { fail Refusal.decided }
}

fn Proceeding.check_can_act(self, board: Board, present: Set<Name>, member: Name) {
  claim succeeds == @can_act(board, present, member)

  @check_undecided()
  if @recused.has(member) { fail Refusal.recused }
  if not quorum.is_met(board, present, @recused) { fail Refusal.no_quorum }
  if @continued is not none { fail Refusal.continued }
}

// ## Recusals

// The votes on amendments are those of `earlier`, up to the first in which the member took part.
pub spec fn Proceeding.reopens_for(self, earlier: Proceeding, member: Name) -> Bool {
  kept = @settled.size
  kept <= earlier.settled.size
    and identical(@settled, earlier.settled[..kept])
    and (every vote in @settled { not vote.roll.ballots.has(member) })
    and (kept == earlier.settled.size or earlier.settled[kept].roll.ballots.has(member))
}

// A continuance that stood in `earlier` has been counted again without the member.
pub spec fn Proceeding.recounts_for(self, earlier: Proceeding, member: Name) -> Bool {
  was = earlier.continued else return @continued is none
  continuance.is_recount(was, @continued, member)
}

pub fn Proceeding.recuse(edit self, member: Name) {
  // A member can always step aside, until the case is decided.
  claim succeeds == (old @decision is none and not (old @recused).has(member))
  claim if succeeds { @recused.has(member) }
  claim every other: Name {
    other == member or @recused.has(other) == (old @recused).has(other)
  }

  // Just the amendments from the first that they voted on are reopened, and none is lost.
  claim if succeeds { @reopens_for(old self, member) }
  claim @motion == old @motion and @amendments == old @amendments
  claim @continuance == old @continuance

  // A continuance lapses just if it needed their ballot, so never for someone who didn't vote.
  claim if succeeds { @recounts_for(old self, member) }
  claim if old @continued is some(was) and not was.voters.has(member) and not was.ayes.has(member) {
    @continued == was
  }

  // The open roll call goes on, unless they have voted on an amendment.
  spec has_voted = (old @settled).any(vote => vote.roll.ballots.has(member))
  claim if succeeds { (@roll is none) == (old @roll is none or has_voted) }
  claim if fails { identical(self, old self) }

  @check_undecided()
  if @recused.has(member) { fail Refusal.recused }
  if edit @roll is some(open) { open.strike(member) }
  if @continued is some(standing) { @continued = standing.without(member) }

  // The first amendment that they voted on is voted on again, and so is all that came after it.
  if @settled.find_where(vote => vote.roll.ballots.has(member)) is some(first) {
    @settled.truncate(first)
    @roll = none
  }

  @recused.add(member)
}

// ## Protests

pub fn Proceeding.add_signer(edit self, nearby: Land, owner: Name) {
  // Until the case is decided, a neighbor's signature is always taken, and nobody else's is.
  spec is_new = old @decision is none and not (old @signers).has(owner)
  claim succeeds == (is_new and nearby.is_neighbor(owner))
  claim if succeeds { @signers.has(owner) }
  claim every other: Name {
    other == owner or @signers.has(other) == (old @signers).has(other)
  }

  claim identical(self, Proceeding { ..old self, signers: @signers })

  @check_undecided()
  if not nearby.has_owner(owner) { fail Refusal.not_a_neighbor }
  if not @signers.add(owner) { fail Refusal.already_signed }
}

pub fn Proceeding.remove_signer(edit self, owner: Name) {
  // Until then it can be taken back too, and the others stand.
  claim succeeds == (old @decision is none and (old @signers).has(owner))
  claim if succeeds { not @signers.has(owner) }
  claim every other: Name {
    other == owner or @signers.has(other) == (old @signers).has(other)
  }

  claim identical(self, Proceeding { ..old self, signers: @signers })

  @check_undecided()
  if not @signers.has(owner) { fail Refusal.not_signed }
  @signers.retain(signer => signer != owner)
}

// ## Motions and amendments

// The question that the board has to settle next.
pub fn Proceeding.question(self) -> Question {
  if @continuance is some(moved) { return :continuance(moved.until) }
  if @settled.size < @amendments.size { :amendment(@settled.size + 1) } else { :motion }
}

// What was moved for that question, if anything has been. The motion has the words of the last
// amendment that carried.
pub fn Proceeding.pending(self) -> Pending? {
  claim (result is none) == (@motion is none and @continuance is none)
  claim match @question() {
    :continuance(until) =>
      @continuance is some(moved) and moved.until == until and result == :continuance(moved)
    :amendment(number) =>
      number == @settled.size + 1 and result == :proposal(@amendments[number - 1])
    :motion => @settled.size == @amendments.size
      and if @amended_motion() is some(motion) {
        result == :proposal(motion)
      } else {
        result is none
      }
  }

  if @continuance is some(moved) { return :continuance(moved) }
  if @amendments.get(@settled.size) is some(amendment) { return :proposal(amendment) }
  :proposal(try @amended_motion())
}

pub fn Proceeding.amended_motion(self) -> Proposal? {
  claim result?.mover == @motion?.mover and result?.kind == @motion?.kind
  claim if not @settled.any(vote => vote.is_carried) { result == @motion }
  claim every index, vote in @settled {
    if vote.is_carried
        and (every later in index + 1..@settled.size { not @settled[later].is_carried }) {
      result?.wording == @amendments[index].wording
    }
  }

  motion = try @motion
  last_carried = @settled.find_last_where(vote => vote.is_carried) else return motion
  Proposal { ..motion, wording: @amendments[last_carried].wording }
}

// There's one motion at a time, which is to approve or to deny. Each member has three to deny.
pub spec fn Proceeding.takes_motion(self, motion: Proposal) -> Bool {
  @motion is none
    and @continuance is none
    and (motion.kind == :approve
      or (motion.kind == :deny and @denial_movers.count(name => name == motion.mover) < 3))
}

pub fn Proceeding.move(edit self, board: Board, present: Set<Name>, motion: Proposal) {
  spec can_act = (old self).can_act(board, present, motion.mover)
  claim succeeds == (can_act and (old self).takes_motion(motion))
  claim if succeeds {
    identical(self, Proceeding { ..old self, motion, denial_movers: @denial_movers })
  }

  spec is_counted = motion.kind == :deny
  claim @denial_movers
    == if succeeds and is_counted {
      old @denial_movers + [motion.mover]
    } else {
      old @denial_movers
    }

  @check_can_act(board, present, motion.mover)
  if @motion is not none { fail Refusal.motion_pending }
  if @continuance is not none { fail Refusal.continuance_pending }
  if motion.kind is none { fail Refusal.wrong_kind }
  if motion.kind == :deny { use_up_motion(edit @denial_movers, motion.mover) }
  @motion = motion
}

fn use_up_motion(edit movers: List<Name>, member: Name) {
  if movers.count(name => name == member) >= max_motions_each { fail Refusal.too_many_motions }
  movers.push(member)
}

// With nothing but the motion before the board, each member may propose ten. If the motion has a
// kind, they have to be of that kind.
pub spec fn Proceeding.takes_amendment(self, amendment: Proposal) -> Bool {
  @motion is some(motion)
    and (motion.kind is none or amendment.kind == motion.kind)
    and @roll is none
    and @continuance is none
    and @settled.size == @amendments.size
    and @amendments.count(earlier => earlier.mover == amendment.mover) < 10
}

pub fn Proceeding.amend(edit self, board: Board, present: Set<Name>, amendment: Proposal) {
  spec can_act = (old self).can_act(board, present, amendment.mover)
  claim succeeds == (can_act and (old self).takes_amendment(amendment))
  claim if succeeds { @amendments == old @amendments + [amendment] }
  claim identical(self, Proceeding { ..old self, amendments: @amendments })

  @check_can_act(board, present, amendment.mover)
  if @roll is not none { fail Refusal.roll_open }
  motion = @motion else fail Refusal.no_motion
  if @settled.size < @amendments.size { fail Refusal.amendment_pending }
  if @amendments.count(earlier => earlier.mover == amendment.mover) >= max_amendments_each {
    fail Refusal.too_many_amendments
  }

  if @continuance is not none { fail Refusal.continuance_pending }
  if motion.kind is not none and amendment.kind != motion.kind { fail Refusal.wrong_kind }
  @amendments.push(amendment)
}

// What's pending is the member's own. A motion is the board's while an amendment stands as carried.
pub spec fn Proceeding.may_withdraw(self, member: Name) -> Bool {
  if @continuance is some(moved) {
    moved.mover == member
  } else if @settled.size < @amendments.size {
    @amendments[@settled.size].mover == member
  } else {
    @motion?.mover == member and every vote in @settled { not vote.is_carried }
  }
}

// This is `earlier` without its pending continuance, or else its pending amendment, or else its
// motion and amendments.
pub spec fn Proceeding.is_withdrawal_from(self, earlier: Proceeding) -> Bool {
  if earlier.continuance is not none {
    @amendments == earlier.amendments
      and @motion == earlier.motion
      and identical(@settled, earlier.settled)
  } else if earlier.settled.size < earlier.amendments.size {
    @amendments == earlier.amendments.without(earlier.settled.size)
      and @motion == earlier.motion
      and identical(@settled, earlier.settled)
  } else {
    @motion is none
  }
}

// Withdraws what the question is about. A motion goes along with the amendments that failed.
pub fn Proceeding.withdraw(edit self, board: Board, present: Set<Name>, member: Name) {
  spec is_theirs = (old self).may_withdraw(member)
  claim succeeds == (is_theirs and old @roll is none and (old self).can_act(board, present, member))
  claim if succeeds { @is_withdrawal_from(old self) and @continuance is none }

  @check_can_act(board, present, member)
  if @roll is not none { fail Refusal.roll_open }
  moved = @pending() else fail Refusal.no_motion
  if moved.mover() != member { fail Refusal.not_the_mover }
  match @question() {
    :continuance(_) => @continuance = none
    :amendment(number) => _ = @amendments.remove(number - 1)
    :motion => {
      if @settled.any(vote => vote.is_carried) { fail Refusal.amended }
      clear_motion(edit @motion, edit @amendments, edit @settled)
    }
  }
}

// This isn't a method, since it would need an exception to the claim that the board's vote stands.
fn clear_motion(
  edit motion: Proposal?,
  edit amendments: List<Proposal>,
  edit settled: List<Outcome>,
) {
  motion = none
  amendments.clear()
  settled.clear()
}

// It's none until the case is decided, and for good if the motion has no kind.
pub fn Proceeding.ruling(self) -> Ruling? {
  claim (result is none) == (@decision is none or @motion?.kind is none)
  claim (result == :approved) == (@motion?.kind == :approve and @decision?.is_carried == true)

  decision = try @decision
  match try @motion?.kind {
    :approve => if decision.is_carried { :approved } else { :denied }
    :deny => :denied
  }
}

// ## Continuances

// There's one at a time, which may be moved over a motion or an amendment but not a roll call.
// Each member has three.
pub spec fn Proceeding.takes_continuance(self, moved: Continuance, now: Moment) -> Bool {
  @roll is none
    and @continuance is none
    and moved.is_timely(now)
    and @continuance_movers.count(name => name == moved.mover) < 3
}

pub fn Proceeding.move_to_continue(
  edit self,
  board: Board,
  present: Set<Name>,
  moved: Continuance,
  now: Moment,
) {
  spec can_act = (old self).can_act(board, present, moved.mover)
  claim succeeds == (can_act and (old self).takes_continuance(moved, now))
  claim if succeeds {
    identical(self, Proceeding {
      ..old self,
      continuance: moved,
      continuance_movers: @continuance_movers,
    })
  }

  claim @continuance_movers
    == if succeeds { old @continuance_movers + [moved.mover] } else { old @continuance_movers }

  @check_can_act(board, present, moved.mover)
  if @roll is not none { fail Refusal.roll_open }
  if @continuance is not none { fail Refusal.continuance_pending }
  if not moved.is_timely(now) { fail Refusal.bad_time }
  use_up_motion(edit @continuance_movers, moved.mover)
  @continuance = moved
}

pub spec fn Proceeding.is_put_off(self, now: Moment) -> Bool {
  @continued is some(standing) and now < standing.until
}

// Once a continuance's time has come, the case is taken up where it stood.
pub fn Proceeding.take_up(edit self, now: Moment) {
  claim fails == (old self).is_put_off(now)
  claim identical(
    self,
    if succeeds { Proceeding { ..old self, continued: none } } else { old self },
  )

  if @continued is some(standing) and now < standing.until { fail Refusal.continued }
  @continued = none
}

// ## Roll calls

// The open roll call waits for the members who are sitting, and any whom it had called in
// `earlier`.
spec fn Proceeding.calls_sitting(
  self,
  earlier: Proceeding,
  board: Board,
  present: Set<Name>,
) -> Bool {
  open = @roll else return false
  every name: Name {
    open.called.has(name)
      == ((earlier.roll is some(was) and was.called.has(name))
        or (board.members.has(name) and present.has(name) and not @recused.has(name)))
  }
}

// It waits for them for the board's whole answer time.
pub spec fn Proceeding.gives_full_time(
  self,
  earlier: Proceeding,
  board: Board,
  present: Set<Name>,
  now: Moment,
) -> Bool {
  @roll?.deadline == now + board.answer_time and @calls_sitting(earlier, board, present)
}

// If a roll call is open, it waits for them, but no longer than it did in `earlier`.
pub spec fn Proceeding.gives_remaining_time(
  self,
  earlier: Proceeding,
  board: Board,
  present: Set<Name>,
) -> Bool {
  @roll is none
    or (@roll?.deadline == earlier.roll?.deadline and @calls_sitting(earlier, board, present))
}

// If a roll call is open, it waits for the same members as in `earlier`, and just as long.
pub spec fn Proceeding.has_same_timing(self, earlier: Proceeding) -> Bool {
  open = @roll else return true
  earlier.roll is some(was) and open.deadline == was.deadline and identical(open.called, was.called)
}

pub spec fn Proceeding.is_time_up(self, now: Moment) -> Bool {
  @roll is some(open) and now >= open.deadline
}

// A quorum of the members who are here have answered the open roll call.
pub spec fn Proceeding.is_answered_by_quorum(self, board: Board, present: Set<Name>) -> Bool {
  @roll is some(open)
    and board.members.keys().count(name => present.has(name) and open.ballots.has(name))
      >= board.quorum
}

// Every member who is here or was called has answered the open roll call, or has recused.
pub spec fn Proceeding.has_every_answer(self, board: Board, present: Set<Name>) -> Bool {
  @roll is some(open) and every name in board.members {
    if present.has(name) or open.called.has(name) { open.ballots.has(name) or @recused.has(name) }
  }
}

pub fn Proceeding.call_roll(
  edit self,
  board: Board,
  present: Set<Name>,
  chair: Name,
  number: Int,
  now: Moment,
) {
  spec is_ready = old @roll is none and (old @motion is not none or old @continuance is not none)
  claim succeeds == (is_ready and (old self).can_act(board, present, chair))
  claim if succeeds { @roll is some(open) and open.number == number }
  claim if succeeds { @gives_full_time(old self, board, present, now) }

  @check_can_act(board, present, chair)
  if @roll is not none { fail Refusal.roll_open }
  if @motion is none and @continuance is none { fail Refusal.no_motion }
  @roll = Roll(number, quorum.sitting(board, present, @recused), now + board.answer_time)
}

// After an interruption the ballots stand, and the other members get their full time again.
pub fn Proceeding.resume_roll(edit self, board: Board, present: Set<Name>, now: Moment) {
  claim if old @roll is not none { @gives_full_time(old self, board, present, now) }

  sitting = quorum.sitting(board, present, @recused)
  if edit @roll is some(open) { open.resume(sitting, now + board.answer_time) }
}

// Whether a member is sitting whom the open roll call hasn't called on yet.
pub fn Proceeding.has_latecomers(self, board: Board, present: Set<Name>) -> Bool {
  claim result or @gives_remaining_time(self, board, present)

  open = @roll else return false
  quorum.sitting(board, present, @recused).any(name => not open.called.has(name))
}

// From now on they're awaited even if they drop off, but they get no more time than the others.
pub fn Proceeding.await_latecomers(edit self, board: Board, present: Set<Name>) {
  claim @gives_remaining_time(old self, board, present)

  sitting = quorum.sitting(board, present, @recused)
  if edit @roll is some(open) { open.call_on(sitting) }
}

// A ballot names its roll call, so one that's late or sent again can't land on the next question.
pub fn Proceeding.vote(
  edit self,
  board: Board,
  present: Set<Name>,
  member: Name,
  number: Int,
  choice: Choice,
) {
  // With a quorum, a member who hasn't recused can always cast their first ballot, and only that.
  spec has_quorum = (old self).has_quorum(board, present)
  spec is_first = old @roll is some(open) and open.number == number and not open.ballots.has(member)
  claim succeeds == (has_quorum and is_first and not (old @recused).has(member))
  claim if succeeds { @roll is some(open) and open.ballots.get(member) == choice }

  // It's cast in their name alone.
  claim every other: Name {
    other == member or @ballot(other) == (old self).ballot(other)
  }

  claim if fails { identical(self, old self) }

  @check_can_act(board, present, member)
  edit open = @roll else fail Refusal.no_roll
  if open.number != number { fail Refusal.no_roll }
  open.cast(member, choice)
}

// What the question needs as things stand. A protest can change that until the roll closes.
pub fn Proceeding.threshold(self, board: Board, nearby: Land) -> Threshold {
  could_approve = @question() is :motion and @motion?.kind != :deny
  if could_approve and nearby.weigh_protest(@signers, board.protest_share).is_valid {
    :at_least(board.supermajority)
  } else {
    :more_than(board.majority)
  }
}

// The members who have yet to answer the open roll call. That includes any who were called and
// have dropped off, so that a bad line doesn't cost a member their vote.
pub fn Proceeding.awaited(self, board: Board, present: Set<Name>) -> List<Name> {
  open = @roll else return []
  board.members.keys().filter(name => {
    is_expected = present.has(name) or open.called.has(name)
    is_expected and not @recused.has(name) and not open.ballots.has(name)
  })
}

// A connection can be dead long before the server finds out, so only an answer shows that a member
// is really there.
fn Proceeding.has_quorum_of_answers(self, board: Board, present: Set<Name>, open: Roll) -> Bool {
  quorum.sitting(board, present, @recused).count(name => open.ballots.has(name)) >= board.quorum
}

// A chair can set aside a vote that can't finish, but not one that's just going badly.
pub fn Proceeding.can_be_set_aside(self, board: Board, present: Set<Name>, now: Moment) -> Bool {
  claim if @roll is some(open) and @has_quorum(board, present) {
    result == (now >= open.deadline and not @is_answered_by_quorum(board, present))
  } else {
    result
  }

  open = @roll else return true
  if not quorum.is_met(board, present, @recused) { return true }
  now >= open.deadline and not @has_quorum_of_answers(board, present, open)
}

// ## Closing a roll call

// The motion itself is what the board has to settle next.
pub spec fn Proceeding.is_on_motion(self) -> Bool {
  @continuance is none and @settled.size == @amendments.size
}

// A valid protest raises the vote on a motion to approve, and on one that has no kind.
spec fn Proceeding.is_raised(self, board: Board, nearby: Land) -> Bool {
  @is_on_motion()
    and (@motion?.kind == :approve or @motion?.kind is none)
    and nearby.is_protested(@signers, board.protest_share)
}

// The open roll call has the ayes for the usual majority.
pub spec fn Proceeding.has_majority(self, board: Board) -> Bool {
  open = @roll else return false
  Threshold.more_than(board.majority).is_reached(
    board.members.keys().count(name => open.ballots.get(name) == :aye),
    board.members.keys().count(name => open.ballots.has(name)),
  )
}

// The open roll call is on a motion to deny, which fails as the ballots stand.
pub spec fn Proceeding.is_failing_denial(self, board: Board) -> Bool {
  @is_on_motion() and @motion?.kind == :deny and not @has_majority(board)
}

// The case is continued just if the roll call that was open in `earlier` was on a continuance, and
// had the usual majority.
pub spec fn Proceeding.is_continued_by_roll(self, earlier: Proceeding, board: Board) -> Bool {
  if earlier.continuance is some(moved) and earlier.has_majority(board) {
    @continued is some(standing)
      and standing.until == moved.until
      and earlier.roll is some(open)
      and standing.is_count_of(open, board)
  } else {
    @continued is none
  }
}

// The outcome is that of the open roll call, by the threshold that applies to its question.
pub spec fn Proceeding.is_counted_as(self, outcome: Outcome, board: Board, nearby: Land) -> Bool {
  open = @roll else return false
  is_raised = @is_raised(board, nearby)
  answers = board.members.keys().count(name => open.ballots.has(name))
  identical(outcome.roll, open)
    and outcome.names_voters(board)
    and (outcome.protest is some(kept)
      and nearby.is_weighed_as(kept, @signers, board.protest_share))
    and outcome.threshold
      == (if is_raised { :at_least(board.supermajority) } else { :more_than(board.majority) })
    and outcome.is_carried == outcome.threshold.is_reached(outcome.ayes.size, answers)
}

// It isn't closed on a member who is awaited and still has time. After that, nobody can hold up a
// vote that a quorum has answered.
spec fn Proceeding.can_close(
  self,
  board: Board,
  present: Set<Name>,
  chair: Name,
  now: Moment,
) -> Bool {
  (@is_time_up(now) or @has_every_answer(board, present))
    and @is_answered_by_quorum(board, present)
    and not @recused.has(chair)
}

// This is the case once the roll call that was open in `earlier` has closed with that outcome.
spec fn Proceeding.is_left_by_result(
  self,
  earlier: Proceeding,
  outcome: Outcome,
  board: Board,
  title: Wording,
) -> Bool {
  @roll is none
    and @is_continued_by_roll(earlier, board)
    and if earlier.continuance is not none {
      identical(self, Proceeding {
        ..earlier,
        roll: none,
        continuance: none,
        continued: @continued,
      })
    } else if not earlier.is_on_motion() {
      @decision is none and identical(@settled, earlier.settled + [outcome])
    } else if earlier.motion?.kind == :deny and not outcome.is_carried {
      @motion is none
    } else {
      @decision is some(decision) and identical(decision, outcome) and @decided_title == title
    }
}

// Returns the open roll call, if it can be closed now.
fn Proceeding.roll_to_close(
  self,
  board: Board,
  present: Set<Name>,
  chair: Name,
  now: Moment,
) -> Roll {
  claim succeeds == @can_close(board, present, chair, now)
  claim if succeeds { @roll is some(open) and identical(result, open) }
  claim if succeeds { @has_quorum_in(result, board, present) }
  claim if succeeds {
    board.members.keys().count(name => result.ballots.has(name)) >= board.quorum
  }

  @check_can_act(board, present, chair)
  open = @roll else fail Refusal.no_roll
  if now < open.deadline and not @awaited(board, present).is_empty() { fail Refusal.waiting }
  if not @has_quorum_of_answers(board, present, open) { fail Refusal.too_few_answers }
  open
}

pub fn Proceeding.close_roll(
  edit self,
  board: Board,
  title: Wording,
  nearby: Land,
  present: Set<Name>,
  chair: Name,
  now: Moment,
) -> Outcome {
  // **The rule.** These say when a roll call closes, how it's counted, and what its result does.
  claim succeeds == (old self).can_close(board, present, chair, now)
  claim if succeeds { (old self).is_counted_as(result, board, nearby) }
  claim if succeeds { @is_left_by_result(old self, result, board, title) }
  claim if fails { identical(self, old self) }

  // **The harms.** The rest are worded apart from the rule, to catch a mistake in it.
  spec ayes = (old self).unrecused_ayes(board)
  spec answers = (old self).unrecused_answers(board)

  // Nothing is settled without a quorum, or by anything but the votes of those who may take part.
  claim if succeeds { @has_quorum_in(result.roll, board, present) }
  claim if succeeds { result.is_carried == (old self).has_the_votes(board, nearby) }

  // Whatever the board's file says, nothing carries unless most of those who answered said aye.
  claim if succeeds and result.is_carried { 2 * ayes > answers }

  // No application is granted wrongly, and no amendment that carried is lost but with its motion.
  claim if succeeds and @ruling() == :approved {
    result.is_carried and (old self).may_grant(board, nearby)
  }

  claim @keeps_carried(old self) or (old self).is_failing_denial(board)

  open = @roll_to_close(board, present, chair, now)

  // Nobody who has recused has a ballot, so counting every member's comes to the same.
  prove ayes == board.members.keys().count(name => open.ballots.get(name) == :aye)
  prove answers == board.members.keys().count(name => open.ballots.has(name))
  prove answers >= board.quorum
  prove answers >= 1
  protest = nearby.weigh_protest(@signers, board.protest_share)
  outcome = open.count(board, @threshold(board, nearby), protest)
  prove if not @is_raised(board, nearby) { outcome.is_carried == @has_majority(board) }
  @roll = none
  match @question() {
    :continuance(until) => {
      @continuance = none
      if outcome.is_carried { @continued = Continued(until, outcome.roll, board) }
    }
    :amendment(_) => @settled.push(outcome)
    :motion if @motion?.kind == :deny and not outcome.is_carried =>
      clear_motion(edit @motion, edit @amendments, edit @settled)
    :motion => {
      @decision = outcome
      @decided_title = title
    }
  }

  outcome
}

// ## The terms of `close_roll`'s claims about harms

// A quorum is here that has answered this roll call and hasn't recused.
spec fn Proceeding.has_quorum_in(self, roll: Roll, board: Board, present: Set<Name>) -> Bool {
  board.members.keys().count(name => {
    present.has(name) and not @recused.has(name) and roll.ballots.has(name)
  }) >= board.quorum
}

spec fn Proceeding.unrecused(self, board: Board) -> List<Name> {
  board.members.keys().filter(name => not @recused.has(name))
}

spec fn Proceeding.unrecused_ayes(self, board: Board) -> Int {
  @unrecused(board).count(name => @roll is some(open) and open.ballots.get(name) == :aye)
}

spec fn Proceeding.unrecused_answers(self, board: Board) -> Int {
  @unrecused(board).count(name => @roll is some(open) and open.ballots.has(name))
}

spec fn Proceeding.has_supermajority(self, board: Board) -> Bool {
  @unrecused_ayes(board) * board.supermajority.denominator
    >= @unrecused_answers(board) * board.supermajority.numerator
}

// The supermajority applies exactly to a motion with a valid protest, unless it's to deny.
spec fn Proceeding.has_the_votes(self, board: Board, nearby: Land) -> Bool {
  if @is_on_motion()
      and @motion?.kind != :deny
      and nearby.is_protested(@signers, board.protest_share) {
    @has_supermajority(board)
  } else {
    @unrecused_ayes(board) * board.majority.denominator
      > @unrecused_answers(board) * board.majority.numerator
  }
}

// Nobody's application is granted but by a vote to approve it, nor over the neighbors' valid
// protest by less than the supermajority.
spec fn Proceeding.may_grant(self, board: Board, nearby: Land) -> Bool {
  @is_on_motion()
    and @motion?.kind == :approve
    and (not nearby.is_protested(@signers, board.protest_share) or @has_supermajority(board))
}

# Notes

## Rules that must always hold
1. Nothing passes without a quorum of members who are here and haven't recused.
2. A recused member's vote never counts on that case, even toward a continuance that has already carried, and they never call that case.
3. Nobody votes twice on a roll call, however often they reconnect.
4. A case is approved only by a motion to approve that carried. Such a motion, or an old one with no kind, needs the supermajority exactly when its protest is valid, and nothing else ever does. Each parcel counts once however many of its owners sign.
5. A motion isn't voted on until its amendments are settled, and no `WITHDRAW` removes one that stands as carried.
6. A member who has sat during a roll call is awaited until they answer, they recuse or its time is up. They're never closed out by time that ran while the server was failing to save, or was paused for two seconds or more.
7. A member whose signature is filed is recused from that case for good, and no crash keeps the one without the other. A signature recuses nobody else, and from no other case.
8. People act only as themselves: members vote, whoever presides calls the roll, and a clerk files protests.
9. A vote, a recusal or a decision that was acknowledged survives a crash, and a decision is final.
10. No roll call's number is used again, and the minutes are only added to.
11. A case is never heard before the time of a continuance that stands.
12. No undecided case is heard with a signature or a recusal that matches nobody, unless the minutes say so.

## Other rules

### Motions and amendments
- Moving, amending, continuing, withdrawing, calling the roll, voting and closing need a quorum. Calling a case, recusing and filing a signature don't.
- If everyone present has recused, the first of them presides in name only. A case with too few members left to make a quorum can't be decided or continued until the board's file changes.
- Nothing needs a second.
- `MOVE`, `AMEND`, `CONTINUE` and `WITHDRAW` act on the case being heard, so one that arrives just after a `CALL` acts on the new case.
- One amendment is proposed at a time, and each member may have ten on a motion, not counting any that they've withdrawn. Nothing is amended or withdrawn while a roll call is open.
- An amendment that failed, or that a recusal has reopened, doesn't stand as carried. A withdrawn motion takes its failed amendments with it.
- A withdrawn amendment gives up its number. If reopened ones come after it, each moves up, with a line in the minutes such as `renumbered Z-1 amendment-2 amendment-1`.
- A refused motion isn't one of a member's three, and nor is an amendment or an old motion with no kind.

### Roll calls
- A share is of all who answer the roll, so an abstention helps the quorum but weighs as a nay.
- A ballot can't be changed. A member who hasn't answered by the close is left out of the count, as if absent. Until then their ballot is taken, even if the time is up.
- A case with an open roll call can be set aside only if it has no quorum, or its time is up with too few answers. The roll resumes when the case is called again.
- Calling the case that's already being heard doesn't give its roll call more time. Nor does a member's arrival, unless it brings back the quorum, which gives the whole time again however often it happens.

### Recusals and signatures
- A member who votes and then recuses has their ballot struck from the open roll. Once a case is decided, a recusal is refused.
- A recusal reopens the first amendment that the member voted on and all the later ones, and then cancels any open roll call, even one on a continuance. It doesn't bring back a motion to deny or to continue that has failed.
- What a member moved stays before the board when they recuse. Nobody can withdraw it, but the others can amend their motion.
- All the signatures on a case make one protest. One co-owner's signature brings in a parcel's whole area, and more add nothing.
- A signature can be filed or taken back until the case is decided. It's refused unless its owner has land near the case, so a case with no nearby land can't be protested.
- A signature recuses only as it's filed, so one from before its owner was a member does recuse them if it's taken back and filed again.
- When a signature recuses, lines such as `reopened` or `lapsed` follow the `recused` line in the minutes.

### Continuances
- A continuance's time is checked only when it's moved, and may be exactly 366 times 24 hours ahead. If it has passed when the vote closes, the case reads `continued` and can be called at once.
- A case can be set aside while a continuance is pending, which is then the first question when the case is called again.
- A continuance is counted again by the board that voted, with its members, quorum and majority, even if the board's file has been edited since. An abstention is a ballot, and it doesn't matter who is here.
- A continuance can lapse even after its time has come, and one that has lapsed never comes back.

### The order of refusals
A command gets the first refusal that applies. `MOVE`, `AMEND`, `CONTINUE` and `WITHDRAW` begin with `not_a_member`, `no_case`, `recused` and `no_quorum`, and go on as below.

| Command | Refusals, in order |
|-|-|
| `MOVE` | `motion_pending`, `continuance_pending`, `wrong_kind`, `too_many_motions` |
| `AMEND` | `roll_open`, `no_motion`, `amendment_pending`, `too_many_amendments`, `continuance_pending`, `wrong_kind` |
| `CONTINUE` | `roll_open`, `continuance_pending`, `bad_time`, `too_many_motions` |
| `WITHDRAW` | `roll_open`, `no_motion`, `not_the_mover`, `amended` |

`CALL` checks its sender first, so someone who has recused from a case gets `not_presiding` even if it's decided, continued or off the docket.

### The board's file
- An edited file applies at once to votes that haven't closed, and a former member's ballot isn't counted in them.
- Results stand after an edit, and `STATUS` shows a decided case's protest as it was weighed for the decision. It has no figures if the case was decided before results saved them.
- A case that's taken out of the file is set aside, and keeps its record.

### Connections
- A connection that doesn't sign in within a minute, or whose first line isn't a good `LOGIN`, is closed. One that has signed in may stay silent.
- Someone whose link dies is signed out after 30 to 60 seconds, and counts as present until then. So is a client that stops reading, once its buffer has been full for 30 seconds.
- A line may have 4,096 bytes. Commands and choices can be in either case, but names have to match exactly.

### Outages and the clock
- While the record can't be written, nobody can sign in or act, but those who are signed in can still read. Anyone who leaves meanwhile is listed as present until it can, and is signed out before anything else is done.
- Once a write has failed, or while a departure can't be recorded, every command gets `ERR not_saved` until the record has caught up, even one that's out of order. The server tries again each second, and before each command or sign-in.
- An outage extends the running roll call even if its time was already up, or the write that failed was for another case. A full disk that nothing tried to write to isn't an outage.
- Whatever freezes the server counts as a pause, even its own upkeep of the record on a very slow disk. A write that's only slow doesn't.
- A roll call's deadline and a continuance's time go by the machine's date and time, so setting the clock moves them. Setting it forward by two seconds or more counts as a pause.

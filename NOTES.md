# Notes

## Open questions about the spec
- Should setting the machine's clock forward extend a roll call? A step of two seconds or more does, since the server can't tell it from a machine that has slept, and the other choice could close a member out.

## Rules that must always hold
1. Nothing passes without a quorum of members who are here and haven't recused.
2. A recused member's vote never counts on that case.
3. Nobody votes twice on a roll call, however often they reconnect.
4. A motion to approve, or an old one with no kind, needs the supermajority exactly when its protest is valid. Nothing else ever does. Each parcel counts once however many of its owners sign.
5. A motion isn't voted on until its amendments are settled.
6. A vote, a recusal or a decision that was acknowledged survives a crash, and a decision is final.
7. People act only as themselves: members vote, the chair calls the roll, and the clerk files protests.
8. No roll call's number is used again, and the minutes are only added to.
9. A member is never closed out of a roll call by time that ran while the server was failing to save.
10. No `WITHDRAW` removes an amendment that stands as carried.
11. A member who has sat during a roll call is awaited until they answer, they recuse or its time is up.
12. A case is never heard before the time of a continuance that stands.
13. A case is approved only by a motion to approve that carried, with the supermajority if its protest was valid.
14. A continuance never stands on the ballot of a member who has recused.
15. A member whose signature is filed is recused from that case for good, and no crash keeps the one without the other.
16. A signature recuses nobody but its signer, and from no other case.
17. No undecided case is heard with a signature or a recusal that matches nobody, unless the minutes say so.
18. Nobody calls a case from which they have recused.
19. Nobody is closed out of a roll call by a pause of two seconds or more.

## Other rules
- Moving, amending, continuing, withdrawing, calling the roll, voting and closing need a quorum. Calling a case, recusing and filing a signature don't.
- Nothing needs a second.
- `MOVE`, `AMEND`, `CONTINUE` and `WITHDRAW` act on the case being heard, so one that arrives just after a `CALL` acts on the new case.
- A share is of all who answer the roll, so an abstention helps the quorum but weighs as a nay.
- One amendment is proposed at a time, and each member may have ten on a motion. Nothing is amended or withdrawn while a roll call is open.
- A ballot can't be changed. A member who doesn't answer in time is left out of the count, as if absent.
- A member who votes and then recuses has their ballot struck from the open roll. Once a case is decided, a recusal is refused.
- A recusal reopens the first amendment that the member voted on and all the later ones, and then cancels any open roll call, even one on a continuance. What the member moved stays before the board.
- An amendment that failed, or that a recusal has reopened, doesn't stand as carried. `ERR amended` comes only if no other refusal applies. A withdrawn motion takes its failed amendments with it.
- A withdrawn amendment gives up its number. If reopened ones come after it, each moves up, with a line in the minutes such as `renumbered Z-1 amendment-2 amendment-1`.
- If everyone present has recused, the first of them presides in name only.
- `CALL` checks its sender first, so someone who has recused from a case gets `ERR not_presiding` even if it's decided, continued or off the docket.
- A case with an open roll call can be set aside only if it has no quorum, or its time is up with too few answers. The roll resumes when the case is called again.
- Calling the case that's already being heard doesn't give its roll call more time. Nor does a member's arrival, unless it brings back the quorum.
- A roll call's deadline and a continuance's time go by the machine's date and time, so setting the clock moves them. A step forward of two seconds or more counts as a pause.
- All the signatures on a case make one protest. One co-owner's signature brings in a parcel's whole area, and more add nothing.
- A signature can be filed or taken back until the case is decided.
- A signature recuses only as it's filed, and only if its owner is a member then. So an earlier one that's taken back and filed again does recuse them.
- A recusal by signature does all that `RECUSE` does. Its lines in the minutes, such as `reopened` or `lapsed`, follow the `recused` line.
- An amendment always takes the usual majority.
- A motion to deny that fails takes even its carried amendments with it. A later recusal doesn't bring it back, nor a continuance that failed.
- The older refusals come before `ERR continuance_pending`. So while a continuance is pending, `MOVE` gets `ERR motion_pending` if there's a motion, and `AMEND` gets `ERR no_motion`, `ERR amendment_pending` or `ERR roll_open` where those apply.
- Of the newer refusals, `ERR continuance_pending` comes first, then `ERR wrong_kind` or `ERR bad_time`, and then `ERR too_many_motions`. A refused motion isn't one of a member's three, and nor is an amendment or an old motion with no kind.
- A continuance's time is checked only when it's moved, and may be exactly 366 times 24 hours ahead. If it has passed when the vote closes, the case reads `continued` and can be called at once.
- A continuance that's pending stays so while its case is set aside.
- A continuance is counted again by the board that voted, with its members, quorum and majority, even if the board's file has been edited since.
- When a continuance is counted again, an abstention is a ballot, and it doesn't matter who is here. It can lapse even after its time has come, and one that has lapsed never comes back.
- The vote on an old motion with no kind gets no `decided` line.
- A signature is refused unless its owner has land near the case. A case with no nearby land can't be protested.
- An edited board file applies at once to votes that haven't closed, and a former member's ballot isn't counted in them. Results stand, and `STATUS` shows a decided case's protest as it was weighed for the decision (without its figures, if an early build decided it). A case that's taken out of the file is set aside, and keeps its record.
- A connection that doesn't sign in within a minute, or whose first line isn't a good `LOGIN`, is closed. One that has signed in may stay silent.
- Someone whose link dies is signed out after 30 to 60 seconds, and counts as present until then. So is a client that stops reading, once its buffer has been full for 30 seconds.
- A line may have 4,096 bytes. Commands and choices can be in either case, but names have to match exactly.
- While the record can't be written, nobody can sign in or act, but those who are signed in can still read. Anyone who leaves meanwhile is listed as present until it can, and is signed out before anything else is done.
- Once a write has failed, or while a departure can't be recorded, every command gets `ERR not_saved` until the record has caught up, even one that's out of order. The server tries again each second, and before each command or sign-in.
- Any pause of two seconds or more, and any failed write, extends the running roll call, even if its time was already up, or the write was for another case. A full disk that nothing tried to write to doesn't.
- Whatever freezes the server counts as a pause, even its own upkeep of the record on a very slow disk. A write that's only slow doesn't.

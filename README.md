# Zoning hearing server
A TCP line server that runs a zoning board's motions, amendments and roll calls. It tracks the quorum as members come, go and recuse, and raises the votes that an approval needs once the neighbors' protest is valid. The board approves a case, denies it or continues it to a later time. Everything is on disk before anyone hears of it, so a hearing carries on after a crash.

## Running it
Build it with `stet build`. Give each member and clerk a random token of their own, and start it:

    export TOKENS=$(for name in ann bo cy di ed kim; do echo "$name:$(openssl rand -hex 16)"; done | paste -sd,)
    tmp/main --listen 127.0.0.1:9000 --board example/board.json --data data

Connect with any line client, such as `nc 127.0.0.1 9000`. Nothing is encrypted, so across a network use a TLS or SSH tunnel.

## The board's file
[example/board.json](example/board.json) is a whole one. It's read at each start, so to add a case, edit it and restart. A decided case keeps the title that it had when the deciding roll closed.

| Field | Meaning |
|-|-|
| `members` | The chair, and then the others. The first who is here and hasn't recused presides |
| `clerks` | They file protests, and don't vote |
| `quorum` | The fewest members who can do business |
| `majority` | A question carries with **more than** this share of ayes, such as `"1/2"` |
| `supermajority` | A protested motion to approve carries with **at least** this share |
| `protest_share` | A protest is valid when its signers own **at least** this share of the nearby area |
| `answer_seconds` | How long a roll call waits for members. It's 60 if left out |
| `parcels` | Each one's `owners`, and its `area` as a whole number, in any one unit, up to 10^12 |
| `cases` | Each one's `title`, and the parcels that are `nearby` |

A name is up to 64 ASCII letters, digits and `-_.'`. A title or a motion is up to 2,000 bytes.

## The protocol
| Command | Who | What it does |
|-|-|-|
| `LOGIN token` | anyone | Has to come first. It replaces that person's earlier connection |
| `CALL case` | see below | Begins or returns to a case, and sets aside the one being heard. A continued case has to wait for its time |
| `MOVE words` | member | Makes the case's motion, whose first word is `approve` or `deny` |
| `AMEND words` | member | Proposes a whole new wording for the motion, of the same kind |
| `CONTINUE time` | member | Moves to put off the case until a time in the next 366 days, given with its zone |
| `WITHDRAW` | its mover | Withdraws the pending continuance, or else the pending amendment, or else the motion, unless an amendment to it stands as carried |
| `ROLL` | presiding | Calls the roll on the pending continuance, or else the pending amendment, or else the motion |
| `VOTE roll aye\|nay\|abstain` | member | Answers the roll call with that number, once |
| `CLOSE` | presiding | Counts the roll |
| `RECUSE case` | member | Steps aside from a case for good, even before it's called |
| `PROTEST case owner` | clerk | Files a neighbor's signature. If they're a member, it recuses them from the case |
| `RETRACT case owner` | clerk | Takes one back, but not a recusal |
| `STATUS [case]`, `DOCKET` | anyone | Says where things stand |
| `MINUTES [n]` | anyone | Lists the 100 lines of the minutes after line n |
| `QUIT` | anyone | Leaves |

`CALL` belongs to the first member here who has recused from neither the case being heard nor the one that's named. If there's none, it belongs to the first here who hasn't recused from the named one. Anyone else gets `ERR not_presiding`.

A reply is any number of `INFO` lines, and then `OK` or `ERR code explanation` (src/refusal.stet lists them). A refused command changes nothing, except that after `ERR unconfirmed` or a lost connection you should check `STATUS`. It's always safe to send a `VOTE` again. Each new line of the minutes goes to everyone as `EVENT number time text`. When the server ends a session, it says `BYE reason`.

Here is a vote as the chair sees it, without the events' numbers and times. Bo, Cy and the clerk have signed in too.

    > CALL Z-1
    called Z-1 Rezone 12 Elm Street for apartments
    OK
    moved Z-1 bo Approve the rezoning
    signed Z-1 city
    protest Z-1 valid area=7501/10000 needs>=1/5
    > ROLL
    question 1 Z-1 motion Approve the rezoning
    roll 1 open needs>=3/4 aye=- nay=- abstain=- awaited=ann,bo,cy
    OK
    voted 1 bo aye
    voted 1 cy nay
    > VOTE 1 aye
    voted 1 ann aye
    OK
    > CLOSE
    result 1 Z-1 motion failed 2-1-0 needs>=3/4 aye=ann,bo nay=cy abstain=-
    decided Z-1 denied
    OK

**Approving and denying.** A motion to approve decides the case, which is `approved` if it carries and `denied` if it fails. A motion to deny takes the usual majority, even under a protest. Had Bo moved that, the same votes would have carried it:

    moved Z-1 bo Deny the rezoning
    ...
    result 1 Z-1 motion carried 2-1-0 needs>1/2 aye=ann,bo nay=cy abstain=-
    decided Z-1 denied

One that fails decides nothing. It's cleared with its amendments (`cleared Z-1 motion`), and the hearing goes on.

**Continuing.** A continuance comes ahead of any motion or amendment, and takes the usual majority. If it carries, they wait, and the case reads `continued` until it's called again. `STATUS Z-1` shows the time, in UTC.

    > CONTINUE 2027-03-10T19:00:00-05:00
    proposed Z-1 continuance ann 2027-03-11T00:00:00.000Z
    OK
    > ROLL
    question 1 Z-1 continuance 2027-03-11T00:00:00.000Z
    ...
    > CLOSE
    result 1 Z-1 continuance carried 2-1-0 needs>1/2 aye=ann,bo nay=cy abstain=-
    continued Z-1 2027-03-11T00:00:00.000Z
    OK
    > CALL Z-1
    ERR continued the case has been continued to a later time

Signatures and recusals are still taken. If someone who voted on it recuses, it's counted again without their ballot. Unless the rest make a quorum and carry it, the minutes say `lapsed Z-1`, and the case can be called at once.

On each case, a member may make three motions to deny and three to continue, whatever becomes of them.

**A member who signs** a protest is recused from that case for good, just as if they had sent `RECUSE`. They needn't be signed in, and the case needn't have been called. Had Ed owned land near Z-1:

    > PROTEST Z-1 ed
    signed Z-1 ed
    protest Z-1 valid area=2500/12500 needs>=1/5
    recused Z-1 ed
    OK

Their land counts like anyone's. `RETRACT` takes back the signature, but they stay recused. A member who has already recused can still sign, and isn't recused a second time.

Nothing else recuses anybody: not owning nearby land, a co-owner's signature, or a `PROTEST` that's refused. Nor does a signature that was filed by a build from before this rule, or before its owner became a member. Owners and members are matched by name alone, exactly, so an owner who is a member's namesake needs another name in the board's file.

**Renamed people.** The server can't tell a rename from a sale or a new member, so a signature under an old name brings in no land, and a recusal under one binds nobody. It says so for each undecided case on the docket, in the log and the minutes at each start, in the minutes whenever the case is called, and in its `STATUS`:

    unmatched Z-1 signer city
    unmatched Z-1 recused ed

Put each right before the case is decided. Going back to the old name in the board's file does that, and so does this:
- **A signer** owns no land near the case. A clerk sends `RETRACT Z-1 city`, and if the owner was only renamed, `PROTEST Z-1 city-of-elm`.
- **A recused name** isn't a member's. If the member was only renamed, they send `RECUSE Z-1` under the new name. The line stays until the case is decided, since a recusal is never taken back.

Only a name that matches nobody is noticed. So nothing is said if an old name now belongs to someone else, or if a signer is renamed on one nearby parcel and not on another.

**Old records** still open. A motion that was saved before motions had kinds has none, whatever its words. It can be amended to anything, a valid protest raises its vote, and that vote leaves its case `carried` or `failed`. A case that was decided before titles were saved still takes its title from the board's file. A build from before either change can't open a record that this one has written to, so keep a copy from before the upgrade.

**Interrupted votes.** A ballot stands if its member disconnects, but they stop counting toward the quorum. Without a quorum the roll call is suspended, and it resumes with its ballots when the quorum is back, even after a restart. It awaits every member who hasn't recused and has been here at any time while it was open and its case was being heard, even after a drop or a restart. It can be closed once they have all answered, or `answer_seconds` after it last began or resumed. Either way, a quorum has to be here and have answered.

**Outages.** If any write of the record fails while a roll call is running, its ballots stand, and its members get the whole of `answer_seconds` again once the record can be written. The minutes then get one line, such as `roll 1 extended`, so send any refused `VOTE` again when you hear that. A roll call that has lost its quorum meanwhile gets its time when it resumes instead.

A pause of two seconds or more is an outage too, as when the server's process is stopped or its machine sleeps. A shorter one may go unnoticed, and then it comes out of the members' time. A server that's only idle extends nothing.

**A silent chair.** Nobody takes over from a chair who is connected but silent. The way out is to restart the server, which signs everyone out and loses nothing. The others sign in again, and the first of them presides until the chair does too.

**A limit.** Members and clerks are trusted not to flood the minutes. Nothing limits what one of them may add, and the minutes are all kept in memory. So someone with a token and a script can fill it, and then nobody can sign in or act until the server has more.

NOTES.md has the finer rules.

## What's proved
**For every command, sign-in and departure** (src/hearing.stet, in the terms of src/order.stet and src/proceeding.stet):
- **Who acts.** Only a member moves, amends, moves to continue, withdraws, votes or sends `RECUSE`, and only in their own name. Only whoever presides runs the roll, only the member whom `CALL` belongs to calls a case, and only a clerk files or retracts a signature. A connection that has been replaced can do none of it. Nobody calls a case from which they have recused, and while any member is here who hasn't, `CALL` belongs to one of those.
- **No false refusals.** The rules refuse a command exactly when it's out of order. So a sitting member's first ballot is taken if there's a quorum. A recusal or a neighbor's signature is taken until the case is decided.
- **Quorum.** A roll call closes only while a quorum of members is signed in who have answered and haven't recused.
- **Recusal.** No open roll call, settled amendment, standing continuance or decision holds the ballot of a member who has recused from the case. A recusal reopens the first amendment that the member voted on and all the later ones, and no others. It doesn't bring back a motion to deny or to continue that their ballot helped to defeat.
- **Members who sign.** The change that files a member's signature leaves them recused from that case. Nobody is recused but by their own `RECUSE`, or by their own signature on that case as it's filed.
- **One vote each.** A roll call begins with no ballots. One is added only by its member's first `VOTE` on that roll call, and is removed only by their recusal. A roll call ends only when it's closed, or when a recusal reopens an amendment. Signing in or leaving changes no ballot, and nobody else's presence.
- **Time to answer.** While an awaited member still has time, a roll call can't be closed, and can be set aside only if it has no quorum. Once everyone has answered or the time is up, it can be closed if a quorum is here and has answered. Its deadline is set only when it begins, resumes or is extended, and each of those gives the whole time.
- **Who is awaited.** A member who sits on a case while it's being heard goes on its open roll call's list, and nobody else does. No name is taken off, so they're awaited until they answer, they recuse or the time is up.
- **The count.** A result lists each member under the answer that they gave, and carries exactly as the thresholds say. Nothing carries unless more than half of those who answered said aye.
- **Protests.** A protest is valid exactly when its signers own enough of the land near that case, with each parcel counted once. A motion to approve, or an old one with no kind, then needs the supermajority, and nothing else ever does. A result keeps the protest as it stood when the roll closed. Only filing and retracting change the signers, and one more signature never makes a valid protest invalid.
- **Amendments.** A motion is never decided while an amendment is unsettled. It has the words of the last amendment that carried, and they don't change during its roll call or as it's decided. An amendment that carried is undone only by a recusal, or when it amends a motion to deny and that motion fails. So no `WITHDRAW` removes it or its motion.
- **Approval.** A case is approved only by a motion to approve that carried, with the supermajority if its protest was valid. A motion to deny decides the case if it carries, and is otherwise cleared. Every new motion has a kind, which its amendments share. Telling the kind from the words is only tested.
- **Titles.** The close that decides a case saves the title that the file then gives it. After that, its `STATUS` and its line in `DOCKET` are the same under any board's file that lists the case (src/report.stet). That leaves out a case that was decided before titles were saved.
- **Continuances.** A continuance takes the usual majority, and leaves the motion and its amendments as they were. While it stands, the case isn't heard, and only its signatures and recusals can change. It ends in only two ways: the case is called at or after its time, or someone who voted on it is recused and the other ballots aren't enough to make a quorum and carry it.
- **Three motions each.** On each case, a member's fourth motion to deny is refused, and so is their fourth to continue, whatever became of the first three. That doesn't rule out stalling, since a motion to approve or an amendment can be withdrawn and made again without limit.

**For every change to the stored data,** including any that's added later (src/state.stet): a recusal is never taken back, a decided case never changes, no roll call's number is used again, and no line of the minutes is changed or removed. These four are also checked as each change is saved.

**For a connection** (src/talk.stet): it acts only under the name that the library gave for its token, and the record isn't read or changed for it before that. The command that runs is the one that was parsed from its line, after the departures that were known have been recorded. A `CLOSE`, `CALL` or `CONTINUE` runs only once a look at the clock has found no pause since the record caught up.

**For the board** (src/board.stet): it has the people, the order and the numbers that were decoded from its file, and each case has just the parcels that are listed for it. No clerk is a member.

### Where the proofs stop
They're about calls that don't panic, and they take Stet's store and its token check on trust. They begin with a parsed command and the time that they're given, and end with what's stored. So a member is "here" until the server notices that they've gone. An extension is proved to give the running roll call its whole time and to do no business, but that a failed write or a pause gets one is only tested. A new kind of change would be held to the store's four rules, but would need its own claims for the rest.

They also go by the names in the board's file as it is now. A member who is renamed is no longer recused, and a recusal under the new name doesn't undo an amendment or a continuance that they voted on under the old one. An owner who is renamed has to sign again, or their signature brings in no land. Finding the signers who own no nearby land is proved (src/land.stet), but the `unmatched` lines are only tested.

These are only tested:
- Parsing a line, with a continuance's time and a motion's first word, decoding the board's file, and using the real clock.
- Noticing that a connection has ended or its link has died, and that nobody is present after a restart.
- That any failed write is noticed, even one that's under way at a `CLOSE`, and that the roll call is then extended once, when the record can be written. Scenes draw outages of every kind of write, and a script fails the built server's.
- That a pause of two seconds or more is noticed and gets one extension, and that idleness gets none. Scenes draw pauses, a test puts one before each reading of the clock in a `CLOSE` and a `CALL`, and a script stops the built server. A machine's sleep is only simulated.
- That each start, call and `STATUS` has just the right `unmatched` lines, in random hearings whose board's file is edited.
- That a record from the build before motions had kinds opens, that its motions have none, and that its decided case follows the file's title. Likewise that one from before signatures recused opens, with its signers still sitting.
- Which refusal a command gets, when it's out of order. The words of replies, `STATUS` and the minutes, and that everyone gets each event once and in order. An auditor that shares no code with the server checks the minutes and each case's status in random hearings.
- That a refused command changes nothing, and that a ballot, recusal, continuance or decision that was acknowledged survives a crash, a power loss or a failing disk, and that none of those keeps a member's signature without their recusal, or the recusal without the signature.
- That a wrong token is refused, that a stranger has only a minute, and that no token gets into a reply, the log or the data.
- Size: a script runs a board of 101 members and 20,000 parcels over real sockets.

Nothing tests `ERR try_later`, `BYE full` or running short of memory.

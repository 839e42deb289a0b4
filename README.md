# Zoning hearing server
A zoning board rules on applications to change how land is used. This server runs its hearings. Members connect over TCP and type one command on each line to make motions, amend them and vote by name. The board approves a case, denies it, or continues it to a later time. Everything is saved before anyone hears of it, so a hearing carries on after a crash.

The server keeps track of three things that decide whether a vote is good:
- A **quorum** is the fewest members who can do business. It's counted again whenever someone comes, goes or steps aside, and nothing passes without it.
- A **recusal** is a member stepping aside from a case over a conflict of interest. They no longer vote on that case or count toward its quorum.
- A **protest** is the neighbors' objection to a case, and a clerk files their signatures. It's valid when the signers own enough of the nearby land. Approving the case then takes a supermajority, which is a larger share of the votes than usual.

## Hearing a case
The example board has five members and a clerk, Kim. Ann is the chair, and the quorum is three. In the project's folder, build the server, make a secret token for each person, print the tokens, and start it:

    stet build
    export TOKENS=$(for name in ann bo cy di ed kim; do echo "$name:$(openssl rand -hex 16)"; done | paste -sd, -)
    echo "$TOKENS" | tr , '\n'
    tmp/main --listen 127.0.0.1:9000 --board example/board.json --data data

A person's token is what follows their name and the colon. The server doesn't save the tokens, so keep `TOKENS` somewhere private for the next start.

Open four more terminals, for Kim, Ann, Bo and Cy, and run `nc 127.0.0.1 9000` or another line client in each. Each has a minute to sign in. Nothing is encrypted, so across a network use a TLS or SSH tunnel.

Below, `kim>` marks a line to type in Kim's terminal, and `TOKEN` stands for that person's own token. The lines under it are the answer. Everyone who has signed in sees each `EVENT`, whose number and time are left out here.

    kim> LOGIN TOKEN
    EVENT joined kim
    OK kim clerk
    ann> LOGIN TOKEN
    EVENT joined ann
    EVENT quorum lacking sitting=1 needed=3 presiding=ann
    OK ann member
    bo> LOGIN TOKEN
    EVENT joined bo
    EVENT quorum lacking sitting=2 needed=3 presiding=ann
    OK bo member
    cy> LOGIN TOKEN
    EVENT joined cy
    EVENT quorum met sitting=3 needed=3 presiding=ann
    OK cy member

Ann calls the case, and Bo moves to approve it. Kim files the signature of the city, which owns enough of the nearby land to make the protest valid.

    ann> CALL Z-1
    EVENT called Z-1 Rezone 12 Elm Street for apartments
    OK
    bo> MOVE Approve the rezoning
    EVENT moved Z-1 bo Approve the rezoning
    OK
    kim> PROTEST Z-1 city
    EVENT signed Z-1 city
    EVENT protest Z-1 valid area=7501/10000 needs>=1/5
    OK

Ann calls the roll, each member answers with its number, and Ann closes it.

    ann> ROLL
    EVENT question 1 Z-1 motion Approve the rezoning
    EVENT roll 1 open needs>=3/4 aye=- nay=- abstain=- awaited=ann,bo,cy
    OK
    ann> VOTE 1 aye
    EVENT voted 1 ann aye
    OK
    bo> VOTE 1 aye
    EVENT voted 1 bo aye
    OK
    cy> VOTE 1 nay
    EVENT voted 1 cy nay
    OK
    ann> CLOSE
    EVENT result 1 Z-1 motion failed 2-1-0 needs>=3/4 aye=ann,bo nay=cy abstain=-
    EVENT decided Z-1 denied
    OK

Two ayes out of three would usually be enough, but the protest raised the share to three quarters, so the case is denied. Stop the server with Ctrl-C. A decision is final, so to try again, give `--data` a new folder.

## Looking after the record
The record is the folder that `--data` names. It holds the minutes, and every signature, recusal, motion and vote.

**Set `DATA_THERE=1` after the first start,** as in `export DATA_THERE=1`. Without it, a server that finds no record begins a blank one, and only its log warns you. That happens if you start it in the wrong folder, or mistype `--data`. With it, the server refuses to start instead.

**To take a backup,** stop the server with Ctrl-C or SIGTERM, and copy the whole folder, as in `cp -Rp data backup`. Keep the board's file with it. To restore one, give `--data` a copy of it.

A copy that's cut short may open without its last changes, as can happen if it was taken while the server ran or after it was killed. So check a backup by starting the server on a copy of it, and reading the end of the `MINUTES`.

| Exit code | Meaning |
|-|-|
| 0 | The server was stopped, and shut down cleanly |
| 2 | A setting or the board's file is wrong, this build can't keep the record's data, or `DATA_THERE=1` found no record |
| 3 | Another server is using the record |
| 4 | The record is damaged |
| 1 | Something else failed, such as listening on the address |
| 101, 102, 143 | Stet's runtime ended it, for a bug, for lack of memory, or because a shutdown interrupted a write |

**Take a backup before an upgrade.** Old records still open, but a build from before titles were saved can't open one that this build has written to. A case that such a build decided takes its title from the board's file.

A motion that was saved before motions had to be to approve or to deny has no kind, whatever its words. It can be amended to anything, and a valid protest raises its vote. That vote leaves its case `carried` or `failed`, with no `decided` line.

## The board's file
[example/board.json](example/board.json) is a whole one. It's read at each start, so to add a case, edit it and restart. A decided case keeps the title that it had when the deciding roll closed.

| Field | Meaning |
|-|-|
| `members` | The chair, and then the others. The first who is here and hasn't recused presides |
| `clerks` | They file protests, and don't vote |
| `quorum` | The fewest members who can do business |
| `majority` | A question carries with **more than** this share of ayes, such as `"1/2"` |
| `supermajority` | A protested motion to approve carries with **at least** this share |
| `protest_share` | A protest is valid when its signers own **at least** this share of the nearby area |
| `answer_seconds` | How long a roll call waits for members. It's 60 if left out |
| `parcels` | Each one's `owners`, and its `area` as a whole number, in any one unit, up to 10^12 |
| `cases` | Each one's `title`, and the parcels that are `nearby` |

A name is up to 64 ASCII letters, digits and `-_.'`. A title or a motion is up to 2,000 bytes.

## The protocol
| Command | Who | What it does |
|-|-|-|
| `LOGIN token` | anyone | Has to come first. It replaces that person's earlier connection |
| `CALL case` | see below | Begins or returns to a case, and sets aside the one being heard. A continued case has to wait for its time |
| `MOVE words` | member | Makes the case's motion, whose first word is `approve` or `deny` |
| `AMEND words` | member | Proposes a whole new wording for the motion, of the same kind |
| `CONTINUE time` | member | Moves to put off the case until a time in the next 366 days, given with its zone |
| `WITHDRAW` | its mover | Withdraws the pending continuance, or else the pending amendment, or else the motion, unless an amendment to it stands as carried |
| `ROLL` | presiding | Calls the roll on the pending continuance, or else the pending amendment, or else the motion |
| `VOTE roll aye\|nay\|abstain` | member | Answers the roll call with that number, once |
| `CLOSE` | presiding | Counts the roll |
| `RECUSE case` | member | Steps aside from a case for good, even before it's called |
| `PROTEST case owner` | clerk | Files a neighbor's signature. If they're a member, it recuses them from the case |
| `RETRACT case owner` | clerk | Takes one back, but not a recusal |
| `STATUS [case]`, `DOCKET` | anyone | Says where things stand |
| `MINUTES [n]` | anyone | Lists the 100 lines of the minutes after line n |
| `QUIT` | anyone | Leaves |

`CALL` belongs to the first member here who has recused from neither the case being heard nor the one that's named. If there's none, it belongs to the first here who hasn't recused from the named one. Anyone else gets `ERR not_presiding`.

A reply is any number of `INFO` lines, and then `OK` or `ERR code explanation` (src/refusal.stet lists them). A refused command changes nothing, except that after `ERR unconfirmed` or a lost connection you should check `STATUS`. It's always safe to send a `VOTE` again. Each new line of the minutes goes to everyone as `EVENT number time text`. When the server ends a session, it says `BYE reason`.

## The rules of a hearing
The excerpts here show just the text of each event, and `>` marks a command.

**Approving and denying.** A motion to approve decides the case, which is `approved` if it carries and `denied` if it fails. A motion to deny takes the usual majority, even under a protest. Had Bo moved that in the example, the same votes would have carried it:

    moved Z-1 bo Deny the rezoning
    ...
    result 1 Z-1 motion carried 2-1-0 needs>1/2 aye=ann,bo nay=cy abstain=-
    decided Z-1 denied

One that fails decides nothing. It's cleared with its amendments (`cleared Z-1 motion`), and the hearing goes on.

**Continuing.** A continuance comes ahead of any motion or amendment, and takes the usual majority. If it carries, they wait, and the case reads `continued` until it's called again. `STATUS Z-1` shows the time, in UTC.

    > CONTINUE 2027-03-10T19:00:00-05:00
    proposed Z-1 continuance ann 2027-03-11T00:00:00.000Z
    OK
    > ROLL
    question 1 Z-1 continuance 2027-03-11T00:00:00.000Z
    ...
    > CLOSE
    result 1 Z-1 continuance carried 2-1-0 needs>1/2 aye=ann,bo nay=cy abstain=-
    continued Z-1 2027-03-11T00:00:00.000Z
    OK
    > CALL Z-1
    ERR continued the case has been continued to a later time

Signatures and recusals are still taken. If someone who voted on it recuses, it's counted again without their ballot. Unless the rest make a quorum and carry it, the minutes say `lapsed Z-1`, and the case can be called at once.

On each case, a member may make three motions to deny and three to continue, whatever becomes of them.

**A member who signs** a protest is recused from that case for good, just as if they had sent `RECUSE`. They needn't be signed in, and the case needn't have been called. Had Ed owned land near Z-1:

    > PROTEST Z-1 ed
    signed Z-1 ed
    protest Z-1 valid area=2500/12500 needs>=1/5
    recused Z-1 ed
    OK

Their land counts like anyone's. `RETRACT` takes back the signature, but they stay recused. A member who has already recused can still sign, and isn't recused a second time.

Nothing else recuses anybody: not owning nearby land, a co-owner's signature, or a `PROTEST` that's refused. Nor does a signature that was filed by a build from before this rule, or before its owner became a member. Owners and members are matched by name alone, exactly, so an owner who is a member's namesake needs another name in the board's file.

**Renamed people.** The server can't tell a rename from a sale or a new member, so a signature under an old name brings in no land, and a recusal under one binds nobody. It says so for each undecided case on the docket, in the log and the minutes at each start, in the minutes whenever the case is called, and in its `STATUS`:

    unmatched Z-1 signer city
    unmatched Z-1 recused ed

Put each right before the case is decided. Going back to the old name in the board's file does that, and so does this:
- **A signer** owns no land near the case. A clerk sends `RETRACT Z-1 city`, and if the owner was only renamed, `PROTEST Z-1 city-of-elm`.
- **A recused name** isn't a member's. If the member was only renamed, they send `RECUSE Z-1` under the new name. The line stays until the case is decided, since a recusal is never taken back.

Only a name that matches nobody is noticed. So nothing is said if an old name now belongs to someone else, or if a signer is renamed on one nearby parcel and not on another.

**Interrupted votes.** A ballot stands if its member disconnects, but they stop counting toward the quorum. Without a quorum the roll call is suspended, and it resumes with its ballots when the quorum is back, even after a restart. It awaits every member who hasn't recused and has been here at any time while it was open and its case was being heard, even after a drop or a restart. It can be closed once they have all answered, or `answer_seconds` after it last began or resumed. Either way, a quorum has to be here and have answered.

**Outages.** If any write of the record fails while a roll call is running, its ballots stand, and its members get the whole of `answer_seconds` again once the record can be written. The minutes then get one line, such as `roll 1 extended`, so send any refused `VOTE` again when you hear that. A roll call that has lost its quorum meanwhile gets its time when it resumes instead.

A pause of two seconds or more is an outage too, as when the server's process is stopped or its machine sleeps. A shorter one may go unnoticed, and then it comes out of the members' time. A server that's only idle extends nothing.

**A silent chair.** Nobody takes over from a chair who is connected but silent. The way out is to restart the server, which signs everyone out and loses nothing. The others sign in again, and the first of them presides until the chair does too.

**Limits.** Members and clerks are trusted not to flood the minutes. Nothing limits what one of them may add, and the minutes are all kept in memory. So someone with a token and a script can fill it, and then nobody can sign in or act until the server has more. Roll calls also slow down as amendments pile up on one motion: with 51 members, the 200th took 1.4 seconds.

NOTES.md has the finer rules.

## What's proved, and what's only tested
Stet's prover has shown that these hold for every command:
- **Who acts.** People act only under their own name and in their own role, and the rules refuse a command exactly when it's out of order.
- **Quorum.** A roll call closes only while a quorum is here that has answered.
- **Recusal.** A recused member never calls that case, and has no ballot in its open roll call, settled amendments, standing continuance or decision. Their own `RECUSE` or newly filed signature recuses them, and nothing else does.
- **Votes.** Nobody votes twice, and no roll call closes while an awaited member still has time. Ballots are counted as they were cast.
- **Protests.** Each parcel counts once. A case is approved only by a motion to approve that carried, which needs the supermajority exactly when its protest is valid.
- **Motions.** Amendments are settled before their motion, and `WITHDRAW` never undoes one that stands as carried. A case isn't heard while a continuance stands.
- **Finality.** Decisions, recusals and lines of the minutes are never changed, and no roll call's number is used again. A decided case reads the same under any board's file that lists it, unless it was decided before titles were saved.

The proofs have limits:
- They begin with a command that has been read and the time that they're given, and end with what's stored. They trust Stet's store and its token check, and say nothing of a command that a bug cuts short.
- A member is "here" until the server notices that they've gone.
- They go by the names in the board's file as it is now. Renaming someone sheds their recusal or signature, and recusing under the new name doesn't undo votes cast under the old one.
- A recusal doesn't bring back a motion to deny or to continue that the member helped to defeat.
- The limit of three such motions is proved, but a member can still stall by withdrawing and remaking an amendment or a motion to approve.

These are only tested:
- Reading commands and the board's file, telling a motion's kind from its words, and using the real clock.
- The words of replies and the minutes, including the `unmatched` lines and which refusal is given, and that everyone gets each event once and in order.
- Noticing a lost connection, a failed write or a pause, extending the roll call once for an outage, and signing everyone out at a restart. A machine's sleep is only simulated.
- That a refused command changes nothing, that what was acknowledged survives a crash or a failing disk, and that a member's signature and recusal survive together.
- That wrong tokens and idle strangers are turned away, and that tokens stay secret.
- The example above, `DATA_THERE`, exit codes 0, 2, 3 and 4, and a board of 101 members and 20,000 parcels.

Nothing tests `ERR try_later`, `BYE full` or running short of memory.

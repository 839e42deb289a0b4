# Zoning hearing server
A TCP line server that runs a zoning board's motions, amendments and roll calls. It tracks the quorum as members come, go and recuse, and raises the votes that a motion needs once the neighbors' protest is valid. Everything is on disk before anyone hears of it, so a hearing carries on after a crash.

## Running it
Build it with `stet build`. Give each member and clerk a random token of their own, and start it:

    export TOKENS=$(for name in ann bo cy di ed kim; do echo "$name:$(openssl rand -hex 16)"; done | paste -sd,)
    tmp/main --listen 127.0.0.1:9000 --board example/board.json --data data

Connect with any line client, such as `nc 127.0.0.1 9000`. Nothing is encrypted, so across a network use a TLS or SSH tunnel.

## The board's file
[example/board.json](example/board.json) is a whole one. It's read at each start, so to add a case, edit it and restart.

| Field | Meaning |
|-|-|
| `members` | The chair, and then the others. The first who is here and hasn't recused presides |
| `clerks` | They file protests, and don't vote |
| `quorum` | The fewest members who can do business |
| `majority` | A question carries with **more than** this share of ayes, such as `"1/2"` |
| `supermajority` | A protested motion carries with **at least** this share |
| `protest_share` | A protest is valid when its signers own **at least** this share of the nearby area |
| `answer_seconds` | How long a roll call waits for members. It's 60 if left out |
| `parcels` | Each one's `owners`, and its `area` as a whole number, in any one unit, up to 10^12 |
| `cases` | Each one's `title`, and the parcels that are `nearby` |

A name is up to 64 ASCII letters, digits and `-_.'`. A title or a motion is up to 2,000 bytes.

## The protocol
| Command | Who | What it does |
|-|-|-|
| `LOGIN token` | anyone | Has to come first. It replaces that person's earlier connection |
| `CALL case` | presiding | Begins or returns to a case, and sets aside the one being heard |
| `MOVE words` | member | Makes the case's motion |
| `AMEND words` | member | Proposes a whole new wording for the motion |
| `WITHDRAW` | its mover | Withdraws the pending amendment, or else the motion |
| `ROLL` | presiding | Calls the roll on the pending amendment, or else the motion |
| `VOTE roll aye\|nay\|abstain` | member | Answers the roll call with that number, once |
| `CLOSE` | presiding | Counts the roll. The vote on the motion decides the case, either way |
| `RECUSE case` | member | Steps aside from a case for good, even before it's called |
| `PROTEST case owner` | clerk | Files a neighbor's signature |
| `RETRACT case owner` | clerk | Takes one back |
| `STATUS [case]`, `DOCKET` | anyone | Says where things stand |
| `MINUTES [n]` | anyone | Lists the 100 lines of the minutes after line n |
| `QUIT` | anyone | Leaves |

A reply is any number of `INFO` lines, and then `OK` or `ERR code explanation` (src/refusal.stet lists them). A refused command changes nothing, except that after `ERR unconfirmed` or a lost connection you should check `STATUS`. It's always safe to send a `VOTE` again. Each new line of the minutes goes to everyone as `EVENT number time text`. When the server ends a session, it says `BYE reason`.

Here is a vote as the chair sees it, without the events' numbers and times. Bo, Cy and the clerk have signed in too.

    > CALL Z-1
    called Z-1 Rezone 12 Elm Street for apartments
    OK
    moved Z-1 bo Approve the rezoning
    signed Z-1 city
    protest Z-1 valid area=7501/10000 needs>=1/5
    > ROLL
    question 1 Z-1 motion Approve the rezoning
    roll 1 open needs>=3/4 aye=- nay=- abstain=- awaited=ann,bo,cy
    OK
    voted 1 bo aye
    voted 1 cy nay
    > VOTE 1 aye
    voted 1 ann aye
    OK
    > CLOSE
    result 1 Z-1 motion failed 2-1-0 needs>=3/4 aye=ann,bo nay=cy abstain=-
    OK

**Interrupted votes.** A ballot stands if its member disconnects, but they stop counting toward the quorum. Without a quorum the roll call is suspended, and it resumes with its ballots when the quorum is back, even after a restart. It closes once everyone who is here or was called has answered, or `answer_seconds` after it last began or resumed. Either way, a quorum has to be here and have answered.

NOTES.md has the finer rules, and the questions that the spec leaves open.

## What's proved
These hold for one case's record (src/proceeding.stet), given the board and who is present.
- A roll call closes only while a quorum is present that has answered and hasn't recused. With such a quorum, it can always be closed once its time is up.
- No open roll call, settled amendment or decision holds the ballot of a member who has recused from the case, and a member can recuse until the case is decided.
- With a quorum, the first ballot of a member who hasn't recused is always taken, and a second never is. While the roll is open, a ballot changes only by being struck for a recusal.
- Whether a question carries is exactly as the ballots and thresholds say. The supermajority applies just to a motion whose signers own enough of the nearby land, with each parcel counted once.
- Nothing carries unless more than half of those who answered said aye.
- A motion is never decided while an amendment is unsettled.

Two more rules are checked on every change, which isn't saved if it breaks one: a recusal is never taken back, and a decided case never changes.

The rest is only tested. That includes signing in, who may give which command, knowing who is present, reading the board's file, filing signatures, the wording of replies and minutes, and surviving crashes and a full disk. The tests also audit the minutes of random hearings against the spec, and run a board of 101 members and 20,000 parcels over real sockets.

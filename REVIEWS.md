# Reviews

## 2027-01-06, at 388623a
**No bug found.** I read the program and its claims, and tried the built server over real sockets:
- **Input.** Odd text, times and numbers, lines at and over each limit, a line that's split or cut short, pipelined commands, bad board files, shared or empty tokens, and 400 silent strangers with room for 256 files.
- **Rules that meet.** A member's signature during a continuance's roll call, over a settled and a pending amendment. A signature and a ballot during an outage that outlasts the roll call's time.
- **Races and restarts.** Six clients acting and reconnecting at once, through 32 kills. All 718 results matched an independent recount of the minutes. No acknowledged ballot or recusal was lost, and no event was skipped or changed.
- **The record.** Each file removed, emptied, cut or corrupted, the folder replaced while in use or reached through a link, and a second server on it. Filling the memory does what README.md says, and the record opens again.
- **Size.** 8,000 signatures on 20,000 parcels, with 5,000 other cases, took 25 s. With 15 members, all 150 amendments of 2,000 bytes took 17 s. Roll calls slow as amendments pile up: with 51 members the 200th took 1.4 s, and I stopped there.

### For the owner to decide
These follow the written rules, but could hurt someone. The board is the example, with `oak-1` (area 2500, owned by ed and eve) also near Z-1.

1. **Renaming an owner drops their signature without a word.** Kim files `PROTEST Z-1 ed`, and the protest is valid. Rename that owner `ed.smith` in the board's file, as one might on finding a namesake, and restart. Z-1 is then approved 2-1 with `needs>1/2`. `STATUS` has `signers ed` and `area=0/12500`, while the minutes' last word on the protest is `valid`. Should a start warn of a signer who has no land, or enter a changed protest in the minutes?
2. **Renaming a member sheds their recusal.** After the same `PROTEST`, rename the member `ed.jones` instead. He votes, and sinks the motion 3-2. That's right if the signer was a namesake, and wrong if it was he. Should a start warn of a recused name that's no longer on the board?
3. **A clerk's slip can undo a continuance, and can't be put right.** Z-1 is continued for 30 days, 3-2 with ed's aye, and di goes home. Kim types `PROTEST Z-1 ed` for `eve`, and retracts it at once. Ed stays recused, the continuance has lapsed, and the three who are left call the case and approve it 2-1. Should a lapse need notice, or a mistaken filing have a remedy?
4. **A recused member's nay can still have defeated a motion to deny.** It fails 2-2 with ed's nay, and he then recuses. Without him it would have carried 2-1, but the case stays open. NOTES.md says so, though SPEC.md says that his vote "never counts on that case".
5. **The limit of ten amendments starts again.** Bo moves to approve, loses ten amendments, withdraws the motion and moves it again. I forced 30 roll calls that way. Withdrawn amendments don't count either. Should motions to approve be limited, like those to deny?
6. **Three recusals out of five strand a case.** It can't be decided or even continued (`ERR no_quorum`) until the board's file changes.
7. **A record that's cut short after a kill opens without its last changes.** I killed the server after an approval, and cut `state.1` as a bad copy might. It started with the roll call open again, and without ed's signature and recusal. The log said only that 54 bytes were being removed. After a clean stop, a cut record is refused with exit code 4. This is the store's way, but README.md says nothing of regular backups.

## 2027-01-06, at b80d644
**One bug found.** I tried the built server where the review above didn't:
- **Edits in mid-hearing.** I ran 178 random hearings, of 115,000 commands and 1,230 results, against a model of my own. They had 3,090 restarts with edited members, quorum, shares, owners or cases, and 153 writes that failed at a limit on the file's size. The one difference was the model's: a recusal reopens an amendment even if that member's ballot went uncounted while they were off the board, which fits NOTES.md.
- **Upgrades.** Three earlier builds each left a decided case, a settled amendment and a half-answered roll call, after a kill and after a clean stop. All read the same, and went on. The two builds from before motions had kinds then refused the record, and did it no harm.
- **Links.** One that died while idle, in mid-line or in an overlong line was signed out in about 30 s, as was a client that stopped reading. Half-closed connections got their replies. With room for 200 files, 400 strangers who each sent part of a line neither put a member out nor kept one out.
- **Size.** With 500,000 parcels and 3,000 cases, it started in 3 s and took 2,000 co-owners' signatures in 2 s. With 200,000 lines of minutes it restarted in 0.1 s, with none missing.
- **Not tried.** A changed clock, and `ERR try_later`, which a local address isn't given.

### Bug: a decided case takes on a title that the board never heard
- **Input.** On the example board, ann calls Z-1, bo moves `Approve it`, and it's approved 5-0. Change Z-1's `title` in the board's file to `Allow a quarry at 12 Elm Street`, and restart. That could happen when an application is revised, or a case's number is used again.
- **Right answer.** `STATUS Z-1` and `DOCKET` still say `case Z-1 approved Rezone 12 Elm Street for apartments`. README.md says that "a decided case reads the same after the board's file changes", and neither it nor NOTES.md makes an exception for the title.
- **What it did.** Both say `case Z-1 approved Allow a quarry at 12 Elm Street`, and `STATUS` gives the five ayes under that. Nothing in the log or the minutes notes the change, and only the old `called` line shows what was approved.

### For the owner to decide
These go on from the list above, on the same board. They too follow the written rules, but could hurt someone.

8. **A recused chair still chooses when the case is heard.** With no case being heard, ann is recused from Z-2. Bo's `CALL Z-2` gets `ERR not_presiding`, and hers is `OK`. So she can hold the case back, or wait until its friends have left. After a 3-2 continuance with her aye, her `RECUSE Z-2` lapsed it, and she called the case 30 days early. Should whoever would preside over a case be the one to call it?
9. **A recused member's motion ties the board's hands.** Ed moves `Approve one unit only`, and then his signature is filed. His `WITHDRAW` gets `ERR recused`, ann's gets `ERR not_the_mover`, and `MOVE Deny it` gets `ERR motion_pending`. It can be amended, but the case has to be decided on his motion. Should someone else be able to withdraw it?
10. **A member who makes the quorum can keep a roll call open.** With `answer_seconds` at 2, it stands 2-1 against cy, and di has dropped off without answering. Cy reconnects every 1.6 s, and each time the whole wait begins again. `CLOSE` still got `ERR waiting` after 9 s, when I stopped, and `CALL Z-2` got `ERR roll_open`. Should there be a limit?
11. **Time runs while the server is frozen.** With the same 2-1 and di connected, I paused the process past the deadline. Di sent `STATUS` and `VOTE 1 nay` in time, and ann sent `CLOSE` over 2 s later. On waking it approved the case 2-1, and di got `ERR no_case`. No write had failed, so there was no extension. Should a stall count as an outage?
12. **Starting in another folder begins a blank record.** README.md's command has the relative `--data data`. Started elsewhere, the server takes sign-ins with no signatures or recusals, and only the log warns. It advises `DATA_THERE=1`, to refuse such a start. Should README.md?

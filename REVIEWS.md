# Reviews

## 2027-01-06, at 388623a
**No bug found.** I read the program and its claims, and tried the built server over real sockets:
- **Input.** Odd text, times and numbers, lines at and over each limit, a line that's split or cut short, pipelined commands, bad board files, shared or empty tokens, and 400 silent strangers with room for 256 files.
- **Rules that meet.** A member's signature during a continuance's roll call, over a settled and a pending amendment. A signature and a ballot during an outage that outlasts the roll call's time.
- **Races and restarts.** Six clients acting and reconnecting at once, through 32 kills. All 718 results matched an independent recount of the minutes. No acknowledged ballot or recusal was lost, and no event was skipped or changed.
- **The record.** Each file removed, emptied, cut or corrupted, the folder replaced while in use or reached through a link, and a second server on it. Filling the memory does what README.md says, and the record opens again.
- **Size.** 8,000 signatures on 20,000 parcels, with 5,000 other cases, took 25 s. With 15 members, all 150 amendments of 2,000 bytes took 17 s. Roll calls slow as amendments pile up: with 51 members the 200th took 1.4 s, and I stopped there.

### For the owner to decide
These follow the written rules, but could hurt someone. The board is the example, with `oak-1` (area 2500, owned by ed and eve) also near Z-1.

1. **Renaming an owner drops their signature without a word.** Kim files `PROTEST Z-1 ed`, and the protest is valid. Rename that owner `ed.smith` in the board's file, as one might on finding a namesake, and restart. Z-1 is then approved 2-1 with `needs>1/2`. `STATUS` has `signers ed` and `area=0/12500`, while the minutes' last word on the protest is `valid`. Should a start warn of a signer who has no land, or enter a changed protest in the minutes?
2. **Renaming a member sheds their recusal.** After the same `PROTEST`, rename the member `ed.jones` instead. He votes, and sinks the motion 3-2. That's right if the signer was a namesake, and wrong if it was he. Should a start warn of a recused name that's no longer on the board?
3. **A clerk's slip can undo a continuance, and can't be put right.** Z-1 is continued for 30 days, 3-2 with ed's aye, and di goes home. Kim types `PROTEST Z-1 ed` for `eve`, and retracts it at once. Ed stays recused, the continuance has lapsed, and the three who are left call the case and approve it 2-1. Should a lapse need notice, or a mistaken filing have a remedy?
4. **A recused member's nay can still have defeated a motion to deny.** It fails 2-2 with ed's nay, and he then recuses. Without him it would have carried 2-1, but the case stays open. NOTES.md says so, though SPEC.md says that his vote "never counts on that case".
5. **The limit of ten amendments starts again.** Bo moves to approve, loses ten amendments, withdraws the motion and moves it again. I forced 30 roll calls that way. Withdrawn amendments don't count either. Should motions to approve be limited, like those to deny?
6. **Three recusals out of five strand a case.** It can't be decided or even continued (`ERR no_quorum`) until the board's file changes.
7. **A record that's cut short after a kill opens without its last changes.** I killed the server after an approval, and cut `state.1` as a bad copy might. It started with the roll call open again, and without ed's signature and recusal. The log said only that 54 bytes were being removed. After a clean stop, a cut record is refused with exit code 4. This is the store's way, but README.md says nothing of regular backups.

# Notes

## Open questions about the spec
Each has the answer that the program gives today.

- **A share of which votes?** Of all who answer the roll, so an abstention helps the quorum but weighs as a nay. Otherwise one aye among four abstentions would override a valid protest.
- **Do separate protests add up?** Yes. All the signatures on a case make one protest.
- **Does one co-owner speak for a parcel?** Yes. One signature brings in the parcel's whole area, and more add nothing.
- **When is it too late to protest?** When the vote on the motion closes. Until then a signature can be filed or taken back.
- **Which votes does a protest raise?** The vote on the motion, whatever it says. An amendment always takes the usual majority.
- **What if a member votes and then recuses?** Their ballot is struck from the open roll, and amendments that they voted on are voted on again. Once a case is decided, a recusal is refused.

## Rules that must always hold
1. Nothing passes without a quorum of members who are here and haven't recused.
2. A recused member's vote never counts on that case.
3. Nobody votes twice on a roll call, however often they reconnect.
4. A motion needs the supermajority exactly when its protest is valid, and each parcel counts once however many of its owners sign.
5. A motion isn't voted on until its amendments are settled.
6. A vote, a recusal or a decision that was acknowledged survives a crash, and a decision is final.
7. People act only as themselves: members vote, the chair calls the roll, and the clerk files protests.

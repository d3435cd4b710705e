# Notes

## Open questions
SPEC.md is silent on these. Each says what the server does until the owner decides otherwise.

- **Does a lead below the seller's minimum count as a lead?** Yes. The reply says that the minimum isn't met, and the bidder's other linked lots go on waiting, though this one may not sell.
- **When is a maximum on a linked lot "accepted"?** When the server confirms it, even if it then has to wait. So it can later take the lead from an equal maximum that was left after it.
- **May a leader's own raise ever move the price?** Only if it takes their maximum to the seller's minimum for the first time. The price then goes to that minimum, or the lot could never sell to them.
- **Must maximums be secret from someone who taps the network?** They aren't: datagrams are plain text, so the terminals need a private network or a tunnel.

## Rules that must always hold
1. I never have to pay more than my maximum.
2. I never lead on more than one of the lots that I've linked.
3. The highest maximum leads, and of equal ones, the one that was accepted first.
4. A packet that's repeated, or that arrives after a later one of mine, changes nothing, so it can't raise my price.
5. Nobody else can bid in my name, and no reply gives away more of my maximum, or of the seller's minimum, than the price does.
6. A bid that the server has confirmed isn't lost, even if the power fails.

# Notes

## Rules that must always hold
A bid that has been withdrawn no longer counts in any of these.

1. I never have to pay more than my maximum.
2. I never lead on more than one of the lots that I've linked.
3. The highest maximum leads, and of equal ones, the one that was accepted first.
4. My price rises from the opening bid no further than it takes to beat a rival by a step, or to meet the seller's minimum. So even after a withdrawal, it's the opening bid, the seller's minimum, or at most a step above a rival's maximum that's still on the lot.
5. My waiting bids are entered in my order of choice, and only until one leads. One that's waiting when its lot closes is passed over, and goes on showing `you=waiting`, even if I then lead nowhere.
6. While my raise waits to be entered for the first time, every leader and price is what it would be without it, even after a withdrawal. Once it has been entered, it replaces the old maximum for good. A raise that was already waiting in data from an older build may count for nothing, along with the maximum that it raised.
7. No price falls, no maximum is lowered and no lead is given up, except in a withdrawal. Only I or staff can withdraw my bid, and only staff can while the lot's price meets the seller's minimum.
8. A lot's terms don't change once anyone has bid on it, even if every bid is withdrawn.
9. Only staff can close a lot, and only their `CLOSE ALL` closes the sale. Once a lot has closed, alone or with the sale, it stays closed, and its terms, leader, price and bids never change.
10. A bid, a withdrawal or a close that the server has confirmed isn't lost, even if the power fails. A withdrawal and all that follows from it are saved together.
11. Once a command has had any answer but `retry` or `denied`, no copy of it changes a lot, a bid, a link or a token, or closes a lot or the sale, whatever numbers my terminal used. So a repeated packet can't raise my price. Nor can one that arrives after a later command of mine has run, from any terminal, unless it skipped a number and was never answered `early`.
12. No command can leave a bidder, or staff, without a number for their next one.
13. Nobody else can bid in my name. No command gives two callers the same token, and once I'm registered, only staff's REPLACE for my paddle changes mine.
14. No other bidder learns more of my maximum, or of the seller's minimum, than the price shows. No reply to staff shows a lot's leader, price or maximum before that lot closes, and WITHDRAW tells them nothing of the bidding, except whether that paddle had a bid there.

Rules 13 and 14 depend on trusting staff, who hand out the tokens. They don't hold between two paddles that share a token in older data, until staff replace one.

## Other rules
**Bids**
- A maximum needn't be a round figure, and a step is added to the amount as it is, so 105 is followed by 115.
- A bid counts as accepted when it's confirmed, even if it has to wait, and a raised maximum when it was raised. So a waiting bid can later take the lead from an equal maximum that was left after it.
- A waiting bid is tested against `next` when it's accepted, and not again when its turn comes.
- Bids don't expire. One that's late, but that no later command of the bidder's has overtaken, counts from when it arrives.
- A lot with no leader shows `reserve=unmet`, even if its minimum is no more than its opening bid.

**Links**
- A lead below the seller's minimum is a lead. The bidder's other linked bids wait behind it, though that lot may not sell, unless they withdraw it.
- A later LINK may reorder, extend or join groups, but has to name every lot of each group that it touches.
- A bidder may link 200 lots, and a sale 100,000 in all.

**Withdrawals**
- A withdrawal takes whatever bid that paddle has on the lot when it arrives. One by staff doesn't use a number of the bidder's, so a copy of the withdrawn BID can still get `ok`, with `you=no_bid`.
- A price that's worked out afresh is what the leader would pay had they left their present maximum at first. Say Ann leads at 200 in a tie, and raises to 500. If a later bid of 300 is withdrawn, she pays 220, and not 200 again.

**Numbers**
- A refused command uses up its number. One that gets `bad` or `denied` doesn't, and nor does one that gets `early` before its turn.
- Different early commands with one number each count toward the 20.
- A bidder may send 100 requests at once, and 20 a second after that. Staff have no limit, and share one series of numbers.
- While the disk is full, a new command gets `retry`, even one that would be `early`. That goes for staff too, so neither a lot nor the sale can be closed until there's room.

**Tokens**
- A new token carries on with the same numbers, and the same early commands.
- Giving a paddle the token that it already holds, by BIDDER or REPLACE, is `ok`, unless it shares it.
- After `CLOSE ALL`, bidders can still ASK, and staff can still register bidders and replace tokens.

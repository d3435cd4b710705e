# Notes

## Open questions
1. **Should an outbid maximum count again if its raise is entered, and later goes back to waiting?** Ann is outbid at 300 and raises to 600. The raise is entered, and loses to 900. She then leads on a linked lot, and the 900 is withdrawn, so her 600 goes back to waiting, and Bob leads with 400. Without her raise, her 300 would make him pay 320. He pays the opening bid, since a raise that has been entered replaces the old maximum for good. Rule 17 is taken to cover a raise only until it's first entered, as by then it may have moved other leaders and prices.

## Rules that must always hold
A bid that has been withdrawn no longer counts in any of these.

1. I never have to pay more than my maximum.
2. I never lead on more than one of the lots that I've linked.
3. The highest maximum leads, and of equal ones, the one that was accepted first.
4. Once a command has had any answer but `retry` or `denied`, no copy of it changes a lot, a bid, a link or a token, or closes a lot or the sale, whatever numbers my terminal used. So a repeated packet can't raise my price. Nor can one that arrives after a later command of mine has run, from any terminal, unless it skipped a number and was never answered `early`.
5. Nobody else can bid in my name, and no other bidder learns more of my maximum, or of the seller's minimum, than the price shows.
6. A bid or a withdrawal that the server has confirmed isn't lost, even if the power fails. A withdrawal and all that follows from it are saved together.
7. My price rises from the opening bid no further than it takes to beat a rival by a step, or to meet the seller's minimum.
8. My waiting bids are entered in my order of choice, and only until one leads. One that's waiting when its lot closes is passed over, and goes on showing `you=waiting`, even if I then lead nowhere.
9. A lot's terms don't change once anyone has bid on it, even if every bid is withdrawn. Once a lot has closed, alone or with the sale, its terms, leader, price and bids never change.
10. No reply to staff shows a lot's leader, price or maximum before that lot closes. WITHDRAW tells them nothing of the bidding, except whether that paddle had a bid there.
11. No command can leave a bidder, or staff, without a number for their next one.
12. No command gives two callers the same token.
13. Even after a withdrawal, my price is always the opening bid, the seller's minimum, or at most a step above a rival's maximum that's still on the lot.
14. Only I or staff can withdraw my bid, and only staff can while the lot's price meets the seller's minimum.
15. Apart from a withdrawal, no price falls, no maximum is lowered and no lead is given up.
16. Only staff can close a lot. Once that's confirmed, it stays closed, even if the power fails.
17. While my raise waits to be entered for the first time, every leader and price is what it would be without it, even after a withdrawal. A raise that was already waiting in data from an older build may count for nothing, along with the maximum that it raised.
18. Only staff's `CLOSE ALL` closes the sale.
19. Once I'm registered, only staff's REPLACE for my paddle changes my token.

## Other rules
- Terminals number their commands without gaps. With gaps, a delayed packet from one terminal could outrank a later command from another.
- A lead below the seller's minimum is a lead. The bidder's other linked bids wait behind it, though that lot may not sell, unless they withdraw it. Once the lot closes they can't, so those bids wait for good.
- A waiting bid is accepted when it's confirmed. So it can later take the lead from an equal maximum that was left after it.
- A leader's own raise moves the price only if it's their first maximum to cover the seller's minimum. The price then goes to that minimum.
- Bids don't expire. One that's late, but that no later command of the bidder's has overtaken, counts from when it arrives, and that includes meeting the seller's minimum.
- The house uses the ladder in README.md, which is fixed in the build. Amounts are whole units.
- The network is private, so datagrams are plain text.
- Staff are trusted, and rule 5 depends on that. They hand out the tokens and can replace them, so they could ASK or BID as a bidder. If they then put the old token back, an ASK leaves no sign.
- Each sale needs new tokens, the staff's too.
- A maximum needn't be a round figure, and a step is added to the amount as it is, so 105 is followed by 115.
- A raised maximum counts as accepted when it was raised. Once it has been entered, it replaces the old one for good. So if it later goes back to waiting, neither counts in the price.
- A withdrawal takes whatever bid that paddle has on the lot when it arrives. One by staff doesn't use a number of the bidder's, so a copy of the withdrawn BID can still get `ok`, with `you=no_bid`.
- A withdrawal doesn't undo what the bid did on other lots. A bidder whom it moved to a linked lot stays there.
- A price that's worked out afresh is what the leader would pay had they left their present maximum at first. Say Ann leads at 200 in a tie, and raises to 500. If a later bid of 300 is withdrawn, she pays 220, and not 200 again.
- Below the seller's minimum, a bidder may outbid the leader, read their maximum from the price, and withdraw, as often as they like. README.md has to warn of it.
- A withdrawal is answered within a second on a lot with 9,999 bids.
- A refused command uses up its number. One that gets `bad` or `denied` doesn't, and nor does one that gets `early` before its turn. A new token carries on with the same numbers, and the same early commands.
- A copy is a datagram with the very same line after its token. Different early commands with one number each count toward the 20.
- `early` is only sent once it's on disk, so while the disk is full, a new command that skips a number gets `retry`.
- Only a caller's latest verdict is kept, so a copy of an earlier command gets `stale` even if the first one succeeded.
- A waiting bid is tested against `next` when it's accepted, and not again when its turn comes.
- A lead is never given up for a better choice. A new bid on that choice waits, and so does an outbid one that a withdrawal would have put in the lead.
- A later LINK may reorder, extend or join groups, but has to name every lot of each group that it touches. Nothing unlinks a lot.
- A bidder may link 200 lots, and a sale 100,000 in all.
- A bidder may send 100 requests at once, and 20 a second after that. Staff have no limit, and share one series of numbers.
- A lot with no leader shows `reserve=unmet`, even if its minimum is no more than its opening bid.
- While the disk is full, staff's commands get `retry` too, so neither a lot nor the sale can be closed until there's room.
- Giving a paddle the token that it already holds, by BIDDER or REPLACE, is `ok`, unless it shares it.
- Saved data in which two paddles share a token still opens, and both work until staff replace one. Until then, rule 5 doesn't hold between those two.
- Closing a lot enters no waiting bid, there or anywhere else. Closing every lot in turn doesn't close the sale.
- After `CLOSE ALL`, bidders can still ASK, and staff can still register bidders and replace tokens.

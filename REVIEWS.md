# Reviews

## 2027-01-09, of commit 68cc2da
One small bug, in what the protocol accepts. None was found in the bidding, the closing of lots or the keeping of secrets.

### What was tried
All of it ran on the built server, over UDP.
- 250,000 random requests, with ties, links, withdrawals, closed lots, copies, restarts and amounts up to 10^12. Every reply matched a model written for this review.
- 999,900 bids from 9,999 paddles, 100 at once, with copies and nine kills or stops. Each bidder's numbers carried on without a gap. A restart then took 0.6 s, and a withdrawal 16 ms.
- Odd, empty and oversized datagrams, another caller's token, a stranger's flood, and README.md's example.
- Failing writes, a second server on the same folder (also through a link), each data file cut, damaged or removed, and the folder removed or replaced while in use.
- Data from two older builds, and going back to them after `CLOSE lot`.

### Bugs
1. **ASK and SHEET don't take "any NUMBER".** This is minor: nothing is lost, and the caller is told.
   - Input: with lot 1 listed and paddle 11 registered, `TOKEN 11 0 ASK 1` or `TOKEN staff 0 SHEET 1`. Also `TOKEN 11 9223372036854775808 ASK 1`.
   - Right answer: the same as with NUMBER 1, such as `ok last=0` and the lot's line. README.md says that ASK and SHEET "may have any NUMBER", and gives NUMBER no range. A new terminal has to ask before it knows `last`, and may well count its questions from 0, or give them random 64-bit numbers.
   - What it did: answered `bad`, with no `last`. A test in src/protocol.tests expects that, so the test and README.md disagree.

### For the owner to decide
These follow README.md or NOTES.md, but each could hurt someone. Lots open at 100 with a minimum of 100, unless it says otherwise.

1. **A bidder's raise can cost the seller nearly the whole price.** 11 sends `BID 1 5000`. 12 sends `LINK 1 2`, `BID 1 4000` and `BID 2 100`, so lot 1 stands at 4,200. 12 raises with `BID 1 4500`, which waits. 13 mistypes `BID 1 50000`, and staff withdraw it. Lot 1's sheet then shows **`price=100`**. Without 12's raise it shows 4,200. Should a maximum that has already competed still count while its raise waits?
2. **A bid that's withdrawn at no cost can commit other people.** Lot 1's minimum is 1,000. 11 sends `LINK 1 2`, `BID 1 300` and `BID 2 900`, and 12 `BID 2 500`. 13 sends `BID 1 400`, sees from the price of 320 that 11 left 300, and withdraws. Lot 1 now has no leader, 12 has lost lot 2, and 11 is bound to it at 550. The owner has accepted the probing, but README.md's warning doesn't mention what it does to other lots.
3. **The best bid can be missing from a sheet, and its owner win nothing.** 11 sends `LINK 1 2`, `BID 2 200` and `BID 1 900`, which waits. Staff close lot 1, and its sheet shows `leader=none`. 12 then outbids 11 on lot 2, and 11's line for lot 1 still says `you=waiting`. This is the open question in NOTES.md.
4. **A lead on an unsold lot blocks its group for good.** Lot 1's minimum is 500. 11 sends `LINK 1 2`, `BID 1 200` and `BID 2 900`, and staff close lot 1 with `reserve=unmet`. The 900 can never be entered, though lot 2 has no other bid, and staff can't release it. The ticket asks for this.
5. **A CLOSE that has lost its lot ends the whole sale, for good.** `CLOSE ` with a trailing space, as from an empty field on a terminal, gets `ok`, and bids then get `closed`. Staff now send CLOSE once for every lot, so there are many chances of that.
6. **A damaged data folder can undo what was confirmed.** After a kill, cutting the last record off state.1 reopened a closed lot, which then took a bid. Cutting the file in half lost 35 staff commands. The server started both times, with only a line in its log. After a clean stop it refuses such a file. Also, when the folder was moved while in use and a copy put in its place, one more bid got `ok`, and was missing after a restart. README.md says nothing of how to take a backup.
7. **A late packet can still take its owner's price to the seller's minimum,** though SPEC.md says that a delayed one never raises it. Lot 1's minimum is 250, and 11 has 20 early commands. `11 2 BID 1 900` gets `retry`, and `11 1 BID 1 200` leads at 100. A copy of the first then runs, and the price is 250. A properly numbered raise that arrives late can do the same.
8. **Staff can learn about open lots.** They can replace a token, ASK for that bidder's maximum and put the token back, leaving no sign. And if they know that 11 linked 1 and 2 and led on 1, then 11's lead on lot 2's sheet tells them that 11 no longer leads on lot 1.
9. **Two paddles that share a token in older data can still bid as each other,** until staff replace one.

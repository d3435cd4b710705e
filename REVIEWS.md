# Reviews

## 2027-01-09, of commit e885dc7
A second look at the same code, where the review below didn't look. One small bug, in which lots a reply lists. No wrong leader or price, and no lost bid, was found. The bug and the nine cases below still stand.

### What was tried
All of it ran on the built server, over UDP on loopback addresses, so listening on every interface wasn't tried.
- 300 bidders with links and copies, racing with staff who closed lots, while writes and syncs failed at intervals, took 1.5 s or hung for 40 s, and with a memory limit of 32 MB. After 29 kills or stops, every confirmed bid was there, no number had been lost, no sheet had changed, and nobody led twice in a group.
- A full or read-only disk that recovers, and errors in sending and receiving. A trace showed each command synced before its reply.
- IPv6, source port 0, a datagram forged from the server's own port, a second server on the same port, five signals, the files' modes, and a data folder with other files in it.
- Requests of 511 to 514 bytes, amounts such as `1,000`, `700.50` and 2^64 + 1,000, the rate limit's figures, and the longest reply (984 bytes, unless the request is padded).
- Data from three older builds, and going back to each after a withdrawal.
- test/run.py's largest sales. The longest chain took 0.3 s, and the worst withdrawal 0.2 s.
- Mistakes by staff, two staff desks, and ways for a bidder to gain from links and withdrawals.

### Bugs
1. **A refused LINK leaves out lots that are linked to the ones it names.** This is minor: the verdict is right, and ASK shows the missing line.
   - Input: with lots 1 to 3 listed, 11 sends `LINK 1 2`, `BID 2 200` and then `LINK 1 3`.
   - Right answer: `splits_group last=3`, with a line for lot 2, `you=leading`, among the others. README.md says that a bidder gets "a line for the lot, and for each that's linked to it, even if they were refused", and makes no exception for LINK.
   - What it did: gave lines for lots 1 and 3 only, both `you=no_bid`, as it does when those two have been linked. Lot 2, which caused the refusal and which 11 leads, is missing. `LINK 1 9` gets `no_lot`, and leaves out lot 2 too.

### For the owner to decide
These follow README.md or NOTES.md, but each could hurt someone. Lots open at 100 with a minimum of 100, unless it says otherwise.

1. **README.md's way to correct a typo can bind a bidder to the wrong lot.** 11 sends `LINK 1 2`, `BID 1 5000` for 500, and `BID 2 300`. 12 sends `BID 1 150`. Staff withdraw the 5000, which moves 11 to lot 2, so the corrected `BID 1 500` waits. 11's `WITHDRAW 2` gets `binding`, and **lot 1, their first choice, goes to 12 for 100**. Withdrawing the bid on lot 2 first avoids it, but README.md doesn't say so, and staff can't see links.
2. **A leader who pleads a typo can buy the lot at its opening bid.** 11 sends `BID 1 5000`. 12 sends `LINK 1 2`, `BID 1 4000` and `BID 2 100`, so lot 1 stands at 4,200. Staff withdraw 11's bid, and 12's 4000 goes back to waiting. 11 sends `BID 1 100`, and the sheet shows **`leader=11 price=100`**. Staff are shown no bid on an open lot, so they can't tell that this will happen.
3. **A mistyped paddle hands one bidder's account to another.** Staff mean to register 111, and send `BIDDER 11 token`. They get the same `ok` as for a new paddle. 11 is now `denied`, while their bids stand, and the newcomer's token reads 11's maximum of 5,000. Should replacing a token need a command of its own?
4. **With two desks, staff can't tell what a WITHDRAW did.** Desk A's `7 WITHDRAW 11 1` runs, but its reply is lost. 11 bids again, and desk B uses number 8. A's copy gets `stale`, which README.md explains as "this datagram did nothing". If A then sends it under number 9, it removes the corrected bid, and 11 isn't told. The other way round, a desk that's one number behind, and means to withdraw 11's second bid, is taken for a copy: it gets `ok`, and the bid stays.
5. **A bidder can hold first place in a tie, and choose later whether to use it.** Lot 2's minimum is 1,000,000. 11 sends `LINK 1 2`, `BID 2 100` and `BID 1 5000`, which waits. 12 bids 5000 on lot 1 and 13 bids 4900, so `next` is 5,500. 11 sends `WITHDRAW 2`, which is free, and takes lot 1 from 12 at 5,000. Had 11 done nothing, they'd have owed nothing.
6. **A bid of the seller's minimum can be refused, and the lot go unsold.** Lot 1's minimum is 1,000. 11 bids 990 and 12 bids 980, so `next` is 1,040. `BID 1 1000` gets `too_low`, from 11 or from 13, and the sheet shows `price=990 reserve=unmet`.
7. **A stuck terminal shuts its own bidder out of the others.** While one repeated 11's ASK about 200 times a second, 59 of 60 requests from 11's second terminal got `retry`. Commands share that allowance, and a lot could close meanwhile.
8. **Data from the earliest builds can leave a caller with no next number.** The build of 9b42959 accepted the number 2^63 - 1. Today's opens that data, and the paddle's next command is `bad`, for good.
9. **Timing hints at who led.** Staff's withdrawal of a leading bid took about 2.1 ms, and of an outbid one about 1.4 ms. README.md names this gap, and it does little harm, since each try removes a bid.

## 2027-01-09, of commit 68cc2da
One small bug, in what the protocol accepts. None was found in the bidding, the closing of lots or the keeping of secrets.

### What was tried
All of it ran on the built server, over UDP.
- 250,000 random requests, with ties, links, withdrawals, closed lots, copies, restarts and amounts up to 10^12. Every reply matched a model written for this review.
- 999,900 bids from 9,999 paddles, 100 at once, with copies and nine kills or stops. Each bidder's numbers carried on without a gap. A restart then took 0.6 s, and a withdrawal 16 ms.
- Odd, empty and oversized datagrams, another caller's token, a stranger's flood, and README.md's example.
- Failing writes, a second server on the same folder (also through a link), each data file cut, damaged or removed, and the folder removed or replaced while in use.
- Data from two older builds, and going back to them after `CLOSE lot`.

### Bugs
1. **ASK and SHEET don't take "any NUMBER".** This is minor: nothing is lost, and the caller is told.
   - Input: with lot 1 listed and paddle 11 registered, `TOKEN 11 0 ASK 1` or `TOKEN staff 0 SHEET 1`. Also `TOKEN 11 9223372036854775808 ASK 1`.
   - Right answer: the same as with NUMBER 1, such as `ok last=0` and the lot's line. README.md says that ASK and SHEET "may have any NUMBER", and gives NUMBER no range. A new terminal has to ask before it knows `last`, and may well count its questions from 0, or give them random 64-bit numbers.
   - What it did: answered `bad`, with no `last`. A test in src/protocol.tests expects that, so the test and README.md disagree.

### For the owner to decide
These follow README.md or NOTES.md, but each could hurt someone. Lots open at 100 with a minimum of 100, unless it says otherwise.

1. **A bidder's raise can cost the seller nearly the whole price.** 11 sends `BID 1 5000`. 12 sends `LINK 1 2`, `BID 1 4000` and `BID 2 100`, so lot 1 stands at 4,200. 12 raises with `BID 1 4500`, which waits. 13 mistypes `BID 1 50000`, and staff withdraw it. Lot 1's sheet then shows **`price=100`**. Without 12's raise it shows 4,200. Should a maximum that has already competed still count while its raise waits?
2. **A bid that's withdrawn at no cost can commit other people.** Lot 1's minimum is 1,000. 11 sends `LINK 1 2`, `BID 1 300` and `BID 2 900`, and 12 `BID 2 500`. 13 sends `BID 1 400`, sees from the price of 320 that 11 left 300, and withdraws. Lot 1 now has no leader, 12 has lost lot 2, and 11 is bound to it at 550. The owner has accepted the probing, but README.md's warning doesn't mention what it does to other lots.
3. **The best bid can be missing from a sheet, and its owner win nothing.** 11 sends `LINK 1 2`, `BID 2 200` and `BID 1 900`, which waits. Staff close lot 1, and its sheet shows `leader=none`. 12 then outbids 11 on lot 2, and 11's line for lot 1 still says `you=waiting`. This is the open question in NOTES.md.
4. **A lead on an unsold lot blocks its group for good.** Lot 1's minimum is 500. 11 sends `LINK 1 2`, `BID 1 200` and `BID 2 900`, and staff close lot 1 with `reserve=unmet`. The 900 can never be entered, though lot 2 has no other bid, and staff can't release it. The ticket asks for this.
5. **A CLOSE that has lost its lot ends the whole sale, for good.** `CLOSE ` with a trailing space, as from an empty field on a terminal, gets `ok`, and bids then get `closed`. Staff now send CLOSE once for every lot, so there are many chances of that.
6. **A damaged data folder can undo what was confirmed.** After a kill, cutting the last record off state.1 reopened a closed lot, which then took a bid. Cutting the file in half lost 35 staff commands. The server started both times, with only a line in its log. After a clean stop it refuses such a file. Also, when the folder was moved while in use and a copy put in its place, one more bid got `ok`, and was missing after a restart. README.md says nothing of how to take a backup.
7. **A late packet can still take its owner's price to the seller's minimum,** though SPEC.md says that a delayed one never raises it. Lot 1's minimum is 250, and 11 has 20 early commands. `11 2 BID 1 900` gets `retry`, and `11 1 BID 1 200` leads at 100. A copy of the first then runs, and the price is 250. A properly numbered raise that arrives late can do the same.
8. **Staff can learn about open lots.** They can replace a token, ASK for that bidder's maximum and put the token back, leaving no sign. And if they know that 11 linked 1 and 2 and led on 1, then 11's lead on lot 2's sheet tells them that 11 no longer leads on lot 1.
9. **Two paddles that share a token in older data can still bid as each other,** until staff replace one.

# Am I Still Leading
A UDP server that takes secret maximum bids before an auction. It bids on each person's behalf, and tells them whether they lead, the price and the next acceptable bid. A bidder can link lots, to lead on at most one of them. Datagrams may be lost, repeated or delayed. They aren't encrypted, so keep the terminals on a private network.

## Running it
Build it with `stet build`, and then, in bash:

    new_token() { od -An -N16 -tx1 /dev/urandom | tr -d ' \n'; }
    export STAFF_TOKEN=$(new_token)
    tmp/main --listen 127.0.0.1:7000 --data data &
    sleep 1

    say() { (exec 3<>/dev/udp/127.0.0.1/7000; echo "$*" >&3; timeout 2 dd bs=1200 count=1 status=none <&3); }
    ann=$(new_token) bob=$(new_token)
    say $STAFF_TOKEN staff 1 LOT 1 100 250
    say $STAFF_TOKEN staff 2 LOT 2 100 100
    say $STAFF_TOKEN staff 3 BIDDER 11 $ann
    say $STAFF_TOKEN staff 4 BIDDER 12 $bob
    say $ann 11 1 LINK 1 2
    say $ann 11 2 BID 1 300
    say $ann 11 3 BID 2 150
    say $bob 12 1 BID 1 400
    say $ann 11 4 ASK 1

Bob has outbid Ann on lot 1, so the server has moved her to lot 2. The last reply is:

    11 4 ASK 1
    ok last=3
    lot=1 you=outbid price=320 next=340 reserve=met max=300
    lot=2 you=leading price=100 next=160 reserve=met max=150

**To correct a mistyped bid,** have it withdrawn, and then bid again. Here Ann types 5000 for 500. The price meets the seller's minimum, so her own WITHDRAW gets `binding`, and she has to ask staff:

    say $ann 11 4 BID 2 5000
    say $ann 11 5 WITHDRAW 2
    say $STAFF_TOKEN staff 5 WITHDRAW 11 2
    say $ann 11 6 BID 2 500

**To sell the lots in order,** close each one as it comes up, and ask for its sheet. The bidding goes on for the others:

    say $STAFF_TOKEN staff 6 CLOSE 1
    say $STAFF_TOKEN staff 7 SHEET 1

The last reply is:

    staff 7 SHEET 1
    ok last=6
    lot=1 leader=12 price=320 reserve=met max=400

**Check the paddle before you send REPLACE.** A mistyped one can't be told from a meant one. It gets `ok`, locks that paddle's bidder out, and lets whoever has the new token read their maximums and bid as them.

A data folder holds one sale. Make new tokens for each sale, the staff's too, or a packet from the last one could run in this one. If a paddle holds STAFF_TOKEN, the server won't start, and exits with status 2. SIGTERM stops the server.

## The protocol
A request is one datagram of ASCII, of at most 512 bytes: `TOKEN WHO NUMBER ACTION`. A token is 32 random lower-case hex digits. WHO is a paddle or `staff`. Paddles and lots go from 1 to 9,999, and amounts are whole numbers from 1 to 10^12. A command's NUMBER goes from 1 to 2^63 - 1.

| Who | Action | What it does |
|-|-|-|
| bidder | `BID lot maximum` | Leaves or raises a maximum. To lower one, withdraw it and bid again |
| bidder | `WITHDRAW lot` | Withdraws their own bid, but only while the lot shows `reserve=unmet` |
| bidder | `LINK lot lot …` | Links 2 to 10 lots, first choice first. Send it before bidding on them |
| bidder | `ASK lot` | Only asks how things stand |
| staff | `LOT lot opening minimum` | Lists a lot, or corrects one that nobody has ever bid on |
| staff | `BIDDER paddle token` | Registers a bidder. It never changes a token that the paddle already holds |
| staff | `REPLACE paddle token` | Replaces a registered bidder's token |
| staff | `WITHDRAW paddle lot` | Withdraws any bid. The reply has no line for the lot |
| staff | `CLOSE lot` | Ends the bidding on that lot alone, for good. It's `ok` for any listed lot, even one that's closed already |
| staff | `CLOSE ALL` | Ends the bidding on every lot, for good. CLOSE with nothing after it is `bad` |
| staff | `SHEET lot` | Once the lot has closed, shows its leader, price and leading maximum |

A reply's first line repeats the request, without the caller's token. The second has a verdict, and `last`, the number of the caller's latest command, or 0. Then a bidder gets a line for the lot, and for each that's linked to it, even if they were refused. For LINK, those are the listed lots that it names, in its order, and then any others that the bidder has linked to them, lowest number first. A reply stops at ten lots, to stay in one small datagram, but ASK always shows a lot's whole group. In a line:

- `you` is `leading`, `outbid`, `waiting` (they lead on a linked lot, or did when this one closed) or `no_bid`.
- `price` is the visible price, and `reserve` says whether it has `met` the seller's minimum.
- `next` is the least that this bidder may bid, and `max` is their own maximum. Like `price`, they can be `none`.

| Verdict | Meaning |
|-|-|
| `ok` | It's done, and on disk |
| `too_low`, `no_lot`, `closed` | The bid is under `next`, there's no such lot, or the bidding has ended, on that lot or on all of them |
| `no_bid`, `binding` | That paddle has no bid there to withdraw, or the price meets the seller's minimum, so only staff can. WITHDRAW is checked for `closed` and `no_lot` first |
| `leads_several`, `splits_group`, `too_many` | They already lead on two of the link's lots, it leaves out part of an earlier link, or too many lots are linked |
| `has_bids`, `still_open` | It's too late for LOT, or too early for SHEET |
| `paddle_used`, `no_bidder` | BIDDER's paddle holds a different token, or REPLACE's isn't registered. Both come before `token_used` |
| `token_used` | BIDDER's or REPLACE's token is the staff's, or another paddle holds it now. One that has been replaced is free again |
| `stale` | That number has been used, so this datagram did nothing |
| `early` | The command skipped a number, so it didn't run, and no copy of it ever will |
| `retry` | The disk failed, the bidder is sending too fast, or the caller has too many early commands. Send the same datagram again |
| `bad`, `denied` | It's malformed, or the token is wrong |

Nothing follows `retry`, `bad` or `denied`. A datagram that isn't a token and one printable line gets no reply.

The server remembers up to 20 commands that it has answered `early` for each caller, even across a restart, and forgets each once its number is used. While it has 20, any other command that skips a number gets `retry`. A copy that comes in its turn gets `early` again and uses up the number, so the same bid can then be sent under the next one. A different command with that number runs as usual.

**A command that skips a number and has never been answered `early` can't be told from a new one.** If it's held up on the way, or only gets `retry`, it runs if it arrives in its turn.

**What a terminal has to do**
1. Give each command the NUMBER `last` + 1, and **never a higher one.** Then whichever terminal the caller uses next, their next command makes a delayed one `stale`. ASK and SHEET tell a terminal what `last` is. Their NUMBER may be any run of digits that fits in the datagram, even 0. They don't use it up, but give each a new one, so that a late reply can be told apart.
2. Send the same datagram until it's answered, and only then send the caller's next command. A copy gets the first verdict again, with how things stand now.
3. Ignore a reply that doesn't repeat the request that it's waiting for.

## How the server bids
The first bidder leads at the opening bid. After that the highest maximum leads, at one step above the rival's, or at its own amount if that's less. A maximum that covers the seller's minimum takes the price at least that far. A bid has to be a step above the price, and a step above the bidder's own maximum.

| From | 1 | 100 | 200 | 500 | 1,000 | 2,000 | 5,000 | 10,000 | 20,000 | 50,000 | 100,000 |
|-|-|-|-|-|-|-|-|-|-|-|-|
| Step | 5 | 10 | 20 | 50 | 100 | 200 | 500 | 1,000 | 2,000 | 5,000 | 10,000 |

While a bidder leads on a linked lot, their bids on the others wait, and affect nobody. When they're outbid, the server enters the waiting bids in order of choice until one leads. While the raise of an outbid bid waits, however often it's raised again, the maximum that was outbid still counts as before.

## Withdrawing a bid
**Bidders: being outbid doesn't release you.** If a higher bid is withdrawn, yours can lead again, without any notice, and you're committed to it as before. Keep asking until the lot closes, or have your bid withdrawn if you no longer want the lot.

A withdrawn bid goes altogether, whether it was leading, outbid or waiting, and a waiting raise takes the outbid maximum with it. Its owner may bid again as a newcomer would. Their links stay, and the lot's terms stay fixed. If a step above its maximum is less than the price, nothing else changes. Otherwise:

1. **The lead.** If the bid led, the lead passes to the best outbid bid whose owner doesn't lead on a linked lot. Better ones go back to waiting, and keep their places in the order of acceptance. If none can take it, they all wait, and the lot has no leader or price. An outbid maximum whose raise is waiting stops counting for good just when it would have gone back to waiting.
2. **The price** is worked out afresh, without the waiting bids. It's a step above the highest outbid maximum, even one whose raise is waiting, or the leader's maximum if that's less, or the opening bid if nobody is outbid. A leader's maximum that covers the seller's minimum takes it at least that far, but it's never more than it was. The lot can go back to `reserve=unmet`.
3. **Linked bids.** If the bid led, its owner's waiting bids are entered as if they'd been outbid. That can raise prices on any lot, this one included.

## Closing one lot
Nothing changes a closed lot, so its sheet is final. BID, LOT and WITHDRAW get `closed` for it, and its line shows `next=none`. Until `CLOSE ALL`, staff can still list new lots, and SHEET gets `still_open` for any other lot, listed or not.

LINK may still name a closed lot. For a bidder who has linked one:
- **A lead there is still a lead,** even below the seller's minimum. So their bids on the linked lots wait for good.
- **A bid that's waiting there is never entered.** It goes on showing `you=waiting`, and if they lose their lead, the server moves on to their next open choice.

Once a lot has been closed alone, a build from before `CLOSE lot` refuses the data folder. A build from before REPLACE may refuse it once the raise of an outbid bid has waited, or staff have had `paddle_used` or `no_bidder`.

## What's proved
**Of every change that the server saves,** whichever command makes it:
- A leader's price is never more than their maximum.
- Nobody leads on two lots that they've linked, and a bid on an open lot waits only while its owner leads on one.
- Of the bids that aren't waiting, the highest maximum leads, and of equal ones, the first accepted.
- A price is the opening bid, the seller's minimum, or at most a step above a rival's maximum that's still on the lot.
- Apart from a withdrawal, no price falls, no maximum is lowered or removed, and a lead is lost only to a better bid.
- A price starts at the opening bid. Each rival who loses takes it a step above their maximum, or as near as the leader's allows. Nothing else raises it, except meeting the seller's minimum.
- Waiting bids on open lots are entered in their owner's order of choice, and only until one leads.
- While the raise of an outbid bid waits, the maximum that was outbid is kept, through any further raises. Only a withdrawal can stop it counting meanwhile.
- A withdrawal removes one bid, and follows the three steps above. It changes no other maximum, and lowers no other lot's price. Anyone else loses a lead only to a better bid, which may be a waiting one that step 3 enters.
- A lot's terms are fixed by its first bid, even if that's withdrawn.
- A closed lot stays closed, with the terms, leader, price and bids that it had just before, whatever happens on lots that are linked to it.
- A closed sale stays closed, with the same lots, leaders, prices and bids.
- No command gives two paddles the same token.
- A command uses at most one of its caller's numbers, so it can't leave them without a next one.
- A command that was answered `early` is remembered until its number has been used.

**Of each request.** A *copy* has the very same line after its token. A command is *new* if it has its caller's next number, and has never been answered `early`. If the disk fails or a bidder sends too fast, `retry` can take the place of any verdict below but `denied`.
- Without its caller's token, a request that isn't `bad` gets `denied` and changes nothing. That includes ASK and SHEET.
- Once a command has had any answer but `retry` or `denied`, no copy of it changes a lot, a bid, a link or a token, or closes a lot or the sale, whatever numbers were used and whatever came between.
- A command runs only if it has its caller's next number, so a packet changes nothing once another command has used that number. A copy of the latest one gets the same verdict.
- A command that skips a number gets `early` and is remembered, unless 20 others are. Then it gets `retry`, and changes nothing.
- A new bid is accepted exactly when it's at least `next`. That's the least amount that meets the opening bid and is a step above both the price and the bidder's own maximum, and once the lot has closed it's `none`.
- A new LINK, WITHDRAW, LOT, BIDDER, REPLACE or CLOSE is refused only for the reasons that the protocol gives. No refused command changes a lot, a bid, a link or a token.
- No command gives a paddle the staff's token, and the server answers nothing if a paddle holds that token when it starts.
- A bid is removed only by a confirmed WITHDRAW that names it. That needs the staff's token, or its owner's while the price doesn't meet the seller's minimum.
- The server makes a bid or a withdrawal only for the paddle and lot that the request names, and a bid only for the maximum that it gives.
- Only a bidder's own bid sets or raises their maximum, only LOT sets a lot's terms, and only BIDDER or REPLACE sets a token. A confirmed link is never undone.
- Once a bidder is registered, only staff's REPLACE for their paddle changes their token.
- A lot closes when staff's new CLOSE for it, or their new `CLOSE ALL`, is confirmed, and at no other time. Only `CLOSE ALL` closes the sale. Either needs the staff's token, and changes no leader, price or maximum.
- A leader's raise leaves the price alone, unless it's their first maximum to cover the seller's minimum.
- A bid that has to wait behind its owner's lead changes no leader or price when it's left.
- The server works out the true `you`, `price`, `reserve` and `max` for a bidder's line.
- Working out the leaders and prices after a bid or a withdrawal always ends, and never panics, in a sale of fewer than 2^63 - 1 bids.
- A command gets its verdict only once the store says that it's saved. A reply goes only to the address that the request came from.

**Of secrets,** in the whole text of a reply:
- A bidder's reply depends on other maximums and on sellers' minimums only through the prices, whether they meet those minimums, and where that bidder leads or waits. A refusal gives away nothing that they couldn't already see about those.
- A reply to staff depends on no maximum, price or leader of an open lot. LOT does show whether a lot has had bids, WITHDRAW whether that paddle had one there, and BIDDER and REPLACE whether a paddle or a token is in use.
- Staff may be shown a closed lot's leading bid, but its other maximums show only through the price.

**Where the proofs stop**
- They're about a request as the server has read it. What it reads as a BID, WITHDRAW or CLOSE is proved to be one, with that paddle, lot and maximum, and so is a REPLACE, with that paddle. Most other reading is only tested, and so is the wording of replies, apart from their secrecy.
- They take the store's word for its tables and for what's on disk, and assume that nothing else has edited the data folder. If a data file is cut short after a crash, the server can start without confirmed bids, or with a closed lot open again.
- A late packet still runs if it's new when it arrives, and can take its owner's price to the seller's minimum. That includes one that skipped a number, unless it was answered `early` by a build that remembers those.
- Secrecy is about the words of a reply. It leaves out how long one takes, whether it's `retry`, the log, and anyone who can read the network or the data folder.
- A price can show a rival's maximum, and below the seller's minimum, a bidder can make it do so and then withdraw.
- A closed lot's sheet shows how its bidding ended, and links let other lots affect that. So staff who know a bidder's links may guess from it that they were outbid on a lot that's still open.
- Whoever has a bidder's token is that bidder. If an older build gave two paddles one token, each can act as the other until staff replace one. Staff hand out the tokens and can replace them, so **staff could bid or ASK in a bidder's name.**
- A raise that was already waiting in data from a build before REPLACE has no outbid maximum behind it, so neither counts in a price that's worked out afresh.
- They use the code's own ladder, limits on links and hashing of tokens.

**Only tested**
- Receiving a datagram, and reading its token and its NUMBER. Only a BID's NUMBER is proved to be read correctly.
- That every well-formed request is read as the action that it names, and the reading of ASK, SHEET, LINK, LOT, BIDDER and REPLACE's token.
- That a whole sale has the same leaders and prices with a waiting raise as without it. The rules for each command are proved, but two sales are only compared by a test.
- That a reply lists the right lots, and has the right words and figures for its verdict, `last`, each lot's line and a sheet.
- The ladder's figures, the limits and the rate limit.
- That nothing else panics, and that a withdrawal takes less than a second.
- That confirmed bids, withdrawals, early commands and closed lots survive a power failure or a disk fault, and a closed sale a power failure.
- The exit status and error for a bad STAFF_TOKEN.

Prices, positions, sheets and the numbering of commands are also compared with slow models. test/run.py runs a sale with the most lots, links, bidders and early commands allowed, and another with 9,999 bids on one lot, half of them with a raise waiting, whose lots then close in turn.

## The code
In src/, main.stet runs the socket, and talk.stet answers each datagram with protocol.stet and replies.stet. state.stet checks tokens and numbers, and remembers early commands. book.stet has the bids and links, and lot.stet and ladder.stet the price of one lot.

Five files are only for proofs. book_rules.stet says what's true of the book between commands, change_rules.stet how a command may change it, withdrawal_rules.stet how a withdrawal may, delays.stet what an overtaken or repeated packet may do, and secrecy.stet what each caller may know.

# Am I Still Leading
This is a UDP server for an auction house's preview. Bidders use small terminals to leave the most that they would pay for a lot, and those maximums stay secret. The server bids on each person's behalf, and tells them whether they lead, the price and the next acceptable bid. A bidder can link several lots, to lead on at most one of them. Staff list the lots, register the bidders, close the bidding and read who won.

The server copes with datagrams that are lost, repeated or delayed. They aren't encrypted, so keep the terminals on a private network.

## Running a sale
Run these lines in bash, from the top of the project. They build and start the server, on a new data folder. Staff then list two lots and register Ann and Bob. Each lot opens at 100, and the seller's hidden minimum for lot 1 is 250. Ann wants either lot, but not both.

    stet build
    new_token() { od -An -N16 -tx1 /dev/urandom | tr -d ' \n'; }
    export STAFF_TOKEN=$(new_token)
    tmp/main --listen 127.0.0.1:7000 --data data &
    sleep 1

    say() { (exec 3<>/dev/udp/127.0.0.1/7000; echo "$*" >&3; timeout 2 dd bs=1200 count=1 status=none <&3); }
    ann=$(new_token) bob=$(new_token)
    say $STAFF_TOKEN staff 1 LOT 1 100 250
    say $STAFF_TOKEN staff 2 LOT 2 100 100
    say $STAFF_TOKEN staff 3 BIDDER 11 $ann
    say $STAFF_TOKEN staff 4 BIDDER 12 $bob
    say $ann 11 1 LINK 1 2
    say $ann 11 2 BID 1 300
    say $ann 11 3 BID 2 150
    say $bob 12 1 BID 1 400
    say $ann 11 4 ASK 1

Bob has outbid Ann on lot 1, so the server has moved her to lot 2. The last reply is:

    11 4 ASK 1
    ok last=3
    lot=1 you=outbid price=320 next=340 reserve=met max=300
    lot=2 you=leading price=100 next=160 reserve=met max=150

**To correct a mistyped bid,** have it withdrawn, and then bid again. If the bidder has other bids waiting, read the first warning below. Here Ann has none, and types 5000 for 500. The price meets the seller's minimum, so her own WITHDRAW gets `binding`, and she has to ask staff:

    say $ann 11 4 BID 2 5000
    say $ann 11 5 WITHDRAW 2
    say $STAFF_TOKEN staff 5 WITHDRAW 11 2
    say $ann 11 6 BID 2 500

**To sell the lots in order,** close each one as it comes up, and ask for its sheet. The bidding goes on for the others:

    say $STAFF_TOKEN staff 6 CLOSE 1
    say $STAFF_TOKEN staff 7 SHEET 1

The last reply is:

    staff 7 SHEET 1
    ok last=6
    lot=1 leader=12 price=320 reserve=met max=400

**To end the sale,** close the lots that are left, and stop the server with SIGTERM:

    say $STAFF_TOKEN staff 7 CLOSE ALL
    kill $!

A data folder holds one sale, so use another folder for the next. Make new tokens for each sale, the staff's too, or a packet from the last one could run in this one. If a paddle holds STAFF_TOKEN, the server won't start, and exits with status 2.

## Warnings
- **A linked bidder has to correct a typo in the right order.** Have their waiting bids withdrawn first, and then the mistyped one. They should then bid again on that lot first, and on the others afterward. Otherwise the withdrawal enters a waiting bid, and they can be bound to their second choice. Staff can't see links, so they have to ask.
- **Being outbid doesn't release a bidder.** If a higher bid is withdrawn, theirs can lead again without any notice, and they're committed to it as before. They should keep asking until the lot closes, or have their bid withdrawn if they no longer want the lot.
- **Below the seller's minimum, a bidder can bid and withdraw at no cost,** as often as they like. The price can then show them a rival's maximum. The bid can also move that rival to a linked lot for good, since a withdrawal doesn't undo what the bid did on other lots.
- **`stale` doesn't mean that no earlier copy ran.** Only a caller's latest verdict is kept, which matters when two staff desks share the numbers. Say that one desk's WITHDRAW runs, its reply is lost, and the other desk uses the next number. The first desk's copy gets `stale`, and sending it under a new number could withdraw the bidder's corrected bid.
- **Check the paddle before you send REPLACE.** A mistyped one can't be told from a meant one. It gets `ok`, locks that paddle's bidder out, and lets whoever has the new token read their maximums and bid as them.
- **Staff have to be trusted.** They hand out the tokens and can replace them, so they could bid or ASK in a bidder's name. If they then put the old token back, an ASK leaves no sign.

## The protocol
A request is one datagram of ASCII, of at most 512 bytes: `TOKEN WHO NUMBER ACTION`. A token is 32 random lower-case hex digits. WHO is a paddle or `staff`. Paddles and lots go from 1 to 9,999, and amounts are whole numbers from 1 to 10^12. A command's NUMBER goes from 1 to 2^63 - 1.

| Who | Action | What it does |
|-|-|-|
| bidder | `BID lot maximum` | Leaves or raises a maximum. To lower one, withdraw it and bid again |
| bidder | `WITHDRAW lot` | Withdraws their own bid, but only while the lot shows `reserve=unmet` |
| bidder | `LINK lot lot …` | Links 2 to 10 lots, first choice first. Send it before bidding on them. Nothing unlinks a lot |
| bidder | `ASK lot` | Only asks how things stand |
| staff | `LOT lot opening minimum` | Lists a lot, or corrects one that nobody has ever bid on |
| staff | `BIDDER paddle token` | Registers a bidder. It never changes a token that the paddle already holds |
| staff | `REPLACE paddle token` | Replaces a registered bidder's token |
| staff | `WITHDRAW paddle lot` | Withdraws any bid. The reply has no line for the lot |
| staff | `CLOSE lot` | Ends the bidding on that lot alone, for good. It's `ok` for any listed lot, even one that's closed already |
| staff | `CLOSE ALL` | Ends the bidding on every lot, for good. CLOSE with nothing after it is `bad` |
| staff | `SHEET lot` | Once the lot has closed, shows its leader, price and leading maximum |

A reply's first line repeats the request, without the caller's token. The second has a verdict, and `last`, the number of the caller's latest command, or 0. Then a bidder gets a line for the lot, and for each that's linked to it, even if they were refused. For LINK, those are the listed lots that it names, in its order, and then any others that the bidder has linked to them, lowest number first. A reply stops at ten lots, to stay in one small datagram, but ASK always shows a lot's whole group. In a line:

- `you` is `leading`, `outbid`, `waiting` (they lead on a linked lot, or did when this one closed) or `no_bid`.
- `price` is the visible price, and `reserve` says whether it has `met` the seller's minimum.
- `next` is the least that this bidder may bid, and `max` is their own maximum. Like `price`, they can be `none`.

| Verdict | Meaning |
|-|-|
| `ok` | It's done, and on disk |
| `too_low`, `no_lot`, `closed` | The bid is under `next`, there's no such lot, or the bidding has ended, on that lot or on all of them |
| `no_bid`, `binding` | That paddle has no bid there to withdraw, or the price meets the seller's minimum, so only staff can. WITHDRAW is checked for `closed` and `no_lot` first |
| `leads_several`, `splits_group`, `too_many` | They already lead on two of the link's lots, it leaves out part of an earlier link, or too many lots are linked |
| `has_bids`, `still_open` | It's too late for LOT, or too early for SHEET |
| `paddle_used`, `no_bidder` | BIDDER's paddle holds a different token, or REPLACE's isn't registered. Both come before `token_used` |
| `token_used` | BIDDER's or REPLACE's token is the staff's, or another paddle holds it now. One that has been replaced is free again |
| `stale` | That number has been used, so this datagram did nothing. An earlier copy of it may have run |
| `early` | The command skipped a number, so it didn't run, and no copy of it ever will |
| `retry` | The disk failed, the bidder is sending too fast, or the caller has too many early commands. Send the same datagram again |
| `bad`, `denied` | It's malformed, or the token is wrong |

Nothing follows `retry`, `bad` or `denied`. A datagram that isn't a token and one printable line gets no reply.

A *copy* of a command has the very same line after its token. The server remembers up to 20 commands that it has answered `early` for each caller, even across a restart, and forgets each once its number is used. While it has 20, any other command that skips a number gets `retry`. A copy that comes in its turn gets `early` again and uses up the number, so the same bid can then be sent under the next one. A different command with that number runs as usual.

**A command that skips a number and has never been answered `early` can't be told from a new one.** If it's held up on the way, or only gets `retry`, it runs if it arrives in its turn.

**What a terminal has to do**
1. Give each command the NUMBER `last` + 1, and **never a higher one.** Then whichever terminal the caller uses next, their next command makes a delayed one `stale`. ASK and SHEET tell a terminal what `last` is. Their NUMBER may be any run of digits that fits in the datagram, even 0. They don't use it up, but give each a new one, so that a late reply can be told apart.
2. Send the same datagram until it's answered, and only then send the caller's next command. A copy gets the first verdict again, with how things stand now.
3. Ignore a reply that doesn't repeat the request that it's waiting for.

## How the server bids
The first bidder leads at the opening bid. After that the highest maximum leads, at one step above the rival's, or at its own amount if that's less. A maximum that covers the seller's minimum takes the price at least that far. A leader's own raise moves the price only if it's their first maximum to cover that minimum. A bid has to be a step above the price, and a step above the bidder's own maximum. The steps are fixed in the build:

| From | 1 | 100 | 200 | 500 | 1,000 | 2,000 | 5,000 | 10,000 | 20,000 | 50,000 | 100,000 |
|-|-|-|-|-|-|-|-|-|-|-|-|
| Step | 5 | 10 | 20 | 50 | 100 | 200 | 500 | 1,000 | 2,000 | 5,000 | 10,000 |

While a bidder leads on a linked lot, their bids on the others wait, even on a better choice, and change no leader or price. When they're outbid, the server enters the waiting bids in order of choice until one leads. While the raise of an outbid bid waits, however often it's raised again, the maximum that was outbid still counts as before.

## Withdrawing a bid
A withdrawn bid goes altogether, whether it was leading, outbid or waiting, and a waiting raise takes the outbid maximum with it. Its owner may bid again as a newcomer would. Their links stay, and the lot's terms stay fixed. If a step above its maximum is less than the price, nothing else changes. Otherwise:

1. **The lead.** If the bid led, the lead passes to the best outbid bid whose owner doesn't lead on a linked lot. Better ones go back to waiting, and keep their places in the order of acceptance. If none can take it, they all wait, and the lot has no leader or price. An outbid maximum whose raise is waiting stops counting for good just when it would have gone back to waiting.
2. **The price** is worked out afresh, without the waiting bids. It's a step above the highest outbid maximum, even one whose raise is waiting, or the leader's maximum if that's less, or the opening bid if nobody is outbid. A leader's maximum that covers the seller's minimum takes it at least that far, but it's never more than it was. The lot can go back to `reserve=unmet`.
3. **Linked bids.** If the bid led, its owner's waiting bids are entered as if they'd been outbid. That can raise prices on any lot, this one included.

## Closing one lot
Nothing changes a closed lot, so its sheet is final. BID, LOT and WITHDRAW get `closed` for it, and its line shows `next=none`. Closing a lot enters no waiting bid, and closing every lot doesn't close the sale. Until `CLOSE ALL`, staff can still list new lots, and SHEET gets `still_open` for any other lot, listed or not.

LINK may still name a closed lot. For a bidder who has linked one:
- **A lead there is still a lead,** even below the seller's minimum. So their bids on the linked lots wait for good.
- **A bid that's waiting there is never entered.** It goes on showing `you=waiting`, and if they lose their lead, the server moves on to their next open choice.

## Data from older builds
This build opens a data folder from any older one, but it can't make up for what that build did:
- If two paddles were given one token, each can act as the other until staff replace one.
- A raise that was already waiting in a build from before REPLACE has no outbid maximum behind it, so neither counts in a price that's worked out afresh.
- If a build that didn't remember early commands answered one `early`, a copy of it can still run in its turn.
- If a build that allowed gaps in the numbers accepted 2^63 - 1, that caller has no next number.

Going back to an older build may not work. One from before `CLOSE lot` refuses the folder once a lot has been closed alone. One from before REPLACE may refuse it once the raise of an outbid bid has waited, or staff have had `paddle_used` or `no_bidder`.

## What's proved and what's tested
`stet prove` proves these rules, for every sale and every order of requests:
- **Prices.** A leader's price is never more than their maximum. Of the bids that aren't waiting, the highest leads, and of equal ones, the first accepted. Bids and withdrawals move leaders and prices as this page describes, and working those out always ends without a panic, in a sale of fewer than 2^63 - 1 bids.
- **Links.** Nobody leads on two lots that they've linked. Waiting bids on open lots are entered in their owner's order of choice, and only until one leads.
- **Copies.** Once a command has had any answer but `retry` or `denied`, no copy of it changes a lot, a bid, a link or a token, or closes the sale. A command runs only if it has its caller's next number, and it uses up no more than that one.
- **Who may do what.** A request without its caller's token changes nothing, and is shown nothing of the sale. Only a bidder's own BID sets their maximum, and only they or staff can withdraw it. Only staff can close a lot or change a token, and no command gives two callers the same token.
- **Verdicts.** A BID that runs is accepted exactly when it's at least `next`, and other commands are refused only for the reasons above. A refused command changes no lot, bid, link or token. A command is confirmed only once the store says that it's saved, and a reply goes only to the address that its request came from.
- **What stays fixed.** A lot's terms don't change after its first bid. A closed lot stays closed, with the same leader, price and bids.
- **Secrets.** A bidder's reply depends on other maximums and on sellers' minimums only through the prices, whether they meet those minimums, and where that bidder leads or waits. A reply to staff depends on no maximum, price or leader of an open lot, though LOT shows whether it has had bids, and WITHDRAW whether that paddle had one.

The proofs have limits:
- They use the code's own ladder, limits on links and hashing of tokens, and they take the store's word for what's on disk. If a data file is cut short after a crash, the server can start without confirmed bids, or with a closed lot open again.
- A late packet that has had no answer, or only `retry`, still runs if it arrives in its turn, and can take its owner's price to the seller's minimum.
- Secrecy covers the words of a reply. It leaves out how long one takes, whether it's `retry`, the log, the network and the data folder. Staff who know a bidder's links may also guess from a closed lot's sheet that they were outbid on an open one.

These are only tested, by `stet test --scripts`:
- Reading requests is only tested, except that the paddle, lot and maximum of a BID, WITHDRAW or CLOSE, and the paddle of a REPLACE, are proved to be the ones that were written.
- Tests check that a reply lists the right lots, and has the right words and figures. They also check the ladder's figures, the limits, the rate limit, the error for a bad STAFF_TOKEN, and that nothing else panics.
- Tests check that what was confirmed survives a power failure or a disk fault.
- A test compares whole sales with and without a waiting raise. Others compare prices, positions, sheets and the numbering of commands with slow models.
- test/run.py runs the largest sales, and checks that a withdrawal on a lot with 9,999 bids takes less than a second.

## The code
In src/, main.stet runs the socket, and talk.stet answers each datagram with protocol.stet and replies.stet. state.stet checks tokens and numbers, and remembers early commands. book.stet does the bidding and keeps the links, bid.stet has a saved bid, and lot.stet and ladder.stet work out the price of one lot.

Seven files are only for proofs. book_rules.stet says what's true of the book between commands, change_rules.stet how a command may change it, and withdrawal_rules.stet how a withdrawal may. command_rules.stet says what each command may do, and who may send it. delays.stet is about overtaken and repeated packets, secrecy.stet about what each caller may know, and termination.stet shows that bidding ends.

The tests in src/scenes/ run the whole server on a simulated network and disk, with a file for each subject. NOTES.md has the rules that must always hold, and the finer points that this page leaves out.

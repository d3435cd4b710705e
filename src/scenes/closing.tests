// Closing the whole sale or one lot, and the sheets that staff can then read.
import tasks
import server/scenarios { kill, power_loss, set_disk_fault, start }
import ./sale {
  ann, bidder, bidder_sends, bob, cy, exchange, sees, send, sheet, staff, staff_close, staff_token,
  token_of, with_sale,
}

with scenarios

// ## The whole sale

test "closing ends the bidding, and shows staff the leaders' maximums" {
  with_sale(() => {
    _ = bidder(ann, "1 BID 1 300")
    _ = bidder(ann, "2 BID 3 200")
    expect staff("7 SHEET 1") == "still_open last=6"
    expect staff("7 CLOSE ALL") == "ok last=7"

    expect bidder(bob, "1 BID 1 900")
      == "closed last=1\nlot=1 you=no_bid price=100 next=none reserve=met max=none"
    expect bidder(bob, "2 LINK 1 2").starts_with("closed")
    expect bidder(ann, "2 BID 3 200").starts_with("ok")
    expect staff("8 LOT 4 100 100") == "closed last=8"

    expect staff("9 SHEET 1") == "ok last=8\nlot=1 leader=11 price=100 reserve=met max=300"
    expect staff("9 SHEET 2") == "ok last=8\nlot=2 leader=none price=none reserve=unmet max=none"
    expect staff("9 SHEET 3") == "ok last=8\nlot=3 leader=11 price=100 reserve=unmet max=200"
    expect staff("9 SHEET 4") == "no_lot last=8"
    expect bidder(bob, "3 SHEET 1") == "bad"
    expect send("thief", token_of(bob), "staff 9 SHEET 1") == "denied"
  })
}

test "a CLOSE whose lot was left blank doesn't end the bidding, and nor does a mistyped CLOSE ALL" {
  with_sale(() => {
    expect exchange("desk", "{staff_token} staff 7 CLOSE ") == "staff 7 CLOSE\nbad\n"
    for request in ["CLOSE", "CLOSE all", "CLOSE ALL 1"] { expect staff("7 {request}") == "bad" }

    expect bidder(ann, "1 CLOSE ALL") == "bad"
    expect bidder(ann, "1 BID 1 5000")
      == "ok last=1\nlot=1 you=leading price=100 next=5500 reserve=met max=5000"
    expect staff("7 CLOSE ALL") == "ok last=7"
  })
}

test "a bid that races with the close is on the sheet if it's confirmed, and the close lasts" {
  with_sale(() => {
    _ = bidder(ann, "1 BID 1 300")
    (reply, closing) = simulate(
      only: [],
      () => tasks.all(() => bidder(bob, "1 BID 1 400"), () => staff("7 CLOSE ALL")),
    )
    expect closing == "ok last=7"
    expect reply.starts_with("ok") or reply.starts_with("closed")

    power_loss()
    start([])
    expect bidder(cy, "1 BID 1 900").starts_with("closed")
    lead = if reply.starts_with("ok") {
      "leader=12 price=320 reserve=met max=400"
    } else {
      "leader=11 price=100 reserve=met max=300"
    }

    expect staff("8 SHEET 1") == "ok last=7\nlot=1 {lead}"
  })
}

// ## One lot

test "a closed lot has a sheet and takes no more commands, while the bidding goes on for others" {
  with_sale(minimums: [250, 500, 100], () => {
    bidder_sends(bob, 1, ["BID 1 200"])
    bidder_sends(ann, 1, ["BID 1 300"])
    expect sheet(1) == "still_open last=6"
    staff_close(7, 1)
    expect sheet(1) == "leader=11 price=250 reserve=met max=300"
    for lot in [2, 9] { expect sheet(lot) == "still_open last=7" }

    expect bidder(bob, "2 BID 1 400")
      == "closed last=2\nlot=1 you=outbid price=250 next=none reserve=met max=200"
    expect bidder(ann, "2 WITHDRAW 1")
      == "closed last=2\nlot=1 you=leading price=250 next=none reserve=met max=300"
    expect staff("8 WITHDRAW {ann} 1") == "closed last=8"
    expect staff("9 WITHDRAW {cy} 1") == "closed last=9"
    expect staff("10 LOT 1 100 100") == "closed last=10"
    expect bidder(bob, "3 BID 2 200")
      == "ok last=3\nlot=2 you=leading price=100 next=220 reserve=unmet max=200"
  })
}

test "any listed lot can be closed, even one that has no bids or has closed already" {
  with_sale(() => {
    for number in [7, 8] { staff_close(number, 1) }

    expect sheet(1) == "leader=none price=none reserve=unmet max=none"
    expect staff("9 LOT 1 50 50") == "closed last=9"
    expect staff("10 CLOSE 4") == "no_lot last=10"
    expect staff("11 LOT 4 100 100") == "ok last=11"
    expect bidder(ann, "1 BID 4 100")
      == "ok last=1\nlot=4 you=leading price=100 next=110 reserve=met max=100"

    for lots in ["0", "2 4"] { expect staff("12 CLOSE {lots}") == "bad" }
    expect bidder(ann, "2 CLOSE 4") == "bad"

    expect staff("12 CLOSE ALL") == "ok last=12"
    expect bidder(bob, "1 BID 4 200").starts_with("closed last=1\n")
    staff_close(13, 4)
    expect staff("14 CLOSE 9") == "no_lot last=14"
  })
}

test "a lot isn't closed by a thief, by a copy of a refused or early CLOSE, or on a full disk" {
  with_sale(() => {
    expect send("thief", token_of(bob), "staff 7 CLOSE 1") == "denied"
    expect staff("8 CLOSE 1") == "early last=6"
    expect staff("7 CLOSE 4") == "no_lot last=7"
    expect staff("8 CLOSE 1") == "early last=8"
    expect staff("9 LOT 4 100 100") == "ok last=9"
    expect staff("7 CLOSE 4") == "stale last=9"

    set_disk_fault(:full)
    expect staff("10 CLOSE 1") == "retry"
    for lot in [1, 4] { expect sheet(lot) == "still_open last=9" }
  })
}

test "whatever fails, a lot stays closed once that's confirmed or its sheet has been shown" {
  with_sale(() => {
    _ = bidder(ann, "1 BID 1 300")
    (reply, shown) = simulate(
      () => tasks.all(
        () => send("rostrum", staff_token, "staff 7 CLOSE 1"),
        () => send("office", staff_token, "staff 2 SHEET 1"),
      )
    )

    power_loss()
    start([])
    sold = "leader=11 price=100 reserve=met max=300"
    was_told = reply.starts_with("ok") or shown.starts_with("ok")
    expect sheet(1) == sold or (sheet(1) == "still_open last=6" and not was_told)

    staff_close(7, 1)
    expect bidder(bob, "1 BID 1 900").starts_with("closed last=1\n")
    expect sheet(1) == sold and sheet(2) == "still_open last=7"
  })
}

test "a bid and a withdrawal that race with their lot's close count just if they're confirmed" {
  with_sale(() => {
    _ = bidder(ann, "1 BID 3 200")
    (bid, withdrawal, closing) = simulate(
      only: [],
      () => tasks.all(
        () => bidder(bob, "1 BID 3 240"),
        () => bidder(ann, "2 WITHDRAW 3"),
        () => staff("7 CLOSE 3"),
      ),
    )

    expect closing == "ok last=7"
    expect sheet(3) == match (bid.cut(' ').0, withdrawal.cut(' ').0) {
      ("ok", "ok") => "leader=12 price=100 reserve=unmet max=240"
      ("ok", "closed") => "leader=12 price=220 reserve=unmet max=240"
      ("closed", "ok") => "leader=none price=none reserve=unmet max=none"
      ("closed", "closed") => "leader=11 price=100 reserve=unmet max=200"
      else => panic("each is confirmed or too late")
    }
  })
}

// ## A lot that's linked

test "a lead on a closed lot that didn't sell keeps its owner's linked bids waiting for good" {
  with_sale(() => {
    bidder_sends(bob, 1, ["BID 3 200"])
    staff_close(7, 3)
    expect bidder(bob, "2 WITHDRAW 3").starts_with("closed last=2\n")
    bidder_sends(bob, 3, ["LINK 3 1"])
    expect bidder(bob, "4 BID 1 150") == """
      ok last=4
      lot=3 you=leading price=100 next=none reserve=unmet max=200
      lot=1 you=waiting price=none next=160 reserve=unmet max=150
      """

    expect staff("8 CLOSE ALL") == "ok last=8"
    expect sheet(1) == "leader=none price=none reserve=unmet max=none"
  })
}

test "the bidding goes on for a lot that's linked to a closed one, and a crash changes neither" {
  with_sale(() => {
    bidder_sends(cy, 1, ["LINK 1 2", "BID 1 200", "BID 2 200"])
    bidder_sends(ann, 1, ["BID 1 400"])
    staff_close(7, 1)
    bidder_sends(ann, 2, ["BID 2 150"])
    expect bidder(cy, "1 ASK 1") == """
      ok last=3
      lot=1 you=outbid price=220 next=none reserve=met max=200
      lot=2 you=leading price=160 next=220 reserve=met max=200
      """

    kill()
    start([])
    staff_close(7, 1)  // This is a copy.
    expect sheet(1) == "leader=11 price=220 reserve=met max=400"
    expect sheet(2) == "still_open last=7"
    expect bidder(cy, "4 BID 1 900").starts_with("closed last=4\n")

    expect staff("8 CLOSE ALL") == "ok last=8"
    expect sheet(2) == "leader=13 price=160 reserve=met max=200"
  })
}

test "a linked bid that races with its lot's close gets there first, or goes to the next choice" {
  with_sale(() => {
    bidder_sends(ann, 1, ["LINK 1 2 3", "BID 1 300", "BID 2 300", "BID 3 300"])
    (reply, shown) = simulate(
      only: [],
      () => tasks.all(
        () => bidder(bob, "1 BID 1 400"),
        () => {
          staff_close(7, 2)
          sheet(2)
        },
      ),
    )

    expect reply.starts_with("ok last=1\n") and sheet(2) == shown
    if shown == "leader=11 price=100 reserve=met max=300" {
      expect sees(ann, 3) == "you=waiting price=none next=320 reserve=unmet max=300"
    } else {
      expect shown == "leader=none price=none reserve=unmet max=none"
      expect sees(ann, 2) == "you=waiting price=none next=none reserve=unmet max=300"
      expect sees(ann, 3) == "you=leading price=250 next=320 reserve=met max=300"
    }
  })
}

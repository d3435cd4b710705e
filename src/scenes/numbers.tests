// How a request's NUMBER keeps a repeated, delayed or early packet from doing harm.
import tasks
import server/scenarios { kill, power_loss, set_disk_fault, start, stored_rows }
import ./sale {
  ann, bidder, bidder_sends, bob, send, staff, staff_close, staff_token, token_of, with_sale,
  with_server,
}

with scenarios

// ## Copies and delayed packets

test "a copy of a command gets the same verdict, and one that was overtaken changes nothing" {
  with_server(() => {
    expect staff("1 LOT 2 100 100") == "ok last=1"
    expect staff("2 LOT 1 100 250") == "ok last=2"
    listed = stored_rows("book.lots")
    expect staff("2 LOT 1 100 250") == "ok last=2"
    expect staff("1 LOT 1 100 999") == "stale last=2"
    expect staff("2 LOT 1 100 999") == "stale last=2"
    expect stored_rows("book.lots") == listed

    expect staff("3 LOT 1 100 999") == "ok last=3"
    expect stored_rows("book.lots") != listed
  })
}

test "a copy of a bid says how things stand now" {
  with_sale(() => {
    first = bidder(ann, "1 BID 1 300")
    expect bidder(ann, "1 BID 1 300") == first
    _ = bidder(bob, "1 BID 1 400")
    expect bidder(ann, "1 BID 1 300")
      == "ok last=1\nlot=1 you=outbid price=320 next=340 reserve=met max=300"
  })
}

test "a copy of a refused bid stays refused" {
  with_sale(() => {
    expect bidder(ann, "1 BID 4 300") == "no_lot last=1"
    expect staff("7 LOT 4 100 100") == "ok last=7"
    expect bidder(ann, "1 BID 4 300")
      == "no_lot last=1\nlot=4 you=no_bid price=none next=100 reserve=unmet max=none"
  })
}

test "a delayed bid that would have met the seller's minimum doesn't raise its owner's price" {
  with_sale(() => {
    _ = bidder(ann, "1 BID 3 200")
    expect bidder(ann, "1 BID 3 900")
      == "stale last=1\nlot=3 you=leading price=100 next=220 reserve=unmet max=200"
  })
}

test "a delayed bid can't raise the price of an owner who has moved to another terminal" {
  with_sale(() => {
    // The first terminal asks twice, and then its bid is held up on the way.
    for request in ["1 ASK 1", "2 ASK 3"] { _ = bidder(ann, request) }
    delayed = "3 BID 3 900"

    // The second is told that there's no bid, so Ann leaves a lower one.
    expect send("second", token_of(ann), "{ann} 1 ASK 3").starts_with("ok last=0")
    confirmed = send("second", token_of(ann), "{ann} 1 BID 3 200")
    expect confirmed == "ok last=1\nlot=3 you=leading price=100 next=220 reserve=unmet max=200"

    _ = bidder(ann, delayed)
    expect bidder(ann, "2 ASK 3") == confirmed
  })
}

test "of two bids that a bidder sends from two terminals at once, exactly one runs" {
  with_sale(() => {
    maximums = [200, 900]
    replies = simulate(only: [], () => tasks.map(maximums, maximum => {
      send("terminal-{maximum}", token_of(ann), "{ann} 1 BID 3 {maximum}")
    }))

    (ran, overtaken) = if replies[0].starts_with("ok") { (0, 1) } else { (1, 0) }
    expect replies[ran].starts_with("ok last=1") and replies[overtaken].starts_with("stale last=1")
    expect bidder(ann, "1 ASK 3").ends_with("max={maximums[ran]}")
  })
}

test "bids and their numbers survive a power failure" {
  with_sale(() => {
    _ = bidder(ann, "1 BID 1 200")
    confirmed = bidder(ann, "2 BID 3 200")
    power_loss()
    start([])
    expect bidder(ann, "1 BID 3 900").starts_with("stale")
    expect bidder(ann, "2 BID 3 200") == confirmed
    expect bidder(bob, "1 BID 3 200").contains("you=outbid price=200")
  })
}

// ## Commands that skip a number

test "a command that skips a number does nothing, until it's sent under a new one" {
  with_server(() => {
    expect staff("2 LOT 1 100 250") == "early last=0"
    expect stored_rows("book.lots").is_empty()
    expect staff("1 LOT 2 100 100") == "ok last=1"
    expect staff("3 LOT 1 100 250") == "early last=1"
    expect staff("2 LOT 1 100 250") == "early last=2"
    expect staff("3 LOT 1 100 250") == "early last=3"
    expect stored_rows("book.lots").size == 1
    expect staff("4 LOT 1 100 250") == "ok last=4"
    expect stored_rows("book.lots").size == 2
  })
}

test "a copy of a bid that was early doesn't raise its owner's price, even after a crash" {
  with_sale(() => {
    expect bidder(ann, "2 BID 3 900").starts_with("early last=0\nlot=3 you=no_bid")
    standing = "lot=3 you=leading price=100 next=220 reserve=unmet max=200"
    expect bidder(ann, "1 BID 3 200") == "ok last=1\n{standing}"
    if each(false, true) { power_loss() } else { kill() }
    start([])
    for _ in 0..2 {
      expect bidder(ann, "2 BID 3 900") == "early last=2\n{standing}"
    }

    expect bidder(ann, "3 BID 3 900")
      == "ok last=3\nlot=3 you=leading price=250 next=950 reserve=met max=900"
    expect bidder(ann, "2 BID 3 900").starts_with("stale last=3\n")
  })
}

test "a copy of a CLOSE that was early doesn't end the bidding" {
  with_sale(() => {
    expect staff("8 CLOSE ALL") == "early last=6"
    expect staff("7 LOT 4 100 100") == "ok last=7"
    expect staff("8 CLOSE ALL") == "early last=8"
    expect bidder(ann, "1 BID 4 100").starts_with("ok last=1")
  })
}

test "another bid can use an early one's number, which makes room for one more early command" {
  with_sale(() => {
    for _ in 0..2 {
      expect bidder(bob, "2 BID 2 500").starts_with("early last=0\n")
    }

    bidder_sends(bob, 1, ["BID 2 100"])
    expect bidder(bob, "2 BID 2 150")
      == "ok last=2\nlot=2 you=leading price=100 next=160 reserve=met max=150"
    expect bidder(bob, "2 BID 2 500").starts_with("stale last=2\n")

    for number in 4..=23 {
      expect bidder(bob, "{number} BID 2 500").starts_with("early last=2\n")
    }

    expect bidder(bob, "24 BID 2 500") == "retry"
    expect bidder(bob, "4 BID 2 500").starts_with("early last=2\n")
    bidder_sends(bob, 3, ["BID 2 160", "BID 2 170"])
    expect bidder(bob, "24 BID 2 500")
      == "early last=4\nlot=2 you=leading price=100 next=180 reserve=met max=170"
  })
}

test "of 25 early bids that come at once, 20 are remembered, and only the others can run" {
  with_sale(() => {
    bids = List.filled_by(25, i => "{i + 2} BID 1 {10_000 * (i + 1)}")
    replies = simulate(only: [], () => tasks.map_index(bids.size, i => {
      send("terminal-{i}", token_of(ann), "{ann} {bids[i]}")
    }))

    expect replies.count(reply => reply.starts_with("early last=0")) == 20
    expect replies.count(reply => reply == "retry") == 5
    expect bidder(bob, "2 BID 1 300").starts_with("early last=0")

    power_loss()
    start([])
    expect bidder(ann, "1 BID 1 100").starts_with("ok last=1")
    for i, reply in replies {
      verdict = if reply == "retry" { "ok" } else { "early" }
      expect bidder(ann, bids[i]).starts_with("{verdict} last={i + 2}\n")
    }
  })
}

test "whatever fails, a bid never runs once it or an overlapping copy has been answered early" {
  with_sale(() => {
    replies = simulate(() => tasks.map_index(2, i => {
      send("terminal-{i}", token_of(ann), "{ann} 2 BID 3 900")
    }))

    power_loss()
    start([])
    expect bidder(ann, "1 BID 3 200").starts_with("ok last=1")
    seen = bidder(ann, "2 BID 3 900")
    refused = "early last=2\nlot=3 you=leading price=100 next=220 reserve=unmet max=200"
    ran = "ok last=2\nlot=3 you=leading price=250 next=950 reserve=met max=900"
    expect seen == refused or (seen == ran and not replies.any(reply => reply.contains("early")))
  })
}

test "a command isn't answered early unless that can be saved" {
  with_sale(() => {
    set_disk_fault(:full)
    expect staff("8 CLOSE ALL") == "retry"
    set_disk_fault(:ok)
    expect staff("8 CLOSE ALL") == "early last=6"
  })
}

test "a new token doesn't bring an early bid back, and a stranger can't block a bid by being early" {
  with_sale(() => {
    expect send("thief", token_of(bob), "{ann} 3 BID 1 300") == "denied"
    expect bidder(ann, "2 BID 1 900").starts_with("early last=0")
    expect staff("7 REPLACE {ann} {token_of(99)}") == "ok last=7"

    expect send("ann", token_of(99), "{ann} 1 BID 1 200").starts_with("ok last=1")
    expect send("ann", token_of(99), "{ann} 2 BID 1 900").starts_with("early last=2")
    expect send("ann", token_of(99), "{ann} 3 BID 1 300").starts_with("ok last=3")
  })
}

test "bids that overtake their link don't lead on both of its lots" {
  with_sale(() => {
    for request in ["2 BID 1 300", "3 BID 2 300", "1 LINK 1 2", "2 BID 1 300", "3 BID 2 300"] {
      _ = bidder(ann, request)
    }

    // Both bids were answered `early`, so they only count under new numbers.
    for request in ["4 BID 1 300", "5 BID 2 300"] { expect bidder(ann, request).starts_with("ok") }

    expect bidder(ann, "6 ASK 1") == """
      ok last=5
      lot=1 you=leading price=100 next=320 reserve=met max=300
      lot=2 you=waiting price=none next=320 reserve=unmet max=300
      """
  })
}

// ## The range of a NUMBER

test "a command with the highest number doesn't stop its bidder from bidding" {
  with_sale(() => {
    _ = bidder(ann, "{Int.max_value()} BID 4 300")
    expect bidder(ann, "1 BID 1 300").starts_with("ok last=1\nlot=1 you=leading")
  })
}

test "a command with the highest number doesn't stop staff from closing the sale" {
  with_sale(() => {
    _ = staff("{Int.max_value()} LOT 4 100 100")
    expect staff("7 CLOSE ALL") == "ok last=7"
  })
}

test "a new terminal can learn its last number by asking with one that no command may have" {
  with_sale(() => {
    _ = bidder(ann, "1 BID 1 300")
    _ = bidder(bob, "1 BID 2 100")
    expect bidder(ann, "0 ASK 1").starts_with("ok last=1")
    for number in ["0", "18446744073709551616"] {
      expect bidder(ann, "{number} ASK 2")
        == "ok last=1\nlot=2 you=no_bid price=100 next=110 reserve=met max=none"
    }

    expect staff("0 SHEET 1") == "still_open last=6"
    for request in ["0 BID 2 200", "9223372036854775808 BID 2 200", "-1 ASK 2"] {
      expect bidder(ann, request) == "bad"
    }
  })
}

test "ASK and SHEET answer as they do for 1, with any run of digits that fits in the datagram" {
  (token, who, query) = each((token_of(ann), "{ann}", "ASK 1"), (staff_token, "staff", "SHEET 1"))
  pattern = each("0", "9", "1234567890", "0070")
  with_sale(() => {
    _ = bidder(ann, "1 BID 1 300")
    staff_close(7, 1)
    usual = send("terminal", token, "{who} 1 {query}")
    expect usual.starts_with("ok")

    digits = pattern.repeat(512).first_bytes(512 - "{token} {who}  {query}".size)
    for size in List.filled_by(24, i => i + 1) + [digits.size] {
      expect send("terminal", token, "{who} {digits[..size]} {query}") == usual
    }
  })
}

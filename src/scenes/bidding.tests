// Asking about a lot and bidding on it, even while others do or the disk fails.
import tasks
import server/scenarios { power_loss, set_disk_fault, start }
import ./sale { ann, bidder, bob, send, staff, token_of, with_sale }

with scenarios

// ## What a bidder is told

test "a bidder can ask about a lot" {
  with_sale(() => {
    expect bidder(ann, "1 ASK 3")
      == "ok last=0\nlot=3 you=no_bid price=none next=100 reserve=unmet max=none"
    expect bidder(ann, "1 ASK 4") == "no_lot last=0"
  })
}

test "each reply says who leads, the price and the next acceptable bid" {
  with_sale(() => {
    expect bidder(ann, "1 BID 3 99")
      == "too_low last=1\nlot=3 you=no_bid price=none next=100 reserve=unmet max=none"
    expect bidder(ann, "2 BID 3 200")
      == "ok last=2\nlot=3 you=leading price=100 next=220 reserve=unmet max=200"
    expect bidder(bob, "1 BID 3 109")
      == "too_low last=1\nlot=3 you=no_bid price=100 next=110 reserve=unmet max=none"
    expect bidder(bob, "2 BID 3 110")
      == "ok last=2\nlot=3 you=outbid price=120 next=130 reserve=unmet max=110"
    expect bidder(bob, "3 BID 3 500")
      == "ok last=3\nlot=3 you=leading price=250 next=550 reserve=met max=500"
    expect bidder(ann, "3 ASK 3")
      == "ok last=2\nlot=3 you=outbid price=250 next=270 reserve=met max=200"
    expect bidder(ann, "3 BID 4 500") == "no_lot last=3"
  })
}

test "there's no next bid above the largest amount" {
  with_sale(() => {
    expect bidder(ann, "1 BID 1 1000000000001") == "bad"
    expect bidder(ann, "1 BID 1 1000000000000")
      == "ok last=1\nlot=1 you=leading price=100 next=none reserve=met max=1000000000000"
  })
}

test "a leader who enters the same maximum again, under a new number, pays no more" {
  with_sale(() => {
    _ = bidder(ann, "1 BID 1 300")
    expect bidder(ann, "2 BID 1 300")
      == "too_low last=2\nlot=1 you=leading price=100 next=320 reserve=met max=300"
  })
}

test "a lot's terms are fixed by its first bid" {
  with_sale(() => {
    _ = bidder(ann, "1 BID 1 300")
    expect staff("7 LOT 1 100 300") == "has_bids last=7"
  })
}

// ## Races and faults

test "of equal maximums that come at once, each with a copy, one leads and is told so" {
  with_sale(() => {
    replies = simulate(only: [], () => tasks.map_index(4, i => {
      paddle = ann + i % 2
      send("terminal-{i}", token_of(paddle), "{paddle} 1 BID 1 300")
    }))

    expect replies.all(reply => reply.starts_with("ok last=1"))
    (leader, loser) = if replies[0].contains("you=leading") { (ann, bob) } else { (bob, ann) }
    expect bidder(leader, "2 ASK 1").contains("you=leading price=300")
    expect bidder(loser, "2 ASK 1").contains("you=outbid price=300")
  })
}

test "a bid that can't be saved isn't confirmed or shown, and can be sent again" {
  with_sale(() => {
    set_disk_fault(:full)
    expect bidder(ann, "1 BID 1 300") == "retry"
    expect bidder(bob, "1 ASK 1").contains("price=none")

    set_disk_fault(:ok)
    expect bidder(ann, "1 BID 1 300").starts_with("ok last=1\nlot=1 you=leading price=100")
  })
}

// A copy edits nothing, so it has no write of its own to wait for.
test "whatever fails, a copy that overlaps its original confirms only what's on disk" {
  with_sale(() => {
    replies = simulate(() => tasks.map_index(2, i => {
      send("terminal-{i}", token_of(ann), "{ann} 1 BID 1 300")
    }))

    power_loss()
    start([])
    seen = bidder(ann, "2 ASK 1")
    kept = "ok last=1\nlot=1 you=leading price=100 next=320 reserve=met max=300"
    lost = "ok last=0\nlot=1 you=no_bid price=none next=100 reserve=unmet max=none"
    expect seen == kept or (seen == lost and not replies.any(reply => reply.starts_with("ok")))
  })
}

test "while a bid is on its way to the disk, neither a copy nor a question confirms it" {
  with_sale(() => {
    set_disk_fault(:slow(10s))
    requests = ["1 BID 1 300", "1 BID 1 300", "2 ASK 1"]
    replies = tasks.map_index(requests.size, i => {
      scenarios.wait(200ms * i)
      send("terminal-{i}", token_of(ann), "{ann} {requests[i]}")
    })

    // The terminals stop waiting after 5 s, which is before the disk has synced.
    expect replies
      == ["", "", "ok last=0\nlot=1 you=no_bid price=none next=100 reserve=unmet max=none"]
  })
}

// Withdrawing a bid, and what that does to the leaders and the prices.
import tasks
import server/scenarios { kill, power_loss, start }
import ./sale {
  ann, bidder, bidder_sends, bob, cy, sees, send, sheet, staff, staff_token, staff_withdraw,
  token_of, with_sale,
}

with scenarios

// ## Who may withdraw a bid, and when

test "nobody can withdraw a bid without its owner's token or the staff's" {
  with_sale(() => {
    _ = bidder(ann, "1 BID 3 200")
    expect send("thief", token_of(bob), "{ann} 2 WITHDRAW 3") == "denied"
    expect send("thief", token_of(bob), "staff 7 WITHDRAW {ann} 3") == "denied"
    expect bidder(bob, "1 WITHDRAW 3").starts_with("no_bid last=1")
    expect sees(ann, 3) == "you=leading price=100 next=220 reserve=unmet max=200"
  })
}

test "a withdrawal is refused if there's no such bid or lot, or once the sale has closed" {
  with_sale(() => {
    bidder_sends(ann, 1, ["BID 1 400"])
    bidder_sends(bob, 1, ["BID 1 150", "BID 3 200"])
    staff_withdraw(7, bob, 1)
    expect bidder(bob, "3 WITHDRAW 1")
      == "no_bid last=3\nlot=1 you=no_bid price=100 next=110 reserve=met max=none"
    expect staff("8 WITHDRAW 99 1") == "no_bid last=8"
    expect staff("9 WITHDRAW {ann} 9") == "no_lot last=9"
    expect bidder(bob, "4 WITHDRAW {ann} 1") == "bad"
    expect staff("10 WITHDRAW 1") == "bad"

    expect staff("10 CLOSE ALL") == "ok last=10"
    expect bidder(bob, "4 WITHDRAW 3")
      == "closed last=4\nlot=3 you=leading price=100 next=none reserve=unmet max=200"
    expect staff("11 WITHDRAW {ann} 1") == "closed last=11"
  })
}

// ## The lead and the price

test "staff can withdraw a mistyped bid, and then every other, but the lot's terms stay fixed" {
  with_sale(() => {
    bidder_sends(bob, 1, ["BID 3 400"])
    bidder_sends(cy, 1, ["BID 3 280"])
    bidder_sends(ann, 1, ["BID 3 3000"])
    expect bidder(ann, "2 WITHDRAW 3")
      == "binding last=2\nlot=3 you=leading price=420 next=3200 reserve=met max=3000"
    staff_withdraw(7, ann, 3)
    expect sees(bob, 3) == "you=leading price=300 next=420 reserve=met max=400"
    expect sees(ann, 3) == "you=no_bid price=300 next=320 reserve=met max=none"
    corrected = "last=3\nlot=3 you=outbid price=370 next=390 reserve=met max=350"
    expect bidder(ann, "3 BID 3 350") == "ok {corrected}"

    // After a crash, copies of the withdrawal and of the mistyped bid still change nothing.
    kill()
    start([])
    staff_withdraw(7, ann, 3)
    expect bidder(ann, "1 BID 3 3000") == "stale {corrected}"

    staff_withdraw(8, ann, 3)
    expect sees(bob, 3) == "you=leading price=300 next=420 reserve=met max=400"
    staff_withdraw(9, cy, 3)
    expect sees(bob, 3) == "you=leading price=250 next=420 reserve=met max=400"
    staff_withdraw(10, bob, 3)
    expect sees(bob, 3) == "you=no_bid price=none next=100 reserve=unmet max=none"
    expect staff("11 LOT 3 100 100") == "has_bids last=11"

    expect staff("12 CLOSE ALL") == "ok last=12"
    expect staff("1 SHEET 3") == "ok last=12\nlot=3 leader=none price=none reserve=unmet max=none"
  })
}

test "a bidder who leaves a lot that may not sell moves to their next choice" {
  with_sale(minimums: [500, 100], () => {
    bidder_sends(ann, 1, ["LINK 1 2", "BID 1 300", "BID 2 150"])
    bidder_sends(bob, 1, ["BID 1 200"])
    expect sees(ann, 1) == "you=leading price=220 next=320 reserve=unmet max=300"
    expect bidder(ann, "4 WITHDRAW 1") == """
      ok last=4
      lot=1 you=no_bid price=100 next=110 reserve=unmet max=none
      lot=2 you=leading price=100 next=160 reserve=met max=150
      """
    expect sees(bob, 1) == "you=leading price=100 next=220 reserve=unmet max=200"
  })
}

test "the lead passes over a bidder who has moved to a linked lot, until they're outbid there" {
  with_sale(() => {
    bidder_sends(cy, 1, ["LINK 1 2", "BID 1 300", "BID 2 200"])
    bidder_sends(ann, 1, ["BID 1 200"])
    bidder_sends(bob, 1, ["BID 1 900"])
    staff_withdraw(7, bob, 1)
    expect sees(ann, 1) == "you=leading price=100 next=220 reserve=met max=200"
    expect sees(cy, 1) == "you=waiting price=100 next=320 reserve=met max=300"
    expect sees(cy, 2) == "you=leading price=100 next=220 reserve=met max=200"
    bidder_sends(bob, 2, ["BID 2 250"])
    expect sees(cy, 1) == "you=leading price=220 next=320 reserve=met max=300"

    expect staff("8 CLOSE ALL") == "ok last=8"
    expect staff("2 SHEET 1") == "ok last=8\nlot=1 leader=13 price=220 reserve=met max=300"
  })
}

test "the price of a tie outlasts the withdrawal of a higher bid, whether it led or waited" {
  with_sale(() => {
    bidder_sends(ann, 1, ["BID 1 200"])
    bidder_sends(bob, 1, ["BID 1 200"])
    bidder_sends(cy, 1, ["LINK 2 3", "BID 2 300", "BID 1 900"])
    staff_withdraw(7, cy, 1)
    expect sees(ann, 1) == "you=leading price=200 next=220 reserve=met max=200"

    bidder_sends(ann, 2, ["BID 1 500"])
    bidder_sends(cy, 4, ["LINK 2 3 1", "BID 1 600"])
    expect sees(cy, 1) == "you=waiting price=200 next=650 reserve=met max=600"
    staff_withdraw(8, cy, 1)
    expect sees(ann, 1) == "you=leading price=200 next=550 reserve=met max=500"
  })
}

// ## Raises that wait

test "a raise that's waiting doesn't cost the seller the price that its outbid bid had set" {
  with_sale(() => {
    bidder_sends(ann, 1, ["BID 1 5000"])
    bidder_sends(bob, 1, ["LINK 1 2", "BID 1 4000", "BID 2 100", "BID 1 4500"])
    bidder_sends(cy, 1, ["BID 1 50000"])
    staff_withdraw(7, cy, 1)
    expect sees(ann, 1) == "you=leading price=4200 next=5500 reserve=met max=5000"
  })
}

test "an outbid maximum still sets the price after two raises that wait, and a crash" {
  with_sale(() => {
    bidder_sends(ann, 1, ["BID 1 5000"])
    bidder_sends(bob, 1, ["LINK 1 2", "BID 1 4000", "BID 2 100", "BID 1 4500", "BID 1 4700"])
    kill()
    start([])
    expect bidder(cy, "1 BID 1 50000").starts_with("ok last=1\nlot=1 you=leading price=5500 ")
    staff_withdraw(7, cy, 1)
    expect bidder(bob, "1 ASK 1") == """
      ok last=5
      lot=1 you=waiting price=4200 next=4900 reserve=met max=4700
      lot=2 you=leading price=100 next=110 reserve=met max=100
      """

    expect staff("8 CLOSE ALL") == "ok last=8"
    expect bidder(ann, "2 BID 2 200").starts_with("closed last=2\n")
    expect sheet(1) == "leader=11 price=4200 reserve=met max=5000"
  })
}

test "an outbid maximum stops counting when its waiting raise is withdrawn" {
  with_sale(() => {
    bidder_sends(bob, 1, ["BID 1 150"])
    bidder_sends(cy, 1, ["LINK 1 2", "BID 1 300", "BID 2 100"])
    bidder_sends(ann, 1, ["BID 1 400"])
    bidder_sends(cy, 4, ["BID 1 600"])
    expect sees(cy, 1) == "you=waiting price=320 next=650 reserve=met max=600"
    staff_withdraw(7, bob, 1)
    expect sees(ann, 1) == "you=leading price=320 next=420 reserve=met max=400"
    staff_withdraw(8, cy, 1)
    expect sees(ann, 1) == "you=leading price=100 next=420 reserve=met max=400"
  })
}

test "an outbid maximum stops counting for good when it would have gone back to waiting" {
  with_sale(() => {
    bidder_sends(cy, 1, ["BID 1 300"])
    bidder_sends(ann, 1, ["BID 1 5000"])
    bidder_sends(bob, 1, ["LINK 1 2", "BID 1 4000", "BID 2 100", "BID 1 4500"])
    staff_withdraw(7, ann, 1)
    expect sees(cy, 1) == "you=leading price=100 next=320 reserve=met max=300"

    bidder_sends(cy, 2, ["BID 1 6000"])
    expect bidder(ann, "2 BID 1 1000").starts_with("ok last=2\nlot=1 you=outbid price=1100 ")
    staff_withdraw(8, ann, 1)
    expect sees(cy, 1) == "you=leading price=100 next=6500 reserve=met max=6000"
  })
}

// ## Copies, races and faults

test "a copy doesn't bring a withdrawn bid back, or withdraw the one that replaced it" {
  with_sale(() => {
    _ = bidder(ann, "1 BID 3 3000")
    staff_withdraw(7, ann, 3)
    expect bidder(ann, "1 BID 3 3000")
      == "ok last=1\nlot=3 you=no_bid price=none next=100 reserve=unmet max=none"

    bidder_sends(ann, 2, ["BID 3 240", "WITHDRAW 3", "BID 3 200"])
    staff_withdraw(7, ann, 3)
    expect bidder(ann, "3 WITHDRAW 3")
      == "stale last=4\nlot=3 you=leading price=100 next=220 reserve=unmet max=200"
  })
}

test "a withdrawal that races with a rival's bid runs only if the minimum isn't met yet" {
  with_sale(() => {
    _ = bidder(ann, "1 BID 3 240")
    racers = [(ann, "2 WITHDRAW 3"), (bob, "1 BID 3 900")]
    replies =
      simulate(only: [], () => tasks.map(racers, ((paddle, request)) => bidder(paddle, request)))

    if replies[0].starts_with("ok") {
      expect sees(ann, 3) == "you=no_bid price=250 next=270 reserve=met max=none"
    } else {
      expect replies[0] == "binding last=2\nlot=3 you=outbid price=260 next=280 reserve=met max=240"
      expect sees(bob, 3) == "you=leading price=260 next=950 reserve=met max=900"
    }
  })
}

test "of a bidder and staff who withdraw one bid at once, exactly one does" {
  with_sale(() => {
    _ = bidder(ann, "1 BID 3 200")
    (own, desk) = simulate(only: [], () => {
      tasks.all(() => bidder(ann, "2 WITHDRAW 3"), () => staff("7 WITHDRAW {ann} 3"))
    })

    gone = "last=2\nlot=3 you=no_bid price=none next=100 reserve=unmet max=none"
    expect (own == "ok {gone}" and desk == "no_bid last=7")
      or (own == "no_bid {gone}" and desk == "ok last=7")
  })
}

test "whatever fails, a withdrawal and the moves that it causes are kept together" {
  with_sale(() => {
    bidder_sends(bob, 1, ["BID 1 200"])
    bidder_sends(ann, 1, ["LINK 1 2", "BID 1 3000", "BID 2 300"])

    reply = simulate(() => staff("7 WITHDRAW {ann} 1"))

    power_loss()
    start([])
    before = """
      ok last=3
      lot=1 you=leading price=220 next=3200 reserve=met max=3000
      lot=2 you=waiting price=none next=320 reserve=unmet max=300
      """
    after = """
      ok last=3
      lot=1 you=no_bid price=100 next=110 reserve=met max=none
      lot=2 you=leading price=100 next=320 reserve=met max=300
      """
    seen = bidder(ann, "4 ASK 1")
    expect seen == after or (seen == before and not reply.starts_with("ok"))

    // The first desk may still hold a copy of the earlier reply.
    expect send("another-desk", staff_token, "staff 7 WITHDRAW {ann} 1") == "ok last=7"
    expect bidder(ann, "5 ASK 1") == after
    expect sees(bob, 1) == "you=leading price=100 next=220 reserve=met max=200"
  })
}

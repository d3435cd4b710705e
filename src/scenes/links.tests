// Linking lots, and the replies that cover a whole group.
import tasks
import server/scenarios { power_loss, start }
import ./sale { ann, bidder, bidder_sends, bob, cy, send, token_of, with_sale }

with scenarios

// ## Which lots a reply covers

test "a link names from two to ten different lots" {
  with_sale(() => {
    for lots in ["1", "1 1", "1 x", "1 2 3 4 5 6 7 8 9 10 11"] {
      expect bidder(ann, "1 LINK {lots}") == "bad"
    }

    expect bidder(ann, "1 LINK 1 2 3 4 5 6 7 8 9 10").starts_with("no_lot last=1")
  })
}

test "a reply about a linked lot covers its whole group" {
  with_sale(() => {
    expect bidder(ann, "1 LINK 2 1").starts_with("ok last=1\nlot=2 you=no_bid")
    _ = bidder(ann, "2 BID 2 300")
    expect bidder(ann, "3 BID 1 200") == """
      ok last=3
      lot=2 you=leading price=100 next=320 reserve=met max=300
      lot=1 you=waiting price=none next=220 reserve=unmet max=200
      """

    _ = bidder(bob, "1 BID 2 400")
    expect bidder(ann, "4 ASK 2") == """
      ok last=3
      lot=2 you=outbid price=320 next=340 reserve=met max=300
      lot=1 you=leading price=100 next=220 reserve=met max=200
      """
  })
}

test "a refused link shows the linked lot that it left out" {
  with_sale(() => {
    bidder_sends(ann, 1, ["LINK 1 2", "BID 2 200"])
    expect bidder(ann, "3 LINK 1 3") == """
      splits_group last=3
      lot=1 you=no_bid price=none next=100 reserve=unmet max=none
      lot=3 you=no_bid price=none next=100 reserve=unmet max=none
      lot=2 you=leading price=100 next=220 reserve=met max=200
      """
  })
}

// The reply's verdict and `last`, and then the lots that it has lines for.
fn outline(reply: Str) -> Text {
  reply.lines().map(line => line.cut_text(" you=").0).join(" ")
}

test "a refused link shows the lots that it names, and then those linked to them, up to ten" {
  with_sale(minimums: List.filled(16, 100), () => {
    bidder_sends(cy, 1, ["LINK 5 6", "BID 6 200"])
    refusal = bidder(cy, "3 LINK 5 7")
    expect outline(refusal) == "splits_group last=3 lot=5 lot=7 lot=6"
    expect refusal.ends_with("\nlot=6 you=leading price=100 next=220 reserve=met max=200")
    expect outline(bidder(cy, "4 LINK 5 99")) == "no_lot last=4 lot=5 lot=6"

    expect outline(bidder(ann, "1 LINK 16 15 14 13 12 11 10 9 8 7"))
      == "ok last=1 lot=16 lot=15 lot=14 lot=13 lot=12 lot=11 lot=10 lot=9 lot=8 lot=7"
    expect outline(bidder(ann, "2 LINK 7 5"))
      == "splits_group last=2 lot=7 lot=5 lot=8 lot=9 lot=10 lot=11 lot=12 lot=13 lot=14 lot=15"
  })
}

// ## Races and faults

test "a bidder whose linked bids race with a rival's leads on exactly one lot" {
  with_sale(() => {
    for request in ["1 LINK 1 2 3", "2 BID 1 300", "3 BID 2 300"] { _ = bidder(ann, request) }

    racers = [(ann, "4 BID 3 300"), (bob, "1 BID 1 400"), (cy, "1 BID 2 400")]
    _ = simulate(only: [], () => tasks.map(racers, ((paddle, request)) => bidder(paddle, request)))
    expect bidder(ann, "5 ASK 1") == """
      ok last=4
      lot=1 you=outbid price=320 next=340 reserve=met max=300
      lot=2 you=outbid price=320 next=340 reserve=met max=300
      lot=3 you=leading price=250 next=320 reserve=met max=300
      """
  })
}

// This runs many times, each with a different fault inside `simulate`: a crash, a power loss, a
// full disk or a failed sync, at each write and sync in turn.
test "whatever fails, a bid and the moves that it causes are kept together, and once" {
  with_sale(() => {
    for request in ["1 LINK 1 2", "2 BID 1 300", "3 BID 2 300"] { _ = bidder(ann, request) }

    reply = simulate(() => bidder(bob, "1 BID 1 400"))

    before = """
      ok last=3
      lot=1 you=leading price=100 next=320 reserve=met max=300
      lot=2 you=waiting price=none next=320 reserve=unmet max=300
      """
    after = """
      ok last=3
      lot=1 you=outbid price=320 next=340 reserve=met max=300
      lot=2 you=leading price=100 next=320 reserve=met max=300
      """
    seen = bidder(ann, "4 ASK 1")
    expect seen == after or (seen == before and not reply.starts_with("ok"))

    // Bob's first terminal may still hold a copy of the earlier reply.
    expect send("another-terminal", token_of(bob), "{bob} 1 BID 1 400")
      == "ok last=1\nlot=1 you=leading price=320 next=420 reserve=met max=400"
    power_loss()
    start([])
    expect bidder(ann, "5 ASK 1") == after
  })
}

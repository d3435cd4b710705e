const ann: Paddle = 1
const bob: Paddle = 2

// The leader and the price after these maximums, on a lot that opens at 100.
fn outcome(bids: [(Paddle, Amount)], reserve: Amount = 100) -> (Paddle, Amount) {
  var lot = Lot(100, reserve)
  for order, (paddle, maximum) in bids { _ = lot.compete(Offer { paddle, maximum, order }) }

  lead = lot.lead else panic("somebody has bid")
  (lead.offer.paddle, lead.price)
}

test "the first bidder leads at the opening bid" { expect outcome([(ann, 500)]) == (ann, 100) }

test "the price is one step above the lower maximum, whichever came first" {
  expect outcome([(ann, 500), (bob, 300)]) == (ann, 320)
  expect outcome([(bob, 300), (ann, 500)]) == (ann, 320)
}

test "the price stops at the leader's maximum" {
  expect outcome([(ann, 305), (bob, 300)]) == (ann, 305)
  expect outcome([(ann, ladder.max_amount - 1), (bob, ladder.max_amount)])
    == (bob, ladder.max_amount)
}

test "of equal maximums, the first leads" { expect outcome([(ann, 300), (bob, 300)]) == (ann, 300) }

test "a leader who raises their maximum pays no more, even if the price had stopped at the old one" {
  expect outcome([(ann, 300), (ann, 900)]) == (ann, 100)
  expect outcome([(ann, 300), (bob, 300), (ann, 900)]) == (ann, 300)
}

test "the price goes to the seller's minimum once a maximum covers it" {
  expect outcome([(ann, 249)], reserve: 250) == (ann, 100)
  expect outcome([(ann, 250)], reserve: 250) == (ann, 250)
  expect outcome([(ann, 200), (ann, 900)], reserve: 250) == (ann, 250)
  expect outcome([(ann, 200), (bob, 240)], reserve: 250) == (bob, 220)
  expect outcome([(ann, 200), (bob, 900)], reserve: 250) == (bob, 250)
  expect outcome([(ann, 300), (bob, 900)], reserve: 250) == (bob, 320)
}

import random

const ann: Paddle = 1
const bob: Paddle = 2
const cy: Paddle = 3

// Every lot opens at 100, and has no higher minimum.
fn book_of(lot_count: LotNumber) -> Book {
  var book = Book.new()
  for number in 1..=lot_count { book.list_lot(number, 100, 100) }

  book
}

fn Book.positions(self, paddle: Paddle) -> List<Position> {
  @lots.all().keys().filter_map(number => @standing(paddle, number)?.position)
}

fn Book.price(self, number: LotNumber) -> Amount? { @standing(ann, number)?.price }

// Ann wants one of lots 1, 2 and 3, in that order, for at most 300.
fn book_with_group() -> Book {
  var book = book_of(4)
  book.link(ann, [1, 2, 3])
  for number in [1, 3, 2] { book.bid(ann, number, 300) }

  book
}

test "a waiting bid has no effect on its lot, except to fix its terms" {
  var book = book_with_group()
  expect book.positions(ann) == [:leading, :waiting, :waiting, :no_bid]
  expect book.standing(bob, 2) == book.standing(bob, 4)
  expect book.list_lot(2, 400, 400) fails :has_bids
}

test "a bidder who is outbid moves to their next choice, until one leads or none is left" {
  var book = book_with_group()
  book.bid(bob, 2, 400)
  book.bid(bob, 1, 400)
  expect book.positions(ann) == [:outbid, :outbid, :leading, :no_bid]
  expect book.price(2) == 320

  book.bid(bob, 3, 400)
  expect book.positions(ann) == [:outbid, :outbid, :outbid, :no_bid]
  book.bid(ann, 2, 500)
  expect book.positions(ann) == [:outbid, :leading, :outbid, :no_bid]
}

test "a new bid on a first choice waits, since a lead is never given up" {
  var book = book_with_group()
  book.bid(bob, 1, 400)
  book.bid(ann, 1, 900)
  expect book.positions(ann) == [:waiting, :leading, :waiting, :no_bid]

  book.bid(cy, 2, 400)
  expect book.positions(ann) == [:leading, :outbid, :waiting, :no_bid]
}

test "a leader's raise doesn't wait, or move the price" {
  var book = book_with_group()
  book.bid(ann, 1, 900)
  expect book.price(1) == 100
  book.bid(bob, 1, 400)
  expect book.positions(ann) == [:leading, :waiting, :waiting, :no_bid]
}

test "a waiting maximum beats an equal one that was accepted after it" {
  var book = book_with_group()
  book.bid(bob, 2, 300)
  book.bid(cy, 1, 400)
  expect book.leads(ann, 2) and book.price(2) == 300
}

test "one bid can move several groups, and come back to outbid its owner" {
  var book = book_of(2)
  for paddle in [ann, bob] { book.link(paddle, [1, 2]) }

  book.bid(ann, 1, 200)
  book.bid(ann, 2, 900)
  book.bid(bob, 2, 200)
  book.bid(bob, 1, 900)
  book.bid(cy, 1, 300)
  expect book.positions(ann) == [:outbid, :leading]
  expect book.positions(bob) == [:leading, :outbid]
  expect book.positions(cy) == [:outbid, :no_bid]
}

test "a lead below the seller's minimum keeps the group's other bids waiting" {
  var book = book_of(2)
  book.list_lot(1, 100, 900)
  book.link(ann, [1, 2])
  for number in [1, 2] { book.bid(ann, number, 300) }

  expect book.positions(ann) == [:leading, :waiting]
}

test "lots can't be linked once the bidder leads on two of them" {
  var book = book_of(3)
  for number in [1, 2] { book.bid(ann, number, 300) }

  expect book.link(ann, [1, 2]) fails :leads_several
  book.link(ann, [3, 1])
  expect book.link(ann, [1, 2, 3]) fails :leads_several
}

test "a group can be extended and reordered, but not split" {
  var book = book_with_group()
  expect book.link(ann, [3, 4]) fails :splits_group
  expect book.link(ann, [1, 2]) fails :splits_group
  book.link(ann, [4, 3, 2, 1])
  book.bid(bob, 1, 400)
  expect book.positions(ann) == [:outbid, :waiting, :leading, :no_bid]
}

test "a bidder can link only so many lots" {
  var book = book_of(202)
  for first in 1..200 by 2 { book.link(ann, [first, first + 1]) }

  expect book.link(ann, [1, 2, 201]) fails :too_many
  book.link(ann, [1, 2, 3, 4])
  book.link(bob, [201, 202])
}

// ## Withdrawing

const dee: Paddle = max_paddle

// The leader and the price of a lot that opens at 100, once staff have withdrawn one of its bids.
fn without(
  withdrawn: Paddle,
  bids: [(Paddle, Amount)],
  reserve: Amount = 100,
) -> (Paddle, Amount)? {
  var book = Book.new()
  book.list_lot(1, 100, reserve)
  for (paddle, maximum) in bids { book.bid(paddle, 1, maximum) }

  book.withdraw(withdrawn, 1, :staff)
  book.lots.get(1)?.lead.map(lead => (lead.offer.paddle, lead.price))
}

test "when the leader's bid is withdrawn, the highest that's left leads, or the first of equals" {
  expect without(cy, [(ann, 200), (dee, 300), (cy, 900)]) == (dee, 220)
  expect without(cy, [(dee, 300), (ann, 300), (cy, 900)]) == (dee, 300)
  expect without(cy, [(ann, 300), (cy, 900)]) == (ann, 100)
  expect without(cy, [(cy, 900)]) is none
}

test "a price that's worked out afresh meets the seller's minimum if the leader's maximum does" {
  expect without(cy, [(ann, 250), (cy, 900)], reserve: 250) == (ann, 250)
  expect without(cy, [(ann, 249), (cy, 900)], reserve: 250) == (ann, 100)
  expect without(ann, [(ann, 300), (cy, 900)], reserve: 250) == (cy, 250)
}

test "without the rival who set it, the price is a step above the best one that's left" {
  expect without(cy, [(ann, 200), (cy, 200), (ann, 900)]) == (ann, 100)
  expect without(cy, [(bob, 195), (cy, 200), (ann, 900)]) == (ann, 205)

  // Ann's price was 200 before Cy's bid, but 220 is what she'd pay had she left 500 at first.
  expect without(cy, [(ann, 200), (bob, 200), (ann, 500), (cy, 300)]) == (ann, 220)
}

test "a withdrawal doesn't raise a price that had stopped short of a full step" {
  var book = book_with_group()
  for paddle in [bob, cy] { book.bid(paddle, 2, 200) }

  book.bid(bob, 2, 900)
  book.withdraw(ann, 2, :staff)
  expect book.price(2) == 200
}

test "a bidder can withdraw only while the price is below the seller's minimum" {
  var book = book_of(1)
  book.list_lot(1, 100, 500)
  book.bid(ann, 1, 300)
  book.bid(bob, 1, 500)
  for paddle in [ann, bob] { expect book.withdraw(paddle, 1, :owner) fails :binding }

  expect book.withdraw(cy, 1, :owner) fails :no_bid
  book.withdraw(bob, 1, :staff)
  book.withdraw(ann, 1, :owner)
  expect book.list_lot(1, 100, 100) fails :has_bids

  book.close_all()
  expect book.withdraw(ann, 2, :staff) fails :closed
}

test "a withdrawn lead lets its owner's next choice in, and a withdrawn waiting bid doesn't" {
  var book = book_with_group()
  book.withdraw(ann, 2, :owner)
  expect book.positions(ann) == [:leading, :no_bid, :waiting, :no_bid]
  book.withdraw(ann, 1, :staff)
  expect book.positions(ann) == [:no_bid, :no_bid, :leading, :no_bid]

  book.bid(ann, 1, 100)
  expect book.positions(ann) == [:waiting, :no_bid, :leading, :no_bid]
}

test "an outbid bid whose owner has moved on waits again, but only if it would have led" {
  var book = book_with_group()
  book.bid(bob, 1, 400)
  book.bid(cy, 1, 900)
  book.withdraw(cy, 1, :staff)
  expect book.positions(ann) == [:outbid, :leading, :waiting, :no_bid] and book.price(1) == 320

  book.withdraw(bob, 1, :staff)
  expect book.positions(ann) == [:waiting, :leading, :waiting, :no_bid] and book.price(1) is none
}

test "a withdrawal can come back to its own lot, where a bid that waits again has kept its place" {
  var book = book_with_group()
  book.link(bob, [1, 2])
  book.bid(cy, 1, 300)
  book.bid(bob, 1, 900)
  book.bid(bob, 2, 900)
  book.withdraw(bob, 1, :staff)
  expect book.positions(bob) == [:no_bid, :leading, :no_bid, :no_bid]
  expect book.positions(ann) == [:leading, :outbid, :waiting, :no_bid] and book.price(1) == 300
}

// ## Closing one lot

test "a closed lot takes no bid, withdrawal or new terms, and the others still do" {
  var book = book_of(2)
  book.bid(ann, 1, 300)
  book.close_lot(1)
  expect book.bid(bob, 1, 1) fails :closed
  expect book.bid(ann, 1, 900) fails :closed
  expect book.withdraw(each(ann, bob), 1, each(Withdrawer.all)) fails :closed
  expect book.list_lot(1, 100, 100) fails :closed
  expect book.standing(bob, 1)?.next is none

  book.list_lot(3, 100, 100)
  for number in [2, 3] { book.bid(ann, number, 300) }

  expect book.positions(ann) == [:leading, :leading, :leading]
}

test "only a closed lot has a sheet, and only a listed lot can be closed" {
  var book = book_with_group()
  book.close_lot(1)
  expect book.close_lot(5) fails :no_lot
  expect book.sheet(1).lead?.offer.maximum == 300
  for number in [2, 4, 5] { expect book.sheet(number) fails :still_open }

  book.close_all()
  for number in [1, 2] { book.close_lot(number) }

  expect book.close_lot(5) fails :no_lot
  expect book.sheet(5) fails :no_lot
}

test "a bid that waits on a closed lot is passed over, however its owner loses their lead" {
  var book = book_with_group()
  book.bid(bob, 2, 150)
  book.close_lot(2)
  sheet = book.sheet(2)
  if each(false, true) { book.withdraw(ann, 1, :staff) } else { book.bid(cy, 1, 400) }
  expect book.positions(ann)[1..] == [:waiting, :leading, :no_bid] and book.sheet(2) == sheet

  book.bid(cy, 3, 400)
  expect book.positions(ann)[1..] == [:waiting, :outbid, :no_bid] and book.sheet(2) == sheet
}

test "a bid that waits on a closed lot doesn't hold up its owner's later bids" {
  var book = book_with_group()
  for number in [2, 3] { book.close_lot(number) }

  book.bid(bob, 1, 400)
  book.link(ann, [3, 2, 4, 1])
  book.bid(ann, 4, 300)
  expect book.positions(ann) == [:outbid, :waiting, :waiting, :leading]
  expect book.price(2) is none and book.price(3) is none
}

test "a lead on a closed lot still counts, in a link and when another lot's lead is passed on" {
  var book = book_with_group()
  book.bid(bob, 1, 400)
  book.close_lot(2)
  book.withdraw(bob, 1, :staff)
  expect book.positions(ann) == [:waiting, :leading, :waiting, :no_bid] and book.price(1) is none

  book.bid(ann, 4, 300)
  expect book.link(ann, [1, 2, 3, 4]) fails :leads_several
}

// ## Raises that wait

// On lot 1, Ann is outbid by Cy's 900. She leads on lot 2, so her two raises wait.
fn book_with_raise(earlier_bids: [(Paddle, Amount)], later_bids: [(Paddle, Amount)]) -> Book {
  var book = book_of(2)
  book.link(ann, [1, 2])
  for (paddle, maximum) in earlier_bids { book.bid(paddle, 1, maximum) }

  book.bid(ann, 1, 300)
  for (paddle, maximum) in later_bids { book.bid(paddle, 1, maximum) }

  book.bid(cy, 1, 900)
  book.bid(ann, 2, 100)
  for maximum in [500, 600] { book.bid(ann, 1, maximum) }

  book
}

test "the maximum behind a waiting raise keeps its place in a tie, and counts only if it lost" {
  var lost = book_with_raise([(bob, 300)], []), won = book_with_raise([], [(bob, 300)])
  lost.withdraw(cy, 1, :staff)
  won.withdraw(cy, 1, :staff)
  expect lost.leaders_and_prices()[0] == (bob, 300)
  expect won.leaders_and_prices()[0] == (bob, 100)
}

test "withdrawing a waiting raise takes the outbid maximum too" {
  var book = book_with_raise([(bob, 150)], [])
  book.withdraw(ann, 1, :staff)
  expect book.leaders_and_prices()[0] == (cy, 160)
}

test "a raise that has been entered leaves no earlier maximum, even if it waits again" {
  var book = book_with_raise([], [(bob, 400)])
  book.bid(dee, 2, 200)
  book.bid(ann, 2, 300)
  book.withdraw(cy, 1, :staff)
  expect book.positions(ann) == [:waiting, :leading] and book.leaders_and_prices()[0] == (bob, 100)
}

type Move = bid(Amount) | withdraw | close

// A move that's refused does nothing.
fn Book.after(self, paddle: Paddle, number: LotNumber, move: Move) -> Book {
  var book = copy self
  {
    match move {
      :bid(maximum) => book.bid(paddle, number, maximum)
      :withdraw => book.withdraw(paddle, number, :staff)
      :close => book.close_lot(number)
    }
  } catch _ {}

  book
}

fn Book.is_entered(self, paddle: Paddle, number: LotNumber) -> Bool {
  @standing(paddle, number)?.position is some(:leading | :outbid)
}

fn Book.leaders_and_prices(self) -> List<(Paddle, Amount)?> {
  @lots.all().keys().map(number => @lots.get(number)?.lead.map(it => (it.offer.paddle, it.price)))
}

// Two books get the same moves, except that one never hears of a raise that would wait. Neither
// gets a move that would end such a raise's wait, since the books may differ from then on.
test "while a raise waits, every leader and price is what it would be without it" (seed: u64) {
  var rng = random.new(seed), book = book_of(4), raises = Set<(Paddle, LotNumber)>()
  book.list_lot(1, 100, 175)

  // Five bidders want lot 1, and three of them have a second choice.
  for paddle in [ann, bob, cy] { book.link(paddle, [1, 1 + paddle]) }

  var unraised = copy book
  for turn in 0..80 {
    paddle: Paddle = 1 + rng.below(5)
    number: LotNumber = if paddle <= cy and rng.below(2) == 0 { 1 + paddle } else { 1 }
    has_bid = book.bids.has((paddle, number))
    move: Move = if turn == 70 {
      :close
    } else if has_bid and rng.below(if book.leads(paddle, 1) { 2 } else { 6 }) == 0 {
      :withdraw
    } else {
      :bid((book.standing(paddle, number)?.next else 100) + 10 * rng.below(5))
    }

    next = book.after(paddle, number, move)
    if raises.any(((owner, lot)) => next.is_entered(owner, lot)) { continue }
    if move is :bid(_) and has_bid and not next.is_entered(paddle, number) {
      raises.add((paddle, number))
    } else {
      unraised = unraised.after(paddle, number, move)
    }

    book = next
    raises.retain(raise => book.bids.has(raise))
    expect book.leaders_and_prices() == unraised.leaders_and_prices()
  }
}

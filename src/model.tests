// Compares the book with a slow clerk who keeps every bid, and works the rest out again each time.
// The clerk is written from SPEC.md and README.md, and calls none of the server's code.
import random
import ./book { Book, Group }
import ./refusal { Refusal }

data Slip { who: Int, lot: Int, maximum: Int, accepted: Int }

data Clerk {
  entered: List<Slip> = [],  // in the order that they joined the bidding
  waiting: List<Slip> = [],
  links: List<(Int, List<Int>)> = [],
  accepted: Int = 0,
}

const opening = 100

fn reserve_of(lot: Int) -> Int {
  if lot == 1 { 175 } else { 100 }
}

// Every amount here is between 100 and 499.
fn one_step_up(amount: Int) -> Int {
  amount + if amount < 200 { 10 } else { 20 }
}

fn best(slips: [Slip]) -> Slip? {
  slips.sorted_by(slip => (-slip.maximum, slip.accepted)).first()
}

fn Clerk.leads(self, who: Int, lot: Int) -> Bool {
  best(@entered.filter(slip => slip.lot == lot))?.who == who
}

fn Clerk.price(self, lot: Int) -> Int? {
  slips = @entered.filter(slip => slip.lot == lot)
  var price: Int? = none
  for i, slip in slips {
    top = best(slips[..i + 1]) else panic("there's at least one")
    var now = price else opening
    if best(slips[..i]) is some(leader) and leader.who != slip.who {
      now = max(now, min(top.maximum, one_step_up(min(leader.maximum, slip.maximum))))
    }

    price = if top.maximum >= reserve_of(lot) { max(now, reserve_of(lot)) } else { now }
  }

  price
}

fn Clerk.group(self, who: Int, lot: Int) -> List<Int> {
  @links.last_where(link => link.0 == who and link.1.has(lot))?.1 else [lot]
}

fn Clerk.own_maximum(self, who: Int, lot: Int) -> Int? {
  (@entered + @waiting)
    .filter(slip => slip.who == who and slip.lot == lot)
    .map(slip => slip.maximum)
    .max()
}

fn Clerk.next(self, who: Int, lot: Int) -> Int {
  highest = [@price(lot), @own_maximum(who, lot)].filter_map(amount => amount).max()
  one_step_up(highest else return opening)
}

fn Clerk.position(self, who: Int, lot: Int) -> Str {
  if @leads(who, lot) { return "leading" }
  if @waiting.any(slip => slip.who == who and slip.lot == lot) { return "waiting" }
  if @own_maximum(who, lot) is none { "no_bid" } else { "outbid" }
}

fn Clerk.may_enter(self, slip: Slip) -> Bool {
  @leads(slip.who, slip.lot) or not @group(slip.who, slip.lot).any(lot => @leads(slip.who, lot))
}

fn Clerk.bid(edit self, who: Int, lot: Int, maximum: Int) -> Refusal? {
  if maximum < @next(who, lot) { return :too_low }
  @accepted += 1
  @waiting.retain(slip => slip.who != who or slip.lot != lot)
  @waiting.push(Slip { who, lot, maximum, accepted: @accepted })
  loop {
    ready = @waiting.filter(slip => @may_enter(slip))
    chosen = ready.min_by(slip => @group(slip.who, slip.lot).find(slip.lot) else 0) else return none
    @waiting.retain(slip => slip != chosen)
    @entered.push(chosen)
  }
}

fn Clerk.link(edit self, who: Int, lots: [Int]) -> Refusal? {
  if lots.any(lot => @group(who, lot).any(other => not lots.has(other))) { return :splits_group }
  if lots.count(lot => @leads(who, lot)) > 1 { return :leads_several }
  @links.push((who, copy lots))
  none
}

fn refusal_of(attempt: fn() fails Refusal) -> Refusal? {
  attempt() catch reason { return reason }
  none
}

// Few bidders, lots and amounts, so that ties and chains are common.
test "the book agrees with a clerk who works everything out from the slips" (seed: u64) {
  var rng = random.new(seed), book = Book.new(), clerk = Clerk {}
  for lot in 1..=4 { book.list_lot(lot, opening, reserve_of(lot)) }

  for turn in 0..60 {
    who = 1 + rng.below(3)
    if turn < 3 or rng.below(10) == 0 {
      var lots: List<Int> = [1, 2, 3, 4]
      rng.shuffle(edit lots)
      lots.truncate(2 + rng.below(3))
      group: Group = lots.map(lot => lot)
      expect refusal_of(() => book.link(who, group)) == clerk.link(who, lots)
    } else {
      lot = 1 + rng.below(4)
      maximum = opening + 5 * (turn / 4 + rng.below(16))
      expect refusal_of(() => book.bid(who, lot, maximum)) == clerk.bid(who, lot, maximum)
    }

    for paddle in 1..=3 {
      for lot in 1..=4 { expect_same_standing(book, clerk, paddle, lot) }
    }
  }
}

fn expect_same_standing(book: Book, clerk: Clerk, who: Int, lot: Int) {
  standing = book.standing(who, lot) else panic("the lot is listed")
  expect standing.position.name == clerk.position(who, lot)
  expect standing.price == clerk.price(lot)
  expect standing.next == clerk.next(who, lot)
  expect standing.own_maximum == clerk.own_maximum(who, lot)
  expect standing.is_reserve_met == (clerk.price(lot) is some(price) and price >= reserve_of(lot))
}

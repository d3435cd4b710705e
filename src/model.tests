// Compares the book with a slow clerk who keeps the bids on slips, and sorts them again each time.
// The clerk is written from SPEC.md and README.md, and calls none of the server's code.
import random
import ./book { Book, Group, Withdrawer }
import ./refusal { Refusal }

data Slip { who: Int, lot: Int, maximum: Int, accepted: Int }

fn Slip.is_for(self, who: Int, lot: Int) -> Bool { @who == who and @lot == lot }

data Clerk {
  entered: List<Slip> = [],
  waiting: List<Slip> = [],
  prices: Map<Int, Int> = Map(),  // by lot
  links: List<(Int, List<Int>)> = [],
  accepted: Int = 0,
  closed: Set<Int> = Set(),
}

const opening = 100

fn reserve_of(lot: Int) -> Int {
  if lot == 1 { 175 } else { 100 }
}

// Every amount here is between 100 and 499.
fn one_step_up(amount: Int) -> Int {
  amount + if amount < 200 { 10 } else { 20 }
}

// The leader's slip comes first.
fn Clerk.ranking(self, lot: Int) -> List<Slip> {
  @entered.filter(slip => slip.lot == lot).sorted_by(slip => (-slip.maximum, slip.accepted))
}

fn Clerk.leads(self, who: Int, lot: Int) -> Bool { @ranking(lot).first()?.who == who }

fn Clerk.price(self, lot: Int) -> Int? { @prices.get(lot) }

fn Clerk.is_reserve_met(self, lot: Int) -> Bool {
  @price(lot) is some(price) and price >= reserve_of(lot)
}

fn with_reserve(price: Int, top: Slip) -> Int {
  if top.maximum >= reserve_of(top.lot) { max(price, reserve_of(top.lot)) } else { price }
}

fn Clerk.enter(edit self, slip: Slip) {
  leader = @ranking(slip.lot).first()
  @tear_up(slip.who, slip.lot)
  @entered.push(slip)
  top = @ranking(slip.lot)[0]
  var price = @price(slip.lot) else opening
  if leader is some(rival) and rival.who != slip.who {
    price = max(price, min(top.maximum, one_step_up(min(rival.maximum, slip.maximum))))
  }

  @prices[slip.lot] = with_reserve(price, top)
}

fn Clerk.tear_up(edit self, who: Int, lot: Int) {
  @entered.retain(slip => not slip.is_for(who, lot))
  @waiting.retain(slip => not slip.is_for(who, lot))
}

fn Clerk.group(self, who: Int, lot: Int) -> List<Int> {
  @links.last_where(link => link.0 == who and link.1.has(lot))?.1 else [lot]
}

fn Clerk.own_maximum(self, who: Int, lot: Int) -> Int? {
  (@entered + @waiting).filter(slip => slip.is_for(who, lot)).map(slip => slip.maximum).max()
}

fn Clerk.next(self, who: Int, lot: Int) -> Int? {
  if @closed.has(lot) { return none }
  highest = [@price(lot), @own_maximum(who, lot)].filter_map(amount => amount).max()
  one_step_up(highest else return opening)
}

fn Clerk.position(self, who: Int, lot: Int) -> Str {
  if @leads(who, lot) { return "leading" }
  if @waiting.any(slip => slip.is_for(who, lot)) { return "waiting" }
  if @own_maximum(who, lot) is none { "no_bid" } else { "outbid" }
}

fn Clerk.leads_on_linked_lot(self, slip: Slip) -> Bool {
  @group(slip.who, slip.lot).any(lot => lot != slip.lot and @leads(slip.who, lot))
}

fn Clerk.bid(edit self, who: Int, lot: Int, maximum: Int) -> Refusal? {
  next = @next(who, lot) else return :closed
  if maximum < next { return :too_low }
  @accepted += 1
  slip = Slip { who, lot, maximum, accepted: @accepted }
  if @leads(who, lot) {
    @enter(slip)
  } else {
    // An outbid slip stays where it is until its raise is entered.
    @waiting.retain(other => not other.is_for(who, lot))
    @waiting.push(slip)
    @enter_waiting_slips()
  }

  none
}

fn Clerk.enter_waiting_slips(edit self) {
  loop {
    ready = @waiting.filter(slip => not @closed.has(slip.lot) and not @leads_on_linked_lot(slip))
    chosen = ready.min_by(slip => @group(slip.who, slip.lot).find(slip.lot) else 0) else return
    @enter(chosen)
  }
}

fn Clerk.withdraw(edit self, who: Int, lot: Int, by_staff: Bool) -> Refusal? {
  if @closed.has(lot) { return :closed }
  maximum = @own_maximum(who, lot) else return :no_bid
  if not by_staff and @is_reserve_met(lot) { return :binding }

  led = @leads(who, lot)
  @tear_up(who, lot)
  before = @price(lot) else return none
  if one_step_up(maximum) < before { return none }

  if led {
    for slip in @ranking(lot) {
      if not @leads_on_linked_lot(slip) { break }
      raise = @waiting.first_where(other => other.is_for(slip.who, lot))
      @tear_up(slip.who, lot)
      @waiting.push(raise else slip)
    }
  }

  match @ranking(lot)[..] {
    [] => _ = @prices.swap_remove(lot)
    [top] => @prices[lot] = min(before, with_reserve(opening, top))
    [top, second, ..] =>
      @prices[lot] = min(before, with_reserve(min(one_step_up(second.maximum), top.maximum), top))
  }

  @enter_waiting_slips()
  none
}

fn Clerk.link(edit self, who: Int, lots: [Int]) -> Refusal? {
  if lots.any(lot => @group(who, lot).any(other => not lots.has(other))) { return :splits_group }
  if lots.count(lot => @leads(who, lot)) > 1 { return :leads_several }
  @links.push((who, copy lots))
  none
}

fn refusal_of(attempt: fn() fails Refusal) -> Refusal? {
  attempt() catch reason { return reason }
  none
}

// Few bidders, lots and amounts, so that ties and chains are common.
test "the book agrees with a clerk who works everything out from the slips" (seed: u64) {
  compare_with_clerk(seed, bidders: 3, withdrawals_in_ten: 0)
}

test "the book agrees with the clerk when bids are withdrawn too" (seed: u64) {
  compare_with_clerk(seed, bidders: 4, withdrawals_in_ten: 3)
}

// The lots close from the 20th turn on, when there are often bids waiting on them.
test "the book agrees with the clerk when lots close one at a time" (seed: u64) {
  compare_with_clerk(seed, bidders: 4, withdrawals_in_ten: 2, closing_turns: [20, 32, 44])
}

fn compare_with_clerk(seed: u64, bidders: Int, withdrawals_in_ten: Int, closing_turns: [Int] = []) {
  var rng = random.new(seed), book = Book.new(), clerk = Clerk {}
  for lot in 1..=4 { book.list_lot(lot, opening, reserve_of(lot)) }

  for turn in 0..60 {
    who = 1 + rng.below(bidders)
    if closing_turns.has(turn) {
      lot = 1 + rng.below(4)
      book.close_lot(lot)
      clerk.closed.add(lot)
    } else if turn < 3 or rng.below(10) == 0 {
      var lots: List<Int> = [1, 2, 3, 4]
      rng.shuffle(edit lots)
      lots.truncate(2 + rng.below(3))
      group: Group = lots.map(lot => lot)
      expect refusal_of(() => book.link(who, group)) == clerk.link(who, lots)
    } else if rng.below(10) < withdrawals_in_ten {
      lot = 1 + rng.below(4)
      by: Withdrawer = if rng.below(3) == 0 { :owner } else { :staff }
      expect refusal_of(() => book.withdraw(who, lot, by)) == clerk.withdraw(who, lot, by is :staff)
    } else {
      lot = 1 + rng.below(4)
      maximum = opening + 5 * (turn / 4 + rng.below(16))
      expect refusal_of(() => book.bid(who, lot, maximum)) == clerk.bid(who, lot, maximum)
    }

    for paddle in 1..=bidders {
      for lot in 1..=4 { expect_same_standing(book, clerk, paddle, lot) }
    }

    for lot in 1..=4 { expect_same_sheet(book, clerk, lot) }
  }
}

fn expect_same_standing(book: Book, clerk: Clerk, who: Int, lot: Int) {
  standing = book.standing(who, lot) else panic("the lot is listed")
  expect standing.position.name == clerk.position(who, lot)
  expect standing.price == clerk.price(lot)
  expect standing.next == clerk.next(who, lot)
  expect standing.own_maximum == clerk.own_maximum(who, lot)
  expect standing.is_reserve_met == clerk.is_reserve_met(lot)
}

fn expect_same_sheet(book: Book, clerk: Clerk, lot: Int) {
  if clerk.closed.has(lot) {
    expect book.sheet(lot).lead.map(lead => (lead.offer.paddle, lead.offer.maximum))
      == clerk.ranking(lot).first().map(slip => (slip.who, slip.maximum))
  } else {
    expect book.sheet(lot) fails :still_open
  }
}

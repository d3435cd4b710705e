// The auctioneer's book, which has the lots of one sale and the bids on them. A method that refuses
// leaves the book as it was.
part book_rules, change_rules, withdrawal_rules, termination

import server/store
import ./bid { Bid, Entry }
import ./ladder { Amount, step_above }
import ./lot { Lead, Lot, LotNumber, max_paddle, Offer, Paddle }
import ./refusal { Refusal }

pub const max_group_size = 10

// One bid can set every waiting bid going, so these limits bound the work of a single command.
const max_links_per_bidder = 200
const max_links = 100_000

// Lots of which a bidder wants at most one, with their first choice first.
pub type Group = List<LotNumber> where it.size <= max_group_size

// Each lot of a group has one of these.
pub data Link { group: Group }

pub type Book {
  pub readonly lots: store.Table<LotNumber, Lot> = store.Table(),
  pub readonly bids: store.Table<(Paddle, LotNumber), Bid> = store.Table(),
  pub readonly links: store.Table<(Paddle, LotNumber), Link> = store.Table(),
  pub readonly bids_accepted: Int = 0,
  pub readonly is_closed: Bool = false,
}

pub Book is store.Tables

pub fn Book.new() -> Book { Book {} }

// ## Closing

// Whether the lot has closed, alone or with the sale. One that isn't listed closes with the sale.
fn Book.has_closed(self, lot: Lot?) -> Bool { @is_closed or lot?.is_closed == true }

// Ends the bidding on every lot, for good.
pub fn Book.close_all(edit self) {
  claim identical(self, Book { ..old self, is_closed: true })

  @is_closed = true
}

// Ends the bidding on one lot, for good. Any bids that are waiting there will never be entered.
pub fn Book.close_lot(edit self, number: LotNumber) {
  claim if (old self).is_valid() { @is_valid() and @may_follow(old self) }
  claim if (old @lots).row(number) is none { fails Refusal(:no_lot) } else { succeeds }
  claim if fails { identical(self, old self) }

  // It closes that lot and no other, and changes nothing else.
  claim identical(self, Book { ..old self, lots: @lots })
  claim every other: LotNumber {
    @has_ended(other) == ((old self).has_ended(other) or (succeeds and other == number))
      and @terms_of(other) == (old self).terms_of(other)
      and @lead_of(other) == (old self).lead_of(other)
  }

  var lot = @lots.get(number) else fail Refusal.no_lot
  if @has_closed(lot) { return }
  lot.close()
  @lots.put(number, lot)
}

// Returns a lot on which a bid can still be made or withdrawn.
fn Book.open_lot(self, number: LotNumber) -> Lot {
  lot = @lots.get(number)
  if @has_closed(lot) { fail Refusal.closed }
  lot else fail Refusal.no_lot
}

// Returns a lot with its leader's maximum, which staff can't ask for while that lot is open.
pub fn Book.sheet(self, number: LotNumber) -> Lot {
  claim succeeds == (@has_ended(number) and @lots.row(number) is not none)
  claim if succeeds { @lots.row(number) == result }

  lot = @lots.get(number)
  if not @has_closed(lot) { fail Refusal.still_open }
  lot else fail Refusal.no_lot
}

// ## Lots

// Adds a lot, or corrects its terms.
pub fn Book.list_lot(edit self, number: LotNumber, opening: Amount, reserve: Amount) {
  claim if (old self).is_valid() { @is_valid() and @may_follow(old self) }
  claim if fails { identical(self, old self) }
  claim if (old self).listing_refusal(number) is some(reason) {
    fails Refusal(given) and given == reason
  } else {
    succeeds
  }

  // The terms are recorded as they were given, and can still be corrected.
  claim if succeeds {
    @terms_of(number) == (opening, reserve) and @listing_refusal(number) is none
  }

  claim @lots.differs_only_at(old @lots, number)

  listed = @lots.get(number)
  if @has_closed(listed) { fail Refusal.closed }
  if listed is some(lot) and lot.has_bids { fail Refusal.has_bids }
  @lots.put(number, Lot(opening, reserve))
}

// ## What a bidder sees

pub type Position = no_bid | leading | waiting | outbid

// All that a bidder is told about a lot.
pub data Standing {
  position: Position,
  price: Amount?,  // There's none until someone leads.
  next: Amount?,   // The least that this bidder may bid, or none if no bid would be accepted.
  is_reserve_met: Bool,
  own_maximum: Amount?,
}

// Returns none if there's no such lot.
pub fn Book.standing(self, paddle: Paddle, number: LotNumber) -> Standing? {
  claim (result is not none) == (@lots.row(number) is not none)
  claim if result is some(standing) and @is_valid() {
    (standing.position is :leading) == @is_leader(paddle, number)
      and standing.price == @lots.row(number)?.lead?.price
  }

  // The maximum that's shown is the bidder's own, and so is the bid that's said to be waiting.
  claim if result is some(standing) and @is_valid() {
    standing.own_maximum == @offer_of(paddle, number)?.maximum
      and (standing.position is :no_bid) == (@offer_of(paddle, number) is none)
      and (standing.position is :waiting) == @is_waiting(paddle, number)
  }

  claim if result is some(standing) { standing.is_reserve_met == @price_meets_reserve(number) }

  // **`next` is the least acceptable bid,** and it's none if there isn't one, as after the close.
  claim if result is some(standing) {
    every maximum: Amount {
      @is_acceptable(paddle, number, maximum) == (standing.next is some(next) and maximum >= next)
    }
  }

  claim if @has_ended(number) { result?.next is none }

  lot = try @lots.get(number)
  own = @bids.get((paddle, number))
  position: Position = match own {
    none => :no_bid
    some(_) if lot.is_led_by(paddle) => :leading
    some(bid) => if bid.is_waiting { :waiting } else { :outbid }
  }

  Standing {
    position,
    price: lot.lead?.price,
    next: if @has_closed(lot) { none } else { Amount.of(next_acceptable(lot, own)) },
    is_reserve_met: lot.is_reserve_met(),
    own_maximum: own?.maximum,
  }
}

// A bid has to be a step above the price, and a step above the bidder's own maximum.
fn next_acceptable(lot: Lot, own: Bid?) -> Int {
  asking = if lot.lead is some(lead) { step_above(lead.price) } else { lot.opening }
  if own is some(bid) { max(asking, step_above(bid.maximum)) } else { asking }
}

// ## Links

// A lot that isn't linked is a group by itself.
pub fn Book.group(self, paddle: Paddle, number: LotNumber) -> Group {
  if @links.get((paddle, number)) is some(link) { link.group } else { [number] }
}

pub fn Book.leads(self, paddle: Paddle, number: LotNumber) -> Bool {
  @lots.get(number) is some(lot) and lot.is_led_by(paddle)
}

fn Book.leads_any(self, paddle: Paddle, group: Group) -> Bool {
  group.any(number => @leads(paddle, number))
}

// From now on, the bidder leads on at most one of these lots. A group can be reordered, extended
// or joined to another, but never split.
pub fn Book.link(edit self, paddle: Paddle, group: Group) {
  claim if (old self).is_valid() { @is_valid() }
  claim if (old self).is_valid() { @may_follow(old self) }
  claim if fails { identical(self, old self) }
  claim identical(self, Book { ..old self, links: @links })
  claim if (old self).link_refusal(paddle, group) is some(reason) {
    fails Refusal(given) and given == reason
  } else {
    succeeds
  }

  // The order of choice is recorded as it was given, and no other group changes.
  claim every owner: Paddle, number: LotNumber {
    @links.row((owner, number))
      == if succeeds and owner == paddle and group.has(number) {
        some(Link { group })
      } else {
        (old @links).row((owner, number))
      }
  }

  // The lots are all linked to each other, and no earlier link is undone.
  claim if succeeds {
    every a in group, b in group { @are_linked(paddle, a, b) }
  }

  claim every owner: Paddle, a: LotNumber, b: LotNumber {
    if (old self).are_linked(owner, a, b) { @are_linked(owner, a, b) }
  }

  if @is_closed { fail Refusal.closed }
  if not group.all(number => @lots.has(number)) { fail Refusal.no_lot }
  if not group.all(number => @group(paddle, number).all(other => group.has(other))) {
    fail Refusal.splits_group
  }

  if group.count(number => @leads(paddle, number)) > 1 { fail Refusal.leads_several }

  added = group.count(number => not @links.has((paddle, number)))
  if @links.count_under(paddle) + added > max_links_per_bidder
      or @links.size() + added > max_links {
    fail Refusal.too_many
  }

  // Of any two lots in the group, then, the bidder leads on at most one.
  prove every a in group, b in group {
    if @is_leader(paddle, a) and @is_leader(paddle, b) { a == b }
  }

  put_group(edit @links, paddle, group)
  prove if (old self).is_valid() { @groups_agree() }
  prove if (old self).is_valid() { @nobody_leads_twice_in_a_group() }
  prove if (old self).is_valid() { @bids_wait_only_behind_a_lead() }
}

fn put_group(edit links: store.Table<(Paddle, LotNumber), Link>, paddle: Paddle, group: Group) {
  claim every owner: Paddle, number: LotNumber {
    links.row((owner, number))
      == if owner == paddle and group.has(number) {
        some(Link { group })
      } else {
        (old links).row((owner, number))
      }
  }

  for done, number in group {
    invariant every owner: Paddle, other: LotNumber {
      links.row((owner, other))
        == if owner == paddle and group[..done].has(other) {
          some(Link { group })
        } else {
          (old links).row((owner, other))
        }
    }

    links.put((paddle, number), Link { group })
  }
}

// ## Bidding

pub fn Book.bid(edit self, paddle: Paddle, number: LotNumber, maximum: Amount) {
  claim if (old self).is_valid() { @is_valid() }
  claim if (old self).is_valid() { @may_follow(old self) }
  claim if fails { identical(self, old self) }
  claim identical(@links, old @links)
  claim every other: LotNumber { @terms_of(other) == (old self).terms_of(other) }
  claim every other: LotNumber { @has_ended(other) == (old self).has_ended(other) }

  // A bid is accepted exactly when the rules allow it, which is when it's at least `next`.
  claim succeeds == (old self).is_acceptable(paddle, number, maximum)
  claim succeeds == ((old self).standing(paddle, number)?.next is some(next) and maximum >= next)
  claim if fails Refusal(given) { given == (old self).bid_refusal(paddle, number, maximum) }

  // The maximum is recorded as it was given, and after every earlier one. No other changes.
  claim if succeeds {
    @offer_of(paddle, number) == Offer { paddle, maximum, order: @bids_accepted }
      and @bids_accepted > old @bids_accepted
  }

  claim every owner: Paddle, other: LotNumber {
    (owner == paddle and other == number)
      or @offer_of(owner, other) == (old self).offer_of(owner, other)
  }

  // **A bid that has to wait changes no leader or price.**
  claim if (old self).leads_on_linked_lot(paddle, number)
      and not (old self).is_leader(paddle, number) {
    every other: LotNumber { @lead_of(other) == (old self).lead_of(other) }
  }

  // **Nobody bids against themselves.** A leader's raise leaves them leading at the same price,
  // unless it's their first to cover the seller's minimum, and it touches no other lot.
  claim if (old @lots).row(number) is some(was)
      and was.lead is some(lead)
      and lead.offer.paddle == paddle {
    covers_reserve = succeeds and lead.offer.maximum < was.reserve <= maximum
    @is_leader(paddle, number)
      and @lots.row(number)?.lead?.price == (if covers_reserve { was.reserve } else { lead.price })
      and @lots.differs_only_at(old @lots, number)
  }

  var lot = @open_lot(number)
  own = @bids.get((paddle, number))
  if maximum < next_acceptable(lot, own) { fail Refusal.too_low }

  lot.note_bid()
  @lots.put(number, lot)
  @bids_accepted += 1
  offer = Offer { paddle, maximum, order: @bids_accepted }

  if @leads(paddle, number) {
    _ = @enter(number, offer)  // A leader's raise has no reason to wait, and displaces nobody.
    prove if (old self).is_valid() { @is_valid() }
    prove if (old self).is_valid() { @moves_prices_fairly(old self) }
  } else {
    @bids.put((paddle, number), Bid.waiting(offer, own))
    spec placed = self
    prove if (old self).is_valid() { @is_valid_but_for(paddle, number) }
    @settle(paddle, number)

    // What `settle` claims is measured from `placed`, and it's the same from the command's start.
    proof if (old self).is_valid() {
      placing_moves_nothing(old self, placed, self, paddle, number)
    }
  }
}

// Bids for this bidder's group, then for the group of whoever loses, and so on. Each round has at
// most one loser, so no other group needs looking at.
fn Book.settle(edit self, first_paddle: Paddle, first_number: LotNumber) {
  spec was_valid = (old self).is_valid_but_for(first_paddle, first_number)
  claim if was_valid { @is_valid() }
  claim if was_valid { @moves_prices_fairly(old self) }
  claim if was_valid { @follows_order_of_choice(old self) }
  claim @only_enters_bids_of(old self)
  claim @keeps_closed_lots(old self)
  spec must_wait = (old self).leads_on_linked_lot(first_paddle, first_number)
  claim if must_wait { identical(self, old self) }

  // **A chain of linked bids ends,** since each round enters a bid that was waiting.
  claim terminates

  var paddle = first_paddle, number = first_number
  loop {
    decreases @waiting_count()
    invariant if was_valid { @is_valid_but_for(paddle, number) }
    invariant if was_valid { @moves_prices_fairly(old self) }
    invariant if was_valid { @passes_over_no_choice(old self) }
    invariant if was_valid { @stops_at_first_lead(old self) }
    invariant @only_enters_bids_of(old self)
    invariant @keeps_closed_lots(old self)
    invariant if must_wait {
      identical(self, old self) and @leads_on_linked_lot(paddle, number)
    }

    (choice, bid) = @next_choice(paddle, number) else return
    number = choice
    spec was = self
    loser = @enter(number, bid.latest_offer(paddle))
    proof if was_valid { fair_moves_add_up(old self, was, self) }
    paddle = loser else return
  }
}

// The open lot to bid on next in this lot's group, and the bid that waits there. There's none while
// the bidder leads on one of the group's lots, even a closed one.
fn Book.next_choice(self, paddle: Paddle, number: LotNumber) -> (LotNumber, Bid)? {
  claim if result is some((choice, bid)) {
    @bids.row((paddle, choice)) == bid
      and bid.is_waiting
      and not @is_leader(paddle, choice)
      and not @has_ended(choice)
  }

  claim if @leads_on_linked_lot(paddle, number) { result is none }
  claim if @is_valid_but_for(paddle, number) {
    match result {
      none => @is_valid()
      some((choice, _)) => @is_valid_but_for(paddle, choice) and @is_stuck(paddle, choice)
    }
  }

  claim if result is some((choice, _)) and @groups_agree() {
    every better: LotNumber {
      if @prefers(paddle, better, choice) { not @is_waiting(paddle, better) or @has_ended(better) }
    }
  }

  group = @group(paddle, number)
  if @leads_any(paddle, group) { return none }
  for other in group {
    bid = @bids.get((paddle, other)) else continue
    if bid.is_waiting and not @has_closed(@lots.get(other)) { return (other, bid) }
  }

  none
}

// Puts an offer into the bidding. Returns whoever lost, if anyone did.
fn Book.enter(edit self, number: LotNumber, offer: Offer) -> Paddle? {
  spec is_its_turn = (old self).is_valid_but_for(offer.paddle, number)
    and (old self).is_stuck(offer.paddle, number)
    and (old self).offer_of(offer.paddle, number) == offer

  claim if is_its_turn {
    if result is some(loser) { @is_valid_but_for(loser, number) } else { @is_valid() }
  }

  claim if is_its_turn { @moves_prices_fairly(old self) }

  var lot = @lots.get(number) else panic("every bid is on a listed lot")
  loser = lot.compete(offer)
  @lots.put(number, lot)
  @bids.put((offer.paddle, number), Bid.entered(offer))
  loser
}

// ## Withdrawing

// Staff can withdraw any bid. Its owner can only while the price is below the seller's minimum.
pub type Withdrawer = staff | owner

pub fn Book.withdraw(edit self, paddle: Paddle, number: LotNumber, withdrawer: Withdrawer) {
  claim if (old self).is_valid() { @is_valid() }
  claim if (old self).is_valid() and succeeds { @follows_withdrawal(old self, paddle, number) }
  claim if (old self).is_valid() and succeeds { @spares_the_rest(old self, paddle, number) }
  claim if (old self).is_valid() { @keeps_closed_lots(old self) }
  claim if succeeds { @removes_only(old self, paddle, number) }
  claim if fails { identical(self, old self) }
  claim if (old self).withdrawal_refusal(paddle, number, withdrawer) is some(reason) {
    fails Refusal(given) and given == reason
  } else {
    succeeds
  }

  lot = @open_lot(number)
  if not @bids.has((paddle, number)) { fail Refusal.no_bid }
  if withdrawer is :owner and lot.is_reserve_met() { fail Refusal.binding }

  // Only losing a lead frees the owner's waiting bids, so ask before the lead has been passed on.
  was_leading = lot.is_led_by(paddle)
  @take_out(paddle, number)
  if was_leading { @settle(paddle, number) }
}

// Removes a bid, and puts its lot's lead and price right. No other lot changes.
fn Book.take_out(edit self, paddle: Paddle, number: LotNumber) {
  proved require not @has_ended(number)
  claim @removes_only(old self, paddle, number)
  claim if (old self).is_valid() { @takes_out(old self, paddle, number) }
  claim if (old self).is_valid() {
    @is_valid_but_for(paddle, number) and ((old self).is_leader(paddle, number) or @is_valid())
  } by {
    prove if (old self).is_leader(paddle, number) { @passes_on_lead(old self, number) }
    prove if not (old self).is_leader(paddle, number) { @leaves_lead(old self, paddle, number) }
    prove if (old self).could_have_set_price(paddle, number) { @has_fresh_price(old self, number) }
    taking_out_keeps_rules(old self, self, paddle, number)
  }

  var lot = @lots.get(number) else panic("every bid is on a listed lot")
  bid = @bids.get((paddle, number)) else panic("there's a bid to withdraw")
  @bids.remove((paddle, number))

  // With no leader, every bid here is waiting, and there's no price to put right.
  lead = lot.lead else return

  // A maximum that's this far below the price didn't lead, and can't have set the price.
  if step_above(bid.maximum) < lead.price { return }

  leader = if lead.offer.paddle == paddle { @pass_lead(number) } else { some(lead.offer) }
  if leader is some(offer) {
    lot.reprice(offer, @best_offer(number, rival => rival != offer.paddle)?.maximum)
  } else {
    lot.clear_lead()
  }

  @lots.put(number, lot)
}

// Returns the best outbid offer whose owner doesn't lead on a linked lot, as the owner of a waiting
// raise always does. Any better ones go back to waiting.
fn Book.pass_lead(edit self, number: LotNumber) -> Offer? {
  heir = @best_offer(number, paddle => not @leads_any(paddle, @group(paddle, number)))
  @send_back(number, heir)
  heir
}

// Has each bid that beats the new leader's go back to waiting, or every bid if there's no leader.
// If its raise is waiting already, only the raise is left.
fn Book.send_back(edit self, number: LotNumber, leader: Offer?) {
  claim @has_sent_back(old self, number, leader, max_paddle)

  for paddle in 1..max_paddle + 1 {
    // The paddles before this one have been dealt with.
    invariant @has_sent_back(old self, number, leader, paddle - 1)

    offer = @entered_offer(paddle, number) else continue
    if leader is some(other) and not offer.beats(other) { continue }
    bid = @bids.get((paddle, number)) else panic("an offer comes from a bid")
    @bids.put((paddle, number), bid.sent_back())
  }
}

// This tries every paddle, since an index of the bids by lot would slow down each BID.
fn Book.best_offer(self, number: LotNumber, is_eligible: fn(Paddle) -> Bool) -> Offer? {
  claim if result is some(best) {
    @entered_offer(best.paddle, number) == best and is_eligible(best.paddle)
  }

  claim every rival: Paddle {
    if @entered_offer(rival, number) is some(offer) and is_eligible(rival) {
      result is some(best) and not offer.beats(best)
    }
  }

  var best: Offer? = none
  for paddle in 1..max_paddle + 1 {
    offer = @entered_offer(paddle, number) else continue
    if best is some(other) and not offer.beats(other) { continue }
    if is_eligible(paddle) { best = offer }
  }

  best
}

// Returns none if no maximum of the bidder's is in the bidding on that lot.
fn Book.entered_offer(self, paddle: Paddle, number: LotNumber) -> Offer? {
  @bids.get((paddle, number))?.entered_offer(paddle)
}

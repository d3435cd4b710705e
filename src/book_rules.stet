// What's true of the book between commands. These read its rows and use the ladder, but call none
// of the book's code.
part of book

pub spec fn Book.is_valid(self) -> Bool {
  @is_consistent() and @nobody_leads_twice_in_a_group() and @bids_wait_only_behind_a_lead()
}

// ## The rules

// **Nobody is committed beyond their maximum.**
pub spec fn Book.prices_are_within_maximums(self) -> Bool {
  every number: LotNumber {
    if @lots.row(number) is some(lot) and lot.lead is some(lead) {
      @bids.row((lead.offer.paddle, number)) is some(bid) and lead.price <= bid.maximum
    }
  }
}

// **No price rests on a withdrawn bid.** A price is the opening bid, the seller's minimum, or at
// most a step above a rival's maximum that's still on the lot.
pub spec fn Book.prices_rest_on_rivals(self) -> Bool {
  every number: LotNumber {
    if @lots.row(number) is some(lot) and lot.lead is some(lead) {
      lead.price == lot.opening or lead.price == lot.reserve or any rival: Paddle {
        rival != lead.offer.paddle
          and @bids.row((rival, number)) is some(bid)
          and lead.price <= step_above(bid.maximum)
      }
    }
  }
}

// **Nobody is committed to more than one lot in a linked group.**
pub spec fn Book.nobody_leads_twice_in_a_group(self) -> Bool {
  every paddle: Paddle, a: LotNumber, b: LotNumber {
    if a != b and @are_linked(paddle, a, b) {
      not (@is_leader(paddle, a) and @is_leader(paddle, b))
    }
  }
}

// **The highest maximum leads, and of equal ones, the first that was accepted.** A bid that's
// waiting isn't in the running yet.
pub spec fn Book.best_bids_lead(self) -> Bool {
  every paddle: Paddle, number: LotNumber {
    if @bids.row((paddle, number)) is some(bid) and not bid.is_waiting {
      @lots.row(number) is some(lot)
        and lot.lead is some(lead)
        and lead.offer.maximum >= bid.maximum
        and (lead.offer.maximum > bid.maximum or lead.offer.order <= bid.order)
    }
  }
}

// A bid on an open lot waits only while its owner leads on a lot that's linked to it.
pub spec fn Book.bids_wait_only_behind_a_lead(self) -> Bool {
  every paddle: Paddle, number: LotNumber { not @is_stuck(paddle, number) }
}

// **Which bids are accepted.** The lot is open, and the maximum is at least the opening bid, a
// step above any price, and a step above any earlier maximum of the bidder's.
pub spec fn Book.is_acceptable(self, paddle: Paddle, number: LotNumber, maximum: Amount) -> Bool {
  not @has_ended(number)
    and @lots.row(number) is some(lot)
    and maximum >= lot.opening
    and (if lot.lead is some(lead) { maximum >= step_above(lead.price) })
    and (if @bids.row((paddle, number)) is some(own) { maximum >= step_above(own.maximum) })
}

// Why a bid is refused, or none if it isn't.
pub spec fn Book.bid_refusal(self, paddle: Paddle, number: LotNumber, maximum: Amount) -> Refusal? {
  if @is_acceptable(paddle, number, maximum) { return none }
  if @has_ended(number) { :closed } else if @lots.row(number) is none { :no_lot } else { :too_low }
}

// **Which links are accepted.** The sale is open, the lots are listed, no earlier link is split,
// the bidder leads on at most one of the lots, and there's room for those that are newly linked.
pub spec fn Book.link_refusal(self, paddle: Paddle, group: Group) -> Refusal? {
  if @is_closed { return :closed }
  if any number in group { @lots.row(number) is none } { return :no_lot }
  if any a in group, b: LotNumber { @are_linked(paddle, a, b) and not group.has(b) } {
    return :splits_group
  }

  if group.count(number => @is_leader(paddle, number)) > 1 { return :leads_several }

  added = group.count(number => @links.row((paddle, number)) is none)
  has_room = @links.count_in(:under(paddle)) + added <= max_links_per_bidder
    and @links.count_in(:all) + added <= max_links
  if has_room { none } else { :too_many }
}

// **Which withdrawals are accepted.** The lot is open, the bid is there, and either staff are
// asking or the price doesn't meet the seller's minimum.
pub spec fn Book.withdrawal_refusal(
  self,
  paddle: Paddle,
  number: LotNumber,
  withdrawer: Withdrawer,
) -> Refusal? {
  if @has_ended(number) { return :closed }
  if @lots.row(number) is none { return :no_lot }
  if @bids.row((paddle, number)) is none { return :no_bid }
  if withdrawer is not :staff and @price_meets_reserve(number) { :binding } else { none }
}

pub spec fn Book.listing_refusal(self, number: LotNumber) -> Refusal? {
  if @has_ended(number) { return :closed }
  if @lots.row(number)?.has_bids == true { :has_bids } else { none }
}

// ## What the rules rest on

spec fn Book.is_consistent(self) -> Bool {
  @prices_are_within_maximums()
    and @leads_match_their_bids()
    and @prices_rest_on_rivals()
    and @best_bids_lead()
    and @raises_were_outbid()
    and @bids_fit_their_lots()
    and @groups_agree()
}

// A lot's leading offer is its owner's latest bid there, and that bid isn't waiting.
spec fn Book.leads_match_their_bids(self) -> Bool {
  every number: LotNumber {
    if @lots.row(number) is some(lot) and lot.lead is some(lead) {
      @bids.row((lead.offer.paddle, number)) is some(bid)
        and not bid.is_waiting
        and lead.offer.maximum == bid.maximum
        and lead.offer.order == bid.order
    }
  }
}

// The maximum behind a waiting raise is less than the raise, and doesn't beat the leader's.
spec fn Book.raises_were_outbid(self) -> Bool {
  every paddle: Paddle, number: LotNumber {
    if @bids.row((paddle, number)) is some(bid) and bid.outbid_entry is some(earlier) {
      @lots.row(number) is some(lot)
        and lot.opening <= earlier.maximum < bid.maximum
        and not would_beat(earlier, lot.lead?.offer)
    }
  }
}

spec fn Book.bids_fit_their_lots(self) -> Bool {
  every paddle: Paddle, number: LotNumber {
    if @bids.row((paddle, number)) is some(bid) {
      bid.order <= @bids_accepted
        and @lots.row(number) is some(lot)
        and lot.has_bids
        and bid.maximum >= lot.opening
    }
  }
}

// A lot is in its own group, and every lot of that group has the same one.
spec fn Book.groups_agree(self) -> Bool {
  every paddle: Paddle, a: LotNumber, b: LotNumber {
    if @links.row((paddle, a)) is some(link) {
      link.group.has(a) and (not link.group.has(b) or @links.row((paddle, b)) == some(link))
    }
  }
}

// ## Definitions

// The lot has closed, alone or with the sale.
pub spec fn Book.has_ended(self, number: LotNumber) -> Bool {
  @is_closed or (@lots.row(number) is some(lot) and lot.is_closed)
}

// The opening bid and the seller's minimum.
pub spec fn Book.terms_of(self, number: LotNumber) -> (Amount, Amount)? {
  @lots.row(number).map(lot => (lot.opening, lot.reserve))
}

pub spec fn Book.lead_of(self, number: LotNumber) -> Lead? { @lots.row(number)?.lead }

pub spec fn Book.is_leader(self, paddle: Paddle, number: LotNumber) -> Bool {
  @lots.row(number) is some(lot) and lot.lead is some(lead) and lead.offer.paddle == paddle
}

pub spec fn Book.is_waiting(self, paddle: Paddle, number: LotNumber) -> Bool {
  @bids.row((paddle, number)) is some(bid) and bid.is_waiting
}

spec fn Book.is_outbid(self, paddle: Paddle, number: LotNumber) -> Bool {
  @bids.row((paddle, number)) is some(bid) and not bid.is_waiting and not @is_leader(paddle, number)
}

spec fn Book.waiting_count(self) -> Int {
  claim result >= 0

  @bids.sum(one_if_waiting)
}

spec fn one_if_waiting(bid: Bid) -> Int {
  if bid.is_waiting { 1 } else { 0 }
}

pub spec fn Book.price_meets_reserve(self, number: LotNumber) -> Bool {
  @lots.row(number) is some(lot) and lot.lead is some(lead) and lead.price >= lot.reserve
}

pub spec fn Book.are_linked(self, paddle: Paddle, a: LotNumber, b: LotNumber) -> Bool {
  @links.row((paddle, a)) is some(link) and link.group.has(b)
}

spec fn Book.leads_on_linked_lot(self, paddle: Paddle, number: LotNumber) -> Bool {
  any other: LotNumber {
    @are_linked(paddle, number, other) and @is_leader(paddle, other)
  }
}

// The bidder's maximum and its place in the order of acceptance, whether or not it's waiting.
pub spec fn Book.offer_of(self, paddle: Paddle, number: LotNumber) -> Offer? {
  @bids.row((paddle, number)).map(bid => Offer { paddle, maximum: bid.maximum, order: bid.order })
}

// The bidder's maximum that counts in the price. If their bid is waiting, that's the outbid one
// which it raised, if any.
spec fn Book.entry_of(self, paddle: Paddle, number: LotNumber) -> Entry? {
  bid = try @bids.row((paddle, number))
  if bid.is_waiting { bid.outbid_entry } else { Entry { maximum: bid.maximum, order: bid.order } }
}

spec fn would_beat(entry: Entry, leader: Offer?) -> Bool {
  if leader is some(offer) {
    entry.maximum > offer.maximum or (entry.maximum == offer.maximum and entry.order < offer.order)
  }
}

// The bid waits on an open lot, though it has no lead to wait behind.
spec fn Book.is_stuck(self, paddle: Paddle, number: LotNumber) -> Bool {
  @is_waiting(paddle, number)
    and not @has_ended(number)
    and not @leads_on_linked_lot(paddle, number)
}

// The book is like this partway through a bid, when one group may have no lead yet.
spec fn Book.is_valid_but_for(self, paddle: Paddle, number: LotNumber) -> Bool {
  @is_consistent() and @nobody_leads_twice_in_a_group() and every owner: Paddle, other: LotNumber {
    if @is_stuck(owner, other) {
      owner == paddle and (other == number or @are_linked(paddle, number, other))
    }
  }
}

// How the book may change in one command. Like the rules in book_rules.stet, these read its rows,
// and call none of its code.
part of book

// This is the rule for every change but a withdrawal, which has its own in withdrawal_rules.stet.
pub spec fn Book.may_follow(self, before: Book) -> Bool {
  @stays_closed(before)
    and @keeps_closed_lots(before)
    and @keeps_terms(before)
    and @keeps_maximums(before)
    and @keeps_entries(before)
    and @moves_prices_fairly(before)
    and @follows_order_of_choice(before)
}

// ## What stays fixed

// **A closed sale stays closed,** with the same lots, leaders, prices, bids and links. Closing it
// changes none of those either.
spec fn Book.stays_closed(self, before: Book) -> Bool {
  if before.is_closed or @is_closed { identical(self, Book { ..before, is_closed: true }) }
}

// **A closed lot stays closed,** with the same terms, leader, price and bids, whatever happens on
// the lots that are linked to it. Closing it changes none of those either.
pub spec fn Book.keeps_closed_lots(self, before: Book) -> Bool {
  every paddle: Paddle, number: LotNumber {
    if before.has_ended(number) or @has_ended(number) {
      @has_ended(number)
        and @terms_of(number) == before.terms_of(number)
        and @lead_of(number) == before.lead_of(number)
        and @bids.row((paddle, number)) == before.bids.row((paddle, number))
    }
  }
}

// **A lot's terms are fixed by its first bid,** even one that's waiting or has been withdrawn.
spec fn Book.keeps_terms(self, before: Book) -> Bool {
  every paddle: Paddle, number: LotNumber {
    if before.bids.row((paddle, number)) is not none or before.lots.row(number)?.has_bids == true {
      @terms_of(number) == before.terms_of(number) and @lots.row(number)?.has_bids == true
    }
  }
}

// A maximum is never withdrawn or lowered, and keeps its place in the order of acceptance unless
// it's raised. A new or raised one comes after all of the earlier ones.
spec fn Book.keeps_maximums(self, before: Book) -> Bool {
  every paddle: Paddle, number: LotNumber {
    @offer_of(paddle, number) == before.offer_of(paddle, number)
      or (@bids.row((paddle, number)) is some(bid)
        and bid.maximum > (before.bids.row((paddle, number))?.maximum else 0)
        and bid.order > before.bids_accepted)
  }
}

// **While a bid waits, what counts for its owner is what counted before,** so an outbid maximum
// outlasts any number of raises that wait.
spec fn Book.keeps_entries(self, before: Book) -> Bool {
  every paddle: Paddle, number: LotNumber {
    if @is_waiting(paddle, number) { @entry_of(paddle, number) == before.entry_of(paddle, number) }
  }
}

// ## Prices

// With the rule that a price is within the leader's maximum, these leave only one possible price.
spec fn Book.moves_prices_fairly(self, before: Book) -> Bool {
  opaque
  @prices_never_fall(before)
    and @prices_answer_rivals(before)
    and @prices_rise_only_as_needed(before)
}

// A lot that has a leader always will, and its price never falls.
spec fn Book.prices_never_fall(self, before: Book) -> Bool {
  every number: LotNumber {
    if before.lead_of(number) is some(was) {
      @lead_of(number) is some(lead) and lead.price >= was.price
    }
  }
}

// **A rival who loses takes the price a step above their maximum,** or as near as the leader's
// allows.
spec fn Book.prices_answer_rivals(self, before: Book) -> Bool {
  every rival: Paddle, number: LotNumber {
    if @has_lost(before, rival, number) {
      @bids.row((rival, number)) is some(bid)
        and @lead_of(number) is some(lead)
        and lead.price >= min(step_above(bid.maximum), lead.offer.maximum)
    }
  }
}

// **Nobody pays more than it takes to lead.** A price starts at the opening bid. It moves only to
// the seller's minimum, or to at most a step above someone else who has just lost on that lot.
spec fn Book.prices_rise_only_as_needed(self, before: Book) -> Bool {
  every number: LotNumber {
    if @lots.row(number) is some(lot) and lot.lead is some(lead) {
      lead.price == (before.lead_of(number)?.price else lot.opening)
        or lead.price == lot.reserve
        or any rival: Paddle {
          @has_lost(before, rival, number)
            and @bids.row((rival, number)) is some(bid)
            and lead.price <= step_above(bid.maximum)
        }
    }
  }
}

// ## The order of choice

spec fn Book.follows_order_of_choice(self, before: Book) -> Bool {
  opaque
  @gives_up_no_lead(before) and @passes_over_no_choice(before) and @stops_at_first_lead(before)
}

// A leader's bid stays in the bidding, even if they'd rather have another lot.
spec fn Book.gives_up_no_lead(self, before: Book) -> Bool {
  every paddle: Paddle, number: LotNumber {
    if before.is_leader(paddle, number) { not @is_waiting(paddle, number) }
  }
}

// **No bid is entered while a better choice is left waiting on an open lot,** unless it's a
// leader's raise.
spec fn Book.passes_over_no_choice(self, before: Book) -> Bool {
  every paddle: Paddle, better: LotNumber, tried: LotNumber {
    if @prefers(paddle, better, tried) and @has_entered(before, paddle, tried) {
      before.is_leader(paddle, tried) or not @is_waiting(paddle, better) or @has_ended(better)
    }
  }
}

// **While a bidder leads, their other linked bids aren't entered.** One that was entered is a
// better choice, which lost before they took that lead.
spec fn Book.stops_at_first_lead(self, before: Book) -> Bool {
  every paddle: Paddle, tried: LotNumber, led: LotNumber {
    if tried != led
        and @are_linked(paddle, tried, led)
        and @has_entered(before, paddle, tried)
        and @is_leader(paddle, led) {
      not before.is_leader(paddle, led) and @prefers(paddle, tried, led)
    }
  }
}

// ## Definitions

// The bidder has linked the two lots, and named `a` before `b`.
spec fn Book.prefers(self, paddle: Paddle, a: LotNumber, b: LotNumber) -> Bool {
  @links.row((paddle, a)) is some(link)
    and link.group.find(a) is some(rank_a)
    and link.group.find(b) is some(rank_b)
    and rank_a < rank_b
}

// The bid joined the bidding in this change. It's new, it was raised, or it has stopped waiting.
spec fn Book.has_entered(self, before: Book, paddle: Paddle, number: LotNumber) -> Bool {
  @bids.row((paddle, number)) is some(bid)
    and not bid.is_waiting
    and before.bids.row((paddle, number)) != some(bid)
}

// The bidder lost the lead in this change, or tried for it and failed.
spec fn Book.has_lost(self, before: Book, paddle: Paddle, number: LotNumber) -> Bool {
  not @is_leader(paddle, number)
    and (before.is_leader(paddle, number) or @has_entered(before, paddle, number))
}

// Nothing has changed but bids, leaders and prices.
spec fn Book.differs_only_in_bidding(self, before: Book) -> Bool {
  identical(self, Book { ..before, lots: @lots, bids: @bids }) and every number: LotNumber {
    @terms_of(number) == before.terms_of(number)
      and @lots.row(number)?.has_bids == before.lots.row(number)?.has_bids
      and @has_ended(number) == before.has_ended(number)
  }
}

// Some waiting bids have been entered, and that's all. No maximum, link or lot's terms has changed.
spec fn Book.only_enters_bids_of(self, before: Book) -> Bool {
  @differs_only_in_bidding(before) and every paddle: Paddle, number: LotNumber {
    @offer_of(paddle, number) == before.offer_of(paddle, number)
      and (if @is_waiting(paddle, number) {
        @bids.row((paddle, number)) == before.bids.row((paddle, number))
      })
      and (if @is_leader(paddle, number) {
        before.is_leader(paddle, number) or before.is_waiting(paddle, number)
      })
  }
}

// ## Lemmas

// A new bid is first placed as a waiting one. That step enters nothing, and moves no lead or price.
proof fn placing_moves_nothing(
  before: Book,
  placed: Book,
  after: Book,
  paddle: Paddle,
  number: LotNumber,
) {
  require every other: LotNumber { placed.lead_of(other) == before.lead_of(other) }
  require placed.bids.differs_only_at(before.bids, (paddle, number))
  require placed.is_waiting(paddle, number) and not before.is_leader(paddle, number)
  require placed.offer_of(paddle, number) != before.offer_of(paddle, number)
  require after.offer_of(paddle, number) == placed.offer_of(paddle, number)

  claim if after.moves_prices_fairly(placed) { after.moves_prices_fairly(before) }
  claim if after.follows_order_of_choice(placed) { after.follows_order_of_choice(before) }

  // From either start, the same bidders led and the same bids have been entered.
  prove every owner: Paddle, other: LotNumber {
    after.has_entered(placed, owner, other) == after.has_entered(before, owner, other)
      and placed.is_leader(owner, other) == before.is_leader(owner, other)
  }
}

// Two stretches of a chain, each of which moves the prices fairly, are fair when taken together.
proof fn fair_moves_add_up(first: Book, middle: Book, last: Book) {
  require first.leads_match_their_bids()
  require middle.leads_match_their_bids() and middle.best_bids_lead()
  require last.leads_match_their_bids()
  require middle.only_enters_bids_of(first) and last.only_enters_bids_of(middle)
  require middle.moves_prices_fairly(first) and last.moves_prices_fairly(middle)

  claim last.moves_prices_fairly(first)

  prove every rival: Paddle, number: LotNumber {
    last.has_lost(first, rival, number)
      == (middle.has_lost(first, rival, number) or last.has_lost(middle, rival, number))
  }

  prove every a: Amount, b: Amount {
    if a <= b { step_above(a) <= step_above(b) }
  }

  // Each of the three rules in turn.
  prove last.prices_never_fall(first)
  prove last.prices_answer_rivals(first)
  prove last.prices_rise_only_as_needed(first)  // This one is only here for the reader.
}

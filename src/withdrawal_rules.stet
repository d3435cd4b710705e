// How the book may change in a withdrawal. Like the rules in book_rules.stet, these read its rows,
// and call none of its code.
part of book

// First the bid is taken out. Then waiting bids are entered, by the same rules as after any bid.
pub spec fn Book.follows_withdrawal(self, before: Book, paddle: Paddle, number: LotNumber) -> Bool {
  opaque
  not before.has_ended(number) and any middle: Book {
    middle.takes_out(before, paddle, number)
      and @only_enters_bids_of(middle)
      and @moves_prices_fairly(middle)
      and @follows_order_of_choice(middle)
      and (before.is_leader(paddle, number) or identical(self, middle))
  }
}

// **A withdrawal removes one bid, and lowers no price but that lot's.** Every other maximum stays,
// with its place in the order of acceptance, and nobody else gives up a lead.
pub spec fn Book.spares_the_rest(self, before: Book, paddle: Paddle, number: LotNumber) -> Bool {
  @removes_only(before, paddle, number) and @gives_up_no_lead(before) and every other: LotNumber {
    if other != number and before.lead_of(other) is some(was) {
      @lead_of(other) is some(lead) and lead.price >= was.price
    }
  }
}

// ## Taking the bid out

spec fn Book.takes_out(self, before: Book, paddle: Paddle, number: LotNumber) -> Bool {
  @removes_only(before, paddle, number)
    and @changes_only_lot(before, number)
    and (if before.is_leader(paddle, number) {
      @passes_on_lead(before, number)
    } else {
      @leaves_lead(before, paddle, number)
    })
    and if before.could_have_set_price(paddle, number) {
      @has_fresh_price(before, number)
    } else {
      @lead_of(number) == before.lead_of(number)
    }
}

spec fn Book.removes_only(self, before: Book, paddle: Paddle, number: LotNumber) -> Bool {
  before.offer_of(paddle, number) is not none
    and @offer_of(paddle, number) is none
    and @differs_only_in_bidding(before)
    and every owner: Paddle, other: LotNumber {
      (owner == paddle and other == number)
        or @offer_of(owner, other) == before.offer_of(owner, other)
    }
}

spec fn Book.changes_only_lot(self, before: Book, number: LotNumber) -> Bool {
  every owner: Paddle, other: LotNumber {
    other == number
      or (@lots.row(other) == before.lots.row(other)
        and @bids.row((owner, other)) == before.bids.row((owner, other)))
  }
}

// **The lead passes to the best outbid bid whose owner doesn't lead on a linked lot.** The outbid
// bids that beat it go back to waiting, or all of them do if there's no such bid. **The maximum
// behind a waiting raise stops counting just when it would have been one of those.**
spec fn Book.passes_on_lead(self, before: Book, number: LotNumber) -> Bool {
  spec heir = @lead_of(number)?.offer
  (if heir is some(offer) {
    before.is_outbid(offer.paddle, number)
      and @offer_of(offer.paddle, number) == offer
      and not before.leads_on_linked_lot(offer.paddle, number)
  })
    and every rival: Paddle {
      if @bids.row((rival, number)) is some(bid) {
        spec goes_back = before.entry_of(rival, number) is some(entry) and would_beat(entry, heir)
        bid.is_waiting == (before.is_waiting(rival, number) or goes_back)
          and bid.outbid_entry
            == (if goes_back { none } else { before.bids.row((rival, number))?.outbid_entry })
          and (if before.is_outbid(rival, number) and bid.is_waiting {
            before.leads_on_linked_lot(rival, number)
          })
      }
    }
}

// The lot has the same leader, and the same bids wait.
spec fn Book.leaves_lead(self, before: Book, paddle: Paddle, number: LotNumber) -> Bool {
  @lead_of(number)?.offer == before.lead_of(number)?.offer and every rival: Paddle {
    rival == paddle or @bids.row((rival, number)) == before.bids.row((rival, number))
  }
}

// **The price is worked out afresh, and is never more than it was.** No waiting maximum counts in
// it, but an outbid one whose raise is waiting does.
spec fn Book.has_fresh_price(self, before: Book, number: LotNumber) -> Bool {
  if @lots.row(number) is some(lot) and lot.lead is some(lead) {
    spec least = if lead.offer.maximum >= lot.reserve {
      max(lot.opening, lot.reserve)
    } else {
      lot.opening
    }

    before.lead_of(number) is some(was)
      and if any rival: Paddle { @outbid_maximum(rival, number) is not none } {
        any rival: Paddle {
          @is_runner_up(rival, number)
            and @outbid_maximum(rival, number) is some(maximum)
            and lead.price
              == min(was.price, max(least, min(step_above(maximum), lead.offer.maximum)))
        }
      } else {
        lead.price == min(was.price, least)
      }
  }
}

// ## Definitions

// A step above the bid's maximum is at least the price.
spec fn Book.could_have_set_price(self, paddle: Paddle, number: LotNumber) -> Bool {
  @bids.row((paddle, number)) is some(bid)
    and @lead_of(number) is some(lead)
    and step_above(bid.maximum) >= lead.price
}

spec fn Book.outbid_maximum(self, paddle: Paddle, number: LotNumber) -> Amount? {
  if @is_leader(paddle, number) { none } else { @entry_of(paddle, number)?.maximum }
}

// The bidder has the highest outbid maximum.
spec fn Book.is_runner_up(self, paddle: Paddle, number: LotNumber) -> Bool {
  @outbid_maximum(paddle, number) is some(own) and every rival: Paddle {
    if @outbid_maximum(rival, number) is some(maximum) { maximum <= own }
  }
}

// Of the paddles up to `last`, those whose entries beat the leader's now only wait. Nothing else
// has changed.
spec fn Book.has_sent_back(
  self,
  before: Book,
  number: LotNumber,
  leader: Offer?,
  last: Int,
) -> Bool {
  identical(self, Book { ..before, bids: @bids }) and every paddle: Paddle, other: LotNumber {
    @bids.row((paddle, other)) == match before.bids.row((paddle, other)) {
      some(bid)
        if other == number
          and paddle <= last
          and before.entry_of(paddle, other) is some(entry)
          and would_beat(entry, leader) => some(Bid { ..bid, is_waiting: true, outbid_entry: none })
      unchanged => unchanged
    }
  }
}

// ## Lemmas

// Once a bid has been taken out, every rule holds, except that its owner's group may have no lead.
proof fn taking_out_keeps_rules(before: Book, after: Book, paddle: Paddle, number: LotNumber) {
  require before.is_valid() and after.takes_out(before, paddle, number)

  claim after.is_valid_but_for(paddle, number)
  claim before.is_leader(paddle, number) or after.is_valid()

  prove after.groups_agree()
  prove after.bids_fit_their_lots()
  prove after.leads_match_their_bids()
  prove after.prices_are_within_maximums()
  prove after.best_bids_lead()
  prove after.raises_were_outbid()
  prove after.prices_rest_on_rivals()
  prove after.nobody_leads_twice_in_a_group()
  prove every owner: Paddle, other: LotNumber {
    if before.is_leader(owner, other) {
      after.is_leader(owner, other) or (owner == paddle and other == number)
    }
  }
}

// How the book may change in one command. Like the rules in book_rules.stet, these read its rows,
// and call none of its code.
part of book

pub spec fn Book.may_follow(self, before: Book) -> Bool {
  @stays_closed(before) and @keeps_terms(before) and @keeps_maximums(before)
}

// **A closed sale stays closed,** with the same lots, leaders, prices, bids and links. Closing it
// changes none of those either.
spec fn Book.stays_closed(self, before: Book) -> Bool {
  if before.is_closed or @is_closed { identical(self, Book { ..before, is_closed: true }) }
}

// **A lot's terms are fixed by its first bid,** even one that's still waiting.
spec fn Book.keeps_terms(self, before: Book) -> Bool {
  every paddle: Paddle, number: LotNumber {
    if before.bids.row((paddle, number)) is not none {
      before.lots.row(number) is some(was)
        and @lots.row(number) is some(lot)
        and lot.opening == was.opening
        and lot.reserve == was.reserve
    }
  }
}

// A maximum is never withdrawn or lowered, and keeps its place in the order of acceptance unless
// it's raised. A new or raised one comes after all of the earlier ones.
spec fn Book.keeps_maximums(self, before: Book) -> Bool {
  every paddle: Paddle, number: LotNumber {
    @offer_of(paddle, number) == before.offer_of(paddle, number)
      or (@bids.row((paddle, number)) is some(bid)
        and bid.maximum > (before.bids.row((paddle, number))?.maximum else 0)
        and bid.order > before.bids_accepted)
  }
}

// ## Terms

// The same lots are listed, each with the same opening bid and minimum.
spec fn Book.has_terms_of(self, other: Book) -> Bool {
  every number: LotNumber {
    @lots.row(number)?.opening == other.lots.row(number)?.opening
      and @lots.row(number)?.reserve == other.lots.row(number)?.reserve
  }
}

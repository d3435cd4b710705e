// The auctioneer's book, which has the lots of one sale and the bids on them. A method that refuses
// leaves the book as it was.
import server/store
import ./ladder { Amount, step_above }
import ./lot { Lot, LotNumber, Offer, Paddle }
import ./refusal { Refusal }

// A bidder's latest maximum on a lot. It's kept after it has been outbid.
pub data Bid { maximum: Amount, order: Int }

pub type Book {
  pub readonly lots: store.Table<LotNumber, Lot> = store.Table(),
  pub readonly bids: store.Table<(Paddle, LotNumber), Bid> = store.Table(),
  pub readonly bids_accepted: Int = 0,
}

pub Book is store.Tables

pub fn Book.new() -> Book { Book {} }

// ## Lots

// Adds a lot, or corrects its terms.
pub fn Book.list_lot(edit self, number: LotNumber, opening: Amount, reserve: Amount) {
  if @lots.get(number) is some(lot) and lot.lead is not none { fail Refusal.has_bids }
  @lots.put(number, Lot(opening, reserve))
}

// ## What a bidder sees

pub type Position = no_bid | leading | outbid

// All that a bidder is told about a lot.
pub data Standing {
  position: Position,
  price: Amount?,  // There's none until someone leads.
  next: Amount?,   // The least that this bidder may bid, or none if no amount is high enough.
  is_reserve_met: Bool,
  own_maximum: Amount?,
}

// Returns none if there's no such lot.
pub fn Book.standing(self, paddle: Paddle, number: LotNumber) -> Standing? {
  lot = try @lots.get(number)
  own = @bids.get((paddle, number))
  position: Position = match own {
    none => :no_bid
    some(_) if lot.is_led_by(paddle) => :leading
    some(_) => :outbid
  }

  Standing {
    position,
    price: lot.lead?.price,
    next: Amount.of(next_acceptable(lot, own)),
    is_reserve_met: lot.is_reserve_met(),
    own_maximum: own?.maximum,
  }
}

// A bid has to be a step above the price, and a step above the bidder's own maximum.
fn next_acceptable(lot: Lot, own: Bid?) -> Int {
  asking = if lot.lead is some(lead) { step_above(lead.price) } else { lot.opening }
  if own is some(bid) { max(asking, step_above(bid.maximum)) } else { asking }
}

// ## Bidding

pub fn Book.bid(edit self, paddle: Paddle, number: LotNumber, maximum: Amount) {
  var lot = @lots.get(number) else fail Refusal.no_lot
  if maximum < next_acceptable(lot, @bids.get((paddle, number))) { fail Refusal.too_low }

  @bids_accepted += 1
  @bids.put((paddle, number), Bid { maximum, order: @bids_accepted })
  _ = lot.compete(Offer { paddle, maximum, order: @bids_accepted })
  @lots.put(number, lot)
}

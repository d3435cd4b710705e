// One lot of the sale, and the bidding that the server does on it on each bidder's behalf.
import server/store
import ./ladder { Amount, step_above }

pub type LotNumber = Int where 1 <= it <= 9_999

pub const max_paddle = 9_999

// A bidder is known by the number of their paddle.
pub type Paddle = Int where 1 <= it <= max_paddle

// A bidder's maximum. One that was accepted earlier has a lower `order`.
pub data Offer { paddle: Paddle, maximum: Amount, order: Int }

pub fn Offer.beats(self, other: Offer) -> Bool {
  @maximum > other.maximum or (@maximum == other.maximum and @order < other.order)
}

pub data Lead { offer: Offer, price: Amount }

pub type Lot {
  pub readonly opening: Amount,  // The lowest first bid.
  pub readonly reserve: Amount,  // The seller's hidden minimum.
  pub readonly lead: Lead? = none,
  pub readonly has_bids: Bool = false,   // This counts a bid that's waiting, or was withdrawn.
  pub readonly is_closed: Bool = false,  // Closing the whole sale doesn't set this.
}
  // **Nobody is committed beyond their maximum.**
  claim if @lead is some(lead) { @opening <= lead.price <= lead.offer.maximum }

  // The price meets the seller's minimum exactly when the leader's maximum does.
  claim if @lead is some(lead) { (lead.price >= @reserve) == (lead.offer.maximum >= @reserve) }

pub Lot is store.Row

pub fn Lot.new(opening: Amount, reserve: Amount) -> Lot { Lot { opening, reserve } }

pub fn Lot.is_led_by(self, paddle: Paddle) -> Bool {
  @lead is some(lead) and lead.offer.paddle == paddle
}

pub fn Lot.is_reserve_met(self) -> Bool { @lead is some(lead) and lead.price >= @reserve }

pub fn Lot.note_bid(edit self) { @has_bids = true }

pub fn Lot.close(edit self) { @is_closed = true }

// Bids for the offer's owner against the leader. Returns whichever of the two lost, or none if
// there was no rival.
pub fn Lot.compete(edit self, offer: Offer) -> Paddle? {
  require offer.maximum >= @opening
  require if @lead is some(lead) and lead.offer.paddle == offer.paddle {
    offer.maximum > lead.offer.maximum
  }

  // **The highest maximum leads, and of equal ones, the first that was accepted.**
  claim @lead is some(now) and match old @lead {
    none => now.offer == offer
    some(was) if offer.maximum != was.offer.maximum => {
      now.offer == if offer.maximum > was.offer.maximum { offer } else { was.offer }
    }
    some(was) => now.offer == if offer.order < was.offer.order { offer } else { was.offer }
  }

  // **Nobody bids against themselves.** With no rival the price stays where it was, or starts at
  // the opening bid, unless it has to go to the seller's minimum.
  claim if old @lead is none or (old self).is_led_by(offer.paddle) {
    before = old @lead?.price else @opening
    @lead?.price == if before < @reserve <= offer.maximum { @reserve } else { before }
  }

  // A rival takes the price to one step above the lower maximum, or as near as the higher allows.
  // It's only ever more if it was already, or to meet the seller's minimum, and it never falls.
  claim if old @lead is some(was) and was.offer.paddle != offer.paddle and @lead is some(now) {
    enough = min(step_above(min(offer.maximum, was.offer.maximum)), now.offer.maximum)
    now.price >= max(enough, was.price)
      and (now.price == enough or now.price == was.price or now.price == @reserve)
  }

  lead = @lead else {
    @lead = lead_at(offer, @opening, @reserve)
    return none
  }

  if lead.offer.paddle == offer.paddle {
    @lead = lead_at(offer, lead.price, @reserve)
    return none
  }

  (winner, loser) = if offer.beats(lead.offer) { (offer, lead.offer) } else { (lead.offer, offer) }
  enough: Amount = min(step_above(loser.maximum), winner.maximum)
  @lead = lead_at(winner, max(lead.price, enough), @reserve)
  loser.paddle
}

// Works the price out afresh after a withdrawal, from the leader and the highest outbid maximum.
pub fn Lot.reprice(edit self, leader: Offer, outbid: Amount?) {
  require @lead is some(was) and @opening <= leader.maximum <= was.offer.maximum
  require if outbid is some(maximum) { maximum >= @opening }

  lead = @lead else panic("the lot has a price")
  enough: Amount = if outbid is some(maximum) {
    min(step_above(maximum), leader.maximum)
  } else {
    @opening
  }

  @lead = lead_at(leader, min(enough, lead.price), @reserve)
}

pub fn Lot.clear_lead(edit self) { @lead = none }

// A maximum that covers the seller's minimum takes the price straight to it.
fn lead_at(offer: Offer, price: Amount, reserve: Amount) -> Lead {
  Lead { offer, price: if offer.maximum >= reserve { max(price, reserve) } else { price } }
}

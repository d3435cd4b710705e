// One bidder's bid on one lot, as it's saved. The bidding itself deals only in offers. A bid is an
// offer without its paddle, which is in the row's key, and only this file converts between them.
import server/store
import ./ladder { Amount }
import ./lot { Offer, Paddle }

// A bidder's latest maximum on a lot. It's kept after it has been outbid, and may lead again if
// another is withdrawn. While it's waiting, that maximum counts in neither the lead nor the price.
// But if it's the raise of an outbid bid, the maximum that was outbid still counts in the price.
pub data Bid { maximum: Amount, order: Int, is_waiting: Bool, outbid_entry: Entry? = none }
  where is_waiting or outbid_entry is none

pub Bid is store.Row { outbid_entry as "outbid" }

// A maximum that's in the bidding, and its place in the order of acceptance.
pub data Entry { maximum: Amount, order: Int }

// A new or raised maximum starts out waiting. What counted for the earlier bid goes on counting.
pub fn Bid.waiting(offer: Offer, earlier: Bid?) -> Bid {
  Bid { ..Bid.entered(offer), is_waiting: true, outbid_entry: earlier?.entry() }
}

// Once an offer has been entered, it replaces any earlier maximum for good.
pub fn Bid.entered(offer: Offer) -> Bid {
  Bid { maximum: offer.maximum, order: offer.order, is_waiting: false }
}

// The latest maximum waits, and nothing counts in its place.
pub fn Bid.sent_back(self) -> Bid { Bid { ..self, is_waiting: true, outbid_entry: none } }

// The latest maximum, whether or not it's waiting.
pub fn Bid.latest_offer(self, paddle: Paddle) -> Offer { @latest().offer(paddle) }

// The maximum that's in the bidding, if there is one.
pub fn Bid.entered_offer(self, paddle: Paddle) -> Offer? { @entry()?.offer(paddle) }

fn Bid.latest(self) -> Entry { Entry { maximum: @maximum, order: @order } }

fn Bid.entry(self) -> Entry? {
  if @is_waiting { @outbid_entry } else { @latest() }
}

fn Entry.offer(self, paddle: Paddle) -> Offer { Offer { paddle, maximum: @maximum, order: @order } }

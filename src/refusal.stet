// Why a request was refused. The caller is sent the case's name.
pub type Refusal =
  | no_lot         // There's no lot with that number.
  | too_low        // The maximum is less than the next acceptable bid.
  | has_bids       // The lot's terms can't change, because someone has bid on it.
  | splits_group   // The link leaves out a lot that's already linked to one of its lots.
  | leads_several  // The bidder already leads on more than one of the link's lots.
  | too_many       // The bidder, or the sale, would have too many linked lots.
  | closed         // The bidding has ended, on that lot or on all of them.
  | still_open     // The bidding on that lot hasn't ended, so its maximums are still secret.
  | token_used     // The token is the staff's, or another paddle holds it.
  | no_bid         // That paddle has no bid on the lot.
  | binding        // The price meets the seller's minimum, so only staff can withdraw a bid.
  | paddle_used    // That paddle is registered, and holds a different token.
  | no_bidder      // That paddle isn't registered.

// One lot of the sale.
import server/store
import ./ladder { Amount }

pub type LotNumber = Int where 1 <= it <= 9_999

// A bidder is known by the number of their paddle.
pub type Paddle = Int where 1 <= it <= 9_999

pub type Lot {
  pub readonly opening: Amount,  // The lowest first bid.
  pub readonly reserve: Amount,  // The seller's hidden minimum.
}

pub Lot is store.Row

pub fn Lot.new(opening: Amount, reserve: Amount) -> Lot { Lot { opening, reserve } }

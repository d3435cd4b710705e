// The auctioneer's book, which has the lots of one sale.
import server/store
import ./ladder { Amount }
import ./lot { Lot, LotNumber }

pub type Book { pub readonly lots: store.Table<LotNumber, Lot> = store.Table() }

pub Book is store.Tables

pub fn Book.new() -> Book { Book {} }

// Adds a lot, or corrects its terms.
pub fn Book.list_lot(edit self, number: LotNumber, opening: Amount, reserve: Amount) {
  @lots.put(number, Lot(opening, reserve))
}

// All that a bidder is told about a lot.
pub data Standing { next: Amount }

// Returns none if there's no such lot.
pub fn Book.standing(self, number: LotNumber) -> Standing? {
  lot = try @lots.get(number)
  Standing { next: lot.opening }
}

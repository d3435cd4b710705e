// Proves that no bid or withdrawal on a valid book panics or runs forever. Nothing calls this code.
part of book

pub fn bid_runs_to_its_end(edit book: Book, paddle: Paddle, number: LotNumber, maximum: Amount) {
  proved require book.is_valid() and book.bids_accepted < Int.max_value()
  claim never panics
  claim terminates

  book.bid(paddle, number, maximum)
}

pub fn withdrawal_runs_to_its_end(
  edit book: Book,
  paddle: Paddle,
  number: LotNumber,
  withdrawer: Withdrawer,
) {
  proved require book.is_valid()
  claim never panics
  claim terminates

  book.withdraw(paddle, number, withdrawer)
}

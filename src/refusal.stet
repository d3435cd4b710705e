// Why a request was refused. The caller is sent the case's name.
pub type Refusal =
  | no_lot    // There's no lot with that number.
  | too_low   // The maximum is less than the next acceptable bid.
  | has_bids  // The lot's terms can't change, because someone has bid on it.

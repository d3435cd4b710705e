// What callers can ask for, and how it can turn out.
import ./ladder { Amount }
import ./lot { LotNumber }

// Each caller numbers their own commands, and a later one has a higher number.
pub type RequestNumber = Int where 1 <= it

pub type Command = list_lot(lot: LotNumber, opening: Amount, reserve: Amount)

// The fingerprint tells a copy of a request from a different one with the same number.
pub data Stamp { number: RequestNumber, fingerprint: [u8; 32] }

pub data Request { stamp: Stamp, command: Command }

pub type Verdict =
  | ok
  | stale  // The caller has already used that number, or a higher one.

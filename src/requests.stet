// What callers can ask for, and how it can turn out.
import ./book { Group }
import ./ladder { Amount }
import ./lot { LotNumber, Paddle }
import ./refusal { Refusal }
import ./tokens { TokenHash }

pub type Caller = staff | bidder(Paddle)

// A number that no other caller has. It's saved, so it mustn't change.
pub fn Caller.key(self) -> Int {
  match self {
    :staff => 0
    :bidder(paddle) => paddle
  }
}

// Each caller numbers their own commands 1, 2, 3 and so on, without a gap.
pub type RequestNumber = Int where 1 <= it

// A command changes the sale, and a query only reads it.
pub type Command =
  | list_lot(lot: LotNumber, opening: Amount, reserve: Amount)
  | register(paddle: Paddle, token: TokenHash)
  | replace_token(paddle: Paddle, token: TokenHash)
  | close_all
  | close_lot(lot: LotNumber)
  | bid(paddle: Paddle, lot: LotNumber, maximum: Amount)
  | link(paddle: Paddle, group: Group)
  | withdraw(paddle: Paddle, lot: LotNumber)
  | staff_withdraw(paddle: Paddle, lot: LotNumber)

pub type Query = ask(paddle: Paddle, lot: LotNumber) | sheet(lot: LotNumber)

// Whose token has to come with the command.
pub fn Command.caller(self) -> Caller {
  match self {
    :list_lot(_, _, _)
      | :register(_, _)
      | :replace_token(_, _)
      | :close_all
      | :close_lot(_)
      | :staff_withdraw(_, _) => :staff
    :bid(paddle, _, _) | :link(paddle, _) | :withdraw(paddle, _) => :bidder(paddle)
  }
}

pub spec fn Command.bid_to_withdraw(self) -> (Paddle, LotNumber)? {
  if self is :withdraw(paddle, lot) | :staff_withdraw(paddle, lot) { (paddle, lot) } else { none }
}

// The fingerprint tells a copy of a command from a different one with the same number.
pub data Stamp { number: RequestNumber, fingerprint: [u8; 32] }

// A query has no stamp. Its NUMBER is only repeated in the reply, so it can be any run of digits.
pub type Request = command(stamp: Stamp, command: Command) | query(Query)

pub fn Request.caller(self) -> Caller {
  match self {
    :command(_, command) => command.caller()
    :query(:ask(paddle, _)) => :bidder(paddle)
    :query(:sheet(_)) => :staff
  }
}

pub type Verdict =
  | ok
  | refused(Refusal)
  | stale  // The caller has already used that number.
  | early  // It first came before the caller had used the number before it, so it will never run.
  | retry  // It's early, but there's no room to remember that, so it isn't answered yet.

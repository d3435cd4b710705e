// All that the server saves: the book, who may call, and what each caller last did.
import server/saved_state
import server/store
import ./book { Book, Link }
import ./lot { LotNumber, Paddle }
import ./refusal { Refusal }
import ./requests { Caller, Command, Stamp, Verdict }
import ./tokens { Credentials, TokenHash }

data Bidder { token: TokenHash }

// A caller's latest command, and how it turned out.
data Receipt { stamp: Stamp, verdict: Verdict }

pub type State {
  pub readonly book: Book = Book.new(),
  bidders: store.Table<Paddle, Bidder> = store.Table(),
  receipts: store.Table<Int, Receipt> = store.Table(),  // by Caller.key
}

pub State is store.Tables

pub const database = saved_state.Database<State>.new()

pub State is saved_state.Stored {
  fn rules(before: State, after: State, edit _tx: saved_state.Tx) {
    // Whatever code makes a change, it keeps the rules in book_rules.stet and change_rules.stet.
    proved require if before.book.is_valid() { after.book.is_valid() }
    proved require if before.book.is_valid() { after.book.may_follow(before.book) }

    // **Nobody's numbers can be used up.** A change takes one at most, and gives none back.
    proved require every caller: Caller {
      0 <= after.last_number(caller) - before.last_number(caller) <= 1
    }
  }
}

pub proof fn new_state_is_valid() { claim State {}.book.is_valid() }

pub spec fn State.token_of(self, paddle: Paddle) -> TokenHash? { @bidders.row(paddle)?.token }

// The caller has the same token in both, and the same latest command.
pub spec fn State.has_account_of(self, other: State, caller: Caller) -> Bool {
  @receipts.row(caller.key()) == other.receipts.row(caller.key())
    and (if caller is :bidder(paddle) { @token_of(paddle) == other.token_of(paddle) })
}

pub fn State.recognizes(self, caller: Caller, credentials: Credentials) -> Bool {
  claim result == match caller {
    :staff => credentials.given == credentials.staff
    :bidder(paddle) => @bidders.row(paddle) is some(bidder) and credentials.given == bidder.token
  }

  expected = match caller {
    :staff => credentials.staff
    :bidder(paddle) => @bidders.get(paddle)?.token else return false
  }

  tokens.matches(credentials.given, expected)
}

// Returns 0 before the caller's first command.
pub fn State.last_number(self, caller: Caller) -> Int {
  @receipts.get(caller.key())?.stamp.number else 0
}

// Runs a command if it has its caller's next number. A copy of the latest command gets the same
// verdict again, since the first reply may have been lost. Returns none if the token isn't the
// caller's.
pub fn State.handle(
  edit self,
  credentials: Credentials,
  stamp: Stamp,
  command: Command,
) -> Verdict? {
  spec sender = command.caller()
  spec is_new = stamp.number == (old self).last_number(sender) + 1

  claim result == (old self).verdict_on(credentials, stamp, command)

  // Only the caller's own token gets a verdict, or changes anything.
  claim (result is not none) == (old self).recognizes(sender, credentials)
  claim result is none or match command {
    :bid(paddle, _, _) | :link(paddle, _) => (old @bidders).row(paddle)?.token == credentials.given
    else => credentials.given == credentials.staff
  }

  claim if result is none { identical(self, old self) }

  // A command that isn't confirmed commits nobody to anything.
  claim if result != Verdict.ok { identical(@book, old @book) }

  // **A duplicate or a delayed packet changes nothing.** Unless a command is early, its number
  // and all lower ones are used up once it has a verdict, and they stay that way.
  claim if not is_new { identical(self, old self) }
  claim if result is some(verdict) and verdict is not :early {
    @last_number(sender) >= stamp.number
  }

  claim every anyone: Caller { @last_number(anyone) >= (old self).last_number(anyone) }

  // A copy of it will get the same verdict, and so will a copy of anyone else's latest command.
  claim every other: Caller {
    other == sender or @receipts.row(other.key()) == (old @receipts).row(other.key())
  }

  claim if result is some(verdict) and is_new {
    @receipts.row(sender.key()) == Receipt { stamp, verdict }
  }

  // A new bid is confirmed exactly when it's acceptable, and then it's in the book.
  claim if command is :bid(paddle, lot, maximum) and result is not none and is_new {
    is_acceptable = (old @book).standing(paddle, lot)?.next is some(next) and maximum >= next
    (result == Verdict.ok) == is_acceptable
      and is_acceptable == (old @book).is_acceptable(paddle, lot, maximum)
      and (not is_acceptable or @book.offer_of(paddle, lot)?.maximum == maximum)
  }

  // A new link that's confirmed is in the book, with its order of choice as it was given.
  claim if command is :link(paddle, group) and result == Verdict.ok and is_new {
    every a in group, b in group { @book.are_linked(paddle, a, b) }
  }

  claim every paddle: Paddle, lot: LotNumber {
    @book.links.row((paddle, lot)) == match command {
      :link(owner, group)
        if result == Verdict.ok and is_new and owner == paddle and group.has(lot) =>
          some(Link { group })
      else => (old @book).links.row((paddle, lot))
    }
  }

  // Only a new LOT that's confirmed sets a lot's terms, and it sets the ones that it gave.
  claim every lot: LotNumber {
    @book.terms_of(lot) == match command {
      :list_lot(number, opening, reserve) if result == Verdict.ok and is_new and number == lot =>
        some((opening, reserve))
      else => (old @book).terms_of(lot)
    }
  }

  // Only a new BIDDER sets or replaces a token.
  claim every paddle: Paddle {
    @bidders.row(paddle)?.token == match command {
      :register(owner, token) if result is not none and is_new and owner == paddle => some(token)
      else => (old @bidders).row(paddle)?.token
    }
  }

  // A link touches no lot or bid.
  claim if command is :link(_, _) {
    identical(@book.lots, old @book.lots) and identical(@book.bids, old @book.bids)
  }

  // No leader or price changes except by a bid that's confirmed.
  claim if (old @book).is_valid() and (command is not :bid(_, _, _) or result != Verdict.ok) {
    every lot: LotNumber { @book.lead_of(lot) == (old @book).lead_of(lot) }
  }

  // The bidding ends when staff send a new CLOSE, and at no other time.
  claim @book.is_closed
    == (old @book.is_closed or (command is :close and result is not none and is_new))

  // Nothing but a bidder's own bid sets or changes their maximum, and nothing undoes their link.
  claim every paddle: Paddle, lot: LotNumber {
    @book.offer_of(paddle, lot) == (old @book).offer_of(paddle, lot)
      or (@book.offer_of(paddle, lot) is some(offer)
        and command == Command.bid(paddle, lot, offer.maximum)
        and sender == Caller.bidder(paddle))
  }

  claim every paddle: Paddle, a: LotNumber, b: LotNumber {
    if (old @book).are_linked(paddle, a, b) { @book.are_linked(paddle, a, b) }
  }

  caller = command.caller()
  if not @recognizes(caller, credentials) { return none }
  if @receipts.get(caller.key()) is some(latest) and stamp.number <= latest.stamp.number {
    return if stamp == latest.stamp { latest.verdict } else { :stale }
  }

  // With no gaps, any two terminals give the caller's next command the same number, so only the
  // first to arrive can run.
  if stamp.number - 1 > @last_number(caller) { return :early }

  // A refusal gets a receipt too, so that a late copy can't succeed once things have changed.
  var verdict = Verdict.ok
  @run(command) catch reason { verdict = :refused(reason) }
  @receipts.put(caller.key(), Receipt { stamp, verdict })
  verdict
}

// A copy gets its first verdict, and a new command is refused only if the book's rules say so.
pub spec fn State.verdict_on(
  self,
  credentials: Credentials,
  stamp: Stamp,
  command: Command,
) -> Verdict? {
  if not @recognizes(command.caller(), credentials) { return none }
  if @receipts.row(command.caller().key()) is some(latest) {
    if stamp == latest.stamp { return latest.verdict }
    if stamp.number <= latest.stamp.number { return :stale }
  }

  if stamp.number != @last_number(command.caller()) + 1 { return :early }
  if @refusal(command) is some(reason) { :refused(reason) } else { :ok }
}

pub spec fn State.refusal(self, command: Command) -> Refusal? {
  match command {
    :list_lot(number, _, _) => @book.listing_refusal(number)
    :register(_, _) | :close => none
    :bid(paddle, number, maximum) => @book.bid_refusal(paddle, number, maximum)
    :link(paddle, group) => @book.link_refusal(paddle, group)
  }
}

fn State.run(edit self, command: Command) {
  match command {
    :list_lot(number, opening, reserve) => @book.list_lot(number, opening, reserve)
    :register(paddle, token) => @bidders.put(paddle, Bidder { token })
    :close => @book.close()
    :bid(paddle, number, maximum) => @book.bid(paddle, number, maximum)
    :link(paddle, group) => @book.link(paddle, group)
  }
}

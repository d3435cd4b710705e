// All that the server saves: the book, who may call, and what each caller last did.
import server/saved_state
import server/store
import ./book { Book, Link }
import ./lot { LotNumber, Paddle }
import ./refusal { Refusal }
import ./requests { Caller, Command, RequestNumber, Stamp, Verdict }
import ./tokens { Credentials, TokenHash }

data Bidder { token: TokenHash }

data BidderIndexes { token: store.Index<TokenHash> }

BidderIndexes is store.Indexes<Paddle, Bidder> {
  // The index isn't unique, since older data may have two paddles that share a token.
  fn add_keys(edit self, _paddle: Paddle, bidder: Bidder) { @token.add(bidder.token) }
}

// A caller's latest command, and how it turned out.
data Receipt { stamp: Stamp, verdict: Verdict }

const max_early_commands = 20

// A caller's commands that were answered `early`, and whose numbers haven't been used yet.
type EarlyStamps = List<Stamp> where it.size <= max_early_commands
data EarlyCommands { stamps: EarlyStamps }

pub type State {
  pub readonly book: Book = Book.new(),
  bidders: store.Table<Paddle, Bidder, store.InMemory, BidderIndexes> = store.Table(),
  receipts: store.Table<Int, Receipt> = store.Table(),     // by Caller.key
  early: store.Table<Int, EarlyCommands> = store.Table(),  // by Caller.key
}

pub State is store.Tables

pub const database = saved_state.Database<State>.new()

pub State is saved_state.Stored {
  fn rules(before: State, after: State, edit _tx: saved_state.Tx) {
    // Whatever code makes a change, it keeps the rules in book_rules.stet and change_rules.stet.
    proved require if before.book.is_valid() { after.book.is_valid() }
    proved require if before.book.is_valid() {
      after.book.may_follow(before.book)
        or any paddle: Paddle, lot: LotNumber { after.is_withdrawal(before, paddle, lot) }
    }

    // **A closed lot never changes,** even in a withdrawal, and only staff can close one.
    proved require if before.book.is_valid() { after.book.keeps_closed_lots(before.book) }
    proved require every lot: LotNumber {
      after.book.has_ended(lot) == before.book.has_ended(lot)
        or after.last_number(:staff) > before.last_number(:staff)
    }

    // **Nobody's numbers can be used up.** A change takes one at most, and gives none back.
    proved require every caller: Caller {
      0 <= after.last_number(caller) - before.last_number(caller) <= 1
    }

    // **A command that's spent stays spent,** so no copy of it can ever run.
    proved require every caller: Caller, stamp: Stamp {
      if before.is_spent(caller, stamp) { after.is_spent(caller, stamp) }
    }

    // **No change gives two paddles the same token.** Older data may have two that share one.
    proved require every a: Paddle, b: Paddle {
      if a != b and after.token_of(a) is some(token) and after.token_of(b) == token {
        before.token_of(a) == token and before.token_of(b) == token
      }
    }
  }
}

// **Only staff or its owner can withdraw a bid, and only staff while the price meets the seller's
// minimum.** It takes one of their numbers, and keeps the rules in withdrawal_rules.stet.
spec fn State.is_withdrawal(self, before: State, paddle: Paddle, lot: LotNumber) -> Bool {
  spec by_staff = @last_number(:staff) > before.last_number(:staff)
  spec by_owner = @last_number(:bidder(paddle)) > before.last_number(:bidder(paddle))
  (by_staff or (by_owner and not before.book.price_meets_reserve(lot)))
    and @book.follows_withdrawal(before.book, paddle, lot)
    and @book.spares_the_rest(before.book, paddle, lot)
}

pub proof fn new_state_is_valid() { claim State {}.book.is_valid() }

pub spec fn State.token_of(self, paddle: Paddle) -> TokenHash? { @bidders.row(paddle)?.token }

// The command's number has been used, or the command has been answered `early`.
pub spec fn State.is_spent(self, caller: Caller, stamp: Stamp) -> Bool {
  stamp.number <= @last_number(caller) or @early_stamps(caller).has(stamp)
}

pub spec fn State.differs_only_in_early_commands(self, other: State) -> Bool {
  identical(self, State { ..other, early: @early })
}

// The caller has the same token in both, the same latest command, and the same early ones.
pub spec fn State.has_account_of(self, other: State, caller: Caller) -> Bool {
  @receipts.row(caller.key()) == other.receipts.row(caller.key())
    and @early.row(caller.key()) == other.early.row(caller.key())
    and (if caller is :bidder(paddle) { @token_of(paddle) == other.token_of(paddle) })
}

pub fn State.recognizes(self, caller: Caller, credentials: Credentials) -> Bool {
  claim result == match caller {
    :staff => credentials.given == credentials.staff
    :bidder(paddle) => @bidders.row(paddle) is some(bidder) and credentials.given == bidder.token
  }

  expected = match caller {
    :staff => credentials.staff
    :bidder(paddle) => @bidders.get(paddle)?.token else return false
  }

  tokens.matches(credentials.given, expected)
}

pub fn State.holders_of(self, token: TokenHash) -> List<Paddle> {
  claim every paddle: Paddle { result.has(paddle) == (@token_of(paddle) == token) }

  @bidders.all_with_key(it => it.token, token).keys()
}

// Returns 0 before the caller's first command.
pub fn State.last_number(self, caller: Caller) -> Int {
  @receipts.get(caller.key())?.stamp.number else 0
}

fn State.early_stamps(self, caller: Caller) -> EarlyStamps {
  @early.get(caller.key())?.stamps else []
}

// Runs a command if it has its caller's next number, and has never been answered `early`. A copy of
// the latest command gets the same verdict again, since the first reply may have been lost. Returns
// none if the token isn't the caller's.
pub fn State.handle(
  edit self,
  credentials: Credentials,
  stamp: Stamp,
  command: Command,
) -> Verdict? {
  spec sender = command.caller()
  spec turn = (old self).last_number(sender) + 1
  spec were_early = (old self).early_stamps(sender)
  spec is_new = stamp.number == turn and not were_early.has(stamp)
  spec is_confirmed = (old self).verdict_on(credentials, stamp, command) == Verdict.ok
  spec withdrawn = if is_new and is_confirmed { command.bid_to_withdraw() } else { none }

  claim result == (old self).verdict_on(credentials, stamp, command)

  // Only the caller's own token gets a verdict, or changes anything.
  claim (result is not none) == (old self).recognizes(sender, credentials)
  claim result is none or match command {
    :bid(paddle, _, _) | :link(paddle, _) | :withdraw(paddle, _) =>
      (old @bidders).row(paddle)?.token == credentials.given
    else => credentials.given == credentials.staff
  }

  claim if result is none { identical(self, old self) }

  // A command that isn't confirmed commits nobody to anything.
  claim if result != Verdict.ok {
    identical(@book, old @book) and identical(@bidders, old @bidders)
  }

  // **A duplicate or a delayed packet doesn't run.** A command is spent once it has any verdict but
  // `retry`, and it stays that way.
  claim if not is_new {
    identical(@book, old @book) and identical(@bidders, old @bidders)
  }

  claim if result is some(verdict) and verdict is not :retry { @is_spent(sender, stamp) }
  claim every anyone: Caller, earlier: Stamp {
    if (old self).is_spent(anyone, earlier) { @is_spent(anyone, earlier) }
  }

  // Out of its turn, a command changes nothing, except that it's remembered the first time that
  // it's answered `early`.
  claim if stamp.number > turn and result == Verdict.early and not were_early.has(stamp) {
    @differs_only_in_early_commands(old self) and @early_stamps(sender) == were_early + [stamp]
  } else {
    stamp.number == turn or identical(self, old self)
  }

  // It's forgotten when its number is used, and it takes up nobody else's room.
  claim if result is not none and stamp.number == turn {
    @early_stamps(sender) == were_early.filter(other => other.number > turn)
  }

  claim @early.differs_only_at(old @early, sender.key())

  claim every anyone: Caller { @last_number(anyone) >= (old self).last_number(anyone) }

  // A copy of it will get the same verdict, and so will a copy of anyone else's latest command.
  claim every other: Caller {
    other == sender or @receipts.row(other.key()) == (old @receipts).row(other.key())
  }

  claim if result is some(verdict) and stamp.number == turn {
    @receipts.row(sender.key()) == Receipt { stamp, verdict }
  }

  // A new bid is confirmed exactly when it's acceptable, and then it's in the book.
  claim if command is :bid(paddle, lot, maximum) and result is not none and is_new {
    is_acceptable = (old @book).standing(paddle, lot)?.next is some(next) and maximum >= next
    (result == Verdict.ok) == is_acceptable
      and is_acceptable == (old @book).is_acceptable(paddle, lot, maximum)
      and (not is_acceptable or @book.offer_of(paddle, lot)?.maximum == maximum)
  }

  // A new link that's confirmed is in the book, with its order of choice as it was given.
  claim if command is :link(paddle, group) and result == Verdict.ok and is_new {
    every a in group, b in group { @book.are_linked(paddle, a, b) }
  }

  claim every paddle: Paddle, lot: LotNumber {
    @book.links.row((paddle, lot)) == match command {
      :link(owner, group)
        if result == Verdict.ok and is_new and owner == paddle and group.has(lot) =>
          some(Link { group })
      else => (old @book).links.row((paddle, lot))
    }
  }

  // Only a new LOT that's confirmed sets a lot's terms, and it sets the ones that it gave.
  claim every lot: LotNumber {
    @book.terms_of(lot) == match command {
      :list_lot(number, opening, reserve) if result == Verdict.ok and is_new and number == lot =>
        some((opening, reserve))
      else => (old @book).terms_of(lot)
    }
  }

  // Only a new BIDDER or REPLACE that's confirmed sets a token.
  claim every paddle: Paddle {
    @bidders.row(paddle)?.token == match command {
      :register(owner, token) | :replace_token(owner, token)
        if result == Verdict.ok and is_new and owner == paddle => some(token)
      else => (old @bidders).row(paddle)?.token
    }
  }

  // **Once a bidder is registered, only staff's REPLACE for their paddle changes their token.**
  claim every paddle: Paddle {
    if (old self).token_of(paddle) is some(token) and @token_of(paddle) != token {
      command is :replace_token(named, _)
        and named == paddle
        and credentials.given == credentials.staff
    }
  }

  // **No command gives a bidder the staff's token.** `State.rules` keeps the paddles' tokens apart.
  claim every paddle: Paddle {
    if @token_of(paddle) == credentials.staff { (old self).token_of(paddle) == credentials.staff }
  }

  // A link touches no lot or bid.
  claim if command is :link(_, _) {
    identical(@book.lots, old @book.lots) and identical(@book.bids, old @book.bids)
  }

  // **Apart from a withdrawal, no price falls, no maximum is lowered and no lead is given up.**
  claim if (old @book).is_valid() {
    if withdrawn is some((paddle, lot)) {
      @is_withdrawal(old self, paddle, lot)
    } else {
      @book.may_follow(old @book)
    }
  }

  // No leader or price changes except by a bid or a withdrawal that's confirmed.
  claim if (old @book).is_valid()
      and withdrawn is none
      and (command is not :bid(_, _, _) or result != Verdict.ok) {
    every lot: LotNumber { @book.lead_of(lot) == (old @book).lead_of(lot) }
  }

  // The sale closes when staff send a new CLOSE ALL, and at no other time.
  claim @book.is_closed
    == (old @book.is_closed or (command is :close and result is not none and is_new))

  // A lot closes with the sale, or when a new CLOSE that names it is confirmed.
  claim every lot: LotNumber {
    @book.has_ended(lot)
      == ((old @book).has_ended(lot)
        or @book.is_closed
        or (command == Command.close_lot(lot) and is_new and is_confirmed))
  }

  // **No lot closes without the staff's token,** and nothing changes one that has closed.
  claim every lot: LotNumber {
    @book.has_ended(lot) == (old @book).has_ended(lot) or credentials.given == credentials.staff
  }

  claim if (old @book).is_valid() { @book.keeps_closed_lots(old @book) }

  // Nothing but a bidder's own bid sets or changes their maximum, nothing but its withdrawal
  // removes it, and nothing undoes their link.
  claim every paddle: Paddle, lot: LotNumber {
    if withdrawn == (paddle, lot) {
      @book.offer_of(paddle, lot) is none
    } else {
      @book.offer_of(paddle, lot) == (old @book).offer_of(paddle, lot)
        or (@book.offer_of(paddle, lot) is some(offer)
          and command == Command.bid(paddle, lot, offer.maximum)
          and sender == Caller.bidder(paddle))
    }
  }

  // **A bid goes only with the staff's token, or with its owner's while the price is below the
  // seller's minimum.**
  claim every paddle: Paddle, lot: LotNumber {
    if (old @book).offer_of(paddle, lot) is not none and @book.offer_of(paddle, lot) is none {
      credentials.given == credentials.staff
        or ((old self).token_of(paddle) == credentials.given
          and not (old @book).price_meets_reserve(lot))
    }
  }

  claim every paddle: Paddle, a: LotNumber, b: LotNumber {
    if (old @book).are_linked(paddle, a, b) { @book.are_linked(paddle, a, b) }
  }

  caller = command.caller()
  if not @recognizes(caller, credentials) { return none }
  if @receipts.get(caller.key()) is some(latest) and stamp.number <= latest.stamp.number {
    return if stamp == latest.stamp { latest.verdict } else { :stale }
  }

  // With no gaps, any two terminals give the caller's next command the same number, so only the
  // first to arrive can run.
  if stamp.number - 1 > @last_number(caller) { return @remember_early(caller, stamp) }

  // A refusal gets a receipt too, so that a late copy can't succeed once things have changed.
  var verdict = Verdict.ok
  if @early_stamps(caller).has(stamp) {
    verdict = :early
  } else {
    @run(command, credentials.staff) catch reason { verdict = :refused(reason) }
  }

  @receipts.put(caller.key(), Receipt { stamp, verdict })
  @forget_early(caller, stamp.number)
  verdict
}

// `early` promises that no copy will run, so a command gets it only if it can be remembered.
fn State.remember_early(edit self, caller: Caller, stamp: Stamp) -> Verdict {
  known = @early_stamps(caller)
  if known.has(stamp) { return :early }
  stamps = EarlyStamps.of(known + [stamp]) else return :retry
  @early.put(caller.key(), EarlyCommands { stamps })
  :early
}

// Once a number has been used, no command with that number can run anyway.
fn State.forget_early(edit self, caller: Caller, used: RequestNumber) {
  known = @early_stamps(caller)
  stamps = known.filter(stamp => stamp.number > used)
  if stamps.size < known.size { @early.put(caller.key(), EarlyCommands { stamps }) }
}

// A copy gets its first verdict, and a new command is refused only if `refusal` says so.
pub spec fn State.verdict_on(
  self,
  credentials: Credentials,
  stamp: Stamp,
  command: Command,
) -> Verdict? {
  if not @recognizes(command.caller(), credentials) { return none }
  if @receipts.row(command.caller().key()) is some(latest) {
    if stamp == latest.stamp { return latest.verdict }
    if stamp.number <= latest.stamp.number { return :stale }
  }

  were_early = @early_stamps(command.caller())
  if were_early.has(stamp) { return :early }
  if stamp.number != @last_number(command.caller()) + 1 {
    return if were_early.size < 20 { :early } else { :retry }
  }

  if @refusal(command, credentials.staff) is some(reason) { :refused(reason) } else { :ok }
}

pub spec fn State.refusal(self, command: Command, staff_token: TokenHash) -> Refusal? {
  match command {
    :list_lot(number, _, _) => @book.listing_refusal(number)
    :register(paddle, token) if @token_of(paddle) is some(held) and held != token => :paddle_used
    :replace_token(paddle, _) if @token_of(paddle) is none => :no_bidder
    :register(paddle, token) | :replace_token(paddle, token) => {
      is_held = any other: Paddle { other != paddle and @token_of(other) == token }
      if is_held or token == staff_token { :token_used } else { none }
    }
    :close => none
    :close_lot(number) => if @book.lots.row(number) is none { :no_lot } else { none }
    :bid(paddle, number, maximum) => @book.bid_refusal(paddle, number, maximum)
    :link(paddle, group) => @book.link_refusal(paddle, group)
    :withdraw(paddle, number) => @book.withdrawal_refusal(paddle, number, :owner)
    :staff_withdraw(paddle, number) => @book.withdrawal_refusal(paddle, number, :staff)
  }
}

fn State.run(edit self, command: Command, staff_token: TokenHash) {
  match command {
    :list_lot(number, opening, reserve) => @book.list_lot(number, opening, reserve)
    :register(paddle, token) => @register(paddle, token, staff_token)
    :replace_token(paddle, token) => @replace_token(paddle, token, staff_token)
    :close => @book.close()
    :close_lot(number) => @book.close_lot(number)
    :bid(paddle, number, maximum) => @book.bid(paddle, number, maximum)
    :link(paddle, group) => @book.link(paddle, group)
    :withdraw(paddle, number) => @book.withdraw(paddle, number, :owner)
    :staff_withdraw(paddle, number) => @book.withdraw(paddle, number, :staff)
  }
}

fn State.register(edit self, paddle: Paddle, token: TokenHash, staff_token: TokenHash) {
  if @bidders.get(paddle) is some(bidder) and not tokens.matches(token, bidder.token) {
    fail Refusal.paddle_used
  }

  @give_token(paddle, token, staff_token)
}

fn State.replace_token(edit self, paddle: Paddle, token: TokenHash, staff_token: TokenHash) {
  if not @bidders.has(paddle) { fail Refusal.no_bidder }
  @give_token(paddle, token, staff_token)
}

fn State.give_token(edit self, paddle: Paddle, token: TokenHash, staff_token: TokenHash) {
  if tokens.matches(token, staff_token) or @holders_of(token).any(holder => holder != paddle) {
    fail Refusal.token_used
  }

  @bidders.put(paddle, Bidder { token })
}

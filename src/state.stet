// All that the server saves: the book, who may call, and what each caller last did.
part command_rules

import server/saved_state
import server/store
import ./book { Book, Link }
import ./lot { LotNumber, Paddle }
import ./refusal { Refusal }
import ./requests { Caller, Command, RequestNumber, Stamp, Verdict }
import ./tokens { Credentials, TokenHash }

data Bidder { token: TokenHash }

data BidderIndexes { token: store.Index<TokenHash> }

BidderIndexes is store.Indexes<Paddle, Bidder> {
  // The index isn't unique, since older data may have two paddles that share a token.
  fn add_keys(edit self, _paddle: Paddle, bidder: Bidder) { @token.add(bidder.token) }
}

// A caller's latest command, and how it turned out.
data Receipt { stamp: Stamp, verdict: Verdict }

const max_early_commands = 20

// A caller's commands that were answered `early`, and whose numbers haven't been used yet.
type EarlyStamps = List<Stamp> where it.size <= max_early_commands
data EarlyCommands { stamps: EarlyStamps }

pub type State {
  pub readonly book: Book = Book.new(),
  bidders: store.Table<Paddle, Bidder, store.InMemory, BidderIndexes> = store.Table(),
  receipts: store.Table<Int, Receipt> = store.Table(),     // by Caller.key
  early: store.Table<Int, EarlyCommands> = store.Table(),  // by Caller.key
}

pub State is store.Tables

pub const database = saved_state.Database<State>.new()

pub State is saved_state.Stored {
  fn rules(before: State, after: State, edit _tx: saved_state.Tx) {
    // Whatever code makes a change, it keeps the rules in book_rules.stet and change_rules.stet.
    proved require if before.book.is_valid() { after.book.is_valid() }
    proved require if before.book.is_valid() {
      after.book.may_follow(before.book)
        or any paddle: Paddle, lot: LotNumber { after.is_withdrawal(before, paddle, lot) }
    }

    // **A closed lot never changes,** even in a withdrawal, and only staff can close one.
    proved require if before.book.is_valid() { after.book.keeps_closed_lots(before.book) }
    proved require every lot: LotNumber {
      after.book.has_ended(lot) == before.book.has_ended(lot)
        or after.last_number(:staff) > before.last_number(:staff)
    }

    // **Nobody's numbers can be used up.** A change takes one at most, and gives none back.
    proved require every caller: Caller {
      0 <= after.last_number(caller) - before.last_number(caller) <= 1
    }

    // **A command that's spent stays spent,** so no copy of it can ever run.
    proved require every caller: Caller, stamp: Stamp {
      if before.is_spent(caller, stamp) { after.is_spent(caller, stamp) }
    }

    // **No change gives two paddles the same token.** Older data may have two that share one.
    proved require every a: Paddle, b: Paddle {
      if a != b and after.token_of(a) is some(token) and after.token_of(b) == token {
        before.token_of(a) == token and before.token_of(b) == token
      }
    }
  }
}

pub proof fn new_state_is_valid() { claim State {}.book.is_valid() }

pub fn State.recognizes(self, caller: Caller, credentials: Credentials) -> Bool {
  claim result == match caller {
    :staff => credentials.given == credentials.staff
    :bidder(paddle) => @token_of(paddle) == credentials.given
  }

  expected = match caller {
    :staff => credentials.staff
    :bidder(paddle) => @bidders.get(paddle)?.token else return false
  }

  tokens.matches(credentials.given, expected)
}

pub fn State.holders_of(self, token: TokenHash) -> List<Paddle> {
  claim every paddle: Paddle { result.has(paddle) == (@token_of(paddle) == token) }

  @bidders.all_with_key(it => it.token, token).keys()
}

// Returns 0 before the caller's first command.
pub fn State.last_number(self, caller: Caller) -> Int {
  @receipts.get(caller.key())?.stamp.number else 0
}

fn State.early_stamps(self, caller: Caller) -> EarlyStamps {
  @early.get(caller.key())?.stamps else []
}

// Runs a command if it has its caller's next number, and has never been answered `early`. A copy of
// the latest command gets the same verdict again, since the first reply may have been lost. Returns
// none if the token isn't the caller's.
pub fn State.handle(
  edit self,
  credentials: Credentials,
  stamp: Stamp,
  command: Command,
) -> Verdict? {
  // command_rules.stet spells out each of these rules, under the same headings.
  spec arrival = Arrival { before: old self, credentials, stamp, command }

  // The verdict
  claim result == arrival.verdict()

  // Who may call
  claim (result is not none) == (old self).recognizes(arrival.caller(), credentials)
  claim result is none or arrival.has_right_token()
  claim if result is none { identical(self, old self) }

  // Copies and delayed packets
  claim @runs_only_new_commands(arrival)
  claim @spends_answered_command(arrival)
  claim @ignores_command_out_of_turn(arrival)

  // Tokens
  claim @has_tokens_as_given(arrival)
  claim @changes_tokens_only_by_replace(arrival)
  claim @gives_nobody_staff_token(arrival)

  // Lots, and closing them
  claim @has_terms_as_given(arrival)
  claim @closes_sale_when_told(arrival)
  claim @closes_lots_when_told(arrival)
  claim @closes_lots_only_for_staff(arrival)
  claim if (old @book).is_valid() { @book.keeps_closed_lots(old @book) }

  // Bids
  claim @takes_acceptable_bid(arrival)
  claim @has_maximums_as_given(arrival)
  claim @removes_bids_only_for_staff_or_owner(arrival)

  // Leaders and prices
  claim if (old @book).is_valid() { @follows_bidding_rules(arrival) }
  claim if (old @book).is_valid() { @moves_leads_only_by_bidding(arrival) }

  // Links
  claim @links_named_lots(arrival)
  claim @has_links_as_given(arrival)
  claim @undoes_no_link(arrival)

  // Facts that support the rules, here and in secrecy.stet and delays.stet
  claim @keeps_commands_spent(arrival)
  claim @uses_number_in_turn(arrival)
  claim @spares_other_callers(arrival)
  claim @links_without_bidding(arrival)

  caller = command.caller()
  if not @recognizes(caller, credentials) { return none }
  if @receipts.get(caller.key()) is some(latest) and stamp.number <= latest.stamp.number {
    return if stamp == latest.stamp { latest.verdict } else { :stale }
  }

  // With no gaps, any two terminals give the caller's next command the same number, so only the
  // first to arrive can run.
  if stamp.number - 1 > @last_number(caller) { return @remember_early(caller, stamp) }

  // A refusal gets a receipt too, so that a late copy can't succeed once things have changed.
  var verdict = Verdict.ok
  if @early_stamps(caller).has(stamp) {
    verdict = :early
  } else {
    @run(command, credentials.staff) catch reason { verdict = :refused(reason) }
  }

  @receipts.put(caller.key(), Receipt { stamp, verdict })
  @forget_early(caller, stamp.number)
  verdict
}

// `early` promises that no copy will run, so a command gets it only if it can be remembered.
fn State.remember_early(edit self, caller: Caller, stamp: Stamp) -> Verdict {
  known = @early_stamps(caller)
  if known.has(stamp) { return :early }
  stamps = EarlyStamps.of(known + [stamp]) else return :retry
  @early.put(caller.key(), EarlyCommands { stamps })
  :early
}

// Once a number has been used, no command with that number can run anyway.
fn State.forget_early(edit self, caller: Caller, used: RequestNumber) {
  known = @early_stamps(caller)
  stamps = known.filter(stamp => stamp.number > used)
  if stamps.size < known.size { @early.put(caller.key(), EarlyCommands { stamps }) }
}

fn State.run(edit self, command: Command, staff_token: TokenHash) {
  match command {
    :list_lot(number, opening, reserve) => @book.list_lot(number, opening, reserve)
    :register(paddle, token) => @register(paddle, token, staff_token)
    :replace_token(paddle, token) => @replace_token(paddle, token, staff_token)
    :close_all => @book.close_all()
    :close_lot(number) => @book.close_lot(number)
    :bid(paddle, number, maximum) => @book.bid(paddle, number, maximum)
    :link(paddle, group) => @book.link(paddle, group)
    :withdraw(paddle, number) => @book.withdraw(paddle, number, :owner)
    :staff_withdraw(paddle, number) => @book.withdraw(paddle, number, :staff)
  }
}

fn State.register(edit self, paddle: Paddle, token: TokenHash, staff_token: TokenHash) {
  if @bidders.get(paddle) is some(bidder) and not tokens.matches(token, bidder.token) {
    fail Refusal.paddle_used
  }

  @give_token(paddle, token, staff_token)
}

fn State.replace_token(edit self, paddle: Paddle, token: TokenHash, staff_token: TokenHash) {
  if not @bidders.has(paddle) { fail Refusal.no_bidder }
  @give_token(paddle, token, staff_token)
}

fn State.give_token(edit self, paddle: Paddle, token: TokenHash, staff_token: TokenHash) {
  if tokens.matches(token, staff_token) or @holders_of(token).any(holder => holder != paddle) {
    fail Refusal.token_used
  }

  @bidders.put(paddle, Bidder { token })
}

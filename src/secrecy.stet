// Proves that a reply gives away no secret. Each proof takes two sales that look alike to the
// caller, and that may differ in everything else, and shows that the replies are the same.
// talk.stet claims that these are the replies which are sent. Nothing calls this code.
import ./book { Book }
import ./lot { LotNumber, Paddle }
import ./replies
import ./requests { Caller, Command, Query, Stamp, Verdict }
import ./state { State }
import ./talk
import ./tokens { Credentials, TokenHash }

// ## What a caller may know

spec fn look_alike(a: State, b: State, caller: Caller) -> Bool {
  a.has_account_of(b, caller) and a.book.is_closed == b.book.is_closed and match caller {
    :staff => look_alike_to_staff(a.book, b.book) and have_same_tokens(a, b)
    :bidder(paddle) => look_alike_to_bidder(a.book, b.book, paddle)
  }
}

// Staff's WITHDRAW also tells them whether that one paddle had a bid on that lot.
spec fn look_alike_for(a: State, b: State, command: Command) -> Bool {
  look_alike(a, b, command.caller())
    and if command is :staff_withdraw(paddle, lot) {
      (a.book.offer_of(paddle, lot) is none) == (b.book.offer_of(paddle, lot) is none)
    }
}

// **Of an open lot, staff learn only that it's listed, and whether it has had bids.** Once it has
// closed, they may see its leading offer, but still no losing one.
spec fn look_alike_to_staff(a: Book, b: Book) -> Bool {
  every number: LotNumber {
    a.lots.row(number)?.has_bids == b.lots.row(number)?.has_bids
      and a.has_ended(number) == b.has_ended(number)
      and (if a.has_ended(number) { a.lots.row(number) == b.lots.row(number) })
  }
}

// Staff hand out the tokens, and BIDDER and REPLACE tell them if a token or a paddle is in use.
spec fn have_same_tokens(a: State, b: State) -> Bool {
  every paddle: Paddle { a.token_of(paddle) == b.token_of(paddle) }
}

// **A bidder learns nobody else's maximum, and no seller's minimum.** They may know the opening
// bids, which lots have closed, their own maximums and links, how many lots are linked in all, and
// how the bidding stands.
spec fn look_alike_to_bidder(a: Book, b: Book, paddle: Paddle) -> Bool {
  lots_look_alike(a, b, paddle)
    and bidding_looks_alike(a, b, paddle)
    and a.links.count_in(:all) == b.links.count_in(:all)
    and a.links.count_in(:under(paddle)) == b.links.count_in(:under(paddle))
}

spec fn lots_look_alike(a: Book, b: Book, paddle: Paddle) -> Bool {
  every number: LotNumber {
    a.lots.row(number)?.opening == b.lots.row(number)?.opening
      and a.has_ended(number) == b.has_ended(number)
      and a.bids.row((paddle, number))?.maximum == b.bids.row((paddle, number))?.maximum
      and a.links.row((paddle, number)) == b.links.row((paddle, number))
  }
}

// Each price, whether it meets the seller's minimum, and whether this bidder leads or is waiting.
spec fn bidding_looks_alike(a: Book, b: Book, paddle: Paddle) -> Bool {
  every number: LotNumber {
    a.lead_of(number)?.price == b.lead_of(number)?.price
      and a.price_meets_reserve(number) == b.price_meets_reserve(number)
      and a.is_leader(paddle, number) == b.is_leader(paddle, number)
      and a.is_waiting(paddle, number) == b.is_waiting(paddle, number)
  }
}

// ## The proofs

// What a bidder sees doesn't depend on anyone else's maximum, or on the seller's minimum, except
// through the price and whether it meets that minimum. Unlike the proofs below, this needs only the
// one lot to look alike, and the two sales may differ in anything else.
pub proof fn standing_keeps_secrets(a: Book, b: Book, paddle: Paddle, number: LotNumber) {
  require a.has_ended(number) == b.has_ended(number)
  require a.bids.row((paddle, number)) == b.bids.row((paddle, number))
  require a.is_leader(paddle, number) == b.is_leader(paddle, number)
  require a.lots.row(number) is some(x)
    and b.lots.row(number) is some(y)
    and x.opening == y.opening
    and x.lead?.price == y.lead?.price
    and (x.lead is some(lead) and lead.price >= x.reserve)
      == (y.lead is some(other) and other.price >= y.reserve)

  claim a.standing(paddle, number) == b.standing(paddle, number)
}

pub proof fn query_keeps_secrets(a: State, b: State, query: Query) {
  require look_alike(a, b, if query is :ask(paddle, _) { :bidder(paddle) } else { :staff })

  claim replies.to_query(a, query) == replies.to_query(b, query)
}

// Whether a command is refused, and why, depends on no secret at all. So nobody can probe for a
// maximum with a bid that's refused.
pub fn verdict_keeps_secrets(
  edit a: State,
  edit b: State,
  credentials: Credentials,
  stamp: Stamp,
  command: Command,
) -> Bool fails nothing {
  proved require look_alike_for(a, b, command)
  claim result

  proof refusal_keeps_secrets(a, b, command, credentials.staff)
  a.handle(credentials, stamp, command) == b.handle(credentials, stamp, command)
}

// A bid or a withdrawal meets the secrets, and may turn out differently in the two sales. A
// bidder's reply to it differs only if the bidding then looks different. Any other reply is always
// the same.
pub fn command_keeps_secrets(
  edit a: State,
  edit b: State,
  credentials: Credentials,
  stamp: Stamp,
  command: Command,
) -> ProofOnly<Bool> fails nothing {
  proved require look_alike_for(a, b, command)
  claim result

  proof refusal_keeps_secrets(a, b, command, credentials.staff)
  spec verdict = a.verdict_on(credentials, stamp, command)
  prove verdict == b.verdict_on(credentials, stamp, command)
  reply_a = talk.carry_out(edit a, credentials, stamp, command)
  reply_b = talk.carry_out(edit b, credentials, stamp, command)

  // With the same verdict, the caller's own part of each sale has changed in the same way.
  prove a.last_number(command.caller()) == b.last_number(command.caller())
  prove if command.caller() is :bidder(paddle) { lots_look_alike(a.book, b.book, paddle) }
  proof if verdict is some(given) { wording_keeps_secrets(a, b, command, given) }
  proof_only(
    reply_a == reply_b
      or (command is :bid(paddle, _, _) | :withdraw(paddle, _)
        and not bidding_looks_alike(a.book, b.book, paddle))
  )
}

// ## Lemmas

proof fn refusal_keeps_secrets(a: State, b: State, command: Command, staff_token: TokenHash) {
  require look_alike_for(a, b, command)

  claim a.refusal(command, staff_token) == b.refusal(command, staff_token)
}

proof fn wording_keeps_secrets(a: State, b: State, command: Command, verdict: Verdict) {
  require a.last_number(command.caller()) == b.last_number(command.caller())
  require a.book.is_closed == b.book.is_closed
  require if command.caller() is :bidder(paddle) { lots_look_alike(a.book, b.book, paddle) }

  claim replies.to_command(a, command, verdict) == replies.to_command(b, command, verdict)
    or (command.caller() is :bidder(paddle) and not bidding_looks_alike(a.book, b.book, paddle))

  if command is :link(paddle, group) {
    prove group.filter(lot => a.book.lots.has(lot)) == group.filter(lot => b.book.lots.has(lot))
    prove every lot in group { a.book.group(paddle, lot) == b.book.group(paddle, lot) }
    prove group.flat_map(lot => a.book.group(paddle, lot))
      == group.flat_map(lot => b.book.group(paddle, lot))
  }
}

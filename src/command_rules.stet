// What one command may do to the state, which `State.handle` claims. In each rule, `self` is the
// state after the command. The rules that users rely on come first, by subject and in bold, and
// then the facts that support them.
part of state

// ## A command as it arrives

spec data Arrival { before: State, credentials: Credentials, stamp: Stamp, command: Command }

spec fn Arrival.caller(self) -> Caller { @command.caller() }

// The number that the caller's next command has to have.
spec fn Arrival.turn(self) -> Int { @before.last_number(@caller()) + 1 }

spec fn Arrival.was_early(self) -> Bool { @before.early_stamps(@caller()).has(@stamp) }

spec fn Arrival.is_new(self) -> Bool { @stamp.number == @turn() and not @was_early() }

// There's none if the token isn't the caller's.
spec fn Arrival.verdict(self) -> Verdict? { @before.verdict_on(@credentials, @stamp, @command) }

// A copy can get `ok` too, but only a new command is carried out.
spec fn Arrival.is_carried_out(self) -> Bool { @is_new() and @verdict() == Verdict.ok }

spec fn Arrival.has_staff_token(self) -> Bool { @credentials.given == @credentials.staff }

spec fn Arrival.has_token_of(self, paddle: Paddle) -> Bool {
  @before.token_of(paddle) == @credentials.given
}

spec fn Arrival.withdrawn_bid(self) -> (Paddle, LotNumber)? {
  if @is_carried_out() { @command.bid_to_withdraw() } else { none }
}

// ## The verdict

// **A copy gets its first verdict, and a new command is refused only if `refusal` says so.**
pub spec fn State.verdict_on(
  self,
  credentials: Credentials,
  stamp: Stamp,
  command: Command,
) -> Verdict? {
  if not @recognizes(command.caller(), credentials) { return none }
  if @receipts.row(command.caller().key()) is some(latest) {
    if stamp == latest.stamp { return latest.verdict }
    if stamp.number <= latest.stamp.number { return :stale }
  }

  were_early = @early_stamps(command.caller())
  if were_early.has(stamp) { return :early }
  if stamp.number != @last_number(command.caller()) + 1 {
    return if were_early.size < 20 { :early } else { :retry }
  }

  if @refusal(command, credentials.staff) is some(reason) { :refused(reason) } else { :ok }
}

pub spec fn State.refusal(self, command: Command, staff_token: TokenHash) -> Refusal? {
  match command {
    :list_lot(number, _, _) => @book.listing_refusal(number)
    :register(paddle, token) if @token_of(paddle) is some(held) and held != token => :paddle_used
    :replace_token(paddle, _) if @token_of(paddle) is none => :no_bidder
    :register(paddle, token) | :replace_token(paddle, token) => {
      is_held = any other: Paddle { other != paddle and @token_of(other) == token }
      if is_held or token == staff_token { :token_used } else { none }
    }
    :close_all => none
    :close_lot(number) => if @book.lots.row(number) is none { :no_lot } else { none }
    :bid(paddle, number, maximum) => @book.bid_refusal(paddle, number, maximum)
    :link(paddle, group) => @book.link_refusal(paddle, group)
    :withdraw(paddle, number) => @book.withdrawal_refusal(paddle, number, :owner)
    :staff_withdraw(paddle, number) => @book.withdrawal_refusal(paddle, number, :staff)
  }
}

// ## Who may call

// **A bidder's command needs their own token, and any other command needs the staff's.**
spec fn Arrival.has_right_token(self) -> Bool {
  match @command {
    :bid(paddle, _, _) | :link(paddle, _) | :withdraw(paddle, _) => @has_token_of(paddle)
    else => @has_staff_token()
  }
}

// ## Copies and delayed packets

// **A duplicate or a delayed packet doesn't run,** and a command that isn't confirmed commits
// nobody to anything.
spec fn State.runs_only_new_commands(self, arrival: Arrival) -> Bool {
  arrival.is_carried_out()
    or (identical(@book, arrival.before.book) and identical(@bidders, arrival.before.bidders))
}

// **A command is spent once it has any verdict but `retry`,** so it's never new again.
spec fn State.spends_answered_command(self, arrival: Arrival) -> Bool {
  if arrival.verdict() is some(verdict) and verdict is not :retry {
    @is_spent(arrival.caller(), arrival.stamp)
  }
}

// **Out of its turn, a command changes nothing,** except that it's remembered the first time that
// it's answered `early`.
spec fn State.ignores_command_out_of_turn(self, arrival: Arrival) -> Bool {
  spec caller = arrival.caller()
  if arrival.stamp.number > arrival.turn()
      and arrival.verdict() == Verdict.early
      and not arrival.was_early() {
    @differs_only_in_early_commands(arrival.before)
      and @early_stamps(caller) == arrival.before.early_stamps(caller) + [arrival.stamp]
  } else {
    arrival.stamp.number == arrival.turn() or identical(self, arrival.before)
  }
}

// ## Tokens

// **Only a BIDDER or a REPLACE that's carried out sets a token,** and it sets the one that it gave.
spec fn State.has_tokens_as_given(self, arrival: Arrival) -> Bool {
  every paddle: Paddle {
    @token_of(paddle) == match arrival.command {
      :register(owner, token) | :replace_token(owner, token)
        if arrival.is_carried_out() and owner == paddle => some(token)
      else => arrival.before.token_of(paddle)
    }
  }
}

// **Once a bidder is registered, only staff's REPLACE for their paddle changes their token.**
spec fn State.changes_tokens_only_by_replace(self, arrival: Arrival) -> Bool {
  every paddle: Paddle {
    if arrival.before.token_of(paddle) is some(token) and @token_of(paddle) != token {
      arrival.command is :replace_token(named, _) and named == paddle and arrival.has_staff_token()
    }
  }
}

// **No command gives a bidder the staff's token.** `State.rules` keeps the paddles' tokens apart.
spec fn State.gives_nobody_staff_token(self, arrival: Arrival) -> Bool {
  spec token = arrival.credentials.staff
  every paddle: Paddle {
    if @token_of(paddle) == token { arrival.before.token_of(paddle) == token }
  }
}

// ## Lots, and closing them

// **Only a LOT that's carried out sets a lot's terms,** and it sets the ones that it gave.
spec fn State.has_terms_as_given(self, arrival: Arrival) -> Bool {
  every lot: LotNumber {
    @book.terms_of(lot) == match arrival.command {
      :list_lot(number, opening, reserve) if arrival.is_carried_out() and number == lot =>
        some((opening, reserve))
      else => arrival.before.book.terms_of(lot)
    }
  }
}

// **The sale closes when staff send a new CLOSE ALL,** and at no other time.
spec fn State.closes_sale_when_told(self, arrival: Arrival) -> Bool {
  @book.is_closed
    == (arrival.before.book.is_closed
      or (arrival.command is :close_all and arrival.is_new() and arrival.verdict() is not none))
}

// **A lot closes with the sale, or when a CLOSE that names it is carried out.**
spec fn State.closes_lots_when_told(self, arrival: Arrival) -> Bool {
  every lot: LotNumber {
    @book.has_ended(lot)
      == (arrival.before.book.has_ended(lot)
        or @book.is_closed
        or (arrival.command == Command.close_lot(lot) and arrival.is_carried_out()))
  }
}

// **No lot closes without the staff's token.**
spec fn State.closes_lots_only_for_staff(self, arrival: Arrival) -> Bool {
  every lot: LotNumber {
    @book.has_ended(lot) == arrival.before.book.has_ended(lot) or arrival.has_staff_token()
  }
}

// ## Bids

// **A new bid is confirmed exactly when it's at least `next`,** and then it's in the book.
spec fn State.takes_acceptable_bid(self, arrival: Arrival) -> Bool {
  if arrival.command is :bid(paddle, lot, maximum)
      and arrival.is_new()
      and arrival.verdict() is not none {
    spec was = arrival.before.book
    spec meets_next = was.standing(paddle, lot)?.next is some(next) and maximum >= next
    arrival.is_carried_out() == meets_next
      and meets_next == was.is_acceptable(paddle, lot, maximum)
      and (if meets_next { @book.offer_of(paddle, lot)?.maximum == maximum })
  }
}

// **Nothing but a bidder's own bid sets or changes their maximum,** and nothing but its withdrawal
// removes it.
spec fn State.has_maximums_as_given(self, arrival: Arrival) -> Bool {
  every paddle: Paddle, lot: LotNumber {
    if arrival.withdrawn_bid() == (paddle, lot) {
      @book.offer_of(paddle, lot) is none
    } else {
      @book.offer_of(paddle, lot) == arrival.before.book.offer_of(paddle, lot)
        or (@book.offer_of(paddle, lot) is some(offer)
          and arrival.command == Command.bid(paddle, lot, offer.maximum)
          and arrival.caller() == Caller.bidder(paddle))
    }
  }
}

// **A bid goes only with the staff's token, or with its owner's while the price is below the
// seller's minimum.**
spec fn State.removes_bids_only_for_staff_or_owner(self, arrival: Arrival) -> Bool {
  spec was = arrival.before.book
  every paddle: Paddle, lot: LotNumber {
    if was.offer_of(paddle, lot) is not none and @book.offer_of(paddle, lot) is none {
      arrival.has_staff_token()
        or (arrival.has_token_of(paddle) and not was.price_meets_reserve(lot))
    }
  }
}

// ## Leaders and prices

// **Apart from a withdrawal, no price falls, no maximum is lowered and no lead is given up.**
spec fn State.follows_bidding_rules(self, arrival: Arrival) -> Bool {
  if arrival.withdrawn_bid() is some((paddle, lot)) {
    @is_withdrawal(arrival.before, paddle, lot)
  } else {
    @book.may_follow(arrival.before.book)
  }
}

// **Only staff or its owner can withdraw a bid, and only staff while the price meets the seller's
// minimum.** It takes one of their numbers, and keeps the rules in withdrawal_rules.stet.
spec fn State.is_withdrawal(self, before: State, paddle: Paddle, lot: LotNumber) -> Bool {
  spec by_staff = @last_number(:staff) > before.last_number(:staff)
  spec by_owner = @last_number(:bidder(paddle)) > before.last_number(:bidder(paddle))
  (by_staff or (by_owner and not before.book.price_meets_reserve(lot)))
    and @book.follows_withdrawal(before.book, paddle, lot)
    and @book.spares_the_rest(before.book, paddle, lot)
}

// **No leader or price changes except by a bid or a withdrawal that's carried out.**
spec fn State.moves_leads_only_by_bidding(self, arrival: Arrival) -> Bool {
  arrival.withdrawn_bid() is not none
    or (arrival.command is :bid(_, _, _) and arrival.is_carried_out())
    or every lot: LotNumber { @book.lead_of(lot) == arrival.before.book.lead_of(lot) }
}

// ## Links

// **A LINK that's carried out links each of its lots to all of the others.**
spec fn State.links_named_lots(self, arrival: Arrival) -> Bool {
  if arrival.command is :link(paddle, group) and arrival.is_carried_out() {
    every a in group, b in group { @book.are_linked(paddle, a, b) }
  }
}

// **Only a bidder's own LINK sets their order of choice,** and it sets the one that it gave.
spec fn State.has_links_as_given(self, arrival: Arrival) -> Bool {
  every paddle: Paddle, lot: LotNumber {
    @book.links.row((paddle, lot)) == match arrival.command {
      :link(owner, group) if arrival.is_carried_out() and owner == paddle and group.has(lot) =>
        some(Link { group })
      else => arrival.before.book.links.row((paddle, lot))
    }
  }
}

// **Nothing undoes a link.**
spec fn State.undoes_no_link(self, arrival: Arrival) -> Bool {
  every paddle: Paddle, a: LotNumber, b: LotNumber {
    if arrival.before.book.are_linked(paddle, a, b) { @book.are_linked(paddle, a, b) }
  }
}

// ## Facts that support the rules

// No number is given back, and no command that was spent can become new again.
spec fn State.keeps_commands_spent(self, arrival: Arrival) -> Bool {
  (every caller: Caller { @last_number(caller) >= arrival.before.last_number(caller) })
    and every caller: Caller, stamp: Stamp {
      if arrival.before.is_spent(caller, stamp) { @is_spent(caller, stamp) }
    }
}

// In its turn, a command leaves a receipt, so that a copy of it will get the same verdict. Any
// early commands with that number are forgotten.
spec fn State.uses_number_in_turn(self, arrival: Arrival) -> Bool {
  spec caller = arrival.caller()
  if arrival.verdict() is some(verdict) and arrival.stamp.number == arrival.turn() {
    @receipts.row(caller.key()) == Receipt { stamp: arrival.stamp, verdict }
      and @early_stamps(caller)
        == arrival.before.early_stamps(caller).filter(other => other.number > arrival.turn())
  }
}

// Everyone else keeps their receipt, and their room for early commands.
spec fn State.spares_other_callers(self, arrival: Arrival) -> Bool {
  @early.differs_only_at(arrival.before.early, arrival.caller().key()) and every other: Caller {
    other == arrival.caller()
      or @receipts.row(other.key()) == arrival.before.receipts.row(other.key())
  }
}

// A link touches no lot or bid.
spec fn State.links_without_bidding(self, arrival: Arrival) -> Bool {
  if arrival.command is :link(_, _) {
    identical(@book.lots, arrival.before.book.lots)
      and identical(@book.bids, arrival.before.book.bids)
  }
}

// ## Definitions

pub spec fn State.token_of(self, paddle: Paddle) -> TokenHash? { @bidders.row(paddle)?.token }

// The command's number has been used, or the command has been answered `early`.
pub spec fn State.is_spent(self, caller: Caller, stamp: Stamp) -> Bool {
  stamp.number <= @last_number(caller) or @early_stamps(caller).has(stamp)
}

pub spec fn State.differs_only_in_early_commands(self, other: State) -> Bool {
  identical(self, State { ..other, early: @early })
}

// The caller has the same token in both, the same latest command, and the same early ones.
pub spec fn State.has_account_of(self, other: State, caller: Caller) -> Bool {
  @receipts.row(caller.key()) == other.receipts.row(caller.key())
    and @early.row(caller.key()) == other.early.row(caller.key())
    and (if caller is :bidder(paddle) { @token_of(paddle) == other.token_of(paddle) })
}

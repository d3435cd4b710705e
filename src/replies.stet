// Words the replies. README.md describes them.
import ./book { Book, Group, max_group_size, Standing }
import ./ladder { Amount }
import ./lot { Lot, LotNumber, Paddle }
import ./refusal { Refusal }
import ./requests { Caller, Command, Query, Verdict }
import ./state { State }

pub fn to_command(state: State, command: Command, verdict: Verdict) -> Text {
  word: Str = match verdict {
    :ok => "ok"
    :refused(reason) => reason.name
    :stale => "stale"
    :early => "early"
    :retry => return "retry"  // Nothing follows it.
  }

  match command {
    :bid(paddle, lot, _) | :withdraw(paddle, lot) =>
      to_bidder(state, paddle, word, state.book.group(paddle, lot))
    :link(paddle, named) => to_bidder(state, paddle, word, lots_for_link(state.book, paddle, named))
    else => verdict_line(state, command.caller(), word)
  }
}

// The listed lots that a link names, and then any others that are linked to them, lowest number
// first. To stay in one small datagram, a reply has no more lots than a group can.
fn lots_for_link(book: Book, paddle: Paddle, named: Group) -> List<LotNumber> {
  listed = named.filter(lot => book.lots.has(lot))
  linked = named.flat_map(lot => book.group(paddle, lot))
  var others = linked.filter(lot => not listed.has(lot)).sorted()
  others.dedup()
  copy (listed + others).first_items(max_group_size)
}

pub fn to_query(state: State, query: Query) -> Text {
  match query {
    :ask(paddle, lot) => {
      word = if state.book.lots.has(lot) { "ok" } else { Refusal.no_lot.name }
      to_bidder(state, paddle, word, state.book.group(paddle, lot))
    }
    :sheet(number) => {
      lot = state.book.sheet(number) catch reason {
        return verdict_line(state, :staff, reason.name)
      }

      "{verdict_line(state, :staff, "ok")}\nlot={number} {sheet_words(lot)}"
    }
  }
}

// The verdict, and a line for each of the lots that exists.
fn to_bidder(state: State, paddle: Paddle, word: Str, lots: [LotNumber]) -> Text {
  standings = lots.map(lot => (lot, state.book.standing(paddle, lot)))
  verdict_line(state, :bidder(paddle), word) + standing_lines(standings)
}

// This isn't given the state, so it has no secret to give away.
fn standing_lines(standings: [(LotNumber, Standing?)]) -> Text {
  var lines = ""
  for (lot, standing) in standings {
    if standing is some(known) { lines.add("\nlot={lot} {standing_words(known)}") }
  }

  lines
}

fn verdict_line(state: State, caller: Caller, word: Str) -> Text {
  "{word} last={state.last_number(caller)}"
}

fn standing_words(standing: Standing) -> Text {
  "you={standing.position.name} price={amount_word(standing.price)} "
    + "next={amount_word(standing.next)} reserve={reserve_word(standing.is_reserve_met)} "
    + "max={amount_word(standing.own_maximum)}"
}

fn sheet_words(lot: Lot) -> Text {
  lead = lot.lead else return "leader=none price=none reserve=unmet max=none"
  "leader={lead.offer.paddle} price={lead.price} reserve={reserve_word(lot.is_reserve_met())} "
    + "max={lead.offer.maximum}"
}

fn amount_word(amount: Amount?) -> Text {
  if amount is some(known) { "{known}" } else { "none" }
}

fn reserve_word(is_met: Bool) -> Str {
  if is_met { "met" } else { "unmet" }
}

// Words the replies. README.md describes them.
import ./book { Standing }
import ./ladder { Amount }
import ./lot { Lot, LotNumber, Paddle }
import ./requests { Caller, Command, Query, Verdict }
import ./state { State }

// This keeps a reply in one small datagram. It leaves room for every lot that a link can name.
const max_lot_lines = 10

pub fn to_command(state: State, command: Command, verdict: Verdict) -> Text {
  if verdict is :retry { return "retry" }  // Nothing follows it.
  match command {
    :list_lot(_, _, _)
      | :register(_, _)
      | :replace_token(_, _)
      | :close
      | :close_lot(_)
      | :staff_withdraw(_, _) => verdict_line(state, :staff, verdict)
    :bid(paddle, lot, _) | :withdraw(paddle, lot) =>
      to_bidder(state, paddle, verdict, state.book.group(paddle, lot))
    :link(paddle, group) => {
      listed = group.filter(lot => state.book.lots.has(lot))
      linked = group.flat_map(lot => state.book.group(paddle, lot))
      to_bidder(state, paddle, verdict, lots_to_show(listed, linked))
    }
  }
}

// The lots that a link names, and then any others that are linked to them, lowest number first.
fn lots_to_show(named: [LotNumber], linked: [LotNumber]) -> List<LotNumber> {
  var others = linked.filter(lot => not named.has(lot)).sorted()
  others.dedup()
  copy (named + others).first_items(max_lot_lines)
}

pub fn to_query(state: State, query: Query) -> Text {
  match query {
    :ask(paddle, lot) => {
      verdict: Verdict = if state.book.lots.has(lot) { :ok } else { :refused(:no_lot) }
      to_bidder(state, paddle, verdict, state.book.group(paddle, lot))
    }
    :sheet(number) => {
      lot = state.book.sheet(number) catch reason {
        return verdict_line(state, :staff, :refused(reason))
      }

      "{verdict_line(state, :staff, :ok)}\nlot={number} {sheet_words(lot)}"
    }
  }
}

// The verdict, and a line for each of the lots that exists.
fn to_bidder(state: State, paddle: Paddle, verdict: Verdict, lots: [LotNumber]) -> Text {
  standings = lots.map(lot => (lot, state.book.standing(paddle, lot)))
  verdict_line(state, :bidder(paddle), verdict) + standing_lines(standings)
}

// This isn't given the state, so it has no secret to give away.
fn standing_lines(standings: [(LotNumber, Standing?)]) -> Text {
  var lines = ""
  for (lot, standing) in standings {
    if standing is some(known) { lines.add("\nlot={lot} {standing_words(known)}") }
  }

  lines
}

fn verdict_line(state: State, caller: Caller, verdict: Verdict) -> Text {
  word: Str = match verdict {
    :ok => "ok"
    :refused(reason) => reason.name
    :stale => "stale"
    :early => "early"
    :retry => "retry"
  }

  "{word} last={state.last_number(caller)}"
}

fn standing_words(standing: Standing) -> Text {
  "you={standing.position.name} price={amount_word(standing.price)} "
    + "next={amount_word(standing.next)} reserve={reserve_word(standing.is_reserve_met)} "
    + "max={amount_word(standing.own_maximum)}"
}

fn sheet_words(lot: Lot) -> Text {
  lead = lot.lead else return "leader=none price=none reserve=unmet max=none"
  "leader={lead.offer.paddle} price={lead.price} reserve={reserve_word(lot.is_reserve_met())} "
    + "max={lead.offer.maximum}"
}

fn amount_word(amount: Amount?) -> Text {
  if amount is some(known) { "{known}" } else { "none" }
}

fn reserve_word(is_met: Bool) -> Str {
  if is_met { "met" } else { "unmet" }
}

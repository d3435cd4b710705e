// Words the replies. README.md describes them.
import ./book { Standing }
import ./lot { LotNumber, Paddle }
import ./requests { Caller, Command, Query, Verdict }
import ./state { State }

pub fn to_command(state: State, command: Command, verdict: Verdict) -> Text {
  verdict_line(state, command.caller(), verdict)
}

pub fn to_query(state: State, query: Query) -> Text {
  match query {
    :ask(paddle, lot) => {
      verdict: Verdict = if state.book.lots.has(lot) { :ok } else { :refused(:no_lot) }
      to_bidder(state, paddle, verdict, [lot])
    }
  }
}

// The verdict, and a line for each of the lots that exists.
fn to_bidder(state: State, paddle: Paddle, verdict: Verdict, lots: [LotNumber]) -> Text {
  var reply = verdict_line(state, :bidder(paddle), verdict)
  for lot in lots {
    standing = state.book.standing(lot) else continue
    reply.add("\nlot={lot} {standing_words(standing)}")
  }

  reply
}

fn verdict_line(state: State, caller: Caller, verdict: Verdict) -> Text {
  word: Str = match verdict {
    :ok => "ok"
    :refused(reason) => reason.name
    :stale => "stale"
  }

  "{word} last={state.last_number(caller)}"
}

fn standing_words(standing: Standing) -> Text { "next={standing.next}" }

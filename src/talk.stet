// Answers one datagram. A command gets its reply only once it's safely on disk.
import server/rate
import server/rules
import server/saved_state
import ./protocol { Envelope }
import ./replies
import ./requests { Command, Stamp }
import ./state { database, State }
import ./tokens { Credentials, TokenHash }

// This is far more than a person can type, but stops one stuck terminal from crowding out the rest.
const bidder_rate = rate.Rate { name: "bidder requests", n: 20, per: 1s, burst: 100 }

// Returns none if the datagram should get no reply.
pub fn answer(datagram: [u8], staff_token: TokenHash) -> Text? {
  // The reply is the request's line and what `respond` says to it, with nothing added.
  claim match protocol.open_envelope(datagram) {
    none => result is none
    some(opened) => any respond(given, staff) returned words {
      given == opened and staff == staff_token and result == frame(opened.line, words)
    }
  }

  envelope = try protocol.open_envelope(datagram)
  frame(envelope.line, respond(envelope, staff_token))
}

fn frame(line: Str, words: Str) -> Text { "{line}\n{words}\n" }

// A sender's address can be forged, so a stranger's reply is always shorter than their request.
fn respond(envelope: Envelope, staff_token: TokenHash) -> Text {
  // **ASK needs that bidder's own token, and SHEET needs the staff's.**
  claim before replies.to_query(state, query) {
    match query {
      :ask(paddle, _) => state.token_of(paddle) == envelope.token
      :sheet(_) => envelope.token == staff_token
    }
  }

  // A stranger is told nothing else. A caller is answered from what's on disk, unless they're
  // slowed.
  claim match protocol.parse(envelope.line) {
    none => result == "bad"
    some(parsed) => any saved_state.Database<State>.state(_) returned current {
      shown = Credentials { given: envelope.token, staff: staff_token }
      if not current.recognizes(parsed.caller(), shown) {
        result == "denied"
      } else if rate.spend returned false {
        result == "retry"
      } else {
        match parsed {
          :query(query) => result == replies.to_query(current, query)
          :command(stamp, command) => save(shown, stamp, command) returned result
        }
      }
    }
  }

  // A line that's `bad` never runs, however often it comes.
  claim if protocol.parse(envelope.line) is none { save never called }

  request = protocol.parse(envelope.line) else return "bad"
  credentials = Credentials { given: envelope.token, staff: staff_token }
  saved = database.state()
  caller = request.caller()
  if not saved.recognizes(caller, credentials) { return "denied" }

  // This comes after the token's check, so that a stranger can't use up a bidder's allowance.
  if caller is :bidder(paddle) and not rate.spend(bidder_rate, "{paddle}", 1) { return "retry" }

  match request {
    :query(query) => replies.to_query(saved, query)
    :command(stamp, command) => save(credentials, stamp, command)
  }
}

fn save(credentials: Credentials, stamp: Stamp, command: Command) -> Text {
  // **A command gets its reply only once the store says that its change is on disk.**
  claim if saved_state.Database.change failed _ {
    result == "retry"
  } else {
    saved_state.Database<State>.change<Text>(_, _) returned result
  }

  database.change(rules.no_caller(), (state, _) => {
    claim carry_out(_, credentials, stamp, command) returned result

    carry_out(edit state, credentials, stamp, command)
  }) catch e {
    // It may have been saved. Either way, it's safe to send the same datagram again.
    Log.line("can't save a command: {e}")
    "retry"
  }
}

// Makes a command's change, and returns its reply.
pub fn carry_out(
  edit state: State,
  credentials: Credentials,
  stamp: Stamp,
  command: Command,
) -> Text {
  claim State.handle(_, credentials, stamp, command) called and State.handle.calls.size == 1
  claim if (old state).verdict_on(credentials, stamp, command) is some(given) {
    result == replies.to_command(state, command, given)
  } else {
    result == "denied"
  }

  // Staff may have replaced the token while this command waited its turn.
  verdict = state.handle(credentials, stamp, command) else return "denied"
  replies.to_command(state, command, verdict)
}

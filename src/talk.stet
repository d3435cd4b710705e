// Answers one datagram. A command gets its reply only once it's safely on disk.
import server/rate
import server/rules
import ./protocol { Envelope }
import ./replies
import ./requests { Command, Stamp }
import ./state { database }
import ./tokens { Credentials, TokenHash }

// This is far more than a person can type, but stops one stuck terminal from crowding out the rest.
const bidder_rate = rate.Rate { name: "bidder requests", n: 20, per: 1s, burst: 100 }

// Returns none if the datagram should get no reply.
pub fn answer(datagram: [u8], staff_token: TokenHash) -> Text? {
  envelope = try protocol.open_envelope(datagram)
  "{envelope.line}\n{respond(envelope, staff_token)}\n"
}

// A sender's address can be forged, so a stranger's reply is always shorter than their request.
fn respond(envelope: Envelope, staff_token: TokenHash) -> Text {
  request = protocol.parse(envelope.line) else return "bad"
  credentials = Credentials { given: envelope.token, staff: staff_token }
  saved = database.state()
  caller = request.action.caller()
  if not saved.recognizes(caller, credentials) { return "denied" }

  // This comes after the token's check, so that a stranger can't use up a bidder's allowance.
  if caller is :bidder(paddle) and not rate.spend(bidder_rate, "{paddle}", 1) { return "retry" }

  match request.action {
    :query(query) => replies.to_query(saved, query)
    :command(command) => save(credentials, request.stamp, command)
  }
}

fn save(credentials: Credentials, stamp: Stamp, command: Command) -> Text {
  database.change(rules.no_caller(), (state, _) => {
    // Staff may have replaced the token while this command waited its turn.
    verdict = state.handle(credentials, stamp, command) else return "denied"
    replies.to_command(state, command, verdict)
  }) catch e {
    // It may have been saved. Either way, it's safe to send the same datagram again.
    Log.line("can't save a command: {e}")
    "retry"
  }
}

// Answers one datagram. A command gets its reply only once it's safely on disk.
import server/rules
import ./protocol { Envelope }
import ./state { database }
import ./tokens { TokenHash }

// Returns none if the datagram should get no reply.
pub fn answer(datagram: [u8], staff_token: TokenHash) -> Text? {
  envelope = try protocol.open_envelope(datagram)
  "{envelope.line}\n{respond(envelope, staff_token)}\n"
}

// A sender's address can be forged, so a stranger's reply is always shorter than their request.
fn respond(envelope: Envelope, staff_token: TokenHash) -> Text {
  request = protocol.parse(envelope.line) else return "bad"
  if not tokens.matches(envelope.token, staff_token) { return "denied" }

  database.change(rules.no_caller(), (state, _) => {
    verdict = state.handle(request.stamp, request.command)
    protocol.verdict_line(verdict, state.last_number())
  }) catch e {
    // It may have been saved. Either way, it's safe to send the same datagram again.
    Log.line("can't save a command: {e}")
    "retry"
  }
}

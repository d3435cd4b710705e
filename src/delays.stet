// Proves that a delayed or repeated packet does no harm, without assuming anything about how
// commands are numbered. Nothing calls this code.
import ./lot { Paddle }
import ./requests { Command, Stamp }
import ./state { State }
import ./talk
import ./tokens { Credentials }

pub data Packet { credentials: Credentials, stamp: Stamp, command: Command }

// Returns true if the packet changed anything.
fn deliver(edit state: State, packet: Packet) -> ProofOnly<Bool> fails nothing {
  spec before = state
  _ = state.handle(packet.credentials, packet.stamp, packet.command)
  proof_only(not identical(state, before))
}

// **A packet that's overtaken changes nothing.** In one copy of a sale it arrives on time, and
// runs. In the other, any other command of its caller's runs first, from whichever terminal.
pub fn overtaken_packet_changes_nothing(
  edit on_time: State,
  edit delayed: State,
  packet: Packet,
  other: Packet,
) -> ProofOnly<Bool> fails nothing {
  proved require identical(on_time, delayed)
  proved require packet.command.caller() == other.command.caller()
  claim result

  spec before = on_time
  _ = deliver(edit on_time, packet)
  _ = deliver(edit delayed, other)
  spec ran_on_time = not on_time.differs_only_in_early_commands(before)
  spec was_overtaken = not delayed.differs_only_in_early_commands(before)
  ran_late = deliver(edit delayed, packet)
  proof_only(if ran_on_time and was_overtaken { not ran_late })
}

// **Once a command has had any answer but `retry` or `denied`, no copy of it changes a lot, a bid,
// a link or a token, or closes a lot or the sale.** Any packets at all may come between the two,
// including other copies, and the copy may come with any token.
pub fn answered_command_never_runs_again(
  edit state: State,
  packet: Packet,
  between: [Packet],
  credentials: Credentials,
) -> ProofOnly<Bool> fails nothing {
  claim result

  reply = talk.carry_out(edit state, packet.credentials, packet.stamp, packet.command)
  if reply == "retry" or reply == "denied" { return proof_only(true) }
  for other in between {
    invariant state.is_spent(packet.command.caller(), packet.stamp)

    _ = deliver(edit state, other)
  }

  spec before = state
  _ = deliver(edit state, Packet { ..packet, credentials })
  proof_only(
    identical(state.book, before.book)
      and every paddle: Paddle { state.token_of(paddle) == before.token_of(paddle) }
  )
}

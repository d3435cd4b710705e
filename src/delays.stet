// Proves that a delayed packet does no harm, without assuming anything about how commands are
// numbered. Nothing calls this code.
import ./requests { Command, Stamp }
import ./state { State }
import ./tokens { Credentials }

pub data Packet { credentials: Credentials, stamp: Stamp, command: Command }

// Returns true if the packet changed anything.
fn deliver(edit state: State, packet: Packet) -> ProofOnly<Bool> fails nothing {
  spec before = state
  _ = state.handle(packet.credentials, packet.stamp, packet.command)
  proof_only(not identical(state, before))
}

// **A packet that's overtaken changes nothing.** In one copy of a sale it arrives on time, and
// runs. In the other, any other command of its caller's runs first, from whichever terminal.
pub fn overtaken_packet_changes_nothing(
  edit on_time: State,
  edit delayed: State,
  packet: Packet,
  other: Packet,
) -> ProofOnly<Bool> fails nothing {
  proved require identical(on_time, delayed)
  proved require packet.command.caller() == other.command.caller()
  claim result

  ran_on_time = deliver(edit on_time, packet)
  was_overtaken = deliver(edit delayed, other)
  ran_late = deliver(edit delayed, packet)
  proof_only(if ran_on_time and was_overtaken { not ran_late })
}

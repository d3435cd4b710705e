// STAFF_TOKEN=… leading --listen HOST:PORT --data FOLDER
//
// A UDP server that takes secret maximum bids before an auction. README.md has the protocol.
import cli
import error
import net
import serving
import settings
import system
import tasks
import server/saved_state
import ./delays
import ./lot { Paddle }
import ./protocol
import ./secrecy
import ./state { database, State }
import ./talk
import ./tokens { TokenHash }

// There's one way to send a reply and one way to change the sale, so their claims cover them all.
claim never uses Udp.reply except [reply_to]
claim never uses saved_state.Database.change except [talk.save]

data Options is cli.Cli {
  listen: net.Address,  // where the terminals send their datagrams
  data: cli.File,       // the folder that holds the sale
}

data Datagram { sender: net.Peer, bytes: List<u8> }

fn next_datagram(socket: net.Socket) -> tasks.Next<Datagram> {
  var bytes = List<u8>()
  match Udp.receive(socket, edit bytes, protocol.max_datagram_size) {
    :ok(_, sender) => :ok(Datagram { sender, bytes })
    :refused | :timed_out => :not_yet
    :closed | :canceled | :malformed => :done
  }
}

fn reply_to(socket: net.Socket, datagram: Datagram, staff_token: TokenHash) {
  // Only the answer to this datagram is sent, and only to its sender.
  claim before Udp.reply(_, to, bytes) {
    identical(to, datagram.sender)
      and last talk.answer(datagram.bytes, staff_token) returned some(text)
      and bytes == text.bytes
  }

  reply = talk.answer(datagram.bytes, staff_token) else return

  // If this fails, the terminal asks again, as it does when the network loses a reply.
  _ = Udp.reply(socket, datagram.sender, reply)
}

// Gives each datagram a task of its own, so that commands which come together share a disk sync.
// Returns true if it was canceled, and false if the socket failed.
fn answer_datagrams(socket: net.Socket, staff_token: TokenHash) -> Bool {
  tasks.workers<Datagram>(
    limits: tasks.request_limits,
    () => next_datagram(socket),
    datagram => reply_to(socket, datagram, staff_token),
  )

  tasks.is_canceled()
}

fn serve(address: net.Address, staff_token: TokenHash) {
  // **Nothing is answered if a bidder holds the staff's token.**
  claim before answer_datagrams(_, token) {
    any saved_state.Database<State>.state(_) returned saved {
      every paddle: Paddle { saved.token_of(paddle) != token }
    }
  }

  if not database.state().holders_of(staff_token).is_empty() {
    fail settings.invalid("STAFF_TOKEN", "is a bidder's token, so choose another")
  }

  _serving = serving.begin()
  socket = net.listen_udp(address.host, address.port)
  port = LocalPort.of_socket(socket) else panic("an open UDP socket has a port")
  Console.line("listening on {address.line_with_port(port)}")

  was_told_to_stop = tasks.cancel_when(
    () => answer_datagrams(socket, staff_token),
    () => { _ = Signal.wait_for_term() },
  )
  if not was_told_to_stop { fail error.other("the socket failed") }
}

fn read_staff_token() -> TokenHash {
  invalid = settings.invalid("STAFF_TOKEN", "has to be 32 random hex digits, in lower case")
  secret = settings.secret("STAFF_TOKEN") else fail invalid
  tokens.hash(secret.expose()) else fail invalid
}

// The exit code is 2 for a bad setting, 3 if the data is in use, 4 if it's damaged, and 1 for any
// other failure.
fn main() {
  system.private_file_modes()  // so that this machine's other users can't read the maximums
  options = cli.read<Options>("leading")
  staff_token = read_staff_token()
  with saved_state.Store = database.open_in(options.data.path()) {
    database.upkeep().run(() => serve(options.listen, staff_token))
  }
}

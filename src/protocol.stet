// Reads requests. README.md describes them.
import ./ladder { Amount }
import ./lot { LotNumber }
import ./tokens { TokenHash }

pub const max_datagram_size = 512

// A datagram is a token, a space, and a line that the reply repeats.
pub data Envelope { token: TokenHash, line: Text }

pub type Command = list_lot(lot: LotNumber, opening: Amount, reserve: Amount)

// Returns none for a datagram of some other protocol, or for one of this server's own replies.
pub fn open_envelope(datagram: [u8]) -> Envelope? {
  (token, rest) = (try datagram.utf8()).trim_end().cut(' ')
  line = try rest
  if not line.bytes.all(c => c is ' '..='~') { return none }
  Envelope { token: try tokens.hash(token), line }
}

pub fn parse(line: Str) -> Command? {
  match line.words().list() {
    ["staff", "LOT", lot, opening, reserve] => {
      :list_lot(try parse_lot(lot), try parse_amount(opening), try parse_amount(reserve))
    }
    else => none
  }
}

fn parse_lot(word: Str) -> LotNumber? { LotNumber.of(try word.parse_digits(10)) }

fn parse_amount(word: Str) -> Amount? { Amount.of(try word.parse_digits(10)) }

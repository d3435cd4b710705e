// Reads requests and writes replies. README.md describes them.
import sha256
import ./ladder { Amount }
import ./lot { LotNumber }
import ./requests { Command, Request, RequestNumber, Stamp, Verdict }
import ./tokens { TokenHash }

pub const max_datagram_size = 512

// A datagram is a token, a space, and a line that the reply repeats.
pub data Envelope { token: TokenHash, line: Text }

// Returns none for a datagram of some other protocol, or for one of this server's own replies.
pub fn open_envelope(datagram: [u8]) -> Envelope? {
  (token, rest) = (try datagram.utf8()).trim_end().cut(' ')
  line = try rest
  if not line.bytes.all(c => c is ' '..='~') { return none }
  Envelope { token: try tokens.hash(token), line }
}

pub fn parse(line: Str) -> Request? {
  words = line.words().list()
  [sender, digits, ..] = words[..] else return none
  number = try RequestNumber.of(try digits.parse_digits(10))
  stamp = Stamp { number, fingerprint: sha256.sha256(line) }
  if sender != "staff" { return none }
  Request { stamp, command: try parse_staff_command(words[2..]) }
}

fn parse_staff_command(words: [Str]) -> Command? {
  match words {
    ["LOT", lot, opening, reserve] => {
      :list_lot(try parse_lot(lot), try parse_amount(opening), try parse_amount(reserve))
    }
    else => none
  }
}

fn parse_lot(word: Str) -> LotNumber? { LotNumber.of(try word.parse_digits(10)) }

fn parse_amount(word: Str) -> Amount? { Amount.of(try word.parse_digits(10)) }

pub fn verdict_line(verdict: Verdict, last_number: Int) -> Text {
  "{verdict.name} last={last_number}"
}

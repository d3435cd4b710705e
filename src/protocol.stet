// Reads requests. README.md describes them.
import sha256
import ./book { Group }
import ./ladder { Amount }
import ./lot { LotNumber, Paddle }
import ./requests { Command, Query, Request, RequestNumber, Stamp }
import ./tokens { TokenHash }

pub const max_datagram_size = 512

// A datagram is a token, a space, and a line that the reply repeats.
pub data Envelope { token: TokenHash, line: Text }

// Returns none for a datagram of some other protocol, or for one of this server's own replies.
pub fn open_envelope(datagram: [u8]) -> Envelope? {
  (token, rest) = (try datagram.utf8()).trim_end().cut(' ')
  line = try rest
  if not line.bytes.all(c => c is ' '..='~') { return none }
  Envelope { token: try tokens.hash(token), line }
}

pub fn parse(line: Str) -> Request? {
  // **A bid is for the paddle, the lot and the maximum that were written,** under the number given.
  claim if result is some(:command(stamp, :bid(paddle, lot, maximum))) {
    written = line.word_list()
    written.size == 5
      and written[2] == "BID"
      and paddle == value_of_digits(written[0], 10)
      and stamp.number == value_of_digits(written[1], 10)
      and lot == value_of_digits(written[3], 10)
      and maximum == value_of_digits(written[4], 10)
  }

  // **A withdrawal is of the bid that was written,** and a bidder's can't name another paddle.
  claim if result is some(:command(_, :withdraw(paddle, lot))) {
    written = line.word_list()
    written.size == 4
      and written[2] == "WITHDRAW"
      and paddle == value_of_digits(written[0], 10)
      and lot == value_of_digits(written[3], 10)
  }

  claim if result is some(:command(_, :staff_withdraw(paddle, lot))) {
    written = line.word_list()
    written.size == 5
      and written[0] == "staff"
      and written[2] == "WITHDRAW"
      and paddle == value_of_digits(written[3], 10)
      and lot == value_of_digits(written[4], 10)
  }

  // **Only REPLACE replaces a token,** and only for the paddle that was written.
  claim if result is some(:command(_, :replace_token(paddle, _))) {
    written = line.word_list()
    written.size == 5
      and written[0] == "staff"
      and written[2] == "REPLACE"
      and paddle == value_of_digits(written[3], 10)
  }

  // **A CLOSE that names a lot is for that lot,** and never for the whole sale.
  claim if result is some(:command(_, :close_lot(lot))) {
    written = line.word_list()
    written.size == 4
      and written[0] == "staff"
      and written[2] == "CLOSE"
      and lot == value_of_digits(written[3], 10)
  }

  // **Only staff's `CLOSE ALL` closes the sale.**
  claim if result is some(:command(_, :close_all)) {
    written = line.word_list()
    written.size == 4 and written[0] == "staff" and written[2] == "CLOSE" and written[3] == "ALL"
  }

  // The whole line decides what counts as a copy, so one command never gets another's verdict.
  claim if result is some(:command(stamp, _)) { stamp.fingerprint == sha256.sha256(line) }

  words = line.words().list()
  [sender, digits, ..] = words[..] else return none
  action = if sender == "staff" {
    try parse_staff_action(words[2..])
  } else {
    try parse_bidder_action(try parse_paddle(sender), words[2..])
  }

  match action {
    :query(query) => if digits.bytes.all(c => c.is_digit()) { :query(query) } else { none }
    :command(command) => {
      number = try RequestNumber.of(try digits.parse_digits(10))
      :command(Stamp { number, fingerprint: sha256.sha256(line) }, command)
    }
  }
}

type Action = command(Command) | query(Query)

fn parse_staff_action(words: [Str]) -> Action? {
  match words {
    ["LOT", lot, opening, reserve] => {
      :command(:list_lot(try parse_lot(lot), try parse_amount(opening), try parse_amount(reserve)))
    }
    ["BIDDER", paddle, token] =>
      :command(:register(try parse_paddle(paddle), try tokens.hash(token)))
    ["REPLACE", paddle, token] =>
      :command(:replace_token(try parse_paddle(paddle), try tokens.hash(token)))
    ["WITHDRAW", paddle, lot] =>
      :command(:staff_withdraw(try parse_paddle(paddle), try parse_lot(lot)))
    ["CLOSE", "ALL"] => :command(:close_all)
    ["CLOSE", lot] => :command(:close_lot(try parse_lot(lot)))
    ["SHEET", lot] => :query(:sheet(try parse_lot(lot)))
    else => none
  }
}

fn parse_bidder_action(paddle: Paddle, words: [Str]) -> Action? {
  match words {
    ["BID", lot, maximum] => :command(:bid(paddle, try parse_lot(lot), try parse_amount(maximum)))
    ["LINK", _, _, ..] => :command(:link(paddle, try parse_group(words[1..])))
    ["WITHDRAW", lot] => :command(:withdraw(paddle, try parse_lot(lot)))
    ["ASK", lot] => :query(:ask(paddle, try parse_lot(lot)))
    else => none
  }
}

fn parse_group(words: [Str]) -> Group? {
  var lots = List<LotNumber>()
  for word in words {
    lot = try parse_lot(word)
    if lots.has(lot) { return none }
    lots.push(lot)
  }

  Group.of(lots)
}

fn parse_paddle(word: Str) -> Paddle? { Paddle.of(try word.parse_digits(10)) }

fn parse_lot(word: Str) -> LotNumber? { LotNumber.of(try word.parse_digits(10)) }

fn parse_amount(word: Str) -> Amount? { Amount.of(try word.parse_digits(10)) }

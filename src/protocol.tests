test "any datagram can be read without a panic" (datagram: List<u8>, line: Text) {
  _ = open_envelope(datagram)
  _ = parse(line)
}

fn command_in(line: Str) -> Command? {
  if parse(line) is some(:command(_, command)) { command } else { none }
}

test "a bid reads back as it was written" (
  paddle: Paddle,
  number: RequestNumber,
  lot: LotNumber,
  maximum: Amount,
) {
  line = "{paddle} {number} BID {lot} {maximum}"
  expect parse(line) is some(:command(stamp, _)) and stamp.number == number
  expect command_in(line) == Command.bid(paddle, lot, maximum)
}

test "a lot, a question and a close read back as they were written" (
  paddle: Paddle,
  lot: LotNumber,
  opening: Amount,
  reserve: Amount,
) {
  expect command_in("staff 1 LOT {lot} {opening} {reserve}")
    == Command.list_lot(lot, opening, reserve)
  expect command_in("staff 1 CLOSE ALL") == Command.close_all
  expect command_in("staff 1 CLOSE {lot}") == Command.close_lot(lot)
  expect parse("staff 1 SHEET {lot}") == Request.query(:sheet(lot))
  expect parse("{paddle} 1 ASK {lot}") == Request.query(:ask(paddle, lot))
}

test "both kinds of withdrawal read back as they were written" (paddle: Paddle, lot: LotNumber) {
  expect command_in("{paddle} 1 WITHDRAW {lot}") == Command.withdraw(paddle, lot)
  expect command_in("staff 1 WITHDRAW {paddle} {lot}") == Command.staff_withdraw(paddle, lot)
}

test "a link keeps its order of choice, and is read only if it has two or more different lots" (
  paddle: Paddle,
  group: Group,
) {
  line = "{paddle} 1 LINK {group.map(lot => "{lot}").join(" ")}"
  if group.size >= 2 and Set.of(group).size == group.size {
    expect command_in(line) == Command.link(paddle, group)
  } else {
    expect parse(line) is none
  }
}

// A longer LINK is left out, since without one of its lots it's a shorter link.
test "a request with any of its fields left blank isn't read as another request" {
  line = each(
    "staff 1 LOT 2 300 400",
    "staff 1 BIDDER 2 {"3".repeat(32)}",
    "staff 1 REPLACE 2 {"3".repeat(32)}",
    "staff 1 WITHDRAW 2 3",
    "staff 1 CLOSE 2",
    "staff 1 CLOSE ALL",
    "staff 1 SHEET 2",
    "1 2 BID 3 400",
    "1 2 LINK 3 4",
    "1 2 WITHDRAW 3",
    "1 2 ASK 3",
  )
  expect parse(line) is not none

  fields = line.words().list()
  for blanks in 1..1 << fields.size {
    typed = List.filled_by(fields.size, i => if (blanks >> i) % 2 == 1 { "" } else { fields[i] })
    expect parse(typed.join(" ")) is none
  }
}

test "a token is 32 lower-case hex digits, and each of them counts" {
  token = "0123456789abcdef".repeat(2)
  hash = tokens.hash(token) else panic("it's a token")
  for at in 0..32 {
    other = if token[at] == '0' { "1" } else { "0" }
    expect tokens.hash("{token[..at]}{other}{token[at + 1..]}") is some(changed) and changed != hash
  }

  for bad in [token[1..], "{token}0", "g{token[1..]}", token.upper_ascii()] {
    expect tokens.hash(bad) is none
  }
}

test "a line with a number that's out of range, or the wrong words, isn't a request" {
  line = each(
    "",
    "1",
    "1 1",
    "0 1 ASK 1",
    "10000 1 ASK 1",
    "1 0 BID 1 100",
    "1 9223372036854775808 BID 1 100",
    "staff 0 CLOSE ALL",
    "1 -1 ASK 1",
    "1 +1 ASK 1",
    "1 1.5 ASK 1",
    "staff 99999999999999999999x SHEET 1",
    "1 1 ASK 10000",
    "1 1 BID 1",
    "1 1 BID 1 0",
    "1 1 BID 1 -5",
    "1 1 BID 1 1.5",
    "1 1 BID 1 5 5",
    "1 1 CLOSE",
    "1 1 CLOSE 1",
    "1 1 CLOSE ALL",
    "staff 1 CLOSE all",
    "staff 1 CLOSE ALL 1",
    "staff 1 CLOSE 0",
    "staff 1 CLOSE 10000",
    "staff 1 CLOSE one",
    "staff 1 CLOSE 1 2",
    "1 1 LOT 1 1 1",
    "staff 1 BID 1 100",
    "staff 1 BIDDER 1 short",
    "staff 1 REPLACE 1 short",
    "staff 1 REPLACE 10000 {"3".repeat(32)}",
    "1 1 REPLACE 1 {"3".repeat(32)}",
    "1 1 WITHDRAW",
    "1 1 WITHDRAW 0",
    "1 1 WITHDRAW 1 1",
    "staff 1 WITHDRAW 1",
    "staff 1 WITHDRAW 10000 1",
    "staff 1 WITHDRAW 1 1 1",
  )
  expect parse(line) is none
}

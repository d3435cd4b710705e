test "any datagram can be read without a panic" (datagram: List<u8>, line: Text) {
  _ = open_envelope(datagram)
  _ = parse(line)
}

test "a bid reads back as it was written" (
  paddle: Paddle,
  number: RequestNumber,
  lot: LotNumber,
  maximum: Amount,
) {
  request = parse("{paddle} {number} BID {lot} {maximum}")
  expect request?.stamp.number == number
  expect request?.action == Action.command(:bid(paddle, lot, maximum))
}

test "a line with a number that's out of range, or the wrong words, isn't a request" {
  line = each(
    "",
    "1",
    "1 1",
    "0 1 ASK 1",
    "10000 1 ASK 1",
    "1 0 ASK 1",
    "1 9223372036854775808 ASK 1",
    "1 1 ASK 10000",
    "1 1 BID 1",
    "1 1 BID 1 0",
    "1 1 BID 1 -5",
    "1 1 BID 1 1.5",
    "1 1 BID 1 5 5",
    "1 1 CLOSE",
    "1 1 LOT 1 1 1",
    "staff 1 BID 1 100",
    "staff 1 BIDDER 1 short",
  )
  expect parse(line) is none
}

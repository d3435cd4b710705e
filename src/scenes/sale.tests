// What the scenes share. A scene runs the real main on a simulated network, disk and clock, and
// talks to it as terminals do.
import server/scenarios { udp_connect_to, write_bytes }
import ../main

pub const ann = 11
pub const bob = 12
pub const cy = 13
pub const dee = 14

pub fn token_of(paddle: Int) -> Text { paddle.hex(32) }

pub const staff_token = "5".repeat(32)
pub const spare_token = token_of(111)

// ## Starting a server

pub fn with_server(scenario: fn()) {
  scenarios.run(
    main.main,
    settings: ["STAFF_TOKEN={staff_token}", "--listen", "127.0.0.1:8090", "--data", "sale"],
    scenario,
  )
}

// Staff list a lot for each of the sellers' minimums, numbered from 1 and opening at 100, and then
// register the paddles. With the defaults, their next number is 7.
pub fn with_sale(
  minimums: [Int] = [100, 100, 250],
  paddles: [Int] = [ann, bob, cy],
  scenario: fn(),
) {
  with_server(() => {
    lots = List.filled_by(minimums.size, i => "LOT {i + 1} 100 {minimums[i]}")
    bidders = paddles.map(paddle => "BIDDER {paddle} {token_of(paddle)}")
    for i, command in lots + bidders { expect staff("{i + 1} {command}") == "ok last={i + 1}" }

    scenario()
  })
}

// ## Sending a request

// Returns the reply, which is empty if there wasn't one.
pub fn exchange(terminal: Str, datagram: [u8]) -> Text {
  udp_connect_to(terminal, 8090)
  write_bytes(terminal, datagram, 5s).bytes().utf8_lossy()
}

// Returns the rest of the reply, after the line that repeats the request.
pub fn send(terminal: Str, token: Str, line: Str) -> Text {
  exchange(terminal, "{token} {line}").trim_prefix("{line}\n").trim_end()
}

pub fn staff(request: Str) -> Text { send("desk", staff_token, "staff {request}") }

pub fn bidder(paddle: Int, request: Str) -> Text {
  send("terminal-{paddle}", token_of(paddle), "{paddle} {request}")
}

// ## Commands that have to get `ok`

// Sends commands under their caller's next numbers, starting at `first`.
pub fn bidder_sends(paddle: Int, first: Int, commands: [Str]) {
  for i, command in commands {
    expect bidder(paddle, "{first + i} {command}").starts_with("ok last={first + i}\n")
  }
}

pub fn staff_withdraw(number: Int, paddle: Int, lot: Int) {
  expect staff("{number} WITHDRAW {paddle} {lot}") == "ok last={number}"
}

pub fn staff_close(number: Int, lot: Int) {
  expect staff("{number} CLOSE {lot}") == "ok last={number}"
}

// ## Asking about a lot

// The rest of the lot's line, in the reply to this bidder's ASK.
pub fn sees(paddle: Int, lot: Int) -> Text? {
  reply = bidder(paddle, "1 ASK {lot}")
  copy try reply.lines().filter_map(line => line.strip_prefix("lot={lot} ")).first()
}

// The rest of the lot's line on its sheet, or else the whole reply.
pub fn sheet(lot: Int) -> Text {
  reply = staff("1 SHEET {lot}")
  if reply.cut_text("\nlot={lot} ") is (verdict, some(line)) and verdict.starts_with("ok last=") {
    return line
  }

  reply
}

// These tests run the real main on a simulated network, disk and clock.
import server/scenarios { checkpoint, send_sigterm, stored_rows, udp_connect_to, write_bytes }

with scenarios

const staff_token = "5".repeat(32)

fn with_server(scenario: fn()) {
  scenarios.run(
    main,
    settings: ["STAFF_TOKEN={staff_token}", "--listen", "127.0.0.1:8090", "--data", "sale"],
    scenario,
  )
}

// Returns the reply, which is empty if there wasn't one.
fn exchange(terminal: Str, datagram: [u8]) -> Text {
  udp_connect_to(terminal, 8090)
  write_bytes(terminal, datagram, 5s).bytes().utf8_lossy()
}

// Returns the rest of the reply, after the line that repeats the request.
fn send(terminal: Str, token: Str, line: Str) -> Text {
  exchange(terminal, "{token} {line}").trim_prefix("{line}\n").trim_end()
}

fn staff(request: Str) -> Text { send("desk", staff_token, "staff {request}") }

fn token_of(paddle: Int) -> Text { paddle.hex(32) }

fn bidder(paddle: Int, request: Str) -> Text {
  send("terminal-{paddle}", token_of(paddle), "{paddle} {request}")
}

const ann = 11
const bob = 12
const cy = 13

// Lots 1 and 2 have no minimum but their opening bid of 100, and lot 3's is 250. Staff's next
// number is 7.
fn with_sale(scenario: fn()) {
  with_server(() => {
    var commands: List<Text> = ["LOT 1 100 100", "LOT 2 100 100", "LOT 3 100 250"]
    for paddle in [ann, bob, cy] { commands.push("BIDDER {paddle} {token_of(paddle)}") }
    for i, command in commands { expect staff("{i + 1} {command}") == "ok last={i + 1}" }

    scenario()
  })
}

test "only staff can list a lot" {
  with_server(() => {
    expect send("stranger", "0".repeat(32), "staff 1 LOT 1 100 250") == "denied"
    expect stored_rows("book.lots").is_empty()
    expect staff("1 LOT 1 100 250") == "ok last=1"
    expect stored_rows("book.lots").size == 1
  })
}

test "a copy of a command gets the same verdict, and one that was overtaken changes nothing" {
  with_server(() => {
    expect staff("5 LOT 1 100 250") == "ok last=5"
    listed = stored_rows("book.lots")
    expect staff("5 LOT 1 100 250") == "ok last=5"
    expect staff("4 LOT 1 100 999") == "stale last=5"
    expect staff("5 LOT 1 100 999") == "stale last=5"
    expect stored_rows("book.lots") == listed

    expect staff("6 LOT 1 100 999") == "ok last=6"
    expect stored_rows("book.lots") != listed
  })
}

test "a bidder can ask about a lot" {
  with_sale(() => {
    expect bidder(ann, "1 ASK 3") == "ok last=0\nlot=3 next=100"
    expect bidder(ann, "1 ASK 4") == "no_lot last=0"
  })
}

test "a token works only for its owner, and only until staff replace it" {
  with_sale(() => {
    expect send("thief", token_of(bob), "{ann} 1 ASK 1") == "denied"
    expect send("thief", staff_token, "{ann} 1 ASK 1") == "denied"
    expect send("thief", token_of(ann), "staff 7 LOT 1 1 1") == "denied"
    expect bidder(99, "1 ASK 1") == "denied"

    expect staff("7 BIDDER {ann} {token_of(99)}") == "ok last=7"
    expect staff("4 BIDDER {ann} {token_of(ann)}") == "stale last=7"
    expect bidder(ann, "1 ASK 1") == "denied"
    expect send("ann", token_of(99), "{ann} 1 ASK 1").starts_with("ok")
  })
}

test "a reply repeats its request, without the token" {
  with_server(() => {
    expect exchange("desk", "{staff_token} staff HELLO\r\n") == "staff HELLO\nbad\n"
  })
}

test "a datagram that isn't a request gets no reply" {
  with_server(() => {
    expect exchange("stranger", "hello there") == ""
    expect exchange("stranger", [0, 1, 255]) == ""
    expect exchange("stranger", "{staff_token} staff HELLO\nbad\n") == ""
    expect exchange("stranger", "{staff_token} {"x".repeat(480)}") == ""
  })
}

test "the server stops promptly when it's told to" {
  with_server(() => {
    since = checkpoint()
    send_sigterm()
    expect since.exit_codes() == [0] and checkpoint().at - since.at < 1000
  })
}

test "the server doesn't start with a staff token that could be guessed" {
  scenarios.run(main, autostart: false, settings: ["STAFF_TOKEN=secret"], () => {
    result = scenarios.run_command("--listen 127.0.0.1:8090 --data sale")
    expect result.exit_code == 2 and result.stderr.contains("STAFF_TOKEN")
  })
}

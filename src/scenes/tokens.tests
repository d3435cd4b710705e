// Who may call, and how staff hand out and replace the tokens.
import tasks
import server/scenarios { checkpoint, power_loss, send_sigterm, start, stored_rows }
import ../main
import ./sale {
  ann, bidder, bidder_sends, bob, dee, send, spare_token, staff, staff_token, token_of, with_sale,
  with_server,
}

with scenarios

test "only staff can list a lot" {
  with_server(() => {
    expect send("stranger", "0".repeat(32), "staff 1 LOT 1 100 250") == "denied"
    expect stored_rows("book.lots").is_empty()
    expect staff("1 LOT 1 100 250") == "ok last=1"
    expect stored_rows("book.lots").size == 1
  })
}

test "a token works only for its owner, and only until staff replace it" {
  with_sale(() => {
    expect send("thief", token_of(bob), "{ann} 1 ASK 1") == "denied"
    expect send("thief", staff_token, "{ann} 1 ASK 1") == "denied"
    expect send("thief", token_of(ann), "staff 7 LOT 1 1 1") == "denied"
    expect bidder(99, "1 ASK 1") == "denied"

    expect staff("7 REPLACE {ann} {token_of(99)}") == "ok last=7"
    expect staff("4 BIDDER {ann} {token_of(ann)}") == "stale last=7"
    expect bidder(ann, "1 ASK 1") == "denied"
    expect send("ann", token_of(99), "{ann} 1 ASK 1").starts_with("ok")
  })
}

// ## Registering a bidder

test "a token that staff paste twice doesn't let one bidder act as another" {
  with_sale(() => {
    for _ in 0..2 {
      expect staff("7 BIDDER {dee} {token_of(ann)}") == "token_used last=7"
    }

    expect staff("8 REPLACE {bob} {token_of(ann)}") == "token_used last=8"
    for paddle in [dee, bob] {
      expect send("ann", token_of(ann), "{paddle} 1 ASK 1") == "denied"
    }

    for paddle in [ann, bob] { expect bidder(paddle, "1 ASK 1").starts_with("ok") }
  })
}

test "a mistyped paddle doesn't give a bidder's account to a newcomer" {
  with_sale(() => {
    _ = bidder(ann, "1 BID 1 5000")
    expect staff("7 BIDDER {ann} {spare_token}") == "paddle_used last=7"
    expect send("newcomer", spare_token, "{ann} 1 ASK 1") == "denied"
    expect bidder(ann, "1 ASK 1")
      == "ok last=1\nlot=1 you=leading price=100 next=5500 reserve=met max=5000"

    expect staff("8 BIDDER {ann} {token_of(bob)}") == "paddle_used last=8"
    expect staff("9 BIDDER {ann} {token_of(ann)}") == "ok last=9"
  })
}

test "of two desks that give out one token at once, only one does" {
  with_sale(() => {
    replies = simulate(only: [], () => tasks.map([7, 8], number => {
      send("desk-{number}", staff_token, "staff {number} BIDDER {number} {token_of(99)}")
    }))

    expect replies[0] == "ok last=7" and replies[1] is "token_used last=8" | "early last=6"
    expect send("guest", token_of(99), "7 1 ASK 1").starts_with("ok")
    expect send("guest", token_of(99), "8 1 ASK 1") == "denied"
  })
}

test "of two desks that register one paddle at once, only one does" {
  with_sale(() => {
    replies = simulate(only: [], () => tasks.map([7, 8], number => {
      send("desk-{number}", staff_token, "staff {number} BIDDER {dee} {token_of(number)}")
    }))

    expect replies[0] == "ok last=7" and replies[1] is "paddle_used last=8" | "early last=6"
    expect send("guest", token_of(7), "{dee} 1 ASK 1").starts_with("ok")
    expect send("guest", token_of(8), "{dee} 1 ASK 1") == "denied"
  })
}

// ## Replacing a token

test "a new token takes over its paddle's bids and numbers, and the old one can be put back" {
  with_sale(() => {
    _ = bidder(ann, "1 BID 1 5000")
    expect staff("7 REPLACE {dee} {token_of(bob)}") == "no_bidder last=7"
    expect staff("8 REPLACE {ann} {token_of(bob)}") == "token_used last=8"
    expect staff("9 REPLACE {ann} {spare_token}") == "ok last=9"
    expect bidder(ann, "1 ASK 1") == "denied"
    expect send("ann", spare_token, "{ann} 1 ASK 1")
      == "ok last=1\nlot=1 you=leading price=100 next=5500 reserve=met max=5000"

    expect staff("10 REPLACE {ann} {token_of(ann)}") == "ok last=10"
    expect bidder(ann, "2 REPLACE {ann} {spare_token}") == "bad"
    bidder_sends(ann, 2, ["BID 2 5000"])
  })
}

test "a token that has been replaced is free for another paddle" {
  with_sale(() => {
    _ = bidder(ann, "1 BID 1 300")
    expect staff("7 BIDDER {dee} {token_of(ann)}") == "token_used last=7"
    expect staff("8 REPLACE {ann} {spare_token}") == "ok last=8"
    expect staff("9 BIDDER {dee} {token_of(ann)}") == "ok last=9"
    expect send("dee", token_of(ann), "{dee} 1 ASK 1").starts_with("ok last=0\n")
    expect bidder(ann, "2 ASK 1") == "denied"
  })
}

test "a token isn't replaced by a thief, or by a copy of a refused REPLACE after a power failure" {
  with_sale(() => {
    expect send("thief", token_of(bob), "staff 7 REPLACE {ann} {token_of(99)}") == "denied"
    expect staff("7 REPLACE {dee} {token_of(99)}") == "no_bidder last=7"
    power_loss()
    start([])
    expect staff("7 REPLACE {dee} {token_of(99)}") == "no_bidder last=7"
    expect staff("8 BIDDER {dee} {token_of(dee)}") == "ok last=8"
    expect staff("7 REPLACE {dee} {token_of(99)}") == "stale last=8"
    for paddle in [ann, dee] { expect bidder(paddle, "1 ASK 1").starts_with("ok") }
  })
}

// ## The staff's token

test "a bidder can't be given the staff's token" {
  with_sale(() => {
    expect staff("7 REPLACE {bob} {staff_token}") == "token_used last=7"
    expect staff("8 BIDDER {dee} {staff_token}") == "token_used last=8"
    for paddle in [bob, dee] {
      expect send("guest", staff_token, "{paddle} 1 ASK 1") == "denied"
    }

    expect bidder(bob, "1 ASK 1").starts_with("ok")
  })
}

test "the server doesn't start with a staff token that could be guessed" {
  scenarios.run(main.main, autostart: false, settings: ["STAFF_TOKEN=secret"], () => {
    result = scenarios.run_command("--listen 127.0.0.1:8090 --data sale")
    expect result.exit_code == 2 and result.stderr.contains("STAFF_TOKEN")
  })
}

test "the server doesn't start with a staff token that a bidder holds" {
  with_sale(() => {
    send_sigterm()
    since = checkpoint()
    start(["STAFF_TOKEN={token_of(bob)}"])
    expect since.exit_codes() == [2] and since.was_logged("STAFF_TOKEN")
    expect not since.was_logged(token_of(bob)) and since.output() == ""
  })
}

test "a start with the wrong staff token leaves the bids and the tokens as they were" {
  with_sale(() => {
    _ = bidder(ann, "1 BID 3 900")
    expect staff("7 REPLACE {ann} {spare_token}") == "ok last=7"
    send_sigterm()
    result =
      scenarios.run_command("STAFF_TOKEN={token_of(bob)} --listen 127.0.0.1:8090 --data sale")
    expect result.exit_code == 2 and result.stderr.contains("STAFF_TOKEN")

    start([])
    expect send("ann", spare_token, "{ann} 2 ASK 3")
      == "ok last=1\nlot=3 you=leading price=250 next=950 reserve=met max=900"
  })
}

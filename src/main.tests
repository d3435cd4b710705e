// These tests run the real main on a simulated network, disk and clock.
import tasks
import server/scenarios { checkpoint, power_loss, send_sigterm, set_disk_fault, start }
import ./scenes/sale {
  ann, bidder, bidder_sends, bob, cy, dee, exchange, sees, send, sheet, spare_token, staff,
  staff_close, staff_token, staff_withdraw, token_of, with_sale, with_server,
}

with scenarios

test "a bidder can ask about a lot" {
  with_sale(() => {
    expect bidder(ann, "1 ASK 3")
      == "ok last=0\nlot=3 you=no_bid price=none next=100 reserve=unmet max=none"
    expect bidder(ann, "1 ASK 4") == "no_lot last=0"
  })
}

test "each reply says who leads, the price and the next acceptable bid" {
  with_sale(() => {
    expect bidder(ann, "1 BID 3 99")
      == "too_low last=1\nlot=3 you=no_bid price=none next=100 reserve=unmet max=none"
    expect bidder(ann, "2 BID 3 200")
      == "ok last=2\nlot=3 you=leading price=100 next=220 reserve=unmet max=200"
    expect bidder(bob, "1 BID 3 109")
      == "too_low last=1\nlot=3 you=no_bid price=100 next=110 reserve=unmet max=none"
    expect bidder(bob, "2 BID 3 110")
      == "ok last=2\nlot=3 you=outbid price=120 next=130 reserve=unmet max=110"
    expect bidder(bob, "3 BID 3 500")
      == "ok last=3\nlot=3 you=leading price=250 next=550 reserve=met max=500"
    expect bidder(ann, "3 ASK 3")
      == "ok last=2\nlot=3 you=outbid price=250 next=270 reserve=met max=200"
    expect bidder(ann, "3 BID 4 500") == "no_lot last=3"
  })
}

test "there's no next bid above the largest amount" {
  with_sale(() => {
    expect bidder(ann, "1 BID 1 1000000000001") == "bad"
    expect bidder(ann, "1 BID 1 1000000000000")
      == "ok last=1\nlot=1 you=leading price=100 next=none reserve=met max=1000000000000"
  })
}

test "a leader who enters the same maximum again, under a new number, pays no more" {
  with_sale(() => {
    _ = bidder(ann, "1 BID 1 300")
    expect bidder(ann, "2 BID 1 300")
      == "too_low last=2\nlot=1 you=leading price=100 next=320 reserve=met max=300"
  })
}

test "a reply about a linked lot covers its whole group" {
  with_sale(() => {
    expect bidder(ann, "1 LINK 2 1").starts_with("ok last=1\nlot=2 you=no_bid")
    _ = bidder(ann, "2 BID 2 300")
    expect bidder(ann, "3 BID 1 200") == """
      ok last=3
      lot=2 you=leading price=100 next=320 reserve=met max=300
      lot=1 you=waiting price=none next=220 reserve=unmet max=200
      """

    _ = bidder(bob, "1 BID 2 400")
    expect bidder(ann, "4 ASK 2") == """
      ok last=3
      lot=2 you=outbid price=320 next=340 reserve=met max=300
      lot=1 you=leading price=100 next=220 reserve=met max=200
      """
  })
}

test "a refused link shows the linked lot that it left out" {
  with_sale(() => {
    bidder_sends(ann, 1, ["LINK 1 2", "BID 2 200"])
    expect bidder(ann, "3 LINK 1 3") == """
      splits_group last=3
      lot=1 you=no_bid price=none next=100 reserve=unmet max=none
      lot=3 you=no_bid price=none next=100 reserve=unmet max=none
      lot=2 you=leading price=100 next=220 reserve=met max=200
      """
  })
}

test "a link names from two to ten different lots" {
  with_sale(() => {
    for lots in ["1", "1 1", "1 x", "1 2 3 4 5 6 7 8 9 10 11"] {
      expect bidder(ann, "1 LINK {lots}") == "bad"
    }

    expect bidder(ann, "1 LINK 1 2 3 4 5 6 7 8 9 10").starts_with("no_lot last=1")
  })
}

test "a lot's terms are fixed by its first bid" {
  with_sale(() => {
    _ = bidder(ann, "1 BID 1 300")
    expect staff("7 LOT 1 100 300") == "has_bids last=7"
  })
}

test "of equal maximums that come at once, each with a copy, one leads and is told so" {
  with_sale(() => {
    replies = simulate(only: [], () => tasks.map_index(4, i => {
      paddle = ann + i % 2
      send("terminal-{i}", token_of(paddle), "{paddle} 1 BID 1 300")
    }))

    expect replies.all(reply => reply.starts_with("ok last=1"))
    (leader, loser) = if replies[0].contains("you=leading") { (ann, bob) } else { (bob, ann) }
    expect bidder(leader, "2 ASK 1").contains("you=leading price=300")
    expect bidder(loser, "2 ASK 1").contains("you=outbid price=300")
  })
}

// This runs many times, each with a different fault inside `simulate`: a crash, a power loss, a
// full disk or a failed sync, at each write and sync in turn.
test "whatever fails, a bid and the moves that it causes are kept together, and once" {
  with_sale(() => {
    for request in ["1 LINK 1 2", "2 BID 1 300", "3 BID 2 300"] { _ = bidder(ann, request) }

    reply = simulate(() => bidder(bob, "1 BID 1 400"))

    before = """
      ok last=3
      lot=1 you=leading price=100 next=320 reserve=met max=300
      lot=2 you=waiting price=none next=320 reserve=unmet max=300
      """
    after = """
      ok last=3
      lot=1 you=outbid price=320 next=340 reserve=met max=300
      lot=2 you=leading price=100 next=320 reserve=met max=300
      """
    seen = bidder(ann, "4 ASK 1")
    expect seen == after or (seen == before and not reply.starts_with("ok"))

    // Bob's first terminal may still hold a copy of the earlier reply.
    expect send("another-terminal", token_of(bob), "{bob} 1 BID 1 400")
      == "ok last=1\nlot=1 you=leading price=320 next=420 reserve=met max=400"
    power_loss()
    start([])
    expect bidder(ann, "5 ASK 1") == after
  })
}

// A copy edits nothing, so it has no write of its own to wait for.
test "whatever fails, a copy that overlaps its original confirms only what's on disk" {
  with_sale(() => {
    replies = simulate(() => tasks.map_index(2, i => {
      send("terminal-{i}", token_of(ann), "{ann} 1 BID 1 300")
    }))

    power_loss()
    start([])
    seen = bidder(ann, "2 ASK 1")
    kept = "ok last=1\nlot=1 you=leading price=100 next=320 reserve=met max=300"
    lost = "ok last=0\nlot=1 you=no_bid price=none next=100 reserve=unmet max=none"
    expect seen == kept or (seen == lost and not replies.any(reply => reply.starts_with("ok")))
  })
}

test "while a bid is on its way to the disk, neither a copy nor a question confirms it" {
  with_sale(() => {
    set_disk_fault(:slow(10s))
    requests = ["1 BID 1 300", "1 BID 1 300", "2 ASK 1"]
    replies = tasks.map_index(requests.size, i => {
      scenarios.wait(200ms * i)
      send("terminal-{i}", token_of(ann), "{ann} {requests[i]}")
    })

    // The terminals stop waiting after 5 s, which is before the disk has synced.
    expect replies
      == ["", "", "ok last=0\nlot=1 you=no_bid price=none next=100 reserve=unmet max=none"]
  })
}

test "a bidder whose linked bids race with a rival's leads on exactly one lot" {
  with_sale(() => {
    for request in ["1 LINK 1 2 3", "2 BID 1 300", "3 BID 2 300"] { _ = bidder(ann, request) }

    racers = [(ann, "4 BID 3 300"), (bob, "1 BID 1 400"), (cy, "1 BID 2 400")]
    _ = simulate(only: [], () => tasks.map(racers, ((paddle, request)) => bidder(paddle, request)))
    expect bidder(ann, "5 ASK 1") == """
      ok last=4
      lot=1 you=outbid price=320 next=340 reserve=met max=300
      lot=2 you=outbid price=320 next=340 reserve=met max=300
      lot=3 you=leading price=250 next=320 reserve=met max=300
      """
  })
}

test "a bid that can't be saved isn't confirmed or shown, and can be sent again" {
  with_sale(() => {
    set_disk_fault(:full)
    expect bidder(ann, "1 BID 1 300") == "retry"
    expect bidder(bob, "1 ASK 1").contains("price=none")

    set_disk_fault(:ok)
    expect bidder(ann, "1 BID 1 300").starts_with("ok last=1\nlot=1 you=leading price=100")
  })
}

// The replies are written out in full, so they have to be the same whatever the secrets are.
test "no reply to a rival, to staff or to a stranger depends on a maximum or a minimum" {
  (leading, waiting, minimum) =
    each((330, 100, 331), (499, 345, 500), (999_999_999_999, 1_000_000_000_000, 1_000_000_000_000))

  with_sale(() => {
    expect staff("7 LOT 1 100 {minimum}") == "ok last=7"
    for request in ["1 LINK 1 2", "2 BID 1 {leading}", "3 BID 2 {waiting}"] {
      expect bidder(ann, request).starts_with("ok")
    }

    untouched = "lot=1 you=no_bid price=100 next=110 reserve=unmet max=none"
    expect bidder(bob, "1 ASK 1") == "ok last=0\n{untouched}"
    expect bidder(bob, "1 BID 1 109") == "too_low last=1\n{untouched}"

    outbid = "lot=1 you=outbid price=320 next=340 reserve=unmet max=300"
    unbid = "lot=2 you=no_bid price=none next=100 reserve=unmet max=none"
    expect bidder(bob, "2 BID 1 300") == "ok last=2\n{outbid}"
    expect bidder(bob, "2 BID 1 300") == "ok last=2\n{outbid}"
    expect bidder(bob, "1 BID 1 900") == "stale last=2\n{outbid}"
    expect bidder(bob, "3 BID 1 330") == "too_low last=3\n{outbid}"
    expect bidder(bob, "4 LINK 2 1") == "ok last=4\n{unbid}\n{outbid}"
    expect send("thief", token_of(bob), "{ann} 4 ASK 1") == "denied"
    expect send("thief", token_of(bob), "{ann} 2 BID 1 330") == "denied"

    expect staff("8 SHEET 1") == "still_open last=7"
    expect staff("8 LOT 2 100 400") == "has_bids last=8"
    expect staff("9 CLOSE ALL") == "ok last=9"
    expect staff("10 SHEET 2") == "ok last=9\nlot=2 leader=none price=none reserve=unmet max=none"
    expect bidder(bob, "5 BID 2 345") == """
      closed last=5
      lot=2 you=no_bid price=none next=none reserve=unmet max=none
      lot=1 you=outbid price=320 next=none reserve=unmet max=300
      """
  })
}

test "staff get the same reply whether the withdrawn bid led, was outbid or waited" {
  (paddle, lot) = each((bob, 1), (cy, 1), (bob, 2))
  with_sale(() => {
    bidder_sends(cy, 1, ["BID 1 200"])
    bidder_sends(bob, 1, ["LINK 1 2", "BID 1 300", "BID 2 300"])
    expect staff("7 WITHDRAW {paddle} {lot}") == "ok last=7"
    expect staff("8 WITHDRAW {paddle} {lot}") == "no_bid last=8"
  })
}

// Sends a request from 150 terminals at once, and returns how many were told to retry.
fn flood(token: Str, line: Str) -> Int {
  tasks.map_index(150, i => send("flood-{i}", token, line)).count(reply => reply == "retry")
}

test "a bidder who floods the server is slowed, and nobody can get another slowed" {
  with_sale(() => {
    expect flood(token_of(bob), "{ann} 1 ASK 1") == 0
    expect flood(token_of(ann), "{ann} 1 ASK 1") == 50
    expect bidder(bob, "1 BID 1 300").starts_with("ok")
  })
}

test "a reply repeats its request, without the token" {
  with_server(() => {
    expect exchange("desk", "{staff_token} staff HELLO\r\n") == "staff HELLO\nbad\n"
  })
}

test "a datagram that isn't a request gets no reply" {
  with_server(() => {
    expect exchange("stranger", "hello there") == ""
    expect exchange("stranger", [0, 1, 255]) == ""
    expect exchange("stranger", "{staff_token} staff HELLO\nbad\n") == ""
    expect exchange("stranger", "{staff_token} {"x".repeat(480)}") == ""
  })
}

test "the server stops promptly when it's told to" {
  with_server(() => {
    since = checkpoint()
    send_sigterm()
    expect since.exit_codes() == [0] and checkpoint().at - since.at < 1000
  })
}

test "a bid that a shutdown interrupts can be sent again after the restart" {
  with_sale(() => {
    set_disk_fault(:slow(1s))
    _ = tasks.all(
      () => bidder(ann, "1 BID 1 300"),
      () => {
        scenarios.wait(100ms)
        send_sigterm()
      },
    )

    set_disk_fault(:ok)
    start([])
    expect bidder(ann, "1 BID 1 300")
      == "ok last=1\nlot=1 you=leading price=100 next=320 reserve=met max=300"
  })
}

// The reply's verdict and `last`, and then the lots that it has lines for.
fn outline(reply: Str) -> Text {
  reply.lines().map(line => line.cut_text(" you=").0).join(" ")
}

test "a refused link shows the lots that it names, and then those linked to them, up to ten" {
  with_sale(minimums: List.filled(16, 100), () => {
    bidder_sends(cy, 1, ["LINK 5 6", "BID 6 200"])
    refusal = bidder(cy, "3 LINK 5 7")
    expect outline(refusal) == "splits_group last=3 lot=5 lot=7 lot=6"
    expect refusal.ends_with("\nlot=6 you=leading price=100 next=220 reserve=met max=200")
    expect outline(bidder(cy, "4 LINK 5 99")) == "no_lot last=4 lot=5 lot=6"

    expect outline(bidder(ann, "1 LINK 16 15 14 13 12 11 10 9 8 7"))
      == "ok last=1 lot=16 lot=15 lot=14 lot=13 lot=12 lot=11 lot=10 lot=9 lot=8 lot=7"
    expect outline(bidder(ann, "2 LINK 7 5"))
      == "splits_group last=2 lot=7 lot=5 lot=8 lot=9 lot=10 lot=11 lot=12 lot=13 lot=14 lot=15"
  })
}

// ## A whole sale

fn correct_a_typo_in_the_safe_order() {
  bidder_sends(ann, 1, ["LINK 1 2", "BID 1 5000", "BID 2 300"])
  bidder_sends(bob, 1, ["BID 1 150"])
  staff_withdraw(13, ann, 2)
  staff_withdraw(14, ann, 1)
  bidder_sends(ann, 4, ["BID 1 500"])
  expect bidder(ann, "5 BID 2 300") == """
    ok last=5
    lot=1 you=leading price=160 next=550 reserve=met max=500
    lot=2 you=waiting price=none next=320 reserve=unmet max=300
    """
}

fn correct_a_typo_and_be_bound_to_a_second_choice() {
  bidder_sends(bob, 2, ["LINK 3 4", "BID 3 5000", "BID 4 300"])
  bidder_sends(cy, 1, ["BID 3 150"])
  staff_withdraw(15, bob, 3)
  bidder_sends(bob, 5, ["BID 3 500"])
  expect bidder(bob, "6 WITHDRAW 4") == """
    binding last=6
    lot=3 you=waiting price=100 next=550 reserve=met max=500
    lot=4 you=leading price=100 next=320 reserve=met max=300
    """
}

fn move_a_rival_by_a_free_withdrawal() {
  bidder_sends(ann, 6, ["LINK 5 6", "BID 5 300", "BID 6 900"])
  bidder_sends(bob, 7, ["BID 6 500"])
  bidder_sends(cy, 2, ["BID 5 400", "WITHDRAW 5"])
  expect bidder(ann, "1 ASK 5") == """
    ok last=8
    lot=5 you=waiting price=none next=320 reserve=unmet max=300
    lot=6 you=leading price=550 next=950 reserve=met max=900
    """
}

fn bid_a_minimum_that_is_under_next() {
  bidder_sends(ann, 9, ["BID 7 990"])
  bidder_sends(bob, 8, ["BID 7 980"])
  expect bidder(cy, "4 BID 7 1000")
    == "too_low last=4\nlot=7 you=no_bid price=990 next=1040 reserve=unmet max=none"
  expect bidder(cy, "5 BID 7 1040")
    == "ok last=5\nlot=7 you=leading price=1040 next=1140 reserve=met max=1040"
}

fn meet_a_low_minimum_and_send_near_copies() {
  expect sees(cy, 8) == "you=no_bid price=none next=100 reserve=unmet max=none"
  standing = "lot=8 you=leading price=100 next=115 reserve=met max=105"
  for _ in 0..2 { expect bidder(cy, "6 BID 8 105") == "ok last=6\n{standing}" }

  for near_copy in ["06 BID 8 105", "6  BID 8 105"] {
    expect bidder(cy, near_copy) == "stale last=6\n{standing}"
  }
}

fn enter_a_waiting_bid_that_is_under_next() {
  bidder_sends(cy, 7, ["LINK 8 9", "BID 9 325"])
  expect sees(cy, 9) == "you=waiting price=none next=345 reserve=unmet max=325"
  bidder_sends(ann, 10, ["BID 9 322"])
  expect bidder(bob, "9 BID 9 300")
    == "ok last=9\nlot=9 you=outbid price=320 next=340 reserve=met max=300"
  bidder_sends(bob, 10, ["BID 8 200"])
  expect bidder(cy, "1 ASK 9") == """
    ok last=8
    lot=8 you=outbid price=115 next=125 reserve=met max=105
    lot=9 you=leading price=325 next=345 reserve=met max=325
    """
}

fn close_every_lot_and_list_another() {
  for lot in 1..=9 { staff_close(15 + lot, lot) }

  expect staff("25 LOT 10 100 100") == "ok last=25"
  expect bidder(ann, "11 BID 10 100")
    == "ok last=11\nlot=10 you=leading price=100 next=110 reserve=met max=100"
  expect sheet(10) == "still_open last=25"
}

fn hand_out_tokens_after_the_sale() {
  expect staff("26 CLOSE ALL") == "ok last=26"
  expect staff("27 BIDDER {dee} {token_of(dee)}") == "ok last=27"
  expect bidder(dee, "1 ASK 10")
    == "ok last=0\nlot=10 you=no_bid price=100 next=none reserve=met max=none"
  expect staff("28 REPLACE {ann} {spare_token}") == "ok last=28"
  expect bidder(ann, "1 ASK 10") == "denied"
  expect send("ann", spare_token, "{ann} 1 ASK 10")
    == "ok last=11\nlot=10 you=leading price=100 next=none reserve=met max=100"
}

test "one server takes a whole sale, from its first bid until after it has closed" {
  with_sale(minimums: [100, 100, 100, 100, 1_000, 100, 1_000, 50, 100], () => {
    correct_a_typo_in_the_safe_order()
    correct_a_typo_and_be_bound_to_a_second_choice()
    move_a_rival_by_a_free_withdrawal()
    bid_a_minimum_that_is_under_next()
    meet_a_low_minimum_and_send_near_copies()
    enter_a_waiting_bid_that_is_under_next()
    close_every_lot_and_list_another()
    hand_out_tokens_after_the_sale()
  })
}

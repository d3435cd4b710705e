// Scenes about the server as a whole. Those about one subject are in scenes/, with the helpers.
import tasks
import server/scenarios { checkpoint, send_sigterm, set_disk_fault, start }
import ./scenes/sale {
  ann, bidder, bidder_sends, bob, cy, dee, exchange, sees, send, sheet, spare_token, staff,
  staff_close, staff_token, staff_withdraw, token_of, with_sale, with_server,
}

with scenarios

// ## Datagrams

test "a reply repeats its request, without the token" {
  with_server(() => {
    expect exchange("desk", "{staff_token} staff HELLO\r\n") == "staff HELLO\nbad\n"
  })
}

test "a datagram that isn't a request gets no reply" {
  with_server(() => {
    expect exchange("stranger", "hello there") == ""
    expect exchange("stranger", [0, 1, 255]) == ""
    expect exchange("stranger", "{staff_token} staff HELLO\nbad\n") == ""
    expect exchange("stranger", "{staff_token} {"x".repeat(480)}") == ""
  })
}

// Sends a request from 150 terminals at once, and returns how many were told to retry.
fn flood(token: Str, line: Str) -> Int {
  tasks.map_index(150, i => send("flood-{i}", token, line)).count(reply => reply == "retry")
}

test "a bidder who floods the server is slowed, and nobody can get another slowed" {
  with_sale(() => {
    expect flood(token_of(bob), "{ann} 1 ASK 1") == 0
    expect flood(token_of(ann), "{ann} 1 ASK 1") == 50
    expect bidder(bob, "1 BID 1 300").starts_with("ok")
  })
}

// ## Stopping

test "the server stops promptly when it's told to" {
  with_server(() => {
    since = checkpoint()
    send_sigterm()
    expect since.exit_codes() == [0] and checkpoint().at - since.at < 1000
  })
}

test "a bid that a shutdown interrupts can be sent again after the restart" {
  with_sale(() => {
    set_disk_fault(:slow(1s))
    _ = tasks.all(
      () => bidder(ann, "1 BID 1 300"),
      () => {
        scenarios.wait(100ms)
        send_sigterm()
      },
    )

    set_disk_fault(:ok)
    start([])
    expect bidder(ann, "1 BID 1 300")
      == "ok last=1\nlot=1 you=leading price=100 next=320 reserve=met max=300"
  })
}

// ## A whole sale

fn correct_a_typo_in_the_safe_order() {
  bidder_sends(ann, 1, ["LINK 1 2", "BID 1 5000", "BID 2 300"])
  bidder_sends(bob, 1, ["BID 1 150"])
  staff_withdraw(13, ann, 2)
  staff_withdraw(14, ann, 1)
  bidder_sends(ann, 4, ["BID 1 500"])
  expect bidder(ann, "5 BID 2 300") == """
    ok last=5
    lot=1 you=leading price=160 next=550 reserve=met max=500
    lot=2 you=waiting price=none next=320 reserve=unmet max=300
    """
}

fn correct_a_typo_and_be_bound_to_a_second_choice() {
  bidder_sends(bob, 2, ["LINK 3 4", "BID 3 5000", "BID 4 300"])
  bidder_sends(cy, 1, ["BID 3 150"])
  staff_withdraw(15, bob, 3)
  bidder_sends(bob, 5, ["BID 3 500"])
  expect bidder(bob, "6 WITHDRAW 4") == """
    binding last=6
    lot=3 you=waiting price=100 next=550 reserve=met max=500
    lot=4 you=leading price=100 next=320 reserve=met max=300
    """
}

fn move_a_rival_by_a_free_withdrawal() {
  bidder_sends(ann, 6, ["LINK 5 6", "BID 5 300", "BID 6 900"])
  bidder_sends(bob, 7, ["BID 6 500"])
  bidder_sends(cy, 2, ["BID 5 400", "WITHDRAW 5"])
  expect bidder(ann, "1 ASK 5") == """
    ok last=8
    lot=5 you=waiting price=none next=320 reserve=unmet max=300
    lot=6 you=leading price=550 next=950 reserve=met max=900
    """
}

fn bid_a_minimum_that_is_under_next() {
  bidder_sends(ann, 9, ["BID 7 990"])
  bidder_sends(bob, 8, ["BID 7 980"])
  expect bidder(cy, "4 BID 7 1000")
    == "too_low last=4\nlot=7 you=no_bid price=990 next=1040 reserve=unmet max=none"
  expect bidder(cy, "5 BID 7 1040")
    == "ok last=5\nlot=7 you=leading price=1040 next=1140 reserve=met max=1040"
}

fn meet_a_low_minimum_and_send_near_copies() {
  expect sees(cy, 8) == "you=no_bid price=none next=100 reserve=unmet max=none"
  standing = "lot=8 you=leading price=100 next=115 reserve=met max=105"
  for _ in 0..2 { expect bidder(cy, "6 BID 8 105") == "ok last=6\n{standing}" }

  for near_copy in ["06 BID 8 105", "6  BID 8 105"] {
    expect bidder(cy, near_copy) == "stale last=6\n{standing}"
  }
}

fn enter_a_waiting_bid_that_is_under_next() {
  bidder_sends(cy, 7, ["LINK 8 9", "BID 9 325"])
  expect sees(cy, 9) == "you=waiting price=none next=345 reserve=unmet max=325"
  bidder_sends(ann, 10, ["BID 9 322"])
  expect bidder(bob, "9 BID 9 300")
    == "ok last=9\nlot=9 you=outbid price=320 next=340 reserve=met max=300"
  bidder_sends(bob, 10, ["BID 8 200"])
  expect bidder(cy, "1 ASK 9") == """
    ok last=8
    lot=8 you=outbid price=115 next=125 reserve=met max=105
    lot=9 you=leading price=325 next=345 reserve=met max=325
    """
}

fn close_every_lot_and_list_another() {
  for lot in 1..=9 { staff_close(15 + lot, lot) }

  expect staff("25 LOT 10 100 100") == "ok last=25"
  expect bidder(ann, "11 BID 10 100")
    == "ok last=11\nlot=10 you=leading price=100 next=110 reserve=met max=100"
  expect sheet(10) == "still_open last=25"
}

fn hand_out_tokens_after_the_sale() {
  expect staff("26 CLOSE ALL") == "ok last=26"
  expect staff("27 BIDDER {dee} {token_of(dee)}") == "ok last=27"
  expect bidder(dee, "1 ASK 10")
    == "ok last=0\nlot=10 you=no_bid price=100 next=none reserve=met max=none"
  expect staff("28 REPLACE {ann} {spare_token}") == "ok last=28"
  expect bidder(ann, "1 ASK 10") == "denied"
  expect send("ann", spare_token, "{ann} 1 ASK 10")
    == "ok last=11\nlot=10 you=leading price=100 next=none reserve=met max=100"
}

test "one server takes a whole sale, from its first bid until after it has closed" {
  with_sale(minimums: [100, 100, 100, 100, 1_000, 100, 1_000, 50, 100], () => {
    correct_a_typo_in_the_safe_order()
    correct_a_typo_and_be_bound_to_a_second_choice()
    move_a_rival_by_a_free_withdrawal()
    bid_a_minimum_that_is_under_next()
    meet_a_low_minimum_and_send_near_copies()
    enter_a_waiting_bid_that_is_under_next()
    close_every_lot_and_list_another()
    hand_out_tokens_after_the_sale()
  })
}

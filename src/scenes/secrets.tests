// Replies that have to be the same, whatever the maximums and the sellers' minimums are.
import server/scenarios
import ./sale { ann, bidder, bidder_sends, bob, cy, send, staff, token_of, with_sale }

with scenarios

// The replies are written out in full, so they have to be the same whatever the secrets are.
test "no reply to a rival, to staff or to a stranger depends on a maximum or a minimum" {
  (leading, waiting, minimum) =
    each((330, 100, 331), (499, 345, 500), (999_999_999_999, 1_000_000_000_000, 1_000_000_000_000))

  with_sale(() => {
    expect staff("7 LOT 1 100 {minimum}") == "ok last=7"
    for request in ["1 LINK 1 2", "2 BID 1 {leading}", "3 BID 2 {waiting}"] {
      expect bidder(ann, request).starts_with("ok")
    }

    untouched = "lot=1 you=no_bid price=100 next=110 reserve=unmet max=none"
    expect bidder(bob, "1 ASK 1") == "ok last=0\n{untouched}"
    expect bidder(bob, "1 BID 1 109") == "too_low last=1\n{untouched}"

    outbid = "lot=1 you=outbid price=320 next=340 reserve=unmet max=300"
    unbid = "lot=2 you=no_bid price=none next=100 reserve=unmet max=none"
    expect bidder(bob, "2 BID 1 300") == "ok last=2\n{outbid}"
    expect bidder(bob, "2 BID 1 300") == "ok last=2\n{outbid}"
    expect bidder(bob, "1 BID 1 900") == "stale last=2\n{outbid}"
    expect bidder(bob, "3 BID 1 330") == "too_low last=3\n{outbid}"
    expect bidder(bob, "4 LINK 2 1") == "ok last=4\n{unbid}\n{outbid}"
    expect send("thief", token_of(bob), "{ann} 4 ASK 1") == "denied"
    expect send("thief", token_of(bob), "{ann} 2 BID 1 330") == "denied"

    expect staff("8 SHEET 1") == "still_open last=7"
    expect staff("8 LOT 2 100 400") == "has_bids last=8"
    expect staff("9 CLOSE ALL") == "ok last=9"
    expect staff("10 SHEET 2") == "ok last=9\nlot=2 leader=none price=none reserve=unmet max=none"
    expect bidder(bob, "5 BID 2 345") == """
      closed last=5
      lot=2 you=no_bid price=none next=none reserve=unmet max=none
      lot=1 you=outbid price=320 next=none reserve=unmet max=300
      """
  })
}

test "staff get the same reply whether the withdrawn bid led, was outbid or waited" {
  (paddle, lot) = each((bob, 1), (cy, 1), (bob, 2))
  with_sale(() => {
    bidder_sends(cy, 1, ["BID 1 200"])
    bidder_sends(bob, 1, ["LINK 1 2", "BID 1 300", "BID 2 300"])
    expect staff("7 WITHDRAW {paddle} {lot}") == "ok last=7"
    expect staff("8 WITHDRAW {paddle} {lot}") == "no_bid last=8"
  })
}

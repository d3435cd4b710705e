import random
import ./protocol
import ./replies

const staff_token: TokenHash = [0; 32]

fn token_of(caller: Caller) -> TokenHash { [u8(caller.key()); 32] }

// Handles a command that comes with its caller's token, and returns the reply.
fn State.deliver(edit self, line: Str) -> Text {
  some(:command(stamp, command)) = protocol.parse(line) else panic("the line is a command")
  credentials = Credentials { given: token_of(command.caller()), staff: staff_token }
  verdict = @handle(credentials, stamp, command) else panic("the token is right")
  replies.to_command(self, command, verdict)
}

// Bidders 1 and 2, and lots 1 and 2, which both have a minimum of 250.
fn small_sale() -> State {
  var state = State {}
  for n in 1..=2 {
    state.bidders.put(n, Bidder { token: token_of(:bidder(n)) })
    _ = state.deliver("staff {n} LOT {n} 100 250")
  }

  state
}

fn State.all_standings(self) -> List<book.Standing?> {
  [(1, 1), (1, 2), (2, 1), (2, 2)].map(((paddle, lot)) => @book.standing(paddle, lot))
}

const sample_commands: List<Text> = ["BID 1 200", "BID 1 300", "BID 2 200", "BID 2 900", "LINK 1 2"]

type SamplePaddle = Int where 1 <= it <= 2
type SampleNumber = Int where 1 <= it <= 9
type SampleCommand = Int where 0 <= it < 5
data Packet { paddle: SamplePaddle, number: SampleNumber, command: SampleCommand }

fn Packet.line(self) -> Text { "{@paddle} {@number} {sample_commands[@command]}" }

test "copies of every answered packet, after each new one, change no reply and no standing" (
  packets: List<(Packet, Bool)>,
) {
  var clean = small_sale(), noisy = small_sale(), answered = List<Packet>()
  for (drawn, may_skip) in packets {
    // Few commands would run if every number were left as it was drawn.
    turn = clean.last_number(:bidder(drawn.paddle)) + 1
    packet = if may_skip { drawn } else { Packet { ..drawn, number: min(drawn.number, turn) } }
    reply = clean.deliver(packet.line())
    expect noisy.deliver(packet.line()) == reply
    if reply != "retry" { answered.push(packet) }

    standings = clean.all_standings()
    for earlier in reverse answered {
      _ = noisy.deliver(earlier.line())
      expect noisy.all_standings() == standings

      // A copy that comes in its turn uses up its number, so both sales have to get that one.
      if earlier.number == clean.last_number(:bidder(earlier.paddle)) + 1 {
        expect clean.deliver(earlier.line()).starts_with("early last={earlier.number}\n")
      }
    }
  }
}

// One caller's numbers, as README.md describes them. This keeps every line that was early for good.
data Numbering { last: Int, latest: (Text, Text)? = none, early: List<(Int, Text)> = [] }

// Returns "runs" for a command that should, and otherwise its verdict.
fn Numbering.judge(edit self, number: Int, line: Str) -> Text {
  if @latest is some((known, verdict)) and known == line { return verdict }
  if number <= @last { return "stale" }

  was_early = @early.any(((_, known)) => known == line)
  if number == @last + 1 {
    @last = number
    @latest = (line, if was_early { "early" } else { "ok" })
    return if was_early { "early" } else { "runs" }
  }

  if was_early { return "early" }
  if @early.count(((skipped_to, _)) => skipped_to > @last) == 20 { return "retry" }
  @early.push((number, line))
  "early"
}

// There are three commands for each number, and 24 that skip, so the limit of 20 is often reached.
test "staff's commands run just when a plain model of the numbers says so" (seed: u64) {
  var rng = random.new(seed), state = small_sale(), model = Numbering { last: 2 }, opening = 100
  for _ in 0..200 {
    number = model.last - 1 + rng.below(11)
    amount = 10 * number + rng.below(3)
    line = "staff {number} LOT 1 {amount} 250"
    expected = match model.judge(number, line) {
      "runs" => {
        opening = amount
        "ok last={number}"
      }
      "retry" => "retry"
      verdict => "{verdict} last={model.last}"
    }

    expect state.deliver(line) == expected
    expect state.book.lots.get(1)?.opening == opening
  }
}

fn lots_in(reply: Str) -> List<Int> {
  reply.lines().filter_map(line => (try line.strip_prefix("lot=")).cut(' ').0.to_int())
}

// Lots 1 to 16 are listed, and 17 and 18 aren't. Some commands are stale or early, and the last few
// come after the close.
test "whatever its verdict, a reply has the lots that were named and those linked to them" (
  seed: u64,
) {
  var rng = random.new(seed), state = small_sale(), links = List<List<Int>>()
  for lot in 3..=16 { _ = state.deliver("staff {lot} LOT {lot} 100 100") }

  for turn in 0..40 {
    if turn == 35 { _ = state.deliver("staff 17 CLOSE ALL") }
    var lots = List.filled_by(18, i => i + 1)
    rng.shuffle(edit lots)
    lots.truncate(2 + rng.below(if turn < 10 { 3 } else { 9 }))

    number = state.last_number(:bidder(1)) + [1, 1, 1, 1, 2][rng.below(5)]
    is_stale = number > 2 and rng.below(6) == 0
    sender = "1 {if is_stale { 1 } else { number }}"
    if rng.below(3) == 0 {
      command = if rng.below(3) == 0 { "WITHDRAW {lots[0]}" } else { "BID {lots[0]} 200" }
      group = links.last_where(link => link.has(lots[0])) else [lots[0]]
      expect lots_in(state.deliver("{sender} {command}")) == group.filter(lot => lot <= 16)
      continue
    }

    reply = state.deliver("{sender} LINK {lots.map(lot => "{lot}").join(" ")}")
    if reply.starts_with("ok") { links.push(lots) }
    var expected = lots.filter(lot => lot <= 16)
    for other in 1..=16 {
      is_linked = links.any(link => link.has(other) and link.any(lot => lots.has(lot)))
      if is_linked and expected.size < 10 { expected.push_unique(other) }
    }

    expect lots_in(reply) == expected
  }
}

type OneOfThree = Int where 1 <= it <= 3

// Paddles 1 and 2 are registered from the start, and paddle 3 isn't.
test "once a paddle is registered, only REPLACE for that paddle changes its token" (
  steps: List<(Bool, OneOfThree, OneOfThree)>,
) {
  var state = small_sale()
  for (replaces, named, digit) in steps {
    verb = if replaces { "REPLACE" } else { "BIDDER" }
    line = "staff {state.last_number(:staff) + 1} {verb} {named} {digit.hex(32)}"
    before = [1, 2, 3].map(paddle => (paddle, state.bidders.get(paddle)?.token))
    reply = state.deliver(line)
    for (paddle, token) in before {
      if token is none { continue }
      is_replaced = replaces and paddle == named and reply.starts_with("ok")
      expected = if is_replaced { tokens.hash(digit.hex(32)) } else { token }
      expect state.bidders.get(paddle)?.token == expected
    }
  }
}

test "two paddles that share a token in older data both work, until staff replace one" {
  var state = small_sale()
  text = "a".repeat(32)
  token = tokens.hash(text) else panic("it's a token")
  for paddle in 1..=2 { state.bidders.put(paddle, Bidder { token }) }
  expect not state.bidders.has_conflict(2, Bidder { token })  // If it did, the store wouldn't open.

  credentials = Credentials { given: token, staff: staff_token }
  expect state.deliver("staff 3 BIDDER 1 {text}") == "token_used last=3"
  expect state.deliver("staff 4 BIDDER 3 {text}") == "token_used last=4"
  for paddle in 1..=2 { expect state.recognizes(:bidder(paddle), credentials) }

  expect state.deliver("staff 5 REPLACE 2 {"b".repeat(32)}") == "ok last=5"
  expect state.deliver("staff 6 BIDDER 1 {text}") == "ok last=6"
  expect state.recognizes(:bidder(1), credentials) and not state.recognizes(:bidder(2), credentials)
}

test "a command whose token was replaced while it waited changes nothing" {
  var state = small_sale()
  _ = state.deliver("staff 3 REPLACE 1 {"a".repeat(32)}")
  credentials = Credentials { given: token_of(:bidder(1)), staff: staff_token }
  expect state.handle(credentials, Stamp { number: 1, fingerprint: [0; 32] }, :bid(1, 1, 300))
    is none
  expect state.all_standings() == small_sale().all_standings()
}

#!/usr/bin/env python3
# Runs the two largest sales through the built server, on real sockets. `run_full_sale` and
# `run_crowded_sale` describe them. The test runner sets PROGRAM and PORT.
import itertools
import os
import random
import select
import socket
import subprocess
import time
from collections import deque

ADDRESS = ("127.0.0.1", int(os.environ["PORT"]))
LOTS, PADDLES, BIDDERS, GROUPS = 9_999, 9_999, 500, 10_000
MAX_EARLY, EARLY_BID = 20, "BID 1 2000000"
BLOCKER, LATECOMER = BIDDERS + 1, BIDDERS + 2
FIRST_HOME = 8 * (GROUPS // BIDDERS) + 1  # The blocker leads on every lot below this.
CHAIN = LOTS - FIRST_HOME

# A group in a chain bids on its home lot, on some that it will lose, and on the next group's home.
HOME_BID, LOSING_BID, NEXT_HOME_BID = 1_000, 200, 5_000

network = random.Random(1)
terminal = socket.socket(socket.AF_INET, socket.SOCK_DGRAM)
last_numbers = {}
query_numbers = itertools.count(1)


def token(caller):
    return "f" * 32 if caller == "staff" else f"{caller:032x}"


def next_line(caller, request):
    if request.startswith(("ASK", "SHEET")):
        return f"{caller} {next(query_numbers)} {request}"
    last_numbers[caller] = last_numbers.get(caller, 0) + 1
    return f"{caller} {last_numbers[caller]} {request}"


class Server:
    """Serves a new sale from the folder `data`, until the end of its `with` block."""

    def __init__(self, data):
        self.data = data

    def __enter__(self):
        last_numbers.clear()
        self.start()
        return self

    def __exit__(self, *_):
        self.kill()

    def start(self):
        self.process = subprocess.Popen(
            [os.environ["PROGRAM"], "--listen", "%s:%d" % ADDRESS, "--data", self.data],
            env={**os.environ, "STAFF_TOKEN": token("staff")},
            stdout=subprocess.PIPE,
        )
        assert self.process.stdout.readline().startswith(b"listening"), "the server didn't start"

    def kill(self):
        self.process.kill()
        self.process.wait()

    def kill_and_restart(self):
        self.kill()
        timed("restarting", self.start)

    def stop(self):
        self.process.terminate()
        assert self.process.wait(20) == 0, "the server didn't stop cleanly"


def run(requests, loss=0.0):
    """Sends each caller's requests one at a time, as a terminal does, with 64 callers at once.
    Returns the replies in the order that they came, without their first lines."""
    queues = {caller: deque(own) for caller, own in requests.items()}
    ready, unanswered, replies = deque(queues), {}, []
    deadline = time.monotonic() + 300
    while ready or unanswered:
        now = time.monotonic()
        assert now < deadline, f"no answer to {list(unanswered)[:3]}"
        while ready and len(unanswered) < 64:
            caller = ready.popleft()
            unanswered[next_line(caller, queues[caller].popleft())] = (caller, 0)

        for line, (caller, resend_at) in unanswered.items():
            if resend_at <= now:
                unanswered[line] = (caller, now + 0.1)
                for _ in range(2 if loss and network.random() < 0.1 else 1):
                    if network.random() >= loss:
                        terminal.sendto(f"{token(caller)} {line}".encode(), ADDRESS)

        while select.select([terminal], [], [], 0.02)[0]:
            line, reply = terminal.recv(1_200).decode().rstrip().split("\n", 1)
            if line in unanswered and reply != "retry" and network.random() >= loss:
                caller, _ = unanswered.pop(line)
                replies.append(reply)
                if queues[caller]:
                    ready.append(caller)
            if not select.select([terminal], [], [], 0)[0]:
                break

    return replies


def run_all_ok(requests, loss=0.0):
    refused = [reply for reply in run(requests, loss) if not reply.startswith("ok")]
    assert not refused, refused[:3]


def expect(caller, request, part):
    [reply] = run({caller: [request]})
    assert part in reply, f"{request} gave {reply}"


def timed(what, work):
    began = time.monotonic()
    work()
    print(f"{what}: {time.monotonic() - began:.1f} s")


def step_above(amount):
    """The rungs of README.md's ladder that these sales use."""
    if amount >= 100_000:
        return amount + 10_000
    return amount + {LOSING_BID: 20, HOME_BID: 100}[amount]


def list_lots_and_bidders():
    lots = [f"LOT {lot} 100 100" for lot in range(1, LOTS + 1)]
    bidders = [f"BIDDER {paddle} {token(paddle)}" for paddle in range(1, PADDLES + 1)]
    run_all_ok({"staff": lots + bidders})


def chain_bids(home, blocked, next_home):
    losing = [f"BID {lot} {LOSING_BID}" for lot in blocked]
    return [f"BID {home} {HOME_BID}", *losing, f"BID {next_home} {NEXT_HOME_BID}"]


# The full sale


def fill_sale():
    """Each group in the chain leads on its home lot. Its next eight choices would lose to the
    blocker, and its last would take the next group's home. The other groups have no bids."""
    list_lots_and_bidders()
    run_all_ok({BLOCKER: [f"BID {lot} 1000000" for lot in range(1, FIRST_HOME)]})

    requests = {paddle: [] for paddle in range(1, BIDDERS + 1)}
    for group in range(GROUPS):
        home = FIRST_HOME + (group if group < CHAIN else 0)
        blocked = [8 * (group // BIDDERS) + n for n in range(1, 9)]
        own = requests[1 + group % BIDDERS]
        own.append("LINK " + " ".join(map(str, [home, *blocked, home + 1])))
        if group < CHAIN:
            own += chain_bids(home, blocked, home + 1)

    run_all_ok(requests, loss=0.01)


def link_ten_groups():
    """Paddle 1 names one lot from each of ten full groups, and then from each of five."""
    for count in (10, 5):
        named = [8 * group + 8 for group in range(count)]
        [reply] = run({1: ["LINK " + " ".join(map(str, named))]})
        verdict, *lines = reply.split("\n")
        assert verdict.startswith("splits_group"), reply
        shown = [*named, *range(1, 8)][:10]
        assert [line.split()[0] for line in lines] == [f"lot={lot}" for lot in shown], reply


def fill_early_commands():
    """Every paddle skips a number, and then sends bids that would beat the blocker."""
    paddles = range(1, PADDLES + 1)
    before = dict(last_numbers)
    last_numbers.update({paddle: before.get(paddle, 0) + 1 for paddle in paddles})
    replies = run({paddle: [EARLY_BID] * MAX_EARLY for paddle in paddles})
    assert all(reply.startswith("early") for reply in replies), "a bid wasn't answered early"
    last_numbers.update({paddle: before.get(paddle, 0) for paddle in paddles})


def send_early_commands_in_turn():
    """The last paddle uses up the number that it skipped, and then sends its early bids again."""
    expect(PADDLES, "BID 1 1", "too_low last=1")
    for copy in range(MAX_EARLY):
        expect(PADDLES, EARLY_BID, f"early last={2 + copy}")


def run_full_sale(server):
    """This has as many lots, links, bidders and early commands as are allowed. The links are made
    through a network that loses and repeats datagrams, and one bid sets nearly all going."""
    timed("filling the sale", fill_sale)
    expect(LATECOMER, "LINK 1 2", "too_many")
    expect(LATECOMER, f"ASK {LOTS}", "price=none")
    link_ten_groups()
    first_bid = f"BID {FIRST_HOME} {2 * HOME_BID}"
    timed("the longest chain", lambda: expect(LATECOMER, first_bid, "you=leading"))
    timed("filling the early commands", fill_early_commands)

    server.kill_and_restart()
    send_early_commands_in_turn()
    expect("staff", f"BIDDER 1 {token(PADDLES)}", "paddle_used")
    expect("staff", f"REPLACE 1 {token(PADDLES)}", "token_used")

    # Each group has lost to the blocker, and then taken the next group's home.
    expect(BLOCKER, "ASK 1", f"you=leading price={step_above(LOSING_BID)}")
    expect(1, f"ASK {FIRST_HOME}", f"lot={FIRST_HOME + 1} you=leading price={step_above(HOME_BID)}")

    # The last lot was nobody's home, so the chain's last group has it at the opening bid.
    last_owner = 1 + (CHAIN - 1) % BIDDERS
    expect("staff", "CLOSE ALL", "ok")
    sheet = f"leader={last_owner} price=100 reserve=met max={NEXT_HOME_BID}"
    expect("staff", f"SHEET {LOTS}", sheet)
    server.stop()


# The crowded sale


def crowd_bid(paddle):
    """The paddle's first maximum on lot 1."""
    return 100_000 * paddle


def crowd_one_lot():
    """Every paddle bids on lot 1, and paddle 1 leads. Paddles 2 to 9 have the lowest bids there.
    Each of the others leads on the lot with its own number, and is in a chain like the full sale's.
    """
    list_lots_and_bidders()
    for paddle in range(2, PADDLES + 1):
        run_all_ok({paddle: [f"BID 1 {crowd_bid(paddle)}"]})

    blocked = range(2, 9)
    requests = {
        1: ["LINK 1 10", f"BID 1 {10**12}", f"BID 10 {2 * HOME_BID}"],
        2: [f"BID {lot} 1000000" for lot in blocked],
    }
    run_all_ok(requests)

    def chain(home):
        after = home + 1 if home < LOTS else 9
        link = "LINK " + " ".join(map(str, [*blocked, home, after, 1]))
        return [link, *chain_bids(home, blocked, after)]

    run_all_ok({paddle: chain(paddle) for paddle in range(10, PADDLES + 1)})


def raise_outbid_bids():
    """Every other paddle in the chain raises its bid on lot 1, and the raise waits."""
    run_all_ok({paddle: [f"BID 1 {10**10}"] for paddle in range(11, PADDLES + 1, 2)})


def withdraw_within_a_second(paddle):
    began = time.monotonic()
    expect("staff", f"WITHDRAW {paddle} 1", "ok")
    took = time.monotonic() - began
    print(f"withdrawing paddle {paddle}'s bid: {took:.3f} s")
    assert took < 1, "the withdrawal took more than a second"


def close_lots_in_turn():
    """Closes all but the last lot."""
    run_all_ok({"staff": [f"CLOSE {lot}" for lot in range(1, LOTS)]})


def run_crowded_sale(server):
    """Every paddle bids on one lot, and half have a raise waiting. Withdrawing the leader's bid
    sets the longest chain going. Then the lots close one at a time."""
    timed("crowding one lot", crowd_one_lot)
    raise_outbid_bids()

    # Without paddle 2, the runner-up is the last paddle's outbid maximum, not its waiting raise.
    expect(2, f"BID 1 {10**11}", "you=outbid")
    withdraw_within_a_second(2)
    expect(1, "ASK 1", f"you=leading price={step_above(crowd_bid(PADDLES))} ")

    # Every paddle above 9 leads on a linked lot, so the lead passes to 9, with 8 as its runner-up.
    withdraw_within_a_second(1)
    server.kill_and_restart()
    expect(9, "ASK 1", f"you=leading price={step_above(crowd_bid(8))}")
    expect(PADDLES, "ASK 1", "lot=1 you=waiting")
    expect(PADDLES, "ASK 1", "lot=9 you=leading")

    withdraw_within_a_second(8)
    final_price = step_above(crowd_bid(7))
    expect(9, "ASK 1", f"you=leading price={final_price}")

    timed("closing the lots in turn", close_lots_in_turn)
    server.kill_and_restart()
    expect("staff", f"SHEET {LOTS}", "still_open")
    run_all_ok({"staff": [f"SHEET {lot}" for lot in range(1, LOTS)]})

    # This outbids a paddle whose far higher bid is waiting on lot 1, which has closed.
    expect(2, f"BID {LOTS} {2 * NEXT_HOME_BID}", "you=leading")
    expect(LOTS - 1, "ASK 1", f"lot=1 you=waiting price={final_price} next=none")
    expect("staff", "SHEET 1", f"leader=9 price={final_price} reserve=met max={crowd_bid(9)}")


with Server("full-sale") as server:
    run_full_sale(server)

with Server("crowded-sale") as server:
    run_crowded_sale(server)

#!/usr/bin/env python3
"""Checks that the built broker's other work doesn't hold a share back.

Work takes no time in a simulation, so these need the real program.
"""
import time
from concurrent.futures import ThreadPoolExecutor

from helpers.clients import Feeder, broker, subscriber
from helpers.messages import batch, condition, costly_where, creation


def a_share_comes_before_later_work(batch_count, rows):
    """A removal is followed by batches that take a while, and that give its subscriber nothing."""
    screen = subscriber("tickets", [], costly_where(condition("status", "=", "open")))
    row = {"n": 0, "status": "open"}
    noise = [creation("tickets", key, {"n": 0.4}) for key in range(2, 10_002)]
    closing = [{"table": "tickets", "key": 1, "before": row, "after": None}]
    reopening = [creation("tickets", 1, row)]
    batches = [noise, closing] + [noise[:rows]] * batch_count + [reopening]
    stream = b"".join(batch(n, changes) for n, changes in enumerate(batches))

    feeder = Feeder()
    with ThreadPoolExecutor(2) as pool:
        pool.submit(feeder.socket.sendall, stream)
        receipts = pool.submit(lambda: [feeder.read()["type"] for _ in batches])
        removal, wait_for_removal = timed(screen.read)
        addition, wait_for_addition = timed(screen.read)
    assert set(receipts.result()) == {"accepted"}
    assert removal["events"] == [{"type": "remove", "key": 1}]
    assert addition["events"] == [{"type": "add", "key": 1, "row": {}}]
    assert wait_for_removal < wait_for_addition, (wait_for_removal, wait_for_addition)


def conditions_on_a_long_value(value, test):
    """Subscribers of another table each put 64 conditions to one cell, which fills a batch."""
    filters = [subscriber("files", [], [test] * 64) for _ in range(30)]
    bystander = subscriber("users", [])
    feeder = Feeder(timeout=10)
    feeder.number += 1
    request = batch(feeder.number, [creation("files", 1, {"body": "VALUE"})])
    assert feeder.ask(request.replace(b'"VALUE"', value))["type"] == "accepted"
    _, seconds = timed(lambda: (feeder.feed([creation("users", 1, {})]), bystander.read()))
    assert seconds < 1, (test, seconds)
    for client in filters:
        assert client.read()["events"] == [{"type": "add", "key": 1, "row": {}}]


def a_long_bound(bound, short_bound, value):
    """A batch of short cells takes about as long as it does with a short bound."""
    def seconds_with(operand):
        screen = subscriber("notes", [], [condition("body", "<", operand)])
        Feeder().feed([creation("notes", key, {"body": value}) for key in range(50_000)])
        share, seconds = timed(screen.read)
        assert len(share["events"]) == 50_000
        return seconds

    short, long = seconds_with(short_bound), seconds_with(bound)
    assert long < 3 * short + 0.5, (short, long)


def stalled_subscribers_are_cut_off_together():
    """Dropping their backlogs stops the broker for much less time than it took to queue them."""
    stalled = [subscriber("files", ["body"]) for _ in range(100)]
    feeder, standby = Feeder(), Feeder()
    feeder.feed([creation("files", 0, {"body": "x" * 5_000_000})])  # This fills their sockets.

    def pass_the_limit():
        for _ in range(60_000):
            feeder.feed([creation("files", 1, {})])

    longest_wait = 0
    with ThreadPoolExecutor(1) as pool:
        feeding = pool.submit(timed, pass_the_limit)
        while not feeding.done():
            receipt, wait = timed(lambda: standby.ask(batch(1, [])))
            assert receipt == {"type": "duplicate", "batch": 1}
            longest_wait = max(longest_wait, wait)
            time.sleep(0.01)
    _, seconds = feeding.result()
    assert longest_wait < seconds / 30, (longest_wait, seconds)
    while (message := stalled[0].read())["type"] == "changes":
        pass
    assert message["code"] == "too_slow"


def timed(action):
    began = time.monotonic()
    return action(), time.monotonic() - began


for count in [15, 300, 15_000]:
    with broker():
        a_share_comes_before_later_work(count, 150_000 // count)
with broker():
    conditions_on_a_long_value(b'"' + b"x\\n" * 5_000_000 + b'"', condition("body", ">", "a"))
    conditions_on_a_long_value(b'"' + b"x" * 15_000_000 + b'"', condition("body", ">", "\n"))
    conditions_on_a_long_value(b"1." + b"1" * 15_000_000, condition("body", ">", 0))
    conditions_on_a_long_value(b"-" + b"1" * 15_000_000, condition("body", "<=", 0.5))
    conditions_on_a_long_value(b"1" * 15_000_000, condition("body", "not in", list(range(20))))
    a_long_bound("z\n" * 21_000, "z\n", "a")
with broker("--max-backlog", "4000000"):
    stalled_subscribers_are_cut_off_together()

#!/usr/bin/env python3
"""Checks which subscribers the built broker drops, when some use up its memory or its time."""
import socket

from helpers.clients import Feeder, Screen, broker, subscriber
from helpers.messages import batch, condition, creation, share
from helpers.shortages import StubbornFeeder

COSTLY = [f"c{n}" for n in range(2000)]


def a_batch_is_too_long_to_read():
    """The feeder is reset before its line is whole, and dropping one subscriber frees too little.

    The feeder's connections are opened beforehand, since a new one would evict these subscribers.
    """
    rows = [{"a": "x" * 100_000}] * 360 + [{"a": "x" * 8_000_000}]
    spares = [Feeder() for _ in range(70)]
    screen, feeder, behind = Screen([]), StubbornFeeder(spares.pop), {}
    for number, row in enumerate(rows):
        if number % 20 == 0 and number < 360:
            behind[number] = Screen(["a"], pace=0)
        feeder.feed(batch(number, [creation("t", number, row)]))

    assert not screen.is_dropped([share(n, "add", [n], {}) for n in range(len(rows))])
    shares = [share(n, "add", [n], row) for n, row in enumerate(rows)]
    dropped = [one.is_dropped(shares[first:]) for first, one in behind.items()]
    assert dropped == sorted(dropped, reverse=True) and dropped[0] and not dropped[-1], dropped


def costly_views_fill_memory():
    """They're sent nothing, and some have hung up, or were cut off by a batch that was skipped."""
    keys, numbers = range(50_000), range(3, 11)
    changes = [{"table": "t", "key": k, "before": {"a": 1}, "after": {"a": 2}} for k in keys]
    feeder, cut_off = StubbornFeeder(), [Screen(COSTLY) for _ in range(20)]
    feeder.feed(batch(0, changes))
    feeder.feed(batch(2, []))

    screen, silent = Screen(["a"]), [Screen(COSTLY) for _ in range(20)]
    hung_up = [subscriber("t", COSTLY) for _ in range(20)]
    for number in numbers:
        feeder.feed(batch(number, changes))
        while hung_up:
            hung_up.pop().socket.shutdown(socket.SHUT_RDWR)

    assert not screen.is_dropped([share(n, "update", keys, {"a": 2}) for n in numbers])
    for one in cut_off + silent:
        assert one.is_dropped([None]) and one.has_error()


def large_subscriptions_leave_less_room(size):
    """Those that keep up hold a third of memory themselves, and need more just as it's full."""
    feeder, standby = Feeder(), StubbornFeeder()
    where = [condition("n", "in", list(range(65)))] * 17
    prompt = [subscriber("u", ["a"], where) for _ in range(118)]
    behind = subscriber("t", ["a"])
    assert behind.greeting["type"] == "subscribed", behind.greeting
    while feeder.try_to_feed([creation("t", 1, {"a": "x" * size})]):
        assert feeder.number < 100_000

    keys, row = range(20), {"a": "x" * 1000}
    standby.feed(batch(feeder.number, [creation("u", key, {**row, "n": 1}) for key in keys]))
    for client in prompt:
        assert client.input.readline() == share(feeder.number, "add", keys, row)


def costly_views_take_the_time():
    """A subscriber that reads at once gets enough turns to catch up in a hold."""
    keys, numbers = range(100_000), range(14)
    changes = [{"table": "t", "key": k, "before": {"a": 1}, "after": {"a": 2}} for k in keys]
    screen, feeder = Screen(["a"]), StubbornFeeder()
    costly = [subscriber("t", COSTLY) for _ in range(25)]
    assert all(client.greeting["type"] == "subscribed" for client in costly)
    for number in numbers:
        feeder.feed(batch(number, changes))
    assert not screen.is_dropped([share(n, "update", keys, {"a": 2}) for n in numbers])


def costly_views_arrive_together():
    """Being new gives them no claim on the core before the feeder."""
    changes = [{"table": "t", "key": k, "before": {"a": 1}, "after": {"a": 2}} for k in range(100_000)]
    feeder, costly = StubbornFeeder(), [subscriber("t", COSTLY) for _ in range(150)]
    assert all(client.greeting["type"] == "subscribed" for client in costly)
    for number in range(3):
        feeder.feed(batch(number, changes))


with broker(STET_MEMORY="64M"):
    a_batch_is_too_long_to_read()
for batch_size in [5000, 30_000, 100_000, 300_000]:
    with broker(STET_MEMORY="64M"):
        large_subscriptions_leave_less_room(batch_size)
with broker(STET_MEMORY="256M"):
    costly_views_fill_memory()
with broker():
    costly_views_take_the_time()
with broker():
    costly_views_arrive_together()

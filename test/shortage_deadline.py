#!/usr/bin/env python3
"""Checks how long the built broker lets a subscriber that reads slowly keep a batch out."""
import time

from helpers.clients import Feeder, Screen, broker
from helpers.messages import WIDE_ROW, creation, share, wide_batch
from helpers.shortages import StubbornFeeder


class Import:
    """Thirty batches of 0.8 MB, and then one of 13.5 MB that doesn't fit beside them."""

    # The last batch by itself needs 490M, or 512M in the development build that the gate runs.
    MEMORY = "540M"

    def __init__(self):
        keys = [range(n * 4000, (n + 1) * 4000) for n in range(30)] + [range(120_000, 184_000)]
        self.batches = [wide_batch(n, some) for n, some in enumerate(keys)]
        self.narrow = [share(n, "add", some, {"c1": 1}) for n, some in enumerate(keys)]
        self.wide = [share(n, "add", some, WIDE_ROW) for n, some in enumerate(keys)]


def nobody_is_behind(rows):
    screen, feeder = Screen(["c1"]), StubbornFeeder()
    for request in rows.batches:
        feeder.feed(request)
    assert not feeder.refusals
    assert not screen.is_dropped(rows.narrow)


def a_slow_reader_fills_memory(rows, speeds_up):
    screen, slow, feeder = Screen(["c1"]), Screen(list(WIDE_ROW), 1_000_000), StubbornFeeder()
    for request in rows.batches[:-1]:
        feeder.feed(request)
    if speeds_up:
        slow.pace = None
    feeder.feed(rows.batches[-1])
    assert not screen.is_dropped(rows.narrow)
    assert slow.is_dropped(rows.wide) != speeds_up


def a_batch_can_never_fit():
    screen = Screen(["c1"])
    assert Feeder().offer(wide_batch(1, range(64_000)))["type"] != "accepted"
    time.sleep(10)
    again = Feeder()
    assert again.greeting["last_batch"] is None
    again.feed([creation("t", 1, {"c1": 1})])
    assert not screen.is_dropped([share(1, "add", [1], {"c1": 1})])


imported = Import()
with broker(STET_MEMORY=Import.MEMORY):
    nobody_is_behind(imported)
for is_in_time in [True, False]:
    with broker(STET_MEMORY=Import.MEMORY):
        a_slow_reader_fills_memory(imported, speeds_up=is_in_time)
with broker(STET_MEMORY="256M"):
    a_batch_can_never_fit()

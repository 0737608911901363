#!/usr/bin/env python3
"""Fills the built broker's memory with kept rows and loads, and checks that batches still get in."""
import time

from clients import Feeder, broker, line, subscriber
from shortages import WIDE_ROW, Screen, StubbornFeeder, batch, share, wide_batch
from snapshots import first_feeder, piece, read_snapshot, try_to_load


def kept_tables():
    return Feeder().greeting.get("loaded")


def wide_piece(keys, **members):
    return piece(dict.fromkeys(keys, WIDE_ROW), **members)


def a_table_outgrows_memory():
    assert try_to_load(first_feeder(), piece({}))
    screen, feeder = Screen(["c1"], snapshot=True), StubbornFeeder()
    expected = [line({"type": "snapshot", "batch": 10, "rows": []})]
    for number in range(11, 311):
        keys = range(number * 4000, (number + 1) * 4000)
        feeder.feed(wide_batch(number, keys))
        expected.append(share(number, "add", keys, {"c1": 1}))
    assert not screen.is_dropped(expected)
    assert kept_tables() is None
    assert subscriber("t", [], snapshot=True).greeting["code"] == "not_loaded"


def old_snapshots_fill_memory(count, are_read):
    """Each is of another version of every row. They're freed as they're read, or else dropped."""
    def version(number):
        return {"a": f"{number:3}" * 10_000}

    keys, screens = range(300), []
    assert try_to_load(first_feeder(), piece(dict.fromkeys(keys, version(0))))
    spares = [Feeder() for _ in range(100)]  # A new connection would evict those who don't read.
    feeder, number = StubbornFeeder(spares.pop), 10
    for n in range(count):
        screens.append(Screen([] if are_read else ["a"], None if are_read else 0, snapshot=True))
        for key in keys:
            number += 1
            change = {"table": "t", "key": key, "before": version(n), "after": version(n + 1)}
            feeder.feed(batch(number, [change]))
    assert (feeder.refusals == 0) == are_read
    late = subscriber("t", ["a"], snapshot=True)
    assert read_snapshot(late) == dict.fromkeys(keys, version(count))


def a_load_can_never_fit():
    """It's tried for longer than a shortage may last, and costs no table and no subscriber."""
    feeder, rows = first_feeder(), {key: {"a": "x" * 100_000} for key in range(50)}
    assert try_to_load(feeder, piece(rows))
    loaders = [Feeder() for _ in range(16)]
    stalled = subscriber("t", ["a"], snapshot=True)
    requests = [wide_piece(range(85_000)), piece({1: {"a": [0] * 8_000_000}})]
    for n, loader in enumerate(loaders):
        assert not try_to_load(loader, requests[n % 2])
        time.sleep(0.5)
    assert read_snapshot(stalled) == rows and kept_tables() == ["t"]


with broker(STET_MEMORY="128M"):
    a_table_outgrows_memory()
with broker(STET_MEMORY="128M"):
    old_snapshots_fill_memory(14, are_read=True)
with broker(STET_MEMORY="128M"):
    old_snapshots_fill_memory(4, are_read=False)
with broker(STET_MEMORY="64M"):
    a_load_can_never_fit()

#!/usr/bin/env python3
"""Fills the built broker's memory with kept rows and snapshots, and checks that batches get in."""
import time

from helpers.clients import Feeder, Screen, broker, first_feeder, read_snapshot, subscriber
from helpers.messages import WIDE_ROW, batch, creation, line, piece, removals, share, wide_batch
from helpers.shortages import MAX_SECONDS, StubbornFeeder
from helpers.tables import kept_tables, load, try_to_load


def a_table_outgrows_memory():
    assert try_to_load(first_feeder(), piece({}))
    screen, feeder = Screen(["c1"], snapshot=True), StubbornFeeder()
    expected = [line({"type": "snapshot", "batch": 10, "rows": []})]
    for number in range(11, 311):
        keys = range(number * 4000, (number + 1) * 4000)
        feeder.feed(wide_batch(number, keys))
        expected.append(share(number, "add", keys, {"c1": 1}))
    assert not screen.is_dropped(expected)
    assert kept_tables() is None
    assert subscriber("t", [], snapshot=True).greeting["code"] == "not_loaded"


def old_snapshots_fill_memory(count, are_read):
    """Each is of another version of every row. They're freed as they're read, or else dropped."""
    def version(number):
        return {"a": f"{number:3}" * 10_000}

    keys, screens = range(300), []
    assert try_to_load(first_feeder(), piece(dict.fromkeys(keys, version(0))))
    spares = [Feeder() for _ in range(100)]  # A new connection would evict those who don't read.
    feeder, number = StubbornFeeder(spares.pop), 10
    for n in range(count):
        screens.append(Screen([] if are_read else ["a"], None if are_read else 0, snapshot=True))
        for key in keys:
            number += 1
            change = {"table": "t", "key": key, "before": version(n), "after": version(n + 1)}
            feeder.feed(batch(number, [change]))
    assert (not feeder.refusals) == are_read
    late = subscriber("t", ["a"], snapshot=True)
    assert read_snapshot(late) == dict.fromkeys(keys, version(count))


def a_duplicate_is_too_large_to_parse():
    """The table is forgotten for it, and a screen that's up to date carries on."""
    feeder, jam = first_feeder(), {"status": "open", "title": "Jam"}
    load(feeder, [1], lambda _: jam)
    screen = subscriber("t", ["title"])
    request = batch(10, [creation("u", key, WIDE_ROW) for key in range(64_000)])
    began, is_kept = time.monotonic(), True
    while is_kept:
        assert feeder.offer(request)["type"] != "accepted"
        time.sleep(0.2)
        feeder = Feeder()
        is_kept = feeder.greeting.get("loaded") == ["t"]
        assert time.monotonic() - began < MAX_SECONDS
    assert time.monotonic() - began > 5
    assert feeder.greeting == {"type": "ready", "last_batch": 10}
    feeder.feed([{"table": "t", "key": 1, "before": jam, "after": None}])
    assert screen.read() == {"type": "changes", "batch": 11, "events": removals([1])}


with broker(STET_MEMORY="128M"):
    a_table_outgrows_memory()
with broker(STET_MEMORY="128M"):
    old_snapshots_fill_memory(14, are_read=True)
with broker(STET_MEMORY="128M"):
    old_snapshots_fill_memory(4, are_read=False)
with broker(STET_MEMORY="256M"):
    a_duplicate_is_too_large_to_parse()

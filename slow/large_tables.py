#!/usr/bin/env python3
"""Gives up tables of millions of rows. It takes about ten minutes, and needs 20 GB.

After `stet build`, run `PROGRAM=tmp/main PORT=7400 slow/large_tables.py`.
"""
import sys
from pathlib import Path

sys.path.insert(0, str(Path(__file__).resolve().parent.parent / "test"))
from helpers.clients import broker, feed_promptly, first_feeder, subscriber
from helpers.messages import (
    WIDE_ROW, batch, condition, creation, piece, share, ticket, truncate, wide_batch,
)
from helpers.shortages import StubbornFeeder
from helpers.tables import load
from helpers.timing import within


def feeder_of_wide_rows(count):
    feeder = first_feeder()
    load(feeder, range(count), lambda _: WIDE_ROW)
    return feeder


def a_table_is_truncated(has_screen):
    feeder = feeder_of_wide_rows(6_000_000)
    if has_screen:
        screen = subscriber("t", ["c0"], [condition("c0", "=", 0)])
    feed_promptly(feeder, [truncate()])
    if has_screen:
        assert screen.input.readline().count(b'{"type":"remove","key":') == 6_000_000
    feed_promptly(feeder, [creation("t", 1, {"c0": 0})])
    if has_screen:
        assert screen.input.readline() == share(12, "add", [1], {"c0": 0})


def a_table_is_forgotten():
    feeder_of_wide_rows(3_800_000)
    feeder = StubbornFeeder()
    for n, first in enumerate(range(3_800_000, 4_300_000, 10_000)):
        request = wide_batch(11 + n, range(first, first + 10_000))
        with within(10):
            feeder.feed(request)


def a_table_is_replaced(count, row_at):
    """The rows are the same, so the screen stays. A batch is waiting behind the last piece."""
    feeder = first_feeder()
    load(feeder, range(count), row_at)
    screen = subscriber("t", [])
    load(feeder, range(count), row_at, is_finished=False)
    with within(10):
        request = batch(11, [creation("t", -1, {})])
        assert feeder.ask(piece({}) + request) == {"type": "loaded", "table": "t", "rows": count}
        assert feeder.read() == {"type": "accepted", "batch": 11}
    assert screen.input.readline() == share(11, "add", [-1], {})


if __name__ == "__main__":
    for has_screen in [True, False]:
        with broker(STET_MEMORY="24000M"):
            a_table_is_truncated(has_screen)
    with broker(STET_MEMORY="14500M"):
        a_table_is_forgotten()
    for count, row_at in [(10_000_000, ticket), (3_000_000, lambda _: WIDE_ROW)]:
        with broker(STET_MEMORY="24000M"):
            a_table_is_replaced(count, row_at)

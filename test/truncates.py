#!/usr/bin/env python3
"""Truncates large tables in the built broker, and checks that their memory comes back."""
from helpers.clients import (
    Feeder, Screen, broker, first_feeder, read_snapshot, read_sorted_events, subscriber,
)
from helpers.messages import MAX_FEEDER_LINE, batch, creation, removals, share, ticket, truncate
from helpers.shortages import StubbornFeeder, stalled_subscribers_fill_memory
from helpers.tables import kept_tables, load, screen_of
from helpers.timing import within


def a_large_table_is_emptied_promptly():
    feeder = first_feeder()
    load(feeder, range(200_000), ticket, piece_rows=10_000)
    screen = screen_of(7, snapshot=True)
    assert len(read_snapshot(screen)) == 1000
    with within(2):
        feeder.feed([truncate()])
    assert read_sorted_events(screen, 11) == removals(range(7, 200_000, 200))


def largest_batch_refills_a_million_rows():
    """Its share is one line, and is far longer than a batch may be."""
    feeder = first_feeder()
    load(feeder, range(1_000_000), lambda _: {"n": 0}, piece_rows=100_000)
    screen = subscriber("t", ["n"])
    rows = {key: {"n": key % 2} for key in range(800_000, 1_070_000)}
    refill = [creation("t", key, row) for key, row in rows.items()]
    feeder.feed([truncate()] + refill, MAX_FEEDER_LINE)
    assert read_sorted_events(screen, 11) == (
        removals(range(800_000))
        + [{"type": "update", "key": key, "row": {"n": 1}} for key in range(800_001, 1_000_000, 2)]
        + [{"type": "add", "key": key, "row": rows[key]} for key in range(1_000_000, 1_070_000)]
    )
    assert read_snapshot(subscriber("t", ["n"], snapshot=True)) == rows


def largest_batches_of_truncates():
    feeder = first_feeder()
    load(feeder, [1])
    screen = subscriber("t", [])
    feeder.feed([truncate(f"t{n}") for n in range(465_000)], MAX_FEEDER_LINE)
    feeder.feed([truncate()] * 559_000, MAX_FEEDER_LINE)
    assert read_sorted_events(screen, 12) == removals([1])


def truncated_rows_are_freed():
    """The table takes over half of the room for rows, so it can't be there twice."""
    feeder, keys = first_feeder(), range(400)
    screens = []
    for _ in range(4):
        load(feeder, keys, lambda _: {"a": "x" * 100_000}, piece_rows=10)
        screens.append(subscriber("t", []))
        feeder.feed([truncate()])
        assert read_sorted_events(screens[-1], feeder.number) == removals(keys)


def a_stalled_subscriber_holds_truncated_rows():
    """It's dropped when their memory is needed, and the table stays kept."""
    feeder = first_feeder()
    load(feeder, [f"{key:100000}" for key in range(400)], piece_rows=10)
    stalled = Screen([], pace=0)
    feeder.feed([truncate()])
    screen, expected = Screen([]), []
    spares = [Feeder() for _ in range(100)]  # A new connection would evict those who don't read.
    stubborn = StubbornFeeder(spares.pop)
    for number in range(12, 412):
        stubborn.feed(batch(number, [creation("t", number, {"a": "x" * 100_000})]))
        expected.append(share(number, "add", [number], {}))
    assert not screen.is_dropped(expected)
    assert kept_tables() == ["t"]
    stalled.pace = None
    stalled.reading.join(10)
    assert not stalled.reading.is_alive() and stalled.line_count == 0


def waiting_truncates_fill_memory(subscriber_count):
    load(first_feeder(), [], table="files")
    stalled_subscribers_fill_memory(subscriber_count, [truncate("files")])
    assert kept_tables() == ["files"]


for check in [
    a_large_table_is_emptied_promptly,
    largest_batch_refills_a_million_rows,
    largest_batches_of_truncates,
]:
    with broker(STET_MEMORY="1500M"):
        check()
for check in [truncated_rows_are_freed, a_stalled_subscriber_holds_truncated_rows]:
    with broker(STET_MEMORY="128M"):
        check()
with broker(STET_MEMORY="64M"):
    waiting_truncates_fill_memory(80)

#!/usr/bin/env python3
"""Checks that a feeder's signing in to the built broker disconnects no screen that's reading.

slow/crowds_at_full_size.py runs this with --full-size.
"""
import sys
import threading
import time
from contextlib import suppress

from helpers.clients import Feeder, broker, subscriber
from helpers.messages import TITLE, WIDE_ROW, batch, creation, line, share, ticket
from helpers.tables import feeder_of_tickets
from helpers.timing import at_once


def length_of_line(client):
    """Reads at once, and keeps nothing. Returns None if the connection ends first."""
    length = 0
    with suppress(ConnectionResetError):
        while chunk := client.input.read1(1 << 20):
            length += len(chunk)
            if chunk.endswith(b"\n"):
                return length


def snapshot_length(rows):
    entries = [{"key": key, "row": TITLE} for key in range(rows)]
    return len(line({"type": "snapshot", "batch": 10, "rows": entries}))


def delete_first_row(feeder):
    feeder.feed([{"table": "t", "key": 0, "before": ticket(0), "after": None}])
    return {"type": "changes", "batch": 11, "events": [{"type": "remove", "key": 0}]}


def sign_in_after(times):
    list(at_once(lambda seconds: time.sleep(seconds) or Feeder(), times))


def many_screens_read_at_once(rows, sign_in_times):
    def read_snapshot(_):
        screen = subscriber("t", ["title"], snapshot=True)
        return screen, length_of_line(screen)

    feeder = feeder_of_tickets(rows)
    reading = at_once(read_snapshot, range(500))
    sign_in_after(sign_in_times)
    screens, lengths = zip(*reading)
    assert set(lengths) == {snapshot_length(rows)}, f"{lengths.count(None)} were reset"
    share = delete_first_row(feeder)
    assert all(screen.read() == share for screen in screens)


def a_screen_is_on_a_slow_link(slow_seconds):
    feeder = feeder_of_tickets(100_000)
    screen, length, began = subscriber("t", ["title"], snapshot=True), 0, time.monotonic()
    signing_in = at_once(sign_in_after, [[1, 2, 3]])
    while time.monotonic() - began < slow_seconds:
        length += len(screen.input.read(16 << 10))
        time.sleep((16 << 10) / 300_000)
    next(signing_in)
    assert length + length_of_line(screen) == snapshot_length(100_000)
    share = delete_first_row(feeder)
    assert screen.read() == share


def screens_wait_for_the_broker_in_a_shortage(rows, title_size):
    """Each waits for hundreds of others, in whichever step its turn ends. None has stopped."""
    feeder, keys, row = Feeder(), range(rows), {"title": "x" * title_size}
    screens = [subscriber("t", ["title"]) for _ in range(450)]

    # This is built first. While memory is low, the listener resets a screen that waits two seconds.
    too_large = batch(2, [creation("u", key, WIDE_ROW) for key in range(64_000)])
    feeder.feed([creation("t", key, row) for key in keys])
    assert feeder.offer(too_large)["type"] != "accepted"

    start, have_begun = 500_000, threading.Semaphore(0)

    def read_rest(screen):
        screen.input.read(start)
        have_begun.release()
        return length_of_line(screen)

    reading = at_once(read_rest, screens)
    assert all(have_begun.acquire(timeout=60) for _ in screens)
    sign_in_after([0, 0.3, 0.6, 0.9])
    lengths, expected = list(reading), len(share(1, "add", keys, row)) - start
    assert set(lengths) == {expected}, f"{lengths.count(None)} were reset"


if "--full-size" in sys.argv:
    with broker(STET_MEMORY="1500M"):
        many_screens_read_at_once(200_000, [3])
    with broker(STET_MEMORY="1500M"):
        a_screen_is_on_a_slow_link(10)
else:
    with broker(STET_MEMORY="1500M"):
        many_screens_read_at_once(50_000, [1, 2, 3])
    with broker(STET_MEMORY="1500M"):
        a_screen_is_on_a_slow_link(4)
    for rows, title_size in [(30_000, 100), (100, 100_000)]:
        with broker(STET_MEMORY="256M"):
            screens_wait_for_the_broker_in_a_shortage(rows, title_size)

#!/usr/bin/env python3
"""Checks that the built broker drops no screen for the time that it takes over a large table.

slow/crowds_at_full_size.py runs this with --full-size.
"""
import sys

from helpers.clients import (
    Screen, broker, expect_still_connected, feed_promptly, hang_up, read_snapshot,
    read_sorted_events, subscriber,
)
from helpers.messages import TITLE, condition, costly_where, creations, removals, share, truncate
from helpers.tables import feeder_of_tickets, kept_tables, screen_of
from helpers.timing import at_once


def a_table_is_refreshed(rows):
    refills = {12 + n: range(first, first + 20_000) for n, first in enumerate(range(0, rows, 20_000))}

    def watch(owner):
        screen = screens[owner]
        assert read_sorted_events(screen, 11) == removals(range(owner, rows, 200))
        for number, keys in refills.items():
            received = screen.input.readline()
            assert received == share(number, "add", keys[owner::200], TITLE), received[:100]

    feeder = feeder_of_tickets(rows)
    screens = [screen_of(owner) for owner in range(200)]
    watching = at_once(watch, range(200))
    feed_promptly(feeder, [truncate()])
    for keys in refills.values():
        feed_promptly(feeder, creations("t", keys))
    list(watching)
    assert kept_tables() == ["t"]
    expect_still_connected(feeder, screens)


def only_the_screens_own_delay_counts(work):
    """The crowd's views take longer than a hold, and two other screens are to blame themselves."""
    feeder, numbers = feeder_of_tickets(40_000), range(12, 16)
    where = costly_where(condition("owner", "=", 7))
    members = {"snapshot": work == "snapshot"}
    crowd = list(at_once(lambda _: subscriber("t", ["title"], where, **members), range(30)))
    stalled, slow = [Screen(["title"], pace, snapshot=True) for pace in [0, 300_000]]
    feeder.feed([truncate()] if work == "truncate" else [])
    for number in numbers:
        feed_promptly(feeder, creations("t", range(-200 * number, -200 * (number - 1))))

    for screen in [stalled, slow]:
        screen.pace = None
        screen.reading.join(60)
        assert screen.line_count == 2 and b"too_slow" in screen.received[-100:]
    for screen in crowd:
        if work == "snapshot":
            assert read_snapshot(screen) == dict.fromkeys(range(7, 40_000, 200), TITLE)
        else:
            assert read_sorted_events(screen, 11) == removals(range(7, 40_000, 200))
        for number in numbers:
            received = screen.input.readline()
            assert received == share(number, "add", [7 - 200 * number], TITLE), received[:100]
    expect_still_connected(feeder, crowd)


def a_live_screen_is_slowed_by_a_crowd():
    """It watches another table, and alone it would catch up well within a hold."""
    feeder, keys = feeder_of_tickets(100_000), range(80_000)
    where = costly_where(condition("owner", "=", 7))
    live = subscriber("u", ["title"], where)
    crowd = list(at_once(lambda _: subscriber("t", [], where, snapshot=True), range(100)))
    feed_promptly(feeder, creations("u", keys))
    feed_promptly(feeder, creations("u", range(-1000, 0)))
    feed_promptly(feeder, [])
    for screen in crowd:
        hang_up(screen)
    for number, added in [(11, keys[7::200]), (12, range(-993, 0, 200))]:
        received = live.input.readline()
        assert received == share(number, "add", added, TITLE), received[:100]


if "--full-size" in sys.argv:
    with broker(STET_MEMORY="4000M"):
        a_table_is_refreshed(1_000_000)
else:
    with broker("--max-backlog", "4000000", STET_MEMORY="4000M"):
        a_table_is_refreshed(400_000)
    for work in ["snapshot", "truncate"]:
        with broker("--max-backlog", "100000"):
            only_the_screens_own_delay_counts(work)
    with broker("--max-backlog", "100000"):
        a_live_screen_is_slowed_by_a_crowd()

#!/usr/bin/env python3
"""Checks that the built broker drops no screen for the time that it takes over a large table."""
from catching_up import creations, expect_still_connected, feed_promptly
from clients import broker
from crowds import TITLE, TRUNCATE, at_once, feeder_of_tickets, screen_of
from shortages import share
from snapshots import kept_tables


def expect_removals(screen, keys):
    message = screen.read()
    assert (message["type"], message.get("batch")) == ("changes", 11), message
    events = sorted(message["events"], key=lambda event: event["key"])
    assert events == [{"type": "remove", "key": key} for key in keys]


def a_table_is_refreshed(rows):
    refills = {12 + n: range(first, first + 20_000) for n, first in enumerate(range(0, rows, 20_000))}

    def watch(owner):
        screen = screens[owner]
        expect_removals(screen, range(owner, rows, 200))
        for number, keys in refills.items():
            received = screen.input.readline()
            assert received == share(number, "add", keys[owner::200], TITLE), received[:100]

    feeder = feeder_of_tickets(rows)
    screens = [screen_of(owner) for owner in range(200)]
    watching = at_once(watch, range(200))
    feed_promptly(feeder, [TRUNCATE])
    for keys in refills.values():
        feed_promptly(feeder, creations("t", keys))
    list(watching)
    assert kept_tables() == ["t"]
    expect_still_connected(feeder, screens)


if __name__ == "__main__":
    with broker("--max-backlog", "4000000", STET_MEMORY="4000M"):
        a_table_is_refreshed(400_000)

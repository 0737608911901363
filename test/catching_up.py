#!/usr/bin/env python3
"""Has many screens go through a large table in the built broker, while batches arrive."""
import time

from clients import broker, creation, line
from crowds import TITLE, at_once, feeder_of_tickets, screen_of, ticket, within
from snapshots import read_snapshot


def feed_promptly(feeder, changes):
    feeder.number += 1
    request = line({"batch": feeder.number, "changes": changes})
    with within(10):
        assert feeder.ask(request) == {"type": "accepted", "batch": feeder.number}


def creations(table, keys):
    return [creation(table, key, ticket(key)) for key in keys]


def expect_still_connected(feeder, screens):
    """A skipped batch shows that nobody was dropped, or sent anything more."""
    feeder.number += 1
    feeder.feed([])
    assert all(screen.read()["code"] == "missed_batches" for screen in screens)


def a_large_batch_comes_beside_snapshots(rows):
    def watch(owner):
        screen = screen_of(owner, snapshot=True)
        screen.socket.settimeout(600)
        assert screen.greeting == {"type": "subscribed", "last_batch": 10}
        assert read_snapshot(screen) == dict.fromkeys(range(owner, rows, 200), TITLE)
        return screen

    feeder = feeder_of_tickets(rows)
    watching = at_once(watch, list(range(200)) * 10)
    time.sleep(5)
    feed_promptly(feeder, creations("u", range(80_000)))
    expect_still_connected(feeder, list(watching))


if __name__ == "__main__":
    with broker(STET_MEMORY="1500M"):
        a_large_batch_comes_beside_snapshots(100_000)

#!/usr/bin/env python3
"""Checks that the built broker stops working for screens that have closed."""
import time

from clients import broker
from crowds import TITLE, TRUNCATE, at_once, feeder_of_tickets, hang_up, screen_of, within
from snapshots import read_snapshot

OWNERS = 10_000


def screens_leave_their_snapshots(rows, screens, seconds):
    feeder_of_tickets(rows, OWNERS)
    list(at_once(lambda owner: hang_up(screen_of(owner, snapshot=True)), range(screens)))
    time.sleep(1)
    with within(seconds):
        for _ in range(seconds):
            screen = screen_of(7, snapshot=True)
            if screen.greeting.get("code") != "busy":
                break
            time.sleep(1)
        assert screen.greeting["type"] == "subscribed", screen.greeting
        assert read_snapshot(screen) == dict.fromkeys(range(7, rows, OWNERS), TITLE)


def screens_leave_a_truncate(rows):
    feeder = feeder_of_tickets(rows, OWNERS)
    screens = [screen_of(owner) for owner in range(300)]
    staying = screens.pop(7)
    feeder.feed([TRUNCATE])
    time.sleep(3)
    for screen in screens:
        hang_up(screen)
    with within(5):
        events = staying.read()["events"]
    events.sort(key=lambda event: event["key"])
    assert events == [{"type": "remove", "key": key} for key in range(7, rows, OWNERS)]


if __name__ == "__main__":
    with broker(STET_MEMORY="1500M"):
        screens_leave_their_snapshots(300_000, 300, seconds=5)
    with broker(STET_MEMORY="1500M"):
        screens_leave_a_truncate(300_000)

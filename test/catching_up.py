#!/usr/bin/env python3
"""Has many screens go through a large table in the built broker, while batches arrive.

slow/crowds_at_full_size.py runs this with --full-size.
"""
import json
import sys
import time

from helpers.clients import (
    broker, expect_still_connected, feed_promptly, hang_up, read_snapshot, subscriber,
)
from helpers.messages import TITLE, batch, condition, costly_where, creations, truncate
from helpers.tables import feeder_of_tickets, screen_of
from helpers.timing import at_once, serving_time


def a_large_batch_comes_beside_snapshots(rows):
    def watch(owner):
        screen = screen_of(owner, snapshot=True)
        screen.socket.settimeout(600)
        assert screen.greeting == {"type": "subscribed", "last_batch": 10}
        assert read_snapshot(screen) == dict.fromkeys(range(owner, rows, 200), TITLE)
        return screen

    feeder = feeder_of_tickets(rows)
    watching = at_once(watch, list(range(200)) * 10)
    time.sleep(5)
    feed_promptly(feeder, creations("u", range(80_000)))
    expect_still_connected(feeder, list(watching))


def live_screens_stay_prompt(process, work):
    """A large batch gets in and out again, while the crowd has minutes of work left."""
    feeder, live = feeder_of_tickets(100_000), subscriber("u", [])
    where = costly_where(condition("n", "=", 1))
    members = {"snapshot": work == "snapshot"}
    crowd = list(at_once(lambda _: subscriber("t", [], where, **members), range(2500)))
    assert all(screen.greeting["type"] == "subscribed" for screen in crowd)
    request = batch(12, creations("u", range(80_000)))
    feeder.feed([truncate()] if work == "truncate" else [])
    began = serving_time(process)
    assert feeder.ask(request) == {"type": "accepted", "batch": 12}
    share = live.input.readline()
    assert serving_time(process) - began < 5, work
    assert len(json.loads(share)["events"]) == 80_000
    for screen in crowd:
        hang_up(screen)


if "--full-size" in sys.argv:
    with broker(STET_MEMORY="1500M"):
        a_large_batch_comes_beside_snapshots(200_000)
else:
    with broker(STET_MEMORY="1500M"):
        a_large_batch_comes_beside_snapshots(100_000)
    for work in ["snapshot", "truncate"]:
        with broker(STET_MEMORY="1500M") as process:
            live_screens_stay_prompt(process, work)

#!/usr/bin/env python3
"""Fills the built broker's memory, and checks that it goes on serving those who aren't to blame."""
from clients import Feeder, broker, creation, feed_with_retries, subscriber


def stalled_subscribers_fill_memory(count, changes):
    bystander = subscriber("users", [])
    stalled = [subscriber("files", ["body"]) for _ in range(count)]
    assert all(client.greeting["type"] == "subscribed" for client in stalled)
    feeder = Feeder()
    feeder.feed([creation("files", 0, {"body": "x" * 5_000_000})])  # This fills their sockets.
    while feeder.try_to_feed(changes):
        assert feeder.number < 100_000

    feed_with_retries(changes + [creation("users", 1, {})])
    assert bystander.read()["events"] == [{"type": "add", "key": 1, "row": {}}]


# Inboxes grow in steps, so their number decides how near the limit the last step begins.
for subscriber_count in range(50, 101, 10):
    with broker(STET_MEMORY="64M"):
        stalled_subscribers_fill_memory(subscriber_count, [creation("files", 1, {})])

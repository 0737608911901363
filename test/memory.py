#!/usr/bin/env python3
"""Fills the built broker's memory, and checks that it goes on serving those who aren't to blame."""
from string import ascii_letters

from clients import Feeder, broker, creation, feed_with_retries, subscriber


def stalled_subscribers_fill_memory(count, changes):
    bystander = subscriber("users", [])
    stalled = [subscriber("files", ["body"]) for _ in range(count)]
    assert all(client.greeting["type"] == "subscribed" for client in stalled)
    feeder = Feeder()
    feeder.feed([creation("files", 0, {"body": "x" * 5_000_000})])  # This fills their sockets.
    while feeder.try_to_feed(changes):
        assert feeder.number < 100_000

    feed_with_retries(changes + [creation("users", 1, {})])
    assert bystander.read()["events"] == [{"type": "add", "key": 1, "row": {}}]


def rows_of_flags(columns, size):
    """Returns changes that take a little under `size` bytes, in the shortest cells there are."""
    row = dict.fromkeys(ascii_letters[:columns], 1)
    return [creation("files", key, row) for key in range(size // (56 + 6 * columns))]


if __name__ == "__main__":
    # Inboxes grow in steps, so their number decides how near the limit the last step begins.
    for subscriber_count in range(50, 101, 10):
        with broker(STET_MEMORY="64M"):
            stalled_subscribers_fill_memory(subscriber_count, [creation("files", 1, {})])
    with broker(STET_MEMORY="1G"):
        stalled_subscribers_fill_memory(1, rows_of_flags(33, 10_000_000))

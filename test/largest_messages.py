#!/usr/bin/env python3
"""Sends the built broker its largest batch and subscription, a burst, and many subscribers."""
from concurrent.futures import ThreadPoolExecutor

from helpers.clients import Feeder, broker, subscriber
from helpers.messages import MAX_FEEDER_LINE, batch, condition, creation

MAX_HELLO = 64 << 10


def largest_batch():
    rows = 190_000
    everything = subscriber("tickets", ["n"])
    first_few = subscriber("tickets", [], [condition("n", "<", 3)] * 64)
    feeder = Feeder()
    changes = [creation("tickets", n, {"status": "open", "n": n}) for n in range(rows)]
    feeder.feed(changes, MAX_FEEDER_LINE)
    assert everything.read()["events"] == [
        {"type": "add", "key": n, "row": {"n": n}} for n in range(rows)
    ]
    assert [event["key"] for event in first_few.read()["events"]] == [0, 1, 2]
    assert feeder.ask(batch(9, [], MAX_FEEDER_LINE + 1))["code"] == "too_long"


def largest_subscription():
    columns = [f"column_{n}" for n in range(2000)]
    wide = subscriber("wide", columns, size=MAX_HELLO)
    row = {name: n for n, name in enumerate(columns)}
    Feeder().feed([creation("wide", 1, row)])
    assert wide.read()["events"] == [{"type": "add", "key": 1, "row": row}]
    assert subscriber("wide", [], size=MAX_HELLO + 1).greeting["code"] == "too_long"
    assert subscriber("wide", columns + ["more"]).greeting["code"] == "bad_message"
    assert subscriber("wide", [], [condition("n", "=", 1)] * 65).greeting["code"] == "bad_message"


def many_subscribers():
    owners = [subscriber("tasks", ["owner"], [condition("owner", "=", n)]) for n in range(500)]
    feeder = Feeder()
    feeder.feed([creation("tasks", n, {"owner": n}) for n in range(500)])
    feeder.feed([
        {"table": "tasks", "key": n, "before": {"owner": n}, "after": {"owner": -1}}
        for n in range(500)
    ])
    for n, owner in enumerate(owners):
        assert owner.read()["events"] == [{"type": "add", "key": n, "row": {"owner": n}}]
        assert owner.read()["events"] == [{"type": "remove", "key": n}]


def burst_beyond_the_backlog():
    """Those who read get all of it, and the one who doesn't gets whole shares and the reason."""
    body = "x" * 16_000_000
    stalled = subscriber("files", ["body"])
    readers = [subscriber("files", ["body"]) for _ in range(4)]
    feeder = Feeder()

    def is_share(message, key):
        return message["events"] == [{"type": "add", "key": key, "row": {"body": body}}]

    def reads_all(reader):
        return all(is_share(reader.read(), key) for key in range(8))

    with ThreadPoolExecutor(len(readers)) as pool:
        results = pool.map(reads_all, readers)
        for key in range(8):
            feeder.feed([creation("files", key, {"body": body})])
        assert all(results)

    # The system's buffers decide how many shares were on their way before it was cut off.
    key = 0
    while (message := stalled.read())["type"] == "changes":
        assert is_share(message, key)
        key += 1
    assert key > 0 and message["code"] == "too_slow", message


with broker():
    largest_batch()
    largest_subscription()
    many_subscribers()
    burst_beyond_the_backlog()

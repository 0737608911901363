#!/usr/bin/env python3
"""Runs the built broker with large tables, and with many snapshots while batches flow."""
import time
from concurrent.futures import ThreadPoolExecutor

from helpers.clients import broker, first_feeder, read_snapshot, subscriber
from helpers.messages import condition, piece

MAX_PIECE = 16 << 20


def largest_piece():
    """It's loaded twice, which cuts nobody off, and then a batch deletes nearly half of it."""
    feeder, rows = first_feeder(), {key: {"n": key} for key in range(490_000)}
    request, loaded = piece(rows, size=MAX_PIECE), {"type": "loaded", "table": "t", "rows": len(rows)}
    assert feeder.ask(request) == loaded
    early = subscriber("t", ["n"], snapshot=True)
    assert feeder.ask(request) == loaded
    gone = range(220_000)
    feeder.feed([{"table": "t", "key": key, "before": rows[key], "after": None} for key in gone])
    assert read_snapshot(early) == rows and len(early.read()["events"]) == len(gone)
    late = subscriber("t", ["n"], snapshot=True)
    assert read_snapshot(late) == {key: row for key, row in rows.items() if key not in gone}
    assert feeder.ask(piece({}, size=MAX_PIECE + 1))["code"] == "too_long"


def snapshots_while_batches_flow():
    def ticket(key, n=0):
        return {"owner": key % 200, "n": n, "title": "x" * 100}

    def update(number, row):
        event = {"type": "update", "key": 200_010 - number, "row": row}
        return {"type": "changes", "batch": number, "events": [event]}

    def watch(owner):
        client = subscriber("t", ["n"], [condition("owner", "=", owner)], snapshot=True)
        number = 210 - owner
        is_in_snapshot = client.greeting["last_batch"] >= number
        expected = {key: {"n": 0} for key in range(owner, 200_000, 200)}
        expected[200_010 - number] = {"n": int(is_in_snapshot)}
        assert read_snapshot(client) == expected
        assert is_in_snapshot or client.read() == update(number, {"n": 1})
        return client

    feeder = first_feeder()
    for n in range(20):
        rows = {key: ticket(key) for key in range(n * 10_000, (n + 1) * 10_000)}
        assert feeder.ask(piece(rows, more=n < 19))["rows"] == (n + 1) * 10_000
    stalled = subscriber("t", ["owner", "n", "title"], snapshot=True)
    wakes_at = time.monotonic() + 10
    with ThreadPoolExecutor(200) as pool:
        watching = []
        for number in range(11, 211):
            watching += [pool.submit(watch, owner) for owner in range(len(watching), 200)[:2]]
            key, began = 200_010 - number, time.monotonic()
            feeder.feed([{"table": "t", "key": key, "before": ticket(key), "after": ticket(key, 1)}])
            assert time.monotonic() - began < 2
        owners = [future.result() for future in watching]

    time.sleep(max(wakes_at - time.monotonic(), 0))
    assert stalled.greeting["last_batch"] == 10
    assert read_snapshot(stalled) == {key: ticket(key) for key in range(200_000)}
    for number in range(11, 211):
        assert stalled.read() == update(number, ticket(200_010 - number, 1))

    # A skipped batch shows that nobody was dropped, or sent anything more.
    feeder.number += 1
    feeder.feed([])
    assert all(client.read()["code"] == "missed_batches" for client in owners + [stalled])


with broker(STET_MEMORY="1500M"):
    largest_piece()
with broker(STET_MEMORY="1500M"):
    snapshots_while_batches_flow()

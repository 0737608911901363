#!/usr/bin/env python3
"""Runs the built broker with large tables, and with many snapshots while batches flow."""
import time
from concurrent.futures import ThreadPoolExecutor

from helpers.clients import broker, expect_still_connected, first_feeder, read_snapshot, subscriber
from helpers.messages import MAX_FEEDER_LINE, condition, piece, ticket
from helpers.tables import load
from helpers.timing import within


def largest_piece():
    """It's loaded twice, which cuts nobody off, and then a batch deletes nearly half of it."""
    feeder, rows = first_feeder(), {key: {"n": key} for key in range(490_000)}
    request = piece(rows, size=MAX_FEEDER_LINE)
    loaded = {"type": "loaded", "table": "t", "rows": len(rows)}
    assert feeder.ask(request) == loaded
    early = subscriber("t", ["n"], snapshot=True)
    assert feeder.ask(request) == loaded
    gone = range(220_000)
    feeder.feed([{"table": "t", "key": key, "before": rows[key], "after": None} for key in gone])
    assert read_snapshot(early) == rows and len(early.read()["events"]) == len(gone)
    late = subscriber("t", ["n"], snapshot=True)
    assert read_snapshot(late) == {key: row for key, row in rows.items() if key not in gone}
    assert feeder.ask(piece({}, size=MAX_FEEDER_LINE + 1))["code"] == "too_long"


def snapshots_while_batches_flow():
    def update(number, row):
        event = {"type": "update", "key": 200_010 - number, "row": row}
        return {"type": "changes", "batch": number, "events": [event]}

    def watch(owner):
        client = subscriber("t", ["n"], [condition("owner", "=", owner)], snapshot=True)
        number = 210 - owner
        is_in_snapshot = client.greeting["last_batch"] >= number
        expected = {key: {"n": 0} for key in range(owner, 200_000, 200)}
        expected[200_010 - number] = {"n": int(is_in_snapshot)}
        assert read_snapshot(client) == expected
        assert is_in_snapshot or client.read() == update(number, {"n": 1})
        return client

    feeder = first_feeder()
    load(feeder, range(200_000), ticket, piece_rows=10_000)
    stalled = subscriber("t", ["owner", "n", "title"], snapshot=True)
    wakes_at = time.monotonic() + 10
    with ThreadPoolExecutor(200) as pool:
        watching = []
        for number in range(11, 211):
            watching += [pool.submit(watch, owner) for owner in range(len(watching), 200)[:2]]
            key = 200_010 - number
            change = {"table": "t", "key": key, "before": ticket(key), "after": ticket(key, n=1)}
            with within(2):
                feeder.feed([change])
        owners = [future.result() for future in watching]

    time.sleep(max(wakes_at - time.monotonic(), 0))
    assert stalled.greeting["last_batch"] == 10
    assert read_snapshot(stalled) == {key: ticket(key) for key in range(200_000)}
    for number in range(11, 211):
        assert stalled.read() == update(number, ticket(200_010 - number, n=1))

    expect_still_connected(feeder, owners + [stalled])


with broker(STET_MEMORY="1500M"):
    largest_piece()
with broker(STET_MEMORY="1500M"):
    snapshots_while_batches_flow()

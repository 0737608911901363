#!/usr/bin/env python3
"""Checks that any cheap view gets its part of the broker's time, beside costly ones.

After `stet build`, run `PROGRAM=tmp/main PORT=7400 slow/fair_turns.py`, on a quiet machine.
"""
import sys
import time
from itertools import product
from pathlib import Path
from statistics import median

sys.path.insert(0, str(Path(__file__).resolve().parent.parent / "test"))
from helpers.clients import Feeder, broker, subscriber
from helpers.messages import condition, creation

ROWS = 100_000
NEIGHBORS = 20


def seconds_for_rows(columns, where, batch_count, neighbor_count):
    """Returns how long a view takes to get through the rows. Only the last gives an event."""
    update = {"table": "t", "before": {"a": 1, "z": 1}, "after": {"a": 1, "z": 2}}
    changes = [{**update, "key": key} for key in range(ROWS // batch_count)]
    with broker("--max-backlog", "1000000000"):
        screen, feeder, times = subscriber("t", columns, where), Feeder(), []
        costly = [subscriber("t", [f"c{n}" for n in range(2000)]) for _ in range(neighbor_count)]
        assert all(client.greeting["type"] == "subscribed" for client in costly)
        for _ in range(7):
            for _ in range(batch_count):
                feeder.feed(changes)
            fed = time.monotonic()
            feeder.feed([creation("t", -1, {"a": 1})])
            assert len(screen.read()["events"]) == 1
            times.append(time.monotonic() - fed)
        return median(times)


views = [([], []), (["a"], []), (["a", "b"], [condition("a", "=", 1)])]
for (columns, where), batch_count in product(views, [1, 4]):
    alone = seconds_for_rows(columns, where, 1, 0)
    crowded = seconds_for_rows(columns, where, batch_count, NEIGHBORS)
    assert crowded < 2 * (NEIGHBORS + 1) * alone, (columns, where, batch_count, alone, crowded)

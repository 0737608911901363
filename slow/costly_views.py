#!/usr/bin/env python3
"""Has one costly subscriber after another fill memory, under README.md's least limit.

After `stet build`, run `PROGRAM=tmp/main PORT=7400 slow/costly_views.py`.
"""
import sys
from pathlib import Path

sys.path.insert(0, str(Path(__file__).resolve().parent.parent / "test"))
from helpers.clients import Screen, broker, subscriber
from helpers.messages import batch, share
from helpers.shortages import StubbornFeeder

KEYS = range(100_000)


def updates(before, after):
    return [{"table": "t", "key": k, "before": {"a": before}, "after": {"a": after}} for k in KEYS]


batches = [batch(n, updates(1 + n % 2, 2 - n % 2)) for n in range(30)]
with broker(STET_MEMORY="1500M"):
    screen, feeder, costly = Screen(["a"]), StubbornFeeder(), []
    for request in batches:
        costly.append(subscriber("t", [f"c{n}" for n in range(2000)]))
        feeder.feed(request)
    assert not screen.is_dropped([share(n, "update", KEYS, {"a": 2 - n % 2}) for n in range(30)])

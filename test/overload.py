#!/usr/bin/env python3
"""Runs the built broker with small limits, and with clients that use them up."""
import time
from concurrent.futures import ThreadPoolExecutor

from clients import Feeder, broker, creation, subscriber


def stalled_subscribers_take_turns():
    """A whole hold for each turn would take 46 seconds. This takes about 8."""
    body = "x" * 1_000_000
    reader = subscriber("files", ["body"])
    feeder = Feeder()
    stalled = []
    began = time.monotonic()
    with ThreadPoolExecutor(1) as pool:
        keys = pool.submit(lambda: [reader.read()["events"][0]["key"] for _ in range(50)])
        for key in range(50):
            stalled.append(subscriber("files", ["body"]))
            feeder.feed([creation("files", key, {"body": body})])
        assert keys.result() == list(range(50))
    seconds = time.monotonic() - began
    assert seconds < 20, seconds


with broker("--max-backlog", "8000000"):
    stalled_subscribers_take_turns()

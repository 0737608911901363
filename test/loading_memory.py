#!/usr/bin/env python3
"""Fills the built broker's memory with loads, and checks that only their own feeders pay for it."""
import threading
import time
from concurrent.futures import ThreadPoolExecutor
from contextlib import suppress

from helpers.clients import Feeder, Screen, broker, first_feeder, read_snapshot, subscriber
from helpers.messages import WIDE_ROW, piece, share, wide_batch
from helpers.shortages import StubbornFeeder
from helpers.tables import kept_tables, try_to_load


def wide_piece(keys, **members):
    return piece(dict.fromkeys(keys, WIDE_ROW), **members)


def a_load_can_never_fit():
    """It's tried for longer than a shortage may last, and costs no table and no subscriber."""
    feeder, rows = first_feeder(), {key: {"a": "x" * 100_000} for key in range(50)}
    assert try_to_load(feeder, piece(rows))
    loaders = [Feeder() for _ in range(16)]
    stalled = subscriber("t", ["a"], snapshot=True)
    requests = [wide_piece(range(85_000)), piece({1: {"a": [0] * 8_000_000}})]
    for n, loader in enumerate(loaders):
        assert not try_to_load(loader, requests[n % 2])
        time.sleep(0.5)
    assert read_snapshot(stalled) == rows and kept_tables() == ["t"]


def an_unfinished_load_fills_memory():
    loader, keys = first_feeder(), range(8000)
    assert try_to_load(loader, piece({}, table="small"))
    for n in range(30):
        assert try_to_load(loader, wide_piece(range(n * 1000, (n + 1) * 1000), more=True, table="u"))
    screen, feeder = Screen(["c1"]), StubbornFeeder()
    feeder.feed(wide_batch(11, keys))
    assert loader.read()["code"] == "busy" and kept_tables() == ["small"]
    assert not screen.is_dropped([share(11, "add", keys, {"c1": 1})])


def loads_keep_coming(are_finished):
    """Another feeder fills whatever room is made, as fast as it can."""
    is_full, is_over, keys = threading.Event(), threading.Event(), range(8000)
    requests = [
        wide_piece(range(1000), table=f"u{n}") if are_finished
        else wide_piece(range(n * 1000, (n + 1) * 1000), more=True, table="u")
        for n in range(50)
    ]

    def keep_loading():
        while not is_over.is_set():
            loader = Feeder()
            as_of = b'"as_of":%d' % loader.number
            with suppress(ConnectionError):
                for request in requests:
                    if loader.ask(request.replace(b'"as_of":10', as_of))["type"] == "error":
                        break
            is_full.set()

    first_feeder()
    screen = Screen(["c1"])
    with ThreadPoolExecutor(1) as pool:
        loading = pool.submit(keep_loading)
        try:
            assert is_full.wait(30)
            StubbornFeeder().feed(wide_batch(11, keys))
            assert not screen.is_dropped([share(11, "add", keys, {"c1": 1})])
        finally:
            is_over.set()
        loading.result()


with broker(STET_MEMORY="64M"):
    a_load_can_never_fit()
with broker(STET_MEMORY="128M"):
    an_unfinished_load_fills_memory()
for finishes in [False, True]:
    with broker(STET_MEMORY="128M"):
        loads_keep_coming(finishes)

#!/usr/bin/env python3
"""Lets go of a table in each way there is, and checks that the built broker goes on answering."""
import time
from concurrent.futures import ThreadPoolExecutor
from itertools import pairwise
from string import ascii_letters

from helpers.clients import Feeder, broker, first_feeder, hang_up, subscriber
from helpers.messages import batch, creation, piece, truncate
from helpers.timing import serving_time

ROW = dict.fromkeys(ascii_letters[:33], 1)
PIECES = [piece(dict.fromkeys(range(n, 200_000, 10), ROW), more=True) for n in range(10)]

# Each of these sets the scene, given a feeder whose load lacks only its last piece, and returns
# the step that lets go of the rows for the last time.


def finish(feeder):
    assert feeder.ask(piece({}))["type"] == "loaded"


def stall_in_snapshot(feeder):
    """The table is then replaced, so only this screen has its rows."""
    finish(feeder)
    screen = subscriber("t", ["a"], snapshot=True)
    finish(feeder)
    return screen


def stall_before_truncate(feeder):
    finish(feeder)
    screen = subscriber("t", ["a"])
    feeder.feed([creation("t", -1, {"a": "x" * 10_000_000})])
    feeder.feed([truncate()])
    return screen


def a_load_is_abandoned(feeder):
    return lambda: hang_up(feeder)


def a_load_is_refused(feeder):
    return lambda: feeder.ask(piece({}, as_of=9))


def it_is_replaced(feeder):
    finish(feeder)
    return lambda: finish(feeder)


def it_is_truncated(feeder):
    finish(feeder)
    return lambda: feeder.feed([truncate()])


def a_number_is_skipped(feeder):
    finish(feeder)
    feeder.number += 1
    return lambda: feeder.feed([])


def a_snapshot_is_finished(feeder):
    return stall_in_snapshot(feeder).input.readline


def a_snapshot_is_abandoned(feeder):
    screen = stall_in_snapshot(feeder)
    return lambda: hang_up(screen)


def a_truncate_is_finished(feeder):
    screen = stall_before_truncate(feeder)
    return lambda: [screen.input.readline() for _ in range(2)]


def a_waiting_truncate_is_abandoned(feeder):
    screen = stall_before_truncate(feeder)
    return lambda: hang_up(screen)


def a_waiting_truncate_is_cut_off(feeder):
    screen = stall_before_truncate(feeder)
    feeder.feed([creation("t", 1, {})], size=200_000)
    return lambda: (screen, feeder.feed([]))


def no_step_takes_most_of_the_time(process, prepare):
    feeder, probe = first_feeder(), Feeder()
    for request in PIECES:
        assert feeder.ask(request)["type"] == "loading"
    let_go, answered_at = prepare(feeder), [serving_time(process)]
    with ThreadPoolExecutor(1) as pool:
        letting_go = pool.submit(lambda: (let_go(), time.sleep(1)))
        while not letting_go.done():
            assert probe.ask(batch(1, []))["type"] == "duplicate"
            answered_at.append(serving_time(process))
            time.sleep(0.005)
    letting_go.result()
    steps = [later - earlier for earlier, later in pairwise(answered_at)]
    assert max(steps) < sum(steps) / 2, (prepare.__name__, max(steps), sum(steps))


WAYS = [
    a_load_is_abandoned, a_load_is_refused, it_is_replaced, it_is_truncated, a_number_is_skipped,
    a_snapshot_is_finished, a_snapshot_is_abandoned, a_truncate_is_finished,
    a_waiting_truncate_is_abandoned, a_waiting_truncate_is_cut_off,
]

for way in WAYS:
    with broker("--max-backlog", "100000") as process:
        no_step_takes_most_of_the_time(process, way)

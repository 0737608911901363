#!/usr/bin/env python3
"""Checks that the built broker stops working for screens that have closed.

slow/crowds_at_full_size.py runs this with --full-size.
"""
import socket
import struct
import sys
import time
from contextlib import suppress
from itertools import product

from helpers.clients import broker, hang_up, read_snapshot, read_sorted_events, subscriber
from helpers.messages import TITLE, condition, costly_where, creations, removals, truncate
from helpers.tables import feeder_of_tickets, screen_of
from helpers.timing import at_once, serving_time, within

OWNERS = 10_000


def screens_leave_their_snapshots(rows, screens, seconds):
    feeder_of_tickets(rows, OWNERS)
    list(at_once(lambda owner: hang_up(screen_of(owner, snapshot=True)), range(screens)))
    time.sleep(1)
    with within(seconds):
        for _ in range(seconds):
            screen = screen_of(7, snapshot=True)
            if screen.greeting.get("code") != "busy":
                break
            time.sleep(1)
        assert screen.greeting["type"] == "subscribed", screen.greeting
        assert read_snapshot(screen) == dict.fromkeys(range(7, rows, OWNERS), TITLE)


def screens_leave_a_truncate(rows):
    feeder = feeder_of_tickets(rows, OWNERS)
    screens = [screen_of(owner) for owner in range(300)]
    staying = screens.pop(7)
    feeder.feed([truncate()])
    time.sleep(3)
    for screen in screens:
        hang_up(screen)
    with within(5):
        assert read_sorted_events(staying, 11) == removals(range(7, rows, OWNERS))


def only_a_close_breaks_off_a_snapshot():
    """Closing just the sending side counts. Sending a line is refused only after the snapshot."""
    feeder_of_tickets(200_000)
    closing = subscriber("t", ["title"], snapshot=True)
    assert closing.greeting["type"] == "subscribed", closing.greeting
    closing.socket.shutdown(socket.SHUT_WR)
    rest = bytearray()
    with suppress(ConnectionResetError):  # A line that's broken off ends in a reset.
        while chunk := closing.input.read1():
            rest += chunk
    assert b"\n" not in rest and b'"error"' not in rest, rest[-100:]

    talking = subscriber("t", ["title"], snapshot=True)
    talking.socket.sendall(b"hello\n")
    assert read_snapshot(talking) == dict.fromkeys(range(200_000), TITLE)
    assert talking.read()["code"] == "bad_message"
    assert talking.input.read() == b""


def reset(client):
    client.socket.setsockopt(socket.SOL_SOCKET, socket.SO_LINGER, struct.pack("ii", 1, 0))
    hang_up(client)


def say_goodbye(client):
    client.socket.sendall(b"bye\n")
    hang_up(client)


def leaving_ends_any_work(process, work, leave):
    """They have every place, and their views take long and give nothing to write."""
    feeder = feeder_of_tickets(20_000)
    where = costly_where(condition("n", "=", 1))

    def take_every_place(**members):
        screens = list(at_once(lambda _: subscriber("t", [], where, **members), range(120)))
        assert all(screen.greeting["type"] == "subscribed" for screen in screens)
        return screens

    screens = take_every_place(snapshot=work == "snapshot")
    if work == "truncate":
        feeder.feed([truncate()])
    if work == "batches":
        for first in range(-20_000, 0, 1000):
            feeder.feed(creations("t", range(first, first + 1000)))
    for screen in screens:
        leave(screen)
    left_at = serving_time(process)
    time.sleep(1)
    assert serving_time(process) - left_at < 0.3, (work, leave)
    take_every_place()


if "--full-size" in sys.argv:
    for screen_count, seconds in [(300, 5), (3000, 10)]:
        with broker(STET_MEMORY="1500M"):
            screens_leave_their_snapshots(1_000_000, screen_count, seconds)
    with broker(STET_MEMORY="1500M"):
        screens_leave_a_truncate(1_000_000)
else:
    with broker(STET_MEMORY="1500M"):
        screens_leave_their_snapshots(300_000, 300, seconds=5)
    with broker(STET_MEMORY="1500M"):
        screens_leave_a_truncate(300_000)
    with broker(STET_MEMORY="1500M"):
        only_a_close_breaks_off_a_snapshot()
    for work, leave in product(["snapshot", "truncate", "batches"], [hang_up, reset, say_goodbye]):
        with broker(STET_MEMORY="64M") as process:
            leaving_ends_any_work(process, work, leave)

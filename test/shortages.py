#!/usr/bin/env python3
"""Checks that subscribers who fill the built broker's memory keep a batch out only briefly."""
import json
import socket
import threading
import time
from contextlib import suppress

from clients import Feeder, broker, creation, line, subscriber

WIDE_ROW = {f"c{n}": n for n in range(20)}
MAX_SECONDS = 13  # Ten seconds, and the time to send and parse a batch.


class Screen:
    """A subscriber to table `t`, which reads `pace` bytes a second, or else at once."""

    def __init__(self, columns, pace=None, **members):
        self.client = subscriber("t", columns, **members)
        self.pace, self.received = pace, bytearray()
        assert self.client.greeting["type"] == "subscribed", self.client.greeting
        self.line_count = 0
        if pace:  # A large buffer empties in long steps, which can look like having stopped.
            self.client.socket.setsockopt(socket.SOL_SOCKET, socket.SO_RCVBUF, 64 << 10)
        self.reading = threading.Thread(target=self.read, daemon=True)
        self.reading.start()

    def read(self):
        while self.pace == 0:
            time.sleep(0.05)
        with suppress(ConnectionResetError):
            while chunk := self.client.input.read1(64 << 10):
                self.received += chunk
                self.line_count += chunk.count(b"\n")
                if pace := self.pace:
                    time.sleep(len(chunk) / pace)

    def is_dropped(self, shares):
        """Reads to the end of `shares` or of the connection, and checks all that it was sent."""
        self.pace = None
        deadline = time.monotonic() + 60
        while self.reading.is_alive() and (self.line_count < len(shares) or self.has_error()):
            assert time.monotonic() < deadline, self.line_count
            time.sleep(0.01)
        *lines, rest = self.received.split(b"\n")
        if self.has_error():
            assert json.loads(lines.pop())["code"] == "too_slow" and not rest
        assert all(sent + b"\n" == share for sent, share in zip(lines, shares))
        assert not rest or shares[len(lines)].startswith(rest)
        return not self.reading.is_alive()

    def has_error(self):
        return b'"error"' in self.received[-100:]


class StubbornFeeder:
    """After a refusal or a reset, it waits 0.2 seconds and reconnects."""

    def __init__(self, connect=Feeder):
        self.connect, self.connection, self.refusals = connect, connect(), 0

    def feed(self, request):
        began = time.monotonic()
        while not self.try_to_feed(request):
            self.refusals += 1
            assert time.monotonic() - began < MAX_SECONDS, "the feeder is still refused"
            time.sleep(0.2)
            self.connection = self.connect()
        assert time.monotonic() - began < MAX_SECONDS, "the batch was kept out for too long"

    def try_to_feed(self, request):
        with suppress(ConnectionError):
            answer = self.connection.ask(request)
            assert answer["type"] == "accepted" or answer["code"] == "busy", answer
            return answer["type"] == "accepted"
        return False


def batch(number, changes):
    return line({"batch": number, "changes": changes})


def share(number, kind, keys, row):
    events = [{"type": kind, "key": key, "row": row} for key in keys]
    return line({"type": "changes", "batch": number, "events": events})


def wide_batch(number, keys):
    return batch(number, [creation("t", key, WIDE_ROW) for key in keys])


class Import:
    """Thirty batches of 0.8 MB, and then one of 13.5 MB that doesn't fit beside them in 512M."""

    def __init__(self):
        keys = [range(n * 4000, (n + 1) * 4000) for n in range(30)] + [range(120_000, 184_000)]
        self.batches = [wide_batch(n, some) for n, some in enumerate(keys)]
        self.narrow = [share(n, "add", some, {"c1": 1}) for n, some in enumerate(keys)]
        self.wide = [share(n, "add", some, WIDE_ROW) for n, some in enumerate(keys)]


def nobody_is_behind(rows):
    screen, feeder = Screen(["c1"]), StubbornFeeder()
    for request in rows.batches:
        feeder.feed(request)
    assert feeder.refusals == 0
    assert not screen.is_dropped(rows.narrow)


def a_slow_reader_fills_memory(rows, speeds_up):
    screen, slow, feeder = Screen(["c1"]), Screen(list(WIDE_ROW), 1_000_000), StubbornFeeder()
    for request in rows.batches[:-1]:
        feeder.feed(request)
    if speeds_up:
        slow.pace = None
    feeder.feed(rows.batches[-1])
    assert not screen.is_dropped(rows.narrow)
    assert slow.is_dropped(rows.wide) != speeds_up


def a_batch_can_never_fit():
    screen, feeder = Screen(["c1"]), StubbornFeeder()
    assert not feeder.try_to_feed(wide_batch(1, range(64_000)))
    time.sleep(10)
    again = Feeder()
    assert again.greeting["last_batch"] is None
    again.feed([creation("t", 1, {"c1": 1})])
    assert not screen.is_dropped([share(1, "add", [1], {"c1": 1})])


if __name__ == "__main__":
    imported = Import()
    with broker(STET_MEMORY="512M"):
        nobody_is_behind(imported)
    for is_in_time in [True, False]:
        with broker(STET_MEMORY="512M"):
            a_slow_reader_fills_memory(imported, speeds_up=is_in_time)
    with broker(STET_MEMORY="256M"):
        a_batch_can_never_fit()

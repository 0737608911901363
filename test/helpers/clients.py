"""Starts the built broker, and talks to it as a feeder or a subscriber."""
import json
import os
import re
import socket
import subprocess
import threading
import time
from contextlib import contextmanager, suppress

from helpers.messages import batch, line
from helpers.timing import within

PORT = int(os.environ["PORT"])
FEEDER_TOKEN = "feeder-token-0123456789"
SUBSCRIBER_TOKEN = "screen-token-0123456789"
LISTEN = ["--listen", f"127.0.0.1:{PORT}"]
TOKENS = {"FEEDER_TOKENS": f"db:{FEEDER_TOKEN}", "SUBSCRIBER_TOKENS": f"screen:{SUBSCRIBER_TOKEN}"}


@contextmanager
def broker(*options, **variables):
    process = subprocess.Popen(
        [os.environ["PROGRAM"], *LISTEN, *options],
        env={**TOKENS, **variables},
        stdout=subprocess.PIPE,
    )
    try:
        assert process.stdout.readline().startswith(b"listening on")
        yield process
        process.terminate()
        assert process.wait(10) == 0
    finally:
        process.kill()
        process.wait()


class Client:
    def __init__(self, hello, size=0, timeout=120):
        self.socket = socket.create_connection(("127.0.0.1", PORT), timeout)
        self.input = self.socket.makefile("rb")
        self.greeting = self.ask(line(hello, size))

    def ask(self, request):
        self.socket.sendall(request)
        return self.read()

    def read(self):
        return json.loads(self.input.readline())


def hang_up(client):
    client.input.close()
    client.socket.close()


class Feeder(Client):
    def __init__(self, timeout=120):
        super().__init__({"type": "feed", "token": FEEDER_TOKEN}, timeout=timeout)
        assert self.greeting["type"] == "ready", self.greeting
        self.number = self.greeting["last_batch"] or 0

    def feed(self, changes, size=0):
        self.number += 1
        answer = self.ask(batch(self.number, changes, size))
        assert answer == {"type": "accepted", "batch": self.number}, answer

    def offer(self, request):
        """Sends a batch's line, and returns the answer. `busy` or a reset ends the connection."""
        try:
            answer = self.ask(request)
        except ConnectionError:
            return {"type": "reset"}
        accepted = {"type": "accepted", "batch": int(re.match(rb'{"batch":(\d+)', request)[1])}
        assert answer == accepted or answer.get("code") == "busy", answer
        return answer

    def try_to_feed(self, changes):
        """Returns false if the broker is short of memory."""
        self.number += 1
        return self.offer(batch(self.number, changes))["type"] == "accepted"


def first_feeder():
    feeder = Feeder()
    feeder.number = 9
    feeder.feed([])
    return feeder


def feed_promptly(feeder, changes):
    feeder.number += 1
    request = batch(feeder.number, changes)
    with within(10):
        assert feeder.ask(request) == {"type": "accepted", "batch": feeder.number}


def subscriber(table, columns, where=(), size=0, **members):
    hello = {"type": "subscribe", "token": SUBSCRIBER_TOKEN, "table": table}
    return Client({**hello, "columns": columns, "where": where, **members}, size)


def read_snapshot(client):
    message = client.read()
    assert (message["type"], message["batch"]) == ("snapshot", client.greeting["last_batch"])
    rows = {entry["key"]: entry["row"] for entry in message["rows"]}
    assert len(rows) == len(message["rows"])
    return rows


def read_sorted_events(client, number):
    """A truncate's events come in any order, so this sorts them by key."""
    message = client.read()
    assert (message["type"], message.get("batch")) == ("changes", number), message
    return sorted(message["events"], key=lambda event: event["key"])


def expect_still_connected(feeder, screens):
    """A skipped batch shows that nobody was dropped, or sent anything more."""
    feeder.number += 1
    feeder.feed([])
    assert all(screen.read()["code"] == "missed_batches" for screen in screens)


class Screen:
    """A subscriber to table `t`, which reads `pace` bytes a second, or else at once."""

    def __init__(self, columns, pace=None, **members):
        self.client = subscriber("t", columns, **members)
        self.pace, self.received = pace, bytearray()
        assert self.client.greeting["type"] == "subscribed", self.client.greeting
        self.line_count = 0
        if pace:  # A large buffer empties in long steps, which can look like having stopped.
            self.client.socket.setsockopt(socket.SOL_SOCKET, socket.SO_RCVBUF, 64 << 10)
        self.reading = threading.Thread(target=self.read, daemon=True)
        self.reading.start()

    def read(self):
        while self.pace == 0:
            time.sleep(0.05)
        with suppress(ConnectionResetError):
            while chunk := self.client.input.read1(64 << 10):
                self.received += chunk
                self.line_count += chunk.count(b"\n")
                if pace := self.pace:
                    time.sleep(len(chunk) / pace)

    def is_dropped(self, shares):
        """Reads to the end of `shares` or of the connection, and checks all that it was sent."""
        self.pace = None
        deadline = time.monotonic() + 60
        while self.reading.is_alive() and (self.line_count < len(shares) or self.has_error()):
            assert time.monotonic() < deadline, self.line_count
            time.sleep(0.01)
        *lines, rest = self.received.split(b"\n")
        if self.has_error():
            assert json.loads(lines.pop())["code"] == "too_slow" and not rest
        assert all(sent + b"\n" == share for sent, share in zip(lines, shares))
        assert not rest or shares[len(lines)].startswith(rest)
        return not self.reading.is_alive()

    def has_error(self):
        return b'"error"' in self.received[-100:]

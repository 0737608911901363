"""Starts the built broker and talks to it, for the scripts in this folder."""
import json
import os
import socket
import subprocess
import time
from contextlib import contextmanager, suppress

PORT = int(os.environ["PORT"])
FEEDER_TOKEN = "feeder-token-0123456789"
SUBSCRIBER_TOKEN = "screen-token-0123456789"


def line(message, size=0):
    """Encodes a message, padded with spaces to `size` bytes."""
    return json.dumps(message, separators=(",", ":")).encode().ljust(size) + b"\n"


class Client:
    def __init__(self, hello, size=0, timeout=120):
        self.socket = socket.create_connection(("127.0.0.1", PORT), timeout)
        self.input = self.socket.makefile("rb")
        self.greeting = self.ask(line(hello, size))

    def ask(self, request):
        self.socket.sendall(request)
        return self.read()

    def read(self):
        return json.loads(self.input.readline())


class Feeder(Client):
    def __init__(self, timeout=120):
        super().__init__({"type": "feed", "token": FEEDER_TOKEN}, timeout=timeout)
        assert self.greeting["type"] == "ready", self.greeting
        self.number = self.greeting["last_batch"] or 0

    def feed(self, changes, size=0):
        self.number += 1
        answer = self.ask(line({"batch": self.number, "changes": changes}, size))
        assert answer == {"type": "accepted", "batch": self.number}, answer

    def try_to_feed(self, changes):
        """Returns false if the broker is short of memory, which ends the connection."""
        self.number += 1
        with suppress(ConnectionError):
            answer = self.ask(line({"batch": self.number, "changes": changes}))
            if answer == {"type": "accepted", "batch": self.number}:
                return True
            assert answer["code"] == "busy", answer
        return False


def feed_with_retries(changes):
    """Keeps trying, as README.md tells a feeder to, for the few seconds that rule 7 allows."""
    deadline = time.monotonic() + 5
    while not Feeder(timeout=10).try_to_feed(changes):
        assert time.monotonic() < deadline, "the feeder is still refused"
        time.sleep(0.1)


def subscriber(table, columns, where=(), size=0, **members):
    hello = {"type": "subscribe", "token": SUBSCRIBER_TOKEN, "table": table}
    return Client({**hello, "columns": columns, "where": where, **members}, size)


def condition(column, op, value):
    return {"column": column, "op": op, "value": value}


def creation(table, key, row):
    return {"table": table, "key": key, "before": None, "after": row}


@contextmanager
def broker(*options, **variables):
    process = subprocess.Popen(
        [os.environ["PROGRAM"], "--listen", f"127.0.0.1:{PORT}", *options],
        env={
            "FEEDER_TOKENS": f"db:{FEEDER_TOKEN}",
            "SUBSCRIBER_TOKENS": f"screen:{SUBSCRIBER_TOKEN}",
            **variables,
        },
        stdout=subprocess.PIPE,
    )
    try:
        assert process.stdout.readline().startswith(b"listening on")
        yield process
        process.terminate()
        assert process.wait(10) == 0
    finally:
        process.kill()
        process.wait()

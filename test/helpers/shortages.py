"""Fills the broker's memory, and gets a batch in when it's full."""
import time
from contextlib import suppress
from string import ascii_letters

from helpers.clients import Feeder, subscriber
from helpers.messages import creation

MAX_SECONDS = 13  # Ten seconds, and the time to send and parse a batch.


class StubbornFeeder:
    """After a refusal or a reset, it waits 0.2 seconds and reconnects."""

    def __init__(self, connect=Feeder):
        self.connect, self.connection, self.refusals = connect, connect(), 0

    def feed(self, request):
        began = time.monotonic()
        while not self.try_to_feed(request):
            self.refusals += 1
            assert time.monotonic() - began < MAX_SECONDS, "the feeder is still refused"
            time.sleep(0.2)
            self.connection = self.connect()
        assert time.monotonic() - began < MAX_SECONDS, "the batch was kept out for too long"

    def try_to_feed(self, request):
        with suppress(ConnectionError):
            answer = self.connection.ask(request)
            assert answer["type"] == "accepted" or answer["code"] == "busy", answer
            return answer["type"] == "accepted"
        return False


def feed_with_retries(changes):
    """Keeps trying, as README.md tells a feeder to, for the few seconds that rule 7 allows."""
    deadline = time.monotonic() + 5
    while not Feeder(timeout=10).try_to_feed(changes):
        assert time.monotonic() < deadline, "the feeder is still refused"
        time.sleep(0.1)


def stalled_subscribers_fill_memory(count, changes):
    bystander = subscriber("users", [])
    stalled = [subscriber("files", ["body"]) for _ in range(count)]
    assert all(client.greeting["type"] == "subscribed" for client in stalled)
    feeder = Feeder()
    feeder.feed([creation("files", 0, {"body": "x" * 5_000_000})])  # This fills their sockets.
    while feeder.try_to_feed(changes):
        assert feeder.number < 100_000

    feed_with_retries(changes + [creation("users", 1, {})])
    assert bystander.read()["events"] == [{"type": "add", "key": 1, "row": {}}]


def rows_of_flags(columns, size):
    """Returns changes that take a little under `size` bytes, in the shortest cells there are."""
    row = dict.fromkeys(ascii_letters[:columns], 1)
    return [creation("files", key, row) for key in range(size // (56 + 6 * columns))]

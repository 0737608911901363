"""Fills the broker's memory, and gets a batch in when it's full."""
import time
from string import ascii_letters

from helpers.clients import Feeder, subscriber
from helpers.messages import batch, creation

MAX_SECONDS = 13  # Ten seconds, and the time to send and parse a batch.


class StubbornFeeder:
    """After a refusal or a reset, it waits and reconnects, as README.md tells a feeder to."""

    def __init__(self, connect=Feeder, pause=0.2, refused_for=MAX_SECONDS):
        self.connect, self.pause, self.refused_for = connect, pause, refused_for
        self.connection, self.refusals = connect(), []

    def feed(self, request):
        began = time.monotonic()
        while (answer := self.connection.offer(request))["type"] != "accepted":
            self.refusals.append(answer)
            assert time.monotonic() - began < self.refused_for, "the feeder is still refused"
            time.sleep(self.pause)
            self.connection = self.connect()
        assert time.monotonic() - began < MAX_SECONDS, "the batch was kept out for too long"


def feeder_beside_stalled(connect=lambda: Feeder(timeout=10)):
    """By rule 7, subscribers that aren't reading may keep its batch out for just a few seconds."""
    return StubbornFeeder(connect, pause=0.1, refused_for=5)


def stalled_subscribers_fill_memory(count, changes):
    bystander = subscriber("users", [])
    stalled = [subscriber("files", ["body"]) for _ in range(count)]
    assert all(client.greeting["type"] == "subscribed" for client in stalled)
    feeder = Feeder()
    feeder.feed([creation("files", 0, {"body": "x" * 5_000_000})])  # This fills their sockets.
    while feeder.try_to_feed(changes):
        assert feeder.number < 100_000

    feeder_beside_stalled().feed(batch(feeder.number, changes + [creation("users", 1, {})]))
    assert bystander.read()["events"] == [{"type": "add", "key": 1, "row": {}}]


def rows_of_flags(columns, size):
    """Returns changes that take a little under `size` bytes, in the shortest cells there are."""
    row = dict.fromkeys(ascii_letters[:columns], 1)
    return [creation("files", key, row) for key in range(size // (56 + 6 * columns))]

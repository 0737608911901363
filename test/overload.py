#!/usr/bin/env python3
"""Runs the built broker with small limits, and with clients that use them up."""
import socket
import time
from concurrent.futures import ThreadPoolExecutor
from contextlib import suppress

from helpers.clients import FEEDER_TOKEN, PORT, Client, Feeder, broker, subscriber
from helpers.messages import batch, condition, creation, line
from helpers.shortages import feeder_beside_stalled


def stalled_subscribers_take_turns():
    """A whole hold for each turn would take 46 seconds. This takes about 8."""
    body = "x" * 1_000_000
    reader = subscriber("files", ["body"])
    feeder = Feeder()
    stalled = []
    began = time.monotonic()
    with ThreadPoolExecutor(1) as pool:
        keys = pool.submit(lambda: [reader.read()["events"][0]["key"] for _ in range(50)])
        for key in range(50):
            stalled.append(subscriber("files", ["body"]))
            feeder.feed([creation("files", key, {"body": body})])
        assert keys.result() == list(range(50))
    seconds = time.monotonic() - began
    assert seconds < 20, seconds


def a_backlog_fills_memory():
    """The batch is refused whole, and a retry succeeds at the stalled subscriber's cost."""
    row = {"body": "x" * 50_000}
    stalled = subscriber("files", ["body"])
    reader = subscriber("files", [])
    idle = subscriber("users", [])
    feeder = Feeder()
    feeder.feed([creation("users", 1, {})])
    for number in range(2, 2000):
        changes = [creation("files", number, row)]
        answer = feeder.ask(batch(number, changes))
        if answer["type"] != "accepted":
            break
        assert reader.read()["batch"] == number
    assert answer == busy("the broker is short of memory"), answer
    assert feeder.input.read() == b""

    def reconnect():
        again = Feeder()
        assert again.greeting["last_batch"] == number - 1
        return again

    # One retry may not do, since the system can take more bytes for a subscriber that isn't reading.
    stubborn = feeder_beside_stalled(reconnect)
    stubborn.feed(batch(number, changes))
    assert all(refusal == answer for refusal in stubborn.refusals), stubborn.refusals
    assert reader.read()["batch"] == number

    feeder = stubborn.connection
    feeder.number = number
    for retried in range(number + 1, number + 100):
        feeder.feed([creation("files", retried, row)])
        assert reader.read()["batch"] == retried
    feeder.feed([creation("users", 2, {})])
    assert [idle.read()["batch"] for _ in range(2)] == [1, feeder.number]

    # Its last line may be broken off, but holds nothing that isn't part of that share.
    with suppress(ConnectionResetError):
        for key, received in enumerate(stalled.input, 2):
            events = [{"type": "add", "key": key, "row": row}]
            assert line({"type": "changes", "batch": key, "events": events}).startswith(received)


def the_listener_fills():
    """A newcomer is refused, and those who were there keep their places."""
    feeder = Feeder()
    admitted = []
    while (newcomer := subscriber("tickets", [])).greeting["type"] == "subscribed":
        admitted.append(newcomer)
        assert len(admitted) < 200
    assert newcomer.greeting == busy("the broker is full"), newcomer.greeting
    assert len(admitted) == 120
    other_feeders = [Feeder() for _ in range(7)]
    assert Client({"type": "feed", "token": FEEDER_TOKEN}).greeting == busy("the broker is full")
    feeder.feed([creation("tickets", 1, {})])
    assert all(client.read()["batch"] == 1 for client in admitted)

    # The largest subscription fits once 17 small ones have left, and then nothing else does.
    for client in other_feeders + admitted[:17]:
        client.socket.shutdown(socket.SHUT_WR)
        assert client.input.read() == b""
    largest = subscriber("tickets", [], size=64 << 10)
    assert largest.greeting["type"] == "subscribed", largest.greeting
    assert subscriber("tickets", []).greeting == busy("the broker is full")


def subscribers_take_all_they_can(columns=(), where=()):
    """The feeder comes last, as it does whenever it has lost its connection."""
    bystander = subscriber("users", [])
    admitted = []
    while (newcomer := subscriber("tickets", columns, where)).greeting["type"] == "subscribed":
        admitted.append(newcomer)
        assert len(admitted) < 200
    assert newcomer.greeting == busy("the broker is full"), newcomer.greeting
    assert len(admitted) > 5
    Feeder().feed([creation("users", key, {"name": "Ann"}) for key in range(5000)])
    assert len(bystander.read()["events"]) == 5000


def strangers_take_every_connection():
    """They begin a first line and never finish it, so a feeder is given the place of one."""
    screen = subscriber("t", ["a"])
    strangers = [socket.create_connection(("127.0.0.1", PORT)) for _ in range(200)]
    for stranger in strangers:
        with suppress(ConnectionError):
            stranger.sendall(b"{")

    deadline = time.monotonic() + 10
    while (feeder := Client({"type": "feed", "token": FEEDER_TOKEN})).greeting["type"] != "ready":
        assert feeder.greeting == busy("the broker is full"), feeder.greeting
        assert time.monotonic() < deadline, "the feeder is shut out"
        time.sleep(0.2)
    assert time.monotonic() < deadline
    receipt = feeder.ask(batch(1, [creation("t", 1, {"a": 1})]))
    assert receipt == {"type": "accepted", "batch": 1}
    assert screen.read()["events"] == [{"type": "add", "key": 1, "row": {"a": 1}}]


def busy(message):
    return {"type": "error", "code": "busy", "message": message}


with broker("--max-backlog", "8000000"):
    stalled_subscribers_take_turns()
with broker(STET_MEMORY="64M"):
    a_backlog_fills_memory()
with broker(STET_MEMORY="64M"):
    the_listener_fills()
with broker(STET_MEMORY="64M"):
    strangers_take_every_connection()
with broker(STET_MEMORY="64M"):
    subscribers_take_all_they_can()
with broker(STET_MEMORY="64M"):
    subscribers_take_all_they_can(columns=[f"{n:029}" for n in range(2000)])
for list_size, list_count in [(12_500, 1), (260, 60), (65, 17), (9, 64)]:
    with broker(STET_MEMORY="64M"):
        listed = condition("n", "in", list(range(list_size)))
        subscribers_take_all_they_can(where=[listed] * list_count)

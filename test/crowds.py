"""Large tables and many screens, for the scripts in this folder."""
import time
from concurrent.futures import ThreadPoolExecutor
from contextlib import contextmanager
from pathlib import Path

from clients import condition, subscriber
from snapshots import first_feeder, piece

TITLE = {"title": "x" * 100}
TRUNCATE = {"table": "t", "truncate": True}
PIECE_ROWS = 50_000


def ticket(key, owners=200):
    return {"owner": key % owners, "n": 0, **TITLE}


def load(feeder, count, row_at, is_finished=True):
    for start in range(0, count, PIECE_ROWS):
        end = min(start + PIECE_ROWS, count)
        rows = {key: row_at(key) for key in range(start, end)}
        answer = feeder.ask(piece(rows, end < count or not is_finished, as_of=feeder.number))
        assert answer.get("rows") == end, answer


def feeder_of_tickets(count, owners=200):
    feeder = first_feeder()
    load(feeder, count, lambda key: ticket(key, owners))
    return feeder


def screen_of(owner, **members):
    return subscriber("t", ["title"], [condition("owner", "=", owner)], **members)


def at_once(action, items):
    """Starts a thread for each item, and returns an iterator that waits for their results."""
    pool = ThreadPoolExecutor(len(items))
    results = pool.map(action, items)
    pool.shutdown(wait=False)
    return results


def hang_up(client):
    client.input.close()
    client.socket.close()


def serving_time(process):
    """How many seconds the broker's one core has worked. Other scripts' load doesn't add to it."""
    return int(Path(f"/proc/{process.pid}/schedstat").read_text().split()[0]) / 1e9


@contextmanager
def within(seconds):
    began = time.monotonic()
    yield
    taken = time.monotonic() - began
    assert taken < seconds, f"that took {taken:.1f} s"

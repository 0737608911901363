"""Runs steps side by side, and times them."""
import time
from concurrent.futures import ThreadPoolExecutor
from contextlib import contextmanager
from pathlib import Path


def at_once(action, items):
    """Starts a thread for each item, and returns an iterator that waits for their results."""
    pool = ThreadPoolExecutor(len(items))
    results = pool.map(action, items)
    pool.shutdown(wait=False)
    return results


def serving_time(process):
    """How many seconds the broker's one core has worked. Other scripts' load doesn't add to it."""
    return int(Path(f"/proc/{process.pid}/schedstat").read_text().split()[0]) / 1e9


@contextmanager
def within(seconds):
    began = time.monotonic()
    yield
    taken = time.monotonic() - began
    assert taken < seconds, f"that took {taken:.1f} s"

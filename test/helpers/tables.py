"""Loads tables, and opens screens on them."""
from contextlib import suppress

from helpers.clients import Feeder, first_feeder, subscriber
from helpers.messages import condition, piece, ticket


def load(feeder, keys, row_at=lambda _: {}, piece_rows=50_000, table="t", is_finished=True):
    """Loads a row for each of the keys. Even an empty table takes one piece."""
    for start in range(0, max(len(keys), 1), piece_rows):
        end = min(start + piece_rows, len(keys))
        more = end < len(keys) or not is_finished
        rows = {key: row_at(key) for key in keys[start:end]}
        answer = feeder.ask(piece(rows, more, table, feeder.number))
        kind = "loading" if more else "loaded"
        assert answer == {"type": kind, "table": table, "rows": end}, answer


def try_to_load(feeder, request):
    """Returns false if the piece doesn't fit, which ends the connection."""
    with suppress(ConnectionError):
        answer = feeder.ask(request)
        assert answer["type"] != "error" or answer["code"] == "busy", answer
        return answer["type"] != "error"
    return False


def kept_tables():
    return Feeder().greeting.get("loaded")


def feeder_of_tickets(count, owners=200):
    feeder = first_feeder()
    load(feeder, range(count), lambda key: ticket(key, owners))
    return feeder


def screen_of(owner, **members):
    return subscriber("t", ["title"], [condition("owner", "=", owner)], **members)

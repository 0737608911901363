"""Loads tables, and opens screens on them."""
from contextlib import suppress

from helpers.clients import Feeder, first_feeder, subscriber
from helpers.messages import condition, piece, ticket

PIECE_ROWS = 50_000


def load(feeder, count, row_at, is_finished=True):
    for start in range(0, count, PIECE_ROWS):
        end = min(start + PIECE_ROWS, count)
        rows = {key: row_at(key) for key in range(start, end)}
        answer = feeder.ask(piece(rows, end < count or not is_finished, as_of=feeder.number))
        assert answer.get("rows") == end, answer


def try_to_load(feeder, request):
    """Returns false if the piece doesn't fit, which ends the connection."""
    with suppress(ConnectionError):
        answer = feeder.ask(request)
        assert answer["type"] != "error" or answer["code"] == "busy", answer
        return answer["type"] != "error"
    return False


def kept_tables():
    return Feeder().greeting.get("loaded")


def feeder_of_tickets(count, owners=200):
    feeder = first_feeder()
    load(feeder, count, lambda key: ticket(key, owners))
    return feeder


def screen_of(owner, **members):
    return subscriber("t", ["title"], [condition("owner", "=", owner)], **members)

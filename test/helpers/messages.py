"""The lines that the scripts send and expect, and the rows that are in them."""
import json

MAX_FEEDER_LINE = 16 << 20
TITLE = {"title": "x" * 100}
WIDE_ROW = {f"c{n}": n for n in range(20)}


def line(message, size=0):
    """Encodes a message, padded with spaces to `size` bytes."""
    return json.dumps(message, separators=(",", ":")).encode().ljust(size) + b"\n"


def batch(number, changes, size=0):
    return line({"batch": number, "changes": changes}, size)


def piece(rows, more=False, table="t", as_of=10, size=0):
    entries = [{"key": key, "row": row} for key, row in rows.items()]
    return line({"load": table, "as_of": as_of, "rows": entries, "more": more}, size)


def share(number, kind, keys, row):
    events = [{"type": kind, "key": key, "row": row} for key in keys]
    return line({"type": "changes", "batch": number, "events": events})


def removals(keys):
    return [{"type": "remove", "key": key} for key in keys]


def condition(column, op, value):
    return {"column": column, "op": op, "value": value}


def costly_where(last):
    """As many conditions as a view may have. A row whose `n` is under 0.5 is put to all of them."""
    return [condition("n", "<", 0.5)] * 63 + [last]


def creation(table, key, row):
    return {"table": table, "key": key, "before": None, "after": row}


def truncate(table="t"):
    return {"table": table, "truncate": True}


def ticket(key, owners=200, n=0):
    return {"owner": key % owners, "n": n, **TITLE}


def creations(table, keys):
    return [creation(table, key, ticket(key)) for key in keys]


def wide_batch(number, keys):
    return batch(number, [creation("t", key, WIDE_ROW) for key in keys])

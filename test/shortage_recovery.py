#!/usr/bin/env python3
"""Checks that the built broker recovers at once when subscribers that don't read fill memory."""
from helpers.clients import broker
from helpers.messages import creation
from helpers.shortages import rows_of_flags, stalled_subscribers_fill_memory

# Inboxes grow in steps, so their number decides how near the limit the last step begins.
for subscriber_count in range(50, 101, 10):
    with broker(STET_MEMORY="64M"):
        stalled_subscribers_fill_memory(subscriber_count, [creation("files", 1, {})])
with broker(STET_MEMORY="1G"):
    stalled_subscribers_fill_memory(1, rows_of_flags(33, 10_000_000))

#!/usr/bin/env python3
"""Fills the built broker's memory, and checks that it goes on serving those who aren't to blame."""
from helpers.clients import broker
from helpers.messages import creation
from helpers.shortages import rows_of_flags, stalled_subscribers_fill_memory

# Inboxes grow in steps, so their number decides how near the limit the last step begins.
for subscriber_count in range(50, 101, 10):
    with broker(STET_MEMORY="64M"):
        stalled_subscribers_fill_memory(subscriber_count, [creation("files", 1, {})])
with broker(STET_MEMORY="1G"):
    stalled_subscribers_fill_memory(1, rows_of_flags(33, 10_000_000))

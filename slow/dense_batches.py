#!/usr/bin/env python3
"""Fills memory with the largest batches in their costliest shapes, under README.md's least limit.

After `stet build`, run `PROGRAM=tmp/main PORT=7400 slow/dense_batches.py`.
"""
import sys
from pathlib import Path

sys.path.insert(0, str(Path(__file__).resolve().parent.parent / "test"))
from helpers.clients import broker
from helpers.shortages import rows_of_flags, stalled_subscribers_fill_memory

# A row wastes the most when it has just outgrown a power of two.
for column_count in [9, 17, 33]:
    with broker("--max-backlog", "1000000000", STET_MEMORY="1500M"):
        stalled_subscribers_fill_memory(1, rows_of_flags(column_count, 16_000_000))

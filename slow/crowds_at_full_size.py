#!/usr/bin/env python3
"""Runs the crowds of test/ at the sizes that README.md speaks of. It takes about five minutes.

After `stet build`, run `PROGRAM=tmp/main PORT=7400 slow/crowds_at_full_size.py`.
"""
import sys
from pathlib import Path

sys.path.insert(0, str(Path(__file__).resolve().parent.parent / "test"))
from catching_up import a_large_batch_comes_beside_snapshots
from departures import screens_leave_a_truncate, screens_leave_their_snapshots
from helpers.clients import broker
from refreshes import a_table_is_refreshed
from sign_ins import a_screen_is_on_a_slow_link, many_screens_read_at_once

for memory, check, *sizes in [
    ("1500M", screens_leave_their_snapshots, 1_000_000, 300, 5),
    ("1500M", screens_leave_their_snapshots, 1_000_000, 3000, 10),
    ("1500M", screens_leave_a_truncate, 1_000_000),
    ("1500M", many_screens_read_at_once, 200_000, [3]),
    ("1500M", a_screen_is_on_a_slow_link, 10),
    ("4000M", a_table_is_refreshed, 1_000_000),
    ("1500M", a_large_batch_comes_beside_snapshots, 200_000),
]:
    with broker(STET_MEMORY=memory):
        check(*sizes)

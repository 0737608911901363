#!/usr/bin/env python3
"""Runs the crowds of test/ at the sizes that README.md speaks of. It takes about five minutes.

After `stet build`, run `PROGRAM=tmp/main PORT=7400 slow/crowds_at_full_size.py`.
"""
import subprocess
from pathlib import Path

tests = Path(__file__).resolve().parent.parent / "test"
for name in ["departures.py", "sign_ins.py", "refreshes.py", "catching_up.py"]:
    subprocess.run([tests / name, "--full-size"], check=True)

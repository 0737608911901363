#!/usr/bin/env python3
"""Checks how the built broker exits when it can't start."""
import os
import subprocess

from helpers.clients import LISTEN, TOKENS, Feeder, broker


def exit_code(options, variables):
    return subprocess.run([os.environ["PROGRAM"], *options], env=variables, timeout=60).returncode


with broker():
    assert exit_code(LISTEN, TOKENS) == 1
    assert Feeder().greeting == {"type": "ready", "last_batch": None}
assert exit_code([], TOKENS) == 2
assert exit_code(LISTEN, {"FEEDER_TOKENS": TOKENS["FEEDER_TOKENS"]}) == 2

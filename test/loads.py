#!/usr/bin/env python3
"""Loads that are given up. Each takes about 30s, so they all run at once."""
import subprocess
import time

from harness import PROGRAM, daemon, exchange, install, run_together, send, stalled

REASON = "can't start the app: it didn't load in time"


def check_the_launch_is_answered(is_from_command_line):
    install("big")
    with daemon(), stalled("apps/big"):
        send("launch game")
        before = send("status")
        began = time.monotonic()
        if is_from_command_line:
            result = subprocess.run([PROGRAM, "launch", "big"], capture_output=True, text=True)
            assert (result.returncode, result.stderr) == (1, f"switcher: {REASON}\n"), result
        else:
            reply = exchange("launch big")
            assert reply == [f"error: {REASON}"], reply
        assert 29 < time.monotonic() - began < 33
        assert send("status") == before


run_together([(check_the_launch_is_answered, each) for each in [False, True]])

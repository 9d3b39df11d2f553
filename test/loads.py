#!/usr/bin/env python3
"""Loads that are given up. Each takes about 30s, so they all run at once."""
import os
import subprocess
import time

from harness import PROGRAM, daemon, exchange, install, run_together, send, stalled, status, wait_for

REASON = "can't start the app: it didn't load in time"


def check_the_launch_is_answered(is_from_command_line):
    install("big")
    with daemon(), stalled("apps/big"):
        send("launch game")
        before = send("status")
        began = time.monotonic()
        if is_from_command_line:
            result = subprocess.run([PROGRAM, "launch", "big"], capture_output=True, text=True)
            assert (result.returncode, result.stderr) == (1, f"switcher: {REASON}\n"), result
        else:
            reply = exchange("launch big")
            assert reply == [f"error: {REASON}"], reply
        took = time.monotonic() - began
        assert 29 < took < 33, took
        assert send("status") == before


def send_promptly(command):
    began = time.monotonic()
    send(command)
    took = time.monotonic() - began
    assert took < 0.5, (command, took)


def check_big_waits_for_a_new_launch():
    time.sleep(1)
    assert not os.path.exists("ran") and "big" not in status()
    send("launch big")
    wait_for(lambda: os.path.exists("ran"), "big has run")
    assert status()["big"][0] == "foreground"


def check_game_saves_afterward():
    install("big", before=": > ran")
    with daemon():
        send("launch game")
        with stalled("apps/big"):
            assert exchange("launch big") == [f"error: {REASON}"]
            send_promptly("home")
            send_promptly("status")
            time.sleep(1)
            assert status()["game"][0] == "frozen/saved"
        check_big_waits_for_a_new_launch()


run_together([
    (check_the_launch_is_answered, False),
    (check_the_launch_is_answered, True),
    (check_game_saves_afterward,),
])

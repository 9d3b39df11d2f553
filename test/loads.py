#!/usr/bin/env python3
"""Loads that are given up. Each takes about 30s, so they all run at once."""
import itertools
import os
import shutil
import subprocess
import time

from harness import (
    PROGRAM, cases, connect, daemon, exchange, install, run_tests, send, stalled, status, wait_for,
)

REASON = "can't start the app: it didn't load in time"


@cases([False, True])
def test_a_launch_that_is_given_up_is_answered(is_from_command_line):
    install("big")
    with daemon(), stalled("apps/big"):
        send("launch game")
        before = send("status")
        began = time.monotonic()
        if is_from_command_line:
            result = subprocess.run([PROGRAM, "launch", "big"], capture_output=True, text=True)
            assert (result.returncode, result.stderr) == (1, f"switcher: {REASON}\n"), result
        else:
            reply = exchange("launch big")
            assert reply == [f"error: {REASON}"], reply
        took = time.monotonic() - began
        assert 29 < took < 33, took
        assert send("status") == before


def send_promptly(command):
    began = time.monotonic()
    send(command)
    took = time.monotonic() - began
    assert took < 0.5, (command, took)


def assert_big_waits_for_a_new_launch():
    time.sleep(1)
    assert not os.path.exists("ran") and "big" not in status()
    send("launch big")
    wait_for(lambda: os.path.exists("ran"), "big has run")
    assert status()["big"][0] == "foreground"


def test_a_save_counts_after_a_load_is_given_up():
    install("big", before=": > ran")
    with daemon():
        send("launch game")
        with stalled("apps/big"):
            assert exchange("launch big") == [f"error: {REASON}"]
            send_promptly("home")
            send_promptly("status")
            time.sleep(1)
            assert status()["game"][0] == "frozen/saved"
        assert_big_waits_for_a_new_launch()


def children_of(pid):
    with open(f"/proc/{pid}/task/{pid}/children") as file:
        return file.read().split()


@cases(itertools.product(["apps/big", "sh"], ["launch", "overlay"], [False, True]))
def test_a_load_that_is_given_up_disturbs_nothing(stalled_file, move, has_to_wait):
    shutil.copy("/bin/sh", "sh")
    with open("apps/big", "w") as file:
        file.write("#!./sh\n: > ran\nexec sleep 600\n")
    os.chmod("apps/big", 0o755)
    options = f"--music-turn 200ms --rest 200ms --max-apps {3 if has_to_wait else 4}"
    with daemon(options, stderr=subprocess.DEVNULL) as process:
        # Music misses its save, so it can't be evicted, and has turns from then on.
        install("music", before="echo work music", on_save=":")
        for command in ["launch music", "launch hung", "overlay game"]:
            send(command)
        with stalled(stalled_file), connect() as queued:
            began = time.monotonic()
            if has_to_wait:
                send(f"{move} big")
                time.sleep(2)
                queued.sendall(b"limit\n")
                assert queued.makefile().read() == "limit: 3\nok\n"
                assert any(line.endswith("wait: it didn't load in time") for line in send("timeline"))
            else:
                assert exchange(f"{move} big") == [f"error: {REASON}"]
            took = time.monotonic() - began
            assert 29 < took < 33, took

            for command in ["launch game", "input A", "home", "status"]:
                send_promptly(command)
            time.sleep(1.5)
            assert status()["game"][0] == "frozen/saved"
            wait_for(lambda: len(children_of(process.pid)) == len(status()), "the load is all gone")

            # Each turn and each rest was on time, before, as and after the load was given up.
            times = [float(line.split()[0]) for line in send("timeline") if "music turn" in line]
            longest = max(b - a for a, b in zip(times, times[1:]))
            assert times[-1] > took + 0.8 and longest < 0.7, (times[-1], longest)
        assert_big_waits_for_a_new_launch()


run_tests(globals(), at_once=16)

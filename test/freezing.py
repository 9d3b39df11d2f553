#!/usr/bin/env python3
"""The kernel stops an app's process group when the app is frozen, and at no other time."""
import os
import signal
import subprocess
import time

from harness import (
    PROGRAM, SAVE, cases, daemon, install, is_running, kernel_states, read_pid, run_tests, send,
    status, wait_for, wait_for_line, wait_for_state,
)


def test_the_whole_group_freezes_and_thaws():
    install("game")
    with daemon("--save-time 1m"):
        subprocess.run([PROGRAM, "launch", "game"], check=True)
        pid = status()["game"][1]
        send("home")
        wait_for_state("game", "frozen/saved")
        wait_for(lambda: kernel_states(pid) == "TT", "the app and its helper are stopped")
        send("launch game")
        assert is_running(pid) and status()["game"] == ("foreground", pid)


def test_a_helper_is_only_frozen_if_it_stays_in_the_group():
    # Plain `timeout` makes a group of its own. README.md gives this limit.
    helper = "sh -c 'echo $PPID > {}; exec sleep 600' &"
    install("timed", before=f"""
        timeout --foreground 600 {helper.format("insider")}
        timeout 600 {helper.format("outsider")}
        until [ -s insider ] && [ -s outsider ]; do sleep 0.01; done""")
    for victim in ["app", "daemon"]:
        with daemon("--save-time 1m") as process:
            send("launch timed")
            pid = status()["timed"][1]
            send("home")
            wait_for_state("timed", "frozen/saved")
            outsider = read_pid("outsider")
            wait_for(lambda: kernel_states(pid) == "TTTT", "its whole group is stopped")
            assert is_running(outsider)

            os.kill(pid if victim == "app" else process.pid, signal.SIGKILL)
            wait_for(lambda: kernel_states(pid) + kernel_states(outsider) == "", "all are gone")
        os.remove("insider")
        os.remove("outsider")


def test_a_late_answer_freezes_nothing():
    install("slow", on_save=f"read -r _; {SAVE}")  # It only answers once it has the focus back.
    with daemon("--save-time 200ms"):
        send("launch slow")
        send("home")
        wait_for_state("slow", "frozen/unsaved")
        send("launch slow")
        wait_for_line("ignored a late answer to save 1")
        state, pid = status()["slow"]
        assert state == "foreground" and is_running(pid)


@cases(["download", "music"])
def test_a_greedy_app_only_runs_in_its_turns(work):
    install("greedy", before=f"echo work {work}; trap '' TSTP TERM; exec yes")
    with daemon(f"--save-time 100ms --{work}-turn 100ms --rest 900ms"):
        send("launch greedy")
        send("home")
        wait_for_line(f"earned a {work} turn of 100ms")
        pid = status()["greedy"][1]
        running = []
        end = time.monotonic() + 4
        while time.monotonic() < end:
            running.append(is_running(pid))
            time.sleep(0.005)
        # It's allowed a tenth. The rest of the margin is for a busy machine.
        assert 0 < sum(running) / len(running) < 0.25, sum(running) / len(running)
        assert status()["greedy"][0].endswith("/unsaved")


run_tests(globals())

#!/usr/bin/env python3
"""Several players send commands at once, or one sends enough to fill the timeline."""
import math
import os
import random
import subprocess
import threading
import time

from harness import (
    PROGRAM, connect, daemon, exchange, install, is_running, kernel_states, run_tests, send, status,
    wait_for, wait_for_state,
)


def play_at_once(sessions, pauses=(0,)):
    """Sends each list of commands from a thread of its own, and returns the lines of all the replies."""
    def play(seed, commands):
        choose = random.Random(seed).choice
        for command in commands:
            replies.extend(exchange(command))
            time.sleep(choose(pauses))

    replies = []
    players = [threading.Thread(target=play, args=each) for each in enumerate(sessions)]
    for each in players:
        each.start()
    for each in players:
        each.join()
    return replies


def test_players_switching_at_once():
    for name in ["game", "other", "menu"]:
        install(name)
    with daemon("--save-time 1m"):
        sessions = [["launch game", "home"], ["launch other", "launch game"], ["overlay menu"] * 2]
        assert play_at_once([commands * 100 for commands in sessions]) == ["ok"] * 600

        send("launch game")
        for name in ["other", "menu"]:
            wait_for_state(name, "frozen/saved")
            wait_for(lambda: kernel_states(status()[name][1]) == "TT", f"{name} is stopped")
        assert is_running(status()["game"][1])

        states = {}
        for _, name, before, arrow, after, *_ in map(str.split, send("timeline")):
            assert states.get(name, "closed") == before
            if arrow == "->":
                states[name] = after
            assert sum(state in ("foreground", "overlay") for state in states.values()) <= 1


def test_players_at_once_never_overfill_the_console():
    def random_command():
        verb = choose(["launch", "launch", "overlay", "close", "kill", "home", "dismiss"])
        return verb if verb in ("home", "dismiss") else f"{verb} {choose(names)}"

    names, choose = "abcd", random.Random(0).choice
    sessions = [[random_command() for _ in range(300)] for _ in range(3)]

    # Each app takes one of two locks as it starts, and holds it until its last process is gone.
    for name in names:
        install(name, before="""
            exec 9> first.lock
            flock -n 9 || { exec 9> second.lock; flock -n -E 99 9; }
            if [ $? = 99 ]; then : > overfull; fi
            setsid sleep 600 &""")
    with daemon("--save-time 1m --max-apps 2"):
        replies = play_at_once(sessions, pauses=[0, 0.02])
        assert len(replies) == 900 and not os.path.exists("overfull")

        endings = [line for line in send("timeline") if "-> closed" in line and "  kill " not in line]
        assert any("evicted" in line for line in endings)
        assert all("frozen/saved -> closed" in line for line in endings)


def test_the_limit_changes_while_players_switch():
    for name in "abcd":
        install(name)
    repertoires = [
        [f"launch {name}" for name in "abcd"],
        [f"overlay {name}" for name in "abcd"] + ["home"],
        ["limit 1", "limit 2", "limit none"],
    ]
    sessions = [random.Random(len(commands)).choices(commands, k=200) for commands in repertoires]
    with daemon("--save-time 1m"):
        replies = play_at_once(sessions, pauses=[0, 0.02])
        lines = send("timeline")
    assert len(replies) == 600 and any("to lower" in line for line in lines)

    limit, count = math.inf, 0
    for line in lines:
        # A lower limit evicts just while too many are open, and nothing else happens until then.
        assert ("to lower" in line) == (count > limit), line
        assert "evicted" not in line or "frozen/saved -> closed" in line, line
        count += ("closed ->" in line) - ("-> closed" in line)
        if "(limit)" in line:
            limit = math.inf if line.endswith("none") else int(line.split()[-1])


def test_a_full_timeline_and_stalled_peers():
    install("deaf", before="exec sleep 600")
    with daemon("--save-time 200ms"), connect() as silent, connect() as stalled:
        for _ in range(51_000):
            send("launch deaf")
            send("home")
        send("launch deaf")
        stalled.sendall(b"timeline\n")  # Its reply is never read.
        silent.sendall(b"laun")
        send("home")
        wait_for_state("deaf", "frozen/unsaved")
        lines = subprocess.check_output([PROGRAM, "timeline"], text=True).splitlines()
        assert len(lines) == 100_001 and lines[0].endswith("earlier lines dropped)")


run_tests(globals())

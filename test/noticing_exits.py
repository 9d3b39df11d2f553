#!/usr/bin/env python3
"""An app is closed when its process exits, and not before, whatever becomes of its streams."""
import contextlib
import itertools
import os
import signal
import subprocess
import time

from harness import (
    cases, daemon, exchange, install, kernel_states, read_pid, run_tests, send, slow_to_die, status,
    wait_for_line, wait_for_state,
)


def test_an_app_whose_output_is_held_gives_up_its_room():
    install("quit", before="exec <&-; sleep 0.5; exit")
    with daemon("--max-apps 1"):
        send("launch quit")
        with open(f"/proc/{status()['quit'][1]}/fd/1", "w"):
            time.sleep(0.1)
            exchange("input A")
            time.sleep(2)
            assert send("status") == ["focus: (home screen)"]
            assert send("timeline")[-1].endswith("quit exited with code 0")
            send("launch game")
            assert send("status")[0] == "focus: game"


def time_its_exit():
    open("go", "w").close()
    began = time.monotonic()
    wait_for_state("quit", "closed")
    assert send("timeline")[-1].endswith("quit exited with code 3")
    return time.monotonic() - began


SUBSETS = [each for size in range(4) for each in itertools.combinations([0, 1, 2], size)]


@cases(itertools.product(SUBSETS, SUBSETS))
def test_only_its_exit_closes_it(closed, held):
    install("quit", before=f"""
        kill $!
        until [ -e held ]; do sleep 0.05; done
        echo last words >&2
        exec {" ".join(f"{number}>&-" for number in closed)}
        until [ -e go ]; do sleep 0.05; done
        exit 3""")
    with open("log", "w") as log, daemon("--max-apps 1", stderr=log), contextlib.ExitStack() as stack:
        send("launch quit")
        pid = status()["quit"][1]
        streams = [stack.enter_context(open(f"/proc/{pid}/fd/{n}", "w" if n else "r")) for n in held]
        if (closed, held) == ((0,), (1,)):  # This one goes on writing, too.
            stack.enter_context(writer := subprocess.Popen(["yes"], stdout=streams[0]))
            stack.callback(writer.kill)
        open("held", "w").close()
        time.sleep(0.5)
        exchange("input A")
        time.sleep(1)
        assert status() == {"quit": ("foreground", pid)}

        assert time_its_exit() < 1
        send("launch game")
        assert send("status")[0] == "focus: game"
    with open("log") as log:
        assert log.read() == "last words\n"


def test_a_helper_that_is_slow_to_die_does_not_keep_it_open():
    install("quit", before="echo $! > helper; until [ -e go ]; do sleep 0.05; done; exit 3")
    with daemon(stderr=subprocess.DEVNULL):
        send("launch quit")
        with slow_to_die(read_pid("helper")):
            took = time_its_exit()
            assert took < 1.5  # README.md gives this limit.


def test_an_app_that_is_killed_while_frozen_is_closed():
    install("game")
    with daemon("--save-time 1m"):
        send("launch game")
        send("home")
        wait_for_state("game", "frozen/saved")
        pid = status()["game"][1]
        os.kill(pid, signal.SIGKILL)
        wait_for_line("game was killed by signal 9")
        assert status() == {} and kernel_states(pid) == ""


run_tests(globals(), at_once=8)

#!/usr/bin/env python3
"""However an app ends, it keeps its room and its name for just as long as it has processes."""
import itertools
import os
import select
import signal
import subprocess
import time

from harness import (
    cases, connect, daemon, install, kernel_states, run_tests, send, slow_to_die, status, wait_for,
    wait_for_state,
)


def freeze_big():
    """Leaves big saved behind menu, and returns the IDs of its processes."""
    install("big", before="""
        echo $! > helper
        setsid sh -c 'echo $$ > outsider; exec sleep 600' &
        until [ -s outsider ]; do sleep 0.01; done""")
    send("launch big")
    send("launch menu")
    wait_for_state("big", "frozen/saved")
    pids = {"main": status()["big"][1]}
    for kind in ["helper", "outsider"]:
        with open(kind) as file:
            pids[kind] = int(file.read())
    return pids


SLOW_KINDS = [["main"], ["helper"], ["outsider"], ["main", "outsider"], ["outsider", "main"]]
ENDINGS = ["evict", "close", "kill", "crash"]
COMMANDS = ["limit 1", "overlay game", "overlay big"]


@cases(
    (kinds, ending, command)
    for ending, kinds, command in itertools.product(ENDINGS, SLOW_KINDS, COMMANDS)
    # An app isn't evicted for itself, and hasn't crashed until its main process is gone.
    if (ending, command) != ("evict", "overlay big") and not (ending == "crash" and "main" in kinds)
)
def test_an_app_that_is_slow_to_die_is_waited_for(slow_kinds, ending, command):
    with daemon("--max-apps 2 --save-time 1m", stderr=subprocess.DEVNULL), connect() as connection:
        pids = freeze_big()
        holds = [slow_to_die(pids[kind]) for kind in slow_kinds]
        for hold in holds:
            hold.__enter__()
        if ending == "crash":
            os.kill(pids["main"], signal.SIGKILL)
            wait_for_state("big", "closed")
        elif ending != "evict":
            send(f"{ending} big")
        if command == "overlay big":
            send("limit none")

        connection.sendall(f"{command}\n".encode())
        for hold in holds:
            assert not select.select([connection], [], [], 2)[0], "it didn't wait"
            hold.__exit__(None, None, None)
        assert select.select([connection], [], [], 2)[0], "it went on waiting"
        assert not any(os.path.exists(f"/proc/{pid}") for pid in pids.values())
        assert connection.makefile().read() == "ok\n"


@cases(["limit 1", "overlay game"])
def test_an_app_that_does_not_die_is_given_up_on_and_named(command):
    with open("log", "w") as log, daemon("--max-apps 2", stderr=log) as process:
        with slow_to_die(freeze_big()["main"]):
            began = time.monotonic()
            send(command)
            assert 9.5 < time.monotonic() - began < 12
            send("launch menu")
            process.terminate()
            assert process.wait(3) == 0
    with open("log") as log:
        assert [line for line in log if "big" in line or "menu" in line] == [
            '"big" is taken for gone, though it still has processes 10s after it ended\n'
        ]


def test_other_apps_carry_on_while_one_dies():
    install("patient", on_save='sleep 1.5; echo "saved $ticket"')
    with daemon("--save-time 1m", stderr=subprocess.DEVNULL), connect() as connection:
        with slow_to_die(freeze_big()["helper"]):
            send("kill big")
            time.sleep(1.5)
            for command in ["kill menu", "launch menu", "launch patient", "launch menu"]:
                began = time.monotonic()
                send(command)
                assert time.monotonic() - began < 1, command
            patient = status()["patient"][1]
            connection.sendall(b"launch big\n")
            wait_for(lambda: kernel_states(patient) == "TT", "the app that answered is stopped")
            assert not select.select([connection], [], [], 0)[0]
        assert connection.makefile().read() == "ok\n"


def test_a_child_that_the_daemon_inherited_is_no_apps():
    # After `serve 2> >(tee log)` in a script, tee can be the daemon's child.
    with daemon(preexec_fn=lambda: os.spawnlp(os.P_NOWAIT, "sleep", "sleep", "4")):
        began = time.monotonic()
        for command in ["launch menu", "kill menu", "launch menu"]:
            send(command)
        assert time.monotonic() - began < 2


run_tests(globals(), at_once=15)

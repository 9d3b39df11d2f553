#!/usr/bin/env python3
"""However an app ends, all its processes die, and it keeps its room and its name until they have."""
import itertools
import os
import select
import signal
import subprocess
import time

from harness import (
    SAVE, cases, connect, daemon, install, is_running, kernel_states, read_pid, run_tests, send,
    slow_to_die, status, wait_for, wait_for_state,
)


def install_with_outsider(name):
    """Installs an app with a second helper, the outsider, that ignores SIGTERM in a session of its own."""
    install(name, before="""
        echo $! > helper.$$
        trap '' TERM
        setsid sh -c 'echo $$ > outsider.'$$'; exec sleep 600' &
        until [ -s outsider.$$ ]; do sleep 0.01; done""")


def pids_of(name):
    """Returns the process IDs of such an app, by their kind."""
    pids = {"main": status()[name][1]}
    for kind in ["helper", "outsider"]:
        pids[kind] = read_pid(f"{kind}.{pids['main']}")
    return pids


def groups_of(name):
    pids = pids_of(name)
    return [pids["main"], pids["outsider"]]


def freeze_big():
    """Leaves big saved behind menu, and returns the IDs of its processes."""
    install_with_outsider("big")
    send("launch big")
    send("launch menu")
    wait_for_state("big", "frozen/saved")
    return pids_of("big")


SLOW_KINDS = [["main"], ["helper"], ["outsider"], ["main", "outsider"], ["outsider", "main"]]
ENDINGS = ["evict", "close", "kill", "crash"]
COMMANDS = ["limit 1", "overlay game", "overlay big"]


@cases(
    (kinds, ending, command)
    for ending, kinds, command in itertools.product(ENDINGS, SLOW_KINDS, COMMANDS)
    # An app isn't evicted for itself, and hasn't crashed until its main process is gone.
    if (ending, command) != ("evict", "overlay big") and not (ending == "crash" and "main" in kinds)
)
def test_an_app_that_is_slow_to_die_is_waited_for(slow_kinds, ending, command):
    with daemon("--max-apps 2 --save-time 1m", stderr=subprocess.DEVNULL), connect() as connection:
        pids = freeze_big()
        holds = [slow_to_die(pids[kind]) for kind in slow_kinds]
        for hold in holds:
            hold.__enter__()
        if ending == "crash":
            os.kill(pids["main"], signal.SIGKILL)
            wait_for_state("big", "closed")
        elif ending != "evict":
            send(f"{ending} big")
        if command == "overlay big":
            send("limit none")

        connection.sendall(f"{command}\n".encode())
        for hold in holds:
            assert not select.select([connection], [], [], 2)[0], "it didn't wait"
            hold.__exit__(None, None, None)
        assert select.select([connection], [], [], 2)[0], "it went on waiting"
        assert not any(os.path.exists(f"/proc/{pid}") for pid in pids.values())
        assert connection.makefile().read() == "ok\n"


@cases(["limit 1", "overlay game"])
def test_an_app_that_does_not_die_is_given_up_on_and_named(command):
    with open("log", "w") as log, daemon("--max-apps 2", stderr=log) as process:
        with slow_to_die(freeze_big()["main"]):
            began = time.monotonic()
            send(command)
            assert 9.5 < time.monotonic() - began < 12
            send("launch menu")
            process.terminate()
            assert process.wait(3) == 0
    with open("log") as log:
        assert [line for line in log if "big" in line or "menu" in line] == [
            '"big" is taken for gone, though it still has processes 10s after it ended\n'
        ]


def test_other_apps_carry_on_while_one_dies():
    install("patient", on_save='sleep 1.5; echo "saved $ticket"')
    with daemon("--save-time 1m", stderr=subprocess.DEVNULL), connect() as connection:
        with slow_to_die(freeze_big()["helper"]):
            send("kill big")
            time.sleep(1.5)
            for command in ["kill menu", "launch menu", "launch patient", "launch menu"]:
                began = time.monotonic()
                send(command)
                assert time.monotonic() - began < 1, command
            patient = status()["patient"][1]
            connection.sendall(b"launch big\n")
            wait_for(lambda: kernel_states(patient) == "TT", "the app that answered is stopped")
            assert not select.select([connection], [], [], 0)[0]
        assert connection.makefile().read() == "ok\n"


def test_a_child_that_the_daemon_inherited_is_no_apps():
    # After `serve 2> >(tee log)` in a script, tee can be the daemon's child.
    with daemon(preexec_fn=lambda: os.spawnlp(os.P_NOWAIT, "sleep", "sleep", "4")):
        began = time.monotonic()
        for command in ["launch menu", "kill menu", "launch menu"]:
            send(command)
        assert time.monotonic() - began < 2


def test_an_open_apps_orphan_is_its_own():
    install("host", before="(sleep 600 & echo $! > orphan)")
    with daemon():
        send("launch host")
        orphan = read_pid("orphan")
        for command in ["overlay menu", "kill menu"] * 5:
            began = time.monotonic()
            send(command)
            assert time.monotonic() - began < 1, command
        assert os.path.exists(f"/proc/{orphan}")
        send("kill host")
        send("launch host")
        assert not os.path.exists(f"/proc/{orphan}")


def test_a_killed_app_is_all_gone_before_it_starts_again():
    install_with_outsider("stubborn")
    with daemon("--save-time 1m"):
        send("launch stubborn")
        for is_frozen in [False, True] * 5:
            groups = groups_of("stubborn")
            if is_frozen:
                send("home")
                wait_for_state("stubborn", "frozen/saved")
            send("kill stubborn")
            send("launch stubborn")
            assert not any(map(kernel_states, groups))
            assert all(map(is_running, groups_of("stubborn")))
            assert status()["stubborn"][0] == "foreground"


def test_a_closed_or_evicted_app_is_all_gone():
    install("game")
    install_with_outsider("stubborn")
    for command in ["close stubborn", "launch game"]:
        with daemon("--save-time 1m --max-apps 1"):
            send("launch stubborn")
            groups = groups_of("stubborn")
            send(command)
            wait_for(lambda: not any(map(kernel_states, groups)), "all its processes are gone")


def test_a_lower_limit_is_only_answered_once_the_processes_fit():
    install("game")
    install_with_outsider("stubborn")
    with daemon("--save-time 1m"):
        send("launch game")
        survivors = status()
        for is_killed_first in [False, True] * 10:
            send("limit none")
            send("launch stubborn")
            groups = groups_of("stubborn")
            send("launch game")
            wait_for_state("stubborn", "frozen/saved")
            if is_killed_first:
                send("kill stubborn")
            send("limit 1")
            assert not any(os.path.exists(f"/proc/{leader}") for leader in groups)
            assert not any(map(kernel_states, groups)) and status() == survivors


def test_no_app_outlives_the_daemon():
    install("game")
    install("writer", on_save=f"sleep 0.2; echo done > progress; {SAVE}")
    for stop, code in [(signal.SIGKILL, -signal.SIGKILL), (signal.SIGTERM, 0)]:
        with daemon("--save-time 1m") as process:
            send("launch game")
            send("launch writer")
            wait_for_state("game", "frozen/saved")
            pids = [pid for _, pid in status().values()]
            process.send_signal(stop)
            assert process.wait(20) == code
            wait_for(lambda: not any(map(kernel_states, pids)), "the apps are gone")
            assert os.path.exists("progress") == (stop == signal.SIGTERM)


run_tests(globals(), at_once=15)

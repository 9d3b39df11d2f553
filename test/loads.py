#!/usr/bin/env python3
"""Loads that stall, fail or are given up. Giving one up takes about 30s, so the tests all run at once."""
import contextlib
import fcntl
import itertools
import os
import shutil
import signal
import subprocess
import time

from harness import (
    PROGRAM, SAVE, cases, connect, daemon, exchange, install, install_file, is_running,
    kernel_states, run_tests, send, status, wait_for, wait_for_state,
)

REASON = "can't start the app: it didn't load in time"


@contextlib.contextmanager
def stalled(path):
    """Keeps a file from being opened until the block ends, or for 45s, as if its disk had stalled."""
    signal.signal(signal.SIGIO, signal.SIG_IGN)
    with open(path) as file:
        fcntl.fcntl(file, fcntl.F_SETLEASE, fcntl.F_WRLCK)
        yield file


@contextlib.contextmanager
def loading(move, name):
    """Sends a command whose app can't be loaded until the block ends."""
    with connect() as connection:
        with stalled(f"apps/{name}") as file:
            connection.sendall(f"{move} {name}\n".encode())
            wait_for(lambda: fcntl.fcntl(file, fcntl.F_GETLEASE) != fcntl.F_WRLCK, "it's loading")
            yield
        connection.makefile().read()


@cases([False, True])
def test_a_launch_that_is_given_up_is_answered(is_from_command_line):
    install("big")
    with daemon(), stalled("apps/big"):
        send("launch game")
        before = send("status")
        began = time.monotonic()
        if is_from_command_line:
            result = subprocess.run([PROGRAM, "launch", "big"], capture_output=True, text=True)
            assert (result.returncode, result.stderr) == (1, f"switcher: {REASON}\n"), result
        else:
            reply = exchange("launch big")
            assert reply == [f"error: {REASON}"], reply
        took = time.monotonic() - began
        assert 29 < took < 33, took
        assert send("status") == before


def send_promptly(command):
    began = time.monotonic()
    send(command)
    took = time.monotonic() - began
    assert took < 0.5, (command, took)


def assert_big_waits_for_a_new_launch():
    time.sleep(1)
    assert not os.path.exists("ran") and "big" not in status()
    send("launch big")
    wait_for(lambda: os.path.exists("ran"), "big has run")
    assert status()["big"][0] == "foreground"


def test_a_save_counts_after_a_load_is_given_up():
    install("big", before=": > ran")
    with daemon():
        send("launch game")
        with stalled("apps/big"):
            assert exchange("launch big") == [f"error: {REASON}"]
            send_promptly("home")
            send_promptly("status")
            time.sleep(1)
            assert status()["game"][0] == "frozen/saved"
        assert_big_waits_for_a_new_launch()


def children_of(pid):
    with open(f"/proc/{pid}/task/{pid}/children") as file:
        return file.read().split()


@cases(itertools.product(["apps/big", "sh"], ["launch", "overlay"], [False, True]))
def test_a_load_that_is_given_up_disturbs_nothing(stalled_file, move, has_to_wait):
    shutil.copy("/bin/sh", "sh")
    install_file("big", "#!./sh\n: > ran\nexec sleep 600\n")
    options = f"--music-turn 200ms --rest 200ms --max-apps {3 if has_to_wait else 4}"
    with daemon(options, stderr=subprocess.DEVNULL) as process:
        # Music misses its save, so it can't be evicted, and has turns from then on.
        install("music", before="echo work music", on_save=":")
        for command in ["launch music", "launch hung", "overlay game"]:
            send(command)
        with stalled(stalled_file), connect() as queued:
            began = time.monotonic()
            if has_to_wait:
                send(f"{move} big")
                time.sleep(2)
                queued.sendall(b"limit\n")
                assert queued.makefile().read() == "limit: 3\nok\n"
                assert any(line.endswith("wait: it didn't load in time") for line in send("timeline"))
            else:
                assert exchange(f"{move} big") == [f"error: {REASON}"]
            took = time.monotonic() - began
            assert 29 < took < 33, took

            for command in ["launch game", "input A", "home", "status"]:
                send_promptly(command)
            time.sleep(1.5)
            assert status()["game"][0] == "frozen/saved"
            wait_for(lambda: len(children_of(process.pid)) == len(status()), "the load is all gone")

            # Each turn and each rest was on time, before, as and after the load was given up.
            times = [float(line.split()[0]) for line in send("timeline") if "music turn" in line]
            longest = max(b - a for a, b in zip(times, times[1:]))
            assert times[-1] > took + 0.8 and longest < 0.7, (times[-1], longest)
        assert_big_waits_for_a_new_launch()


def test_an_app_is_saved_and_frozen_while_another_loads():
    install("patient", on_save=f"until [ -e go ]; do sleep 0.01; done; {SAVE}")
    install("big")
    with daemon("--save-time 1m"):
        send("launch patient")
        pid = status()["patient"][1]
        send("home")
        with loading("launch", "big"):
            open("go", "w").close()
            wait_for(lambda: kernel_states(pid) == "TT", "the app that answered is stopped")
        assert [state for state, _ in status().values()] == ["frozen/saved", "foreground"]


def test_every_timer_runs_during_any_kind_of_start():
    install("game")
    install("player", before="echo work music", on_save=":")
    install("big")
    install_file("broken", "")
    for move, name in itertools.product(["launch", "overlay"], ["big", "broken"]):
        with daemon("--save-time 200ms --music-turn 200ms --rest 200ms"):
            send("launch player")
            send("launch game")
            player, game = (pid for _, pid in status().values())
            with loading(move, name):
                wait_for(lambda: kernel_states(player) == "TT", "its time to save is over")
                wait_for(lambda: is_running(player), "its turn begins")
                wait_for(lambda: kernel_states(player) == "TT", "its turn is over")
                assert is_running(game)
            assert send("status")[0] == f"focus: {'big' if name == 'big' else 'game'}"


def test_a_kill_is_answered_before_the_waiting_app_has_loaded():
    install("game")
    install("deaf", before="exec sleep 600")
    with daemon("--save-time 1m --max-apps 1"), connect() as other:
        send("launch deaf")
        with stalled("apps/game"):
            send("launch game")
            send("kill deaf")
            other.sendall(b"status\n")
            time.sleep(0.1)
        assert other.makefile().readline() == "focus: game\n"


def test_only_an_executable_file_gets_an_app_evicted():
    install("game")
    os.mkdir("apps/folder")
    os.mkfifo("apps/pipe", 0o755)
    os.symlink("nowhere", "apps/dangling")
    install_file("plain", "", mode=0o644)
    install_file("empty", "")
    install_file("orphan", "#!/no/sh\n")
    for name in ["nowhere", "folder", "pipe", "dangling", "plain", "x" * 4000, "empty", "orphan"]:
        with daemon("--save-time 1m --max-apps 1"):
            send("launch game")
            send("home")
            wait_for_state("game", "frozen/saved")
            assert subprocess.run([PROGRAM, "launch", name], capture_output=True).returncode == 1
            assert ("game" not in status()) == (name in ("empty", "orphan")), name


def test_the_apps_folder_may_appear_after_the_daemon_starts():
    os.rename("apps", "later")
    with daemon():
        result = subprocess.run([PROGRAM, "launch", "game"], capture_output=True, text=True)
        assert result.returncode == 1
        assert result.stderr == "switcher: can't start the app: no such file or folder\n"
        shutil.copytree("later", "apps")
        subprocess.run([PROGRAM, "launch", "game"], check=True)


run_tests(globals(), at_once=16)

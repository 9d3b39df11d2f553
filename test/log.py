#!/usr/bin/env python3
"""Whether anyone reads the daemon's standard error makes no difference to an app or to its times."""
import os
import signal
import subprocess
import time

from harness import SAVE, daemon, install, install_examples, run_tests, send, status


def test_a_last_save_is_made_with_or_without_tee():
    install("writer", on_save=f"sleep 0.1; echo last words >&2; echo done > progress; {SAVE}")
    for is_tee_stopped in [True, False]:
        tee = subprocess.Popen(["tee", "log"], stdin=subprocess.PIPE, stdout=subprocess.DEVNULL)
        with daemon(stderr=tee.stdin) as process:
            tee.stdin.close()
            send("launch writer")
            for each in [tee, process] if is_tee_stopped else [process]:
                each.send_signal(signal.SIGINT)
            assert process.wait(20) == 0
        tee.wait(20)
        os.remove("progress")
        with open("log") as file:
            assert file.read() == ("" if is_tee_stopped else "last words\n")


def check_game_saves():
    send("launch game")
    pid = status()["game"][1]
    send("input A")
    send("home")
    time.sleep(1)
    assert status().get("game") == ("frozen/saved", pid), send("timeline")


def test_an_app_saves_once_the_reader_has_gone():
    with daemon(stderr=subprocess.PIPE) as process:
        process.stderr.close()
        check_game_saves()


def test_an_app_saves_when_another_has_filled_the_pipe():
    install("noisy", before="head -c 200000 /dev/zero >&2")
    with daemon(stderr=subprocess.PIPE):
        send("launch noisy")
        time.sleep(0.2)
        check_game_saves()


install_examples()
run_tests(globals())

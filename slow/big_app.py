#!/usr/bin/env python3
"""Ends a large, low-priority app on a busy machine, where it takes seconds to die.

This takes every core, so it can't run beside the scripts in test/. After `stet build`, run it from
an empty folder, with the program's full path in PROGRAM.
"""
import contextlib
import os
import sys
import time

sys.path.append(os.path.join(os.path.dirname(os.path.abspath(__file__)), "..", "test"))
from harness import daemon, install, install_file, run_tests, send, status, wait_for

BIG = """#!/usr/bin/env python3
import fcntl, os, sys
lock = open("lock", "w")
fcntl.flock(lock, fcntl.LOCK_EX | fcntl.LOCK_NB)
memory = b"x" * (1 << 30)
os.nice(19)
open("ready", "w").close()
for line in sys.stdin:
    if line.startswith("save"):
        print("saved", line.split()[1], flush=True)
"""


@contextlib.contextmanager
def big_behind_busy():
    """Yields the folder in /proc of big's process."""
    install("busy", before="for _ in $(seq $(nproc)); do while :; do :; done & done")
    install_file("big", BIG)
    with daemon("--max-apps 2"):
        send("launch big")
        wait_for(lambda: os.path.exists("ready"), "big has filled its memory")
        os.remove("ready")
        send("launch busy")
        time.sleep(1)
        state, pid = status()["big"]
        assert state == "frozen/saved"
        yield f"/proc/{pid}"


def test_it_is_gone_by_the_reply_to_a_lower_limit():
    with big_behind_busy() as process:
        send("limit 1")
        assert not os.path.exists(process)


def test_it_is_gone_before_another_app_takes_its_room():
    with big_behind_busy() as process:
        install("menu", before=f"if [ -e {process} ]; then : > overfull; fi; : > started")
        send("overlay menu")
        wait_for(lambda: os.path.exists("started"), "menu has started")
        assert not os.path.exists("overfull")


def test_its_next_process_gets_its_lock():
    with big_behind_busy():
        send("close big")
        send("overlay big")
        wait_for(lambda: os.path.exists("ready") or "big" not in status(), "big is ready or has quit")
        assert "big" in status()


run_tests(globals())

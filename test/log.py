#!/usr/bin/env python3
"""Whether anyone reads the daemon's standard error makes no difference to an app or to its times."""
import contextlib
import os
import signal
import socket
import subprocess
import threading
import time

from harness import SAVE, daemon, install, run_tests, send, status, wait_for_line


def test_a_last_save_is_made_with_or_without_tee():
    install("writer", on_save=f"sleep 0.1; echo last words >&2; echo done > progress; {SAVE}")
    for is_tee_stopped in [True, False]:
        tee = subprocess.Popen(["tee", "log"], stdin=subprocess.PIPE, stdout=subprocess.DEVNULL)
        with daemon(stderr=tee.stdin) as process:
            tee.stdin.close()
            send("launch writer")
            for each in [tee, process] if is_tee_stopped else [process]:
                each.send_signal(signal.SIGINT)
            assert process.wait(20) == 0
        tee.wait(20)
        os.remove("progress")
        with open("log") as file:
            assert file.read() == ("" if is_tee_stopped else "last words\n")


def assert_game_saves():
    send("launch game")
    pid = status()["game"][1]
    send("input A")
    send("home")
    time.sleep(1)
    assert status().get("game") == ("frozen/saved", pid), send("timeline")


def test_an_app_saves_once_the_reader_has_gone():
    with daemon(stderr=subprocess.PIPE) as process:
        process.stderr.close()
        assert_game_saves()


def test_an_app_saves_when_another_has_filled_the_pipe():
    install("noisy", before="head -c 200000 /dev/zero >&2")
    with daemon(stderr=subprocess.PIPE):
        send("launch noisy")
        time.sleep(0.2)
        assert_game_saves()


@contextlib.contextmanager
def log_to(kind):
    """Yields the reading and the writing end of something that a log can be sent to."""
    if kind == "socket":
        ends = [end.detach() for end in socket.socketpair()]
    elif kind == "file":
        ends = [os.open("log", os.O_RDONLY | os.O_CREAT), os.open("log", os.O_WRONLY | os.O_TRUNC)]
    else:
        ends = os.pipe() if kind == "pipe" else os.openpty()
    with open(ends[0], "rb", 0) as reader, open(ends[1], "wb", 0) as writer:
        yield reader, writer


def assert_usual_times(process):
    """Has two apps flood the log, in turns and in a last save, and the daemon add a line to it."""
    send("launch flood")
    send("launch chatty")
    send("home")
    wait_for_line("its music turn is over")
    began = time.monotonic()
    send("launch chatty")
    assert time.monotonic() - began < 0.5
    assert not any("missed" in line or "-> closed" in line for line in send("timeline"))

    send("overlay hung")
    os.remove("progress")
    process.terminate()
    assert process.wait(4) == 0 and os.path.exists("progress")


def test_no_kind_of_log_or_reader_makes_a_difference():
    install("flood", before="echo work music; yes >&2 &")
    install("chatty", on_save=f"seq 100000 >&2 && echo done > progress && {SAVE}")
    options = "--save-time 1s --rest 100ms --music-turn 100ms"
    for kind in ["pipe", "socket", "terminal"]:
        for reader_goes in ["before", "after", "never"]:
            with log_to(kind) as (reader, writer):
                if reader_goes == "before":
                    reader.close()
                with daemon(options, stderr=writer) as process:
                    if reader_goes == "after":
                        reader.close()
                    assert_usual_times(process)
    with open("/dev/full", "w") as full:
        for how in [{"stderr": full}, {"preexec_fn": lambda: os.close(2)}]:
            with daemon(options, **how) as process:
                assert_usual_times(process)


def test_a_reader_gets_all_of_each_apps_errors_in_order():
    def read_all(reader, pause):
        with contextlib.suppress(OSError):  # That's how a terminal ends.
            while piece := reader.read(1 << 14):
                pieces.append(piece)
                time.sleep(pause)

    # Each app's bytes are told apart by their alphabet, since the two write at once.
    install("digits", on_save=f"seq 50000 | tr -d '\\n' >&2; {SAVE}")
    install("letters", on_save=f"seq 50000 | tr -d '\\n' | tr 0-9 a-j >&2; {SAVE}")
    digits = "".join(map(str, range(1, 50001))).encode()
    for kind, pause in [("pipe", 0), ("pipe", 0.05), ("socket", 0), ("terminal", 0), ("file", 0)]:
        for last_commands in [[], ["close digits", "close letters"]]:
            pieces = []
            with log_to(kind) as (reader, writer), daemon("--save-time 1m", stderr=writer) as process:
                writer.close()
                thread = threading.Thread(target=read_all, args=[reader, pause])
                thread.start()
                for command in ["launch digits", "overlay letters", *last_commands]:
                    send(command)
                process.terminate()
                assert process.wait(20) == 0
                thread.join()
                read_all(reader, 0)
            log = b"".join(pieces)
            assert log.translate(None, b"abcdefghij") == digits, kind
            assert log.translate(bytes.maketrans(b"abcdefghij", b"0123456789"), b"0123456789") == digits


def test_one_apps_lines_are_not_split_by_anothers():
    for name in "ab":
        install(name, on_save=f"""awk 'BEGIN {{
            for (n = 0; n < 20000; n++) {{ printf "{name} %0200d\\n", n; fflush() }} }}' >&2; {SAVE}""")
    with open("log", "w") as file, daemon("--save-time 1m", stderr=file) as process:
        send("launch a")
        send("overlay b")
        process.terminate()
        assert process.wait(20) == 0
    with open("log") as file:
        lines = sorted(file, key=lambda line: line[0])
    assert lines == [f"{name} {n:0200}\n" for name in "ab" for n in range(20000)]


def test_any_bytes_reach_the_log_while_their_app_is_open():
    install("binary", before=r"""
        { printf '\377\000'; head -c 1000000 /dev/zero | tr '\0' x; printf '\nend'; } >&2""")
    with open("log", "w") as file, daemon(stderr=file):
        send("launch binary")
        time.sleep(1)
        with open("log", "rb") as log:
            assert log.read() == b"\xff\0" + b"x" * 1_000_000 + b"\nend"


run_tests(globals())

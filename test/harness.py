"""What the scripts share, to run the built program with real processes and look at them in /proc.

In every script, a function whose name begins with `test_` is a test, and any other is a helper.
`@cases` gives a test its arguments, and the script ends by calling `run_tests`.
"""
import contextlib
import ctypes
import multiprocessing
import multiprocessing.connection
import os
import shutil
import socket
import subprocess
import tempfile
import time

PROGRAM = os.environ["PROGRAM"]
EXAMPLES = os.path.join(os.path.dirname(os.path.abspath(__file__)), "..", "examples", "apps")

# Each has a helper in its process group, and `{before}` and `{on_save}` say how it behaves.
APP = """#!/bin/sh
sleep 600 &
{before}
while read -r notice ticket _; do
  if [ "$notice" = save ]; then {on_save}; fi
done
"""
SAVE = 'echo "saved $ticket"'

PTRACE_DETACH, PTRACE_SEIZE, PTRACE_O_TRACEEXIT = 17, 0x4206, 0x40


def install_file(name, text, mode=0o755):
    with open(f"apps/{name}", "w") as file:
        file.write(text)
    os.chmod(f"apps/{name}", mode)


def install(name, before="", on_save=SAVE):
    """Adds an app, or replaces the example that has its name."""
    install_file(name, APP.format(before=before, on_save=on_save))


def wait_for(condition, what):
    deadline = time.monotonic() + 20
    while not condition():
        assert time.monotonic() < deadline, f"still waiting until {what}"
        time.sleep(0.01)


def read_pid(path):
    """Waits for an app to write a process ID to this file, and returns it."""
    wait_for(lambda: os.path.exists(path) and os.path.getsize(path), f"{path} is written")
    with open(path) as file:
        return int(file.read())


def connect():
    connection = socket.socket(socket.AF_UNIX)
    connection.connect("switcher.sock")
    connection.settimeout(50)
    return connection


def exchange(command):
    with connect() as connection:
        connection.sendall(command.encode() + b"\n")
        return connection.makefile().read().splitlines()


def send(command):
    *lines, last = exchange(command)
    assert last == "ok", (command, last)
    return lines


def status():
    """Returns each app's state and process ID."""
    return {name: (state, int(pid)) for name, state, _, pid, *_ in map(str.split, send("status")[1:])}


def wait_for_state(name, state):
    wait_for(lambda: status().get(name, ("closed",))[0] == state, f"{name} is {state}")


def wait_for_line(text):
    wait_for(lambda: any(text in line for line in send("timeline")), f"the timeline has {text!r}")


def kernel_states(group):
    """Returns the state letters of a group's living processes. T means stopped."""
    states = []
    for pid in filter(str.isdigit, os.listdir("/proc")):
        with contextlib.suppress(OSError), open(f"/proc/{pid}/stat") as file:
            state, _, its_group = file.read().rpartition(")")[2].split()[:3]
            if int(its_group) == group and state != "Z":
                states.append(state)
    return "".join(states)


def is_running(group):
    states = kernel_states(group)
    return states != "" and "T" not in states


@contextlib.contextmanager
def daemon(options="", **how):
    process = subprocess.Popen([PROGRAM, "serve", "--apps", "apps", *options.split()], **how)
    try:
        ask = lambda: subprocess.run([PROGRAM, "status"], capture_output=True).returncode == 0
        wait_for(ask, "the daemon answers")
        yield process
    finally:
        process.kill()
        process.wait()


def ptrace(request, pid, data):
    return ctypes.CDLL(None).ptrace(*map(ctypes.c_long, [request, pid, 0, data])) == 0


@contextlib.contextmanager
def slow_to_die(pid):
    """Once the process is killed, it stays, with its memory and its files, until the block ends."""
    assert ptrace(PTRACE_SEIZE, pid, PTRACE_O_TRACEEXIT)
    yield
    assert ptrace(PTRACE_DETACH, pid, 0)


def cases(values):
    """Has a test run once for each value. A tuple is spread over the test's parameters."""
    def mark(test):
        test.cases = [value if isinstance(value, tuple) else (value,) for value in values]
        return test
    return mark


def run_case(title, test, arguments):
    os.chdir(tempfile.mkdtemp(dir="."))
    shutil.copytree(EXAMPLES, "apps")
    began = time.monotonic()
    test(*arguments)
    print(f"{title}: {time.monotonic() - began:.1f}s", flush=True)


def run_tests(names, at_once=1):
    """Runs each case in a process of its own, in a new folder that has the example apps in apps/."""
    fork = multiprocessing.get_context("fork")
    runs = []
    for name, test in names.items():
        if not name.startswith("test_"):
            continue
        for arguments in getattr(test, "cases", [()]):
            while len(busy := [run.sentinel for run in runs if run.is_alive()]) >= at_once:
                multiprocessing.connection.wait(busy)
            title = f"{name}{arguments or ''}"
            runs.append(fork.Process(target=run_case, args=(title, test, arguments), name=title))
            runs[-1].start()
    for run in runs:
        run.join()
    failed = [run.name for run in runs if run.exitcode != 0]
    assert runs and not failed, failed

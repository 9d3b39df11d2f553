#!/usr/bin/env python3
"""Runs the built program with real processes, and checks in /proc what the kernel made of it."""
import fcntl
import itertools
import math
import os
import random
import signal
import subprocess
import threading
import time

from harness import (
    PROGRAM, SAVE, cases, connect, daemon, exchange, install, is_running, kernel_states, loading,
    run_tests, send, status, wait_for, wait_for_line, wait_for_state,
)


def test_the_whole_group_freezes_and_thaws():
    install("game")
    with daemon("--save-time 1m"):
        subprocess.run([PROGRAM, "launch", "game"], check=True)
        pid = status()["game"][1]
        send("home")
        wait_for_state("game", "frozen/saved")
        wait_for(lambda: kernel_states(pid) == "TT", "the app and its helper are stopped")
        send("launch game")
        assert is_running(pid) and status()["game"] == ("foreground", pid)


def test_a_helper_is_only_frozen_if_it_stays_in_the_group():
    # Plain `timeout` makes a group of its own. README.md gives this limit.
    helper = "sh -c 'echo $PPID > {}; exec sleep 600' &"
    install("timed", before=f"""
        timeout --foreground 600 {helper.format("insider")}
        timeout 600 {helper.format("outsider")}
        until [ -s insider ] && [ -s outsider ]; do sleep 0.01; done""")
    for victim in ["app", "daemon"]:
        with daemon("--save-time 1m") as process:
            send("launch timed")
            pid = status()["timed"][1]
            send("home")
            wait_for_state("timed", "frozen/saved")
            with open("outsider") as file:
                outsider = int(file.read())
            wait_for(lambda: kernel_states(pid) == "TTTT", "its whole group is stopped")
            assert is_running(outsider)

            os.kill(pid if victim == "app" else process.pid, signal.SIGKILL)
            wait_for(lambda: kernel_states(pid) + kernel_states(outsider) == "", "all are gone")
        os.remove("insider")
        os.remove("outsider")


def test_a_late_answer_freezes_nothing():
    install("slow", on_save=f"read -r _; {SAVE}")  # It only answers once it has the focus back.
    with daemon("--save-time 200ms"):
        send("launch slow")
        send("home")
        wait_for_state("slow", "frozen/unsaved")
        send("launch slow")
        wait_for_line("ignored a late answer to save 1")
        state, pid = status()["slow"]
        assert state == "foreground" and is_running(pid)


@cases(["download", "music"])
def test_a_greedy_app_only_runs_in_its_turns(work):
    install("greedy", before=f"echo work {work}; trap '' TSTP TERM; exec yes")
    with daemon(f"--save-time 100ms --{work}-turn 100ms --rest 900ms"):
        send("launch greedy")
        send("home")
        wait_for_line(f"earned a {work} turn of 100ms")
        pid = status()["greedy"][1]
        running = []
        end = time.monotonic() + 4
        while time.monotonic() < end:
            running.append(is_running(pid))
            time.sleep(0.005)
        # It's allowed a tenth. The rest of the margin is for a busy machine.
        assert 0 < sum(running) / len(running) < 0.25, sum(running) / len(running)
        assert status()["greedy"][0].endswith("/unsaved")


def test_an_app_is_saved_and_frozen_while_another_loads():
    install("patient", on_save=f"until [ -e go ]; do sleep 0.01; done; {SAVE}")
    install("big")
    with daemon("--save-time 1m"):
        send("launch patient")
        pid = status()["patient"][1]
        send("home")
        with loading("launch", "big"):
            open("go", "w").close()
            wait_for(lambda: kernel_states(pid) == "TT", "the app that answered is stopped")
        assert [state for state, _ in status().values()] == ["frozen/saved", "foreground"]


def test_every_timer_runs_during_any_kind_of_start():
    install("game")
    install("player", before="echo work music", on_save=":")
    install("big")
    with open("apps/broken", "w") as file:
        os.chmod(file.name, 0o755)
    for move, name in itertools.product(["launch", "overlay"], ["big", "broken"]):
        with daemon("--save-time 200ms --music-turn 200ms --rest 200ms"):
            send("launch player")
            send("launch game")
            player, game = (pid for _, pid in status().values())
            with loading(move, name):
                wait_for(lambda: kernel_states(player) == "TT", "its time to save is over")
                wait_for(lambda: is_running(player), "its turn begins")
                wait_for(lambda: kernel_states(player) == "TT", "its turn is over")
                assert is_running(game)
            assert send("status")[0] == f"focus: {'big' if name == 'big' else 'game'}"


def test_players_switching_at_once():
    def player(commands):
        for command in commands * 100:
            send(command)
            sent.append(command)

    sent = []
    install("other")
    install("menu")
    install("game")
    with daemon("--save-time 1m"):
        sessions = [["launch game", "home"], ["launch other", "launch game"], ["overlay menu"] * 2]
        players = [threading.Thread(target=player, args=[commands]) for commands in sessions]
        for each in players:
            each.start()
        for each in players:
            each.join()
        assert len(sent) == 600

        send("launch game")
        for name in ["other", "menu"]:
            wait_for_state(name, "frozen/saved")
            wait_for(lambda: kernel_states(status()[name][1]) == "TT", f"{name} is stopped")
        assert is_running(status()["game"][1])

        states = {}
        for _, name, before, arrow, after, *_ in map(str.split, send("timeline")):
            assert states.get(name, "closed") == before
            if arrow == "->":
                states[name] = after
            assert sum(state in ("foreground", "overlay") for state in states.values()) <= 1


def test_an_app_that_is_killed_while_frozen_is_closed():
    install("game")
    with daemon("--save-time 1m"):
        send("launch game")
        send("home")
        wait_for_state("game", "frozen/saved")
        pid = status()["game"][1]
        os.kill(pid, signal.SIGKILL)
        wait_for_line("game was killed by signal 9")
        assert status() == {} and kernel_states(pid) == ""


def install_with_outsider(name):
    """Installs an app with a helper that ignores SIGTERM, in a session of its own."""
    install(name, before="""
        trap '' TERM
        setsid sh -c 'echo $$ > outsider.'$$'; exec sleep 600' &
        until [ -s outsider.$$ ]; do sleep 0.01; done""")


def groups_of(name):
    """Returns the process groups of such an app and of its helper."""
    pid = status()[name][1]
    path = f"outsider.{pid}"
    wait_for(lambda: os.path.exists(path) and os.path.getsize(path), "its helper has started")
    with open(path) as file:
        return [pid, int(file.read())]


def test_a_killed_app_is_all_gone_before_it_starts_again():
    install_with_outsider("stubborn")
    with daemon("--save-time 1m"):
        send("launch stubborn")
        for is_frozen in [False, True] * 5:
            groups = groups_of("stubborn")
            if is_frozen:
                send("home")
                wait_for_state("stubborn", "frozen/saved")
            send("kill stubborn")
            send("launch stubborn")
            assert not any(map(kernel_states, groups))
            assert all(map(is_running, groups_of("stubborn")))
            assert status()["stubborn"][0] == "foreground"


def test_only_an_executable_file_gets_an_app_evicted():
    install("game")
    os.mkdir("apps/folder")
    os.mkfifo("apps/pipe", 0o755)
    os.symlink("nowhere", "apps/dangling")
    for name, mode, text in [("plain", 0o644, ""), ("empty", 0o755, ""), ("orphan", 0o755, "#!/no/sh\n")]:
        with open(f"apps/{name}", "w") as file:
            file.write(text)
        os.chmod(file.name, mode)
    for name in ["nowhere", "folder", "pipe", "dangling", "plain", "x" * 4000, "empty", "orphan"]:
        with daemon("--save-time 1m --max-apps 1"):
            send("launch game")
            send("home")
            wait_for_state("game", "frozen/saved")
            assert subprocess.run([PROGRAM, "launch", name], capture_output=True).returncode == 1
            assert ("game" not in status()) == (name in ("empty", "orphan")), name


def test_a_closed_or_evicted_app_is_all_gone():
    install("game")
    install_with_outsider("stubborn")
    for command in ["close stubborn", "launch game"]:
        with daemon("--save-time 1m --max-apps 1"):
            send("launch stubborn")
            groups = groups_of("stubborn")
            send(command)
            wait_for(lambda: not any(map(kernel_states, groups)), "all its processes are gone")


def test_a_kill_is_answered_before_the_waiting_app_has_loaded():
    install("game")
    install("deaf", before="exec sleep 600")
    signal.signal(signal.SIGIO, signal.SIG_IGN)
    with daemon("--save-time 1m --max-apps 1"), connect() as other:
        send("launch deaf")
        with open("apps/game") as file:
            fcntl.fcntl(file, fcntl.F_SETLEASE, fcntl.F_WRLCK)
            send("launch game")
            send("kill deaf")
            other.sendall(b"status\n")
            time.sleep(0.1)
        assert other.makefile().readline() == "focus: game\n"


def test_players_at_once_never_overfill_the_console():
    def player(seed):
        choose = random.Random(seed).choice
        for _ in range(300):
            verb = choose(["launch", "launch", "overlay", "close", "kill", "home", "dismiss"])
            replies.extend(exchange(verb if verb in ("home", "dismiss") else f"{verb} {choose(names)}"))
            time.sleep(choose([0, 0.02]))

    # Each app takes one of two locks as it starts, and holds it until its last process is gone.
    names, replies = ["a", "b", "c", "d"], []
    for name in names:
        install(name, before="""
            exec 9> first.lock
            flock -n 9 || { exec 9> second.lock; flock -n -E 99 9; }
            if [ $? = 99 ]; then : > overfull; fi
            setsid sleep 600 &""")
    with daemon("--save-time 1m --max-apps 2"):
        players = [threading.Thread(target=player, args=[seed]) for seed in range(3)]
        for each in players:
            each.start()
        for each in players:
            each.join()
        assert len(replies) == 900 and not os.path.exists("overfull")

        endings = [line for line in send("timeline") if "-> closed" in line and "  kill " not in line]
        assert any("evicted" in line for line in endings)
        assert all("frozen/saved -> closed" in line for line in endings)


def test_a_lower_limit_is_only_answered_once_the_processes_fit():
    install("game")
    install_with_outsider("stubborn")
    with daemon("--save-time 1m"):
        send("launch game")
        survivors = status()
        for is_killed_first in [False, True] * 10:
            send("limit none")
            send("launch stubborn")
            groups = groups_of("stubborn")
            send("launch game")
            wait_for_state("stubborn", "frozen/saved")
            if is_killed_first:
                send("kill stubborn")
            send("limit 1")
            assert not any(os.path.exists(f"/proc/{leader}") for leader in groups)
            assert not any(map(kernel_states, groups)) and status() == survivors


def test_the_limit_changes_while_players_switch():
    def player(commands):
        choose = random.Random(len(commands)).choice
        for _ in range(200):
            replies.extend(exchange(choose(commands)))
            time.sleep(choose([0, 0.02]))

    replies = []
    for name in "abcd":
        install(name)
    sessions = [
        [f"launch {name}" for name in "abcd"],
        [f"overlay {name}" for name in "abcd"] + ["home"],
        ["limit 1", "limit 2", "limit none"],
    ]
    with daemon("--save-time 1m"):
        players = [threading.Thread(target=player, args=[commands]) for commands in sessions]
        for each in players:
            each.start()
        for each in players:
            each.join()
        lines = send("timeline")
    assert len(replies) == 600 and any("to lower" in line for line in lines)

    limit, count = math.inf, 0
    for line in lines:
        # A lower limit evicts just while too many are open, and nothing else happens until then.
        assert ("to lower" in line) == (count > limit), line
        assert "evicted" not in line or "frozen/saved -> closed" in line, line
        count += ("closed ->" in line) - ("-> closed" in line)
        if "(limit)" in line:
            limit = math.inf if line.endswith("none") else int(line.split()[-1])


def test_no_app_outlives_the_daemon():
    install("game")
    install("writer", on_save=f"sleep 0.2; echo done > progress; {SAVE}")
    for stop, code in [(signal.SIGKILL, -signal.SIGKILL), (signal.SIGTERM, 0)]:
        with daemon("--save-time 1m") as process:
            send("launch game")
            send("launch writer")
            wait_for_state("game", "frozen/saved")
            pids = [pid for _, pid in status().values()]
            process.send_signal(stop)
            assert process.wait(20) == code
            wait_for(lambda: not any(map(kernel_states, pids)), "the apps are gone")
            assert os.path.exists("progress") == (stop == signal.SIGTERM)


def test_a_full_timeline_and_stalled_peers():
    install("deaf", before="exec sleep 600")
    with daemon("--save-time 200ms"), connect() as silent, connect() as stalled:
        for _ in range(51_000):
            send("launch deaf")
            send("home")
        send("launch deaf")
        stalled.sendall(b"timeline\n")  # Its reply is never read.
        silent.sendall(b"laun")
        send("home")
        wait_for_state("deaf", "frozen/unsaved")
        lines = subprocess.check_output([PROGRAM, "timeline"], text=True).splitlines()
        assert len(lines) == 100_001 and lines[0].endswith("earlier lines dropped)")


run_tests(globals())

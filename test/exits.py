#!/usr/bin/env python3
"""An app is closed when its process exits, and not before, whatever becomes of its streams."""
import time

from harness import daemon, exchange, install, run_together, send, status


def check_an_app_whose_output_is_held_gives_up_its_room():
    install("quit", before="exec <&-; sleep 0.5; exit")
    with daemon("--max-apps 1"):
        send("launch quit")
        with open(f"/proc/{status()['quit'][1]}/fd/1", "w"):
            time.sleep(0.1)
            exchange("input A")
            time.sleep(2)
            assert send("status") == ["focus: (home screen)"]
            assert send("timeline")[-1].endswith("quit exited with code 0")
            send("launch game")
            assert send("status")[0] == "focus: game"


run_together([(check_an_app_whose_output_is_held_gives_up_its_room,)])

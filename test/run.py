#!/usr/bin/env python3
"""Runs the built program on a pseudo-terminal, with the largest grid and 1,700 stations.

It's run without zones, and then with the most zones, corners and people that a file may have,
and then with a spare for every station as well.
"""
import os
import time

from large import STATIONS, Terminal, send_heartbeats, write_network


def run(has_zones, has_spares=False):
    write_network(has_zones, has_spares)
    open("beats.log", "w").close()
    send_heartbeats(range(2, STATIONS), 0.5)
    if has_spares:
        send_heartbeats(range(STATIONS), 3, prefix="B")
    terminal = Terminal(130, 40)
    try:
        terminal.wait_for("2 silent")
        if has_spares:
            terminal.wait_for("on spare")
        send_heartbeats([0], 7.5)
        terminal.wait_for("late 7.5s")

        os.rename("beats.log", "beats.log.1")
        send_heartbeats([1], 8.5)
        terminal.wait_for("late 8.5s")

        # If a log is emptied under a writer that doesn't append, zeros fill it up to the next line.
        os.truncate("beats.log", 0)
        os.truncate("beats.log", 400_000_000)
        send_heartbeats([2, 3], 9.5)
        terminal.wait_for("Skipped 1 line", seconds=30)
        terminal.wait_for("3 late", seconds=30)

        terminal.press("cm")
        terminal.wait_for("Seconds lost by City1")
        if has_zones:
            terminal.press("aZZ")
            terminal.wait_for("zone 20: Star19")
        terminal.press("q")

        # It can't end while the terminal's buffer is full.
        deadline = time.monotonic() + 60
        while terminal.program.poll() is None and time.monotonic() < deadline:
            terminal.watch(0.1)
        assert terminal.program.poll() == 0, f"it ended with {terminal.program.poll()}"
    finally:
        terminal.program.kill()


run(has_zones=False)
run(has_zones=True)
run(has_zones=True, has_spares=True)

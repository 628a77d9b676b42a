#!/usr/bin/env python3
"""Checks that silence shows on time after a run of keys, on a network where each change is slow.

It takes a few minutes, and needs the machine to itself:

    stet build && PROGRAM=$PWD/tmp/main slow/held_keys.py
"""
import os
import pathlib
import sys
import tempfile
import time

sys.path.insert(0, str(pathlib.Path(__file__).resolve().parent.parent / "test"))
from large import STATIONS, Terminal, send_heartbeats, write_network

SILENT_AFTER = 10
DEADLINE = 13.5


def seconds_until_silent(keys):
    write_network("z" in keys, False, cities=100, range_km=300, silent_after=SILENT_AFTER)
    open("beats.log", "w").close()
    terminal = Terminal(80, 24)
    try:
        terminal.wait_for(f"{STATIONS} silent")
        heard = time.monotonic()
        send_heartbeats(range(STATIONS), 0.5)
        terminal.watch(1)
        for key in keys:
            terminal.press(key)
            terminal.watch(0.03)

        terminal.wait_for("of warning, ")
        terminal.wait_for(f"{STATIONS} silent")
        assert "uncovered, needs 4 stations" in terminal.text()
        return time.monotonic() - heard
    finally:
        terminal.program.kill()
        terminal.program.wait()


with tempfile.TemporaryDirectory() as folder:
    os.chdir(folder)
    for keys in ["c" * 50, "a" * 50, "x" * 50, "z" * 50, "ca" * 25, "jx" * 25]:
        seconds = seconds_until_silent(keys)
        print(f"{keys[:4]}…: silent after {seconds:.1f} s", flush=True)
        assert SILENT_AFTER <= seconds <= DEADLINE

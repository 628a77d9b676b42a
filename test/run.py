#!/usr/bin/env python3
"""Runs the built program on a pseudo-terminal, with the largest grid and 1,700 stations.

It's run without zones, and then with the most zones, corners and people that a file may have,
and then with a spare for every station as well.
"""
import datetime
import fcntl
import json
import math
import os
import pty
import random
import select
import struct
import subprocess
import termios
import time

STATIONS = 1700


def star_zone(n):
    """The zones are stars of 100 corners, which all overlap."""
    outline = []
    for corner in range(100):
        radius, angle = (4 if corner % 2 else 12), (corner + n / 20) * math.tau / 100
        outline.append({
            "latitude": 40.5 + radius * math.sin(angle),
            "longitude": -119.5 + radius * math.cos(angle),
        })
    return {"name": f"Star{n}", "weight": 1000 - n, "reach_km": 2000 - 80 * n, "outline": outline}


def write_network(has_zones, has_spares):
    random.seed(1)

    def point():
        return {"latitude": random.uniform(32, 49), "longitude": random.uniform(-125, -114)}

    network = {
        "name": "Large",
        "p_wave_km_per_second": 6,
        "s_wave_km_per_second": 3.5,
        "required_detections": 4,
        "detection_range_km": 100,
        "processing_seconds": 1.5,
        "silent_after_seconds": 3600,
        "grid": {
            "north": 49, "south": 32, "west": -125, "east": -114,
            "rows": 500, "columns": 500, "depth_km": 10,
        },
        "cities": [{"name": f"City{n}", **point()} for n in range(20)],
        "stations": [
            {"code": f"S{n}", "allowed_delay_seconds": 1, **point()} for n in range(STATIONS)
        ],
    }
    if has_zones:
        network["zones"] = [star_zone(n) for n in range(20)]
        for n, city in enumerate(network["cities"]):
            city["population"] = 50_000_000 - n
    if has_spares:
        for n, station in enumerate(network["stations"]):
            station["spare"] = f"B{n}"
    with open("network.json", "w") as file:
        json.dump(network, file)


def send_heartbeats(stations, delay, prefix="S"):
    now = datetime.datetime.now(datetime.timezone.utc).isoformat()
    with open("beats.log", "a") as log:
        log.writelines(f"{now} {prefix}{n} {delay}\n" for n in stations)


def wait_for(terminal, text, seconds=120):
    seen = b""
    deadline = time.monotonic() + seconds
    while text.encode() not in seen:
        assert time.monotonic() < deadline, f"it never showed {text!r}, but {seen[-4000:]!r}"
        if select.select([terminal], [], [], 0.2)[0]:
            seen += os.read(terminal, 1 << 16)
        elif seen:
            # Only changes are drawn, so ask for the whole screen with Ctrl-L.
            os.write(terminal, b"\x0c")


def run(has_zones, has_spares=False):
    write_network(has_zones, has_spares)
    open("beats.log", "w").close()
    send_heartbeats(range(2, STATIONS), 0.5)
    if has_spares:
        send_heartbeats(range(STATIONS), 3, prefix="B")
    terminal, other_end = pty.openpty()
    fcntl.ioctl(terminal, termios.TIOCSWINSZ, struct.pack("HHHH", 40, 130, 0, 0))
    program = subprocess.Popen(
        [os.environ["PROGRAM"], "network.json", "beats.log"],
        stdin=other_end, stdout=other_end, stderr=other_end,
        env={**os.environ, "TERM": "xterm-256color"},
    )
    try:
        wait_for(terminal, "2 silent")
        if has_spares:
            os.write(terminal, b"\x0c")
            wait_for(terminal, "on spare")
        send_heartbeats([0], 7.5)
        wait_for(terminal, "late 7.5s")

        os.rename("beats.log", "beats.log.1")
        send_heartbeats([1], 8.5)
        wait_for(terminal, "late 8.5s")

        # If a log is emptied under a writer that doesn't append, zeros fill it up to the next line.
        os.truncate("beats.log", 0)
        os.truncate("beats.log", 400_000_000)
        send_heartbeats([2, 3], 9.5)
        wait_for(terminal, "Skipped 1 line", seconds=30)
        wait_for(terminal, "3 late", seconds=30)

        os.write(terminal, b"cm")
        wait_for(terminal, "Seconds lost by City1")
        if has_zones:
            os.write(terminal, b"aZZ")
            wait_for(terminal, "zone 20: Star19")
        os.write(terminal, b"q")

        # It can't end while the terminal's buffer is full.
        deadline = time.monotonic() + 60
        while program.poll() is None and time.monotonic() < deadline:
            if select.select([terminal], [], [], 0.1)[0]:
                os.read(terminal, 1 << 16)
        assert program.poll() == 0, f"it ended with {program.poll()}"
    finally:
        program.kill()


run(has_zones=False)
run(has_zones=True)
run(has_zones=True, has_spares=True)

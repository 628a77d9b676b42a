"""A large network, and a pseudo-terminal to watch it on, for the scripts to share."""
import codecs
import datetime
import fcntl
import json
import math
import os
import pty
import random
import re
import select
import struct
import subprocess
import termios
import time

STATIONS = 1700


def star_zone(n):
    """The zones are stars of 100 corners, which all overlap."""
    outline = []
    for corner in range(100):
        radius, angle = (4 if corner % 2 else 12), (corner + n / 20) * math.tau / 100
        outline.append({
            "latitude": 40.5 + radius * math.sin(angle),
            "longitude": -119.5 + radius * math.cos(angle),
        })
    return {"name": f"Star{n}", "weight": 1000 - n, "reach_km": 2000 - 80 * n, "outline": outline}


def write_network(has_zones, has_spares, cities=20, range_km=100, silent_after=3600):
    random.seed(1)

    def point():
        return {"latitude": random.uniform(32, 49), "longitude": random.uniform(-125, -114)}

    network = {
        "name": "Large",
        "p_wave_km_per_second": 6,
        "s_wave_km_per_second": 3.5,
        "required_detections": 4,
        "detection_range_km": range_km,
        "processing_seconds": 1.5,
        "silent_after_seconds": silent_after,
        "grid": {
            "north": 49, "south": 32, "west": -125, "east": -114,
            "rows": 500, "columns": 500, "depth_km": 10,
        },
        "cities": [{"name": f"City{n}", **point()} for n in range(cities)],
        "stations": [
            {"code": f"S{n}", "allowed_delay_seconds": 1, **point()} for n in range(STATIONS)
        ],
    }
    if has_zones:
        network["zones"] = [star_zone(n) for n in range(20)]
        for n, city in enumerate(network["cities"]):
            city["population"] = 50_000_000 - n
    if has_spares:
        for n, station in enumerate(network["stations"]):
            station["spare"] = f"B{n}"
    with open("network.json", "w") as file:
        json.dump(network, file)


def send_heartbeats(stations, delay, prefix="S"):
    now = datetime.datetime.now(datetime.timezone.utc).isoformat()
    with open("beats.log", "a") as log:
        log.writelines(f"{now} {prefix}{n} {delay}\n" for n in stations)


class Terminal:
    """Runs the program, and keeps the text of its screen. Every character takes one column."""

    def __init__(self, columns, rows):
        self.end, other_end = pty.openpty()
        fcntl.ioctl(self.end, termios.TIOCSWINSZ, struct.pack("HHHH", rows, columns, 0, 0))
        self.program = subprocess.Popen(
            [os.environ["PROGRAM"], "network.json", "beats.log"],
            stdin=other_end, stdout=other_end, stderr=other_end,
            env={**os.environ, "TERM": "xterm-256color"},
        )
        self.cells = [[" "] * columns for _ in range(rows)]
        self.decoder = codecs.getincrementaldecoder("utf-8")()
        self.unfinished = ""

    def press(self, keys):
        os.write(self.end, keys.encode())

    def text(self):
        return "\n".join("".join(row) for row in self.cells)

    def watch(self, seconds):
        deadline = time.monotonic() + seconds
        while (left := deadline - time.monotonic()) > 0:
            if select.select([self.end], [], [], left)[0]:
                self.unfinished += self.decoder.decode(os.read(self.end, 1 << 16))
                *frames, self.unfinished = self.unfinished.split("\x1b[?2026l")
                for frame in frames:
                    self.draw(frame)

    def draw(self, frame):
        row = column = 0
        for numbers, command, text in re.findall(r"\x1b\[([0-?]*)([@-~])|([^\x00-\x1f]+)", frame):
            if command == "H":
                row, column = (int(number) - 1 for number in (numbers or "1;1").split(";"))
            elif command in ("J", "K"):
                for cells in self.cells if command == "J" else [self.cells[row]]:
                    first = 0 if numbers == "2" else column
                    cells[first:] = " " * (len(cells) - first)
            self.cells[row][column:column + len(text)] = text
            column += len(text)

    def wait_for(self, text, seconds=120):
        deadline = time.monotonic() + seconds
        while text not in self.text():
            assert time.monotonic() < deadline, f"it never showed {text!r}, but\n{self.text()}"
            self.watch(0.05)

#!/usr/bin/env python3
"""Times a drag in a town of 30 routes and over 200 stops, on paper that it fits and that it doesn't."""
import fcntl
import json
import os
import pty
import random
import select
import struct
import subprocess
import termios
import time
from pathlib import Path

PROGRAM = os.environ["PROGRAM"]
CORNERS, BLOCK, ROUTES = 7, 6, 30  # The town is a lattice, with two minor stops on each block.
LIMIT = 0.2


def make_route(rng):
    """Returns the (x, y) of each stop on a walk that never comes back to a corner."""
    stops = [(rng.randrange(CORNERS) * BLOCK, rng.randrange(CORNERS) * BLOCK)]
    for _ in range(12):
        x, y = stops[-1]
        ways = [
            (dx, dy)
            for dx, dy in [(1, 0), (0, 1), (-1, 0), (0, -1)]
            if 0 <= x + dx * BLOCK < CORNERS * BLOCK
            and 0 <= y + dy * BLOCK < CORNERS * BLOCK
            and (x + dx * BLOCK, y + dy * BLOCK) not in stops
        ]
        if not ways:
            break
        dx, dy = rng.choice(ways)
        stops += [(x + dx * step, y + dy * step) for step in (2, 4, 6)]
    return stops


def write_town(paper):
    rng = random.Random(1)
    routes = [make_route(rng) for _ in range(ROUTES)]
    stops = {stop for route in routes for stop in route}
    assert len(stops) >= 200
    lines = [f"paper: {paper}"]
    for number, route in enumerate(routes):
        lines += [f"route: {number + 1}"] + [f"Stop {x}/{y}" for x, y in route]
    Path("routes.txt").write_text("\n".join(lines))
    corners = [(x, y) for x, y in sorted(stops) if x % BLOCK == 0 and y % BLOCK == 0]
    pins = [{"stop": f"Stop {x}/{y}", "x": x, "y": y} for x, y in corners]
    Path("layout.json").write_text(json.dumps({"pins": pins}))


def answer_to(terminal, keys):
    """Returns how long the screen took to start changing, and what was written to it."""
    os.write(terminal, keys)
    start = time.monotonic()
    assert select.select([terminal], [], [], 60)[0], "the editor didn't answer"
    delay, shown = time.monotonic() - start, b""
    while select.select([terminal], [], [], 0.3)[0]:
        shown += os.read(terminal, 1 << 16)
    return delay, shown


def time_a_drag(paper, fits):
    write_town(paper)
    ours, theirs = pty.openpty()
    fcntl.ioctl(theirs, termios.TIOCSWINSZ, struct.pack("HHHH", 50, 180, 0, 0))
    editor = subprocess.Popen([PROGRAM, "."], stdin=theirs, stdout=theirs, start_new_session=True)
    try:
        shown = b""
        while b"arrows" not in shown:
            shown += answer_to(ours, b"")[1]
        assert paper.encode() in shown and (b"doesn't" not in shown) == fits
        answer_to(ours, b" ")

        # It's the same two steps each time, so the quickest is the one that other work held up least.
        delay = min(answer_to(ours, keys)[0] for keys in [b"\x1b[D", b"\x1b[C"] * 4)
    finally:
        editor.kill()
        editor.wait()
    print(f"a drag on {paper}: {delay:.2f} s")
    assert delay < LIMIT


time_a_drag("A0", fits=True)
time_a_drag("A5", fits=False)

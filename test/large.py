#!/usr/bin/env python3
"""Runs the built program on a city's network: drags a stop on a real terminal, exports, with and
without paper, and then changes the routes."""
import fcntl
import json
import os
import pty
import random
import re
import select
import struct
import subprocess
import termios
import time
import xml.etree.ElementTree as xml
from pathlib import Path

PROGRAM = os.environ["PROGRAM"]
BLOCKS, BLOCK, ROUTES = 16, 8, 80  # The city is a lattice, with three minor stops on each block.
SVG = "{http://www.w3.org/2000/svg}"


def make_route(rng, is_express):
    """Returns the (x, y, is_served) of each stop on a route across the city."""
    x, y, drift = 0, rng.randint(0, BLOCKS) * BLOCK, rng.choice([-1, 1])
    stops = [(x, y, True)]
    while x < BLOCKS * BLOCK:
        can_turn = 0 <= y + drift * BLOCK <= BLOCKS * BLOCK
        dx, dy = (0, drift) if can_turn and rng.random() < 0.35 else (1, 0)
        for step in range(1, 5):
            x, y = x + 2 * dx, y + 2 * dy
            stops.append((x, y, step == 4 or not is_express))
    return stops


def write_city():
    rng = random.Random(1)
    routes = [make_route(rng, number % 8 == 7) for number in range(ROUTES)]
    served = {(x, y) for route in routes for x, y, is_served in route if is_served}
    with open("routes.txt", "w") as out:
        for number, route in enumerate(routes):
            print(f"route: {number + 1}", file=out)
            for x, y, is_served in route:
                if (x, y) in served:
                    print(f"{'' if is_served else 'skip: '}Stop {x}/{y}", file=out)
    return served


def edit(keys):
    """Types the keys into the editor, and waits for it to quit."""
    ours, theirs = pty.openpty()
    fcntl.ioctl(theirs, termios.TIOCSWINSZ, struct.pack("HHHH", 50, 180, 0, 0))
    editor = subprocess.Popen([PROGRAM, "."], stdin=theirs, stdout=theirs, start_new_session=True)
    shown, deadline = b"", time.monotonic() + 120
    try:
        while editor.poll() is None:
            assert time.monotonic() < deadline, "the editor didn't finish"
            if select.select([ours], [], [], 0.05)[0]:
                shown += os.read(ours, 1 << 16)
            if keys and b"pinned" in shown:
                os.write(ours, keys)
                keys = b""
    finally:
        editor.kill()
    assert editor.returncode == 0 and b"panic" not in shown


def timed(what, action):
    start = time.monotonic()
    action()
    print(f"{what}: {time.monotonic() - start:.1f} s")


def saved_pins():
    with open("layout.json") as saved:
        return {pin["stop"]: (pin["x"], pin["y"]) for pin in json.load(saved)["pins"]}


def pin_the_corners(served):
    corners = [(x, y) for x, y in served if x % BLOCK == 0 and y % BLOCK == 0]
    with open("layout.json", "w") as out:
        json.dump({"pins": [{"stop": f"Stop {x}/{y}", "x": x, "y": y} for x, y in corners]}, out)


def check_badges(listed):
    """Each route's sheet numbers every route that it shares a stop with, only at stops that both serve."""
    routes = [route.splitlines() for route in listed.split("route: ")[1:]]
    calls = {number: {stop for stop in stops if "skip:" not in stop} for number, *stops in routes}
    for own, stops in calls.items():
        numbered = set()
        for sign in xml.parse(f"maps/route-{own}.svg").findall(f"{SVG}g[@class='stop']"):
            *badges, name = [text.text for text in sign.iter(f"{SVG}text")]
            assert all(name in calls[badge] & stops for badge in badges)
            numbered.update(badges)
        assert numbered == {other for other in calls if calls[other] & stops}


served = write_city()
timed(f"placing {len(served)} stops", lambda: edit(b"q"))

pin_the_corners(served)
before = saved_pins()
timed("dragging a stop 20 steps", lambda: edit(b" " + b"\x1b[D" * 20 + b" q"))
moved = [(pin[0] - before[stop][0], pin[1] - before[stop][1]) for stop, pin in saved_pins().items()]
assert [shift for shift in moved if shift != (0, 0)] == [(-20, 0)]

timed("exporting", lambda: subprocess.run([PROGRAM, ".", "--export"], check=True))
assert len(os.listdir("maps")) == ROUTES + 1
page = xml.parse("maps/network.svg").getroot()
assert len(page.findall(f"{SVG}polyline[@class='route']")) == ROUTES
assert len(page.findall(f"{SVG}g[@class='stop']")) == len(served)

# The largest paper holds the city if its names are small. No A size does if they're large.
listed = Path("routes.txt").read_text()
pin_the_corners(served)
Path("routes.txt").write_text("paper: 2000x2000\nname size: 6\n" + listed)
timed("fitting to paper", lambda: subprocess.run([PROGRAM, ".", "--export"], check=True))
page = xml.parse("maps/network.svg").getroot()
assert (page.get("width"), page.get("height")) == ("2000mm", "2000mm")
assert len(page.findall(f"{SVG}g[@class='stop']")) == len(served)
check_badges(listed)

fitted = Path("maps/network.svg").read_text()
Path("routes.txt").write_text("paper: A5\nname size: 24\n" + listed)
run = subprocess.run([PROGRAM, ".", "--export"], capture_output=True, text=True)
assert run.returncode == 1 and "none of the A sizes" in run.stderr
assert Path("maps/network.svg").read_text() == fitted
Path("routes.txt").write_text(listed)

# Each new route turns back at every stop of an old one, so all the minor stops need pins at once.
pin_the_corners(served)
edit(b"q")
usual_routes = Path("routes.txt").read_text()
with open("routes.txt", "a") as out:
    for number, route in enumerate(usual_routes.split("route: ")[1:]):
        stops = route.replace("skip: ", "").splitlines()[1:]
        print(f"route: S{number}", stops[0], sep="\n", file=out)
        for here, ahead in zip(stops, stops[1:]):
            print(ahead, here, ahead, sep="\n", file=out)
timed("pinning every minor stop", lambda: edit(b"q"))
assert saved_pins() == {f"Stop {x}/{y}": (x, y) for x, y in served}

# All but the first route are withdrawn.
Path("routes.txt").write_text(usual_routes.split("route: 2\n")[0])
run = subprocess.run([PROGRAM, ".", "--export"], check=True, capture_output=True, text=True)
assert run.stdout == "Exported 2 maps.\n"
withdrawn = sorted(f"route-{number}.svg" for number in range(2, ROUTES + 1))
assert re.findall(r"maps/(\S+) is left over", run.stderr) == withdrawn
assert len(os.listdir("maps")) == ROUTES + 1

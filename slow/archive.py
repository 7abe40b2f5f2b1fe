#!/usr/bin/env python3
"""The largest line is planned from four years of scenes, and the server answers meanwhile."""
import http.client
import os
import sys
import time
from concurrent.futures import ThreadPoolExecutor

sys.path.append(os.path.join(os.path.dirname(__file__), "..", "test"))
from client import add_scene, call, order_lines, run, sign_up, square, with_server


def slowest_reply_during(work):
    # A connection stays on one core, so there have to be several.
    connections = [http.client.HTTPConnection("127.0.0.1", os.environ["PORT"]) for _ in range(32)]
    slowest = 0
    with ThreadPoolExecutor() as pool:
        running = pool.submit(work)
        while not running.done():
            for connection in connections:
                start = time.monotonic()
                connection.request("GET", "/healthz")
                connection.getresponse().read()
                slowest = max(slowest, time.monotonic() - start)
            time.sleep(0.1)
    print(f"{slowest:6.2f} s  the slowest reply", flush=True)
    running.result()
    return slowest


def exercise():
    # Each later night covers more than the line holds, but would lose its last tile.
    area = sorted(square(50))
    [line] = order_lines(sign_up("ann"), area, max_spread_days=0)
    add_scene(area[3:], days_ago=1500)
    run()
    for night in range(4 * 365):
        add_scene(area[:-1], days_ago=night)

    add_scene(area[:1], days_ago=1500)
    assert slowest_reply_during(lambda: run(seconds=30)) < 2
    assert call("GET", f"/lines/{line}")["tiles"]["wanted"] == 2


with_server(exercise)

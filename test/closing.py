#!/usr/bin/env python3
"""The largest line is relaxed and closed, while a run could replace all of its tiles."""
import time
from concurrent.futures import ThreadPoolExecutor

from client import (
    add_scene, call, complain_and_uphold, order_lines, run, sign_up, timed, with_server,
)


def credit_notes(line):
    credits = call("GET", f"/credits?line_id={line}")["items"]
    return [(sorted(note["tiles"]), note["cents"]) for note in credits]


def race(row, delay):
    ann, area = sign_up("ann"), sorted(f"{x},{row}" for x in range(2500))
    [line] = order_lines(ann, area)
    hazy = add_scene(area, days_ago=15)
    run()
    complain_and_uphold(ann, line, hazy, area)
    timed("POST", f"/lines/{line}/relax", {"max_cloud": 30}, ann)
    cloudy = add_scene(area, days_ago=12, cloud=30)

    with ThreadPoolExecutor(4) as pool:
        running = pool.submit(run)
        time.sleep(delay)
        replies = list(pool.map(lambda _: timed("POST", f"/lines/{line}/close", None, ann), range(3)))
        running.result()

    shown = call("GET", f"/lines/{line}")
    assert shown["status"] == "closed" and replies == [shown] * 3
    if shown["tiles"]["delivered"] == 2500:
        assert credit_notes(line) == []
        complain_and_uphold(ann, line, cloudy, area, send=timed)
    assert call("GET", f"/lines/{line}")["tiles"]["credited"] == 2500
    assert credit_notes(line) == [(area, 250_000)]


def exercise():
    for row, delay in enumerate([0, 0.05, 0.3]):
        race(row, delay)


with_server(exercise)

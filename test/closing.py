#!/usr/bin/env python3
"""The largest line is relaxed and closed, while a run could replace all of its tiles."""
import time
from concurrent.futures import ThreadPoolExecutor

from client import add_scene, call, order_lines, run, sign_up, timed, with_server


def complain(token, line, scene, tiles):
    complaint = {"line_id": line, "scene_id": scene, "tiles": tiles, "reason": "Haze"}
    return call("POST", "/complaints", complaint, token)["id"]


def credit_notes(line):
    notes = call("GET", f"/credits?line_id={line}")["items"]
    return [(sorted(note["tiles"]), note["cents"]) for note in notes]


def race(row, delay):
    ann, area = sign_up("ann"), sorted(f"{x},{row}" for x in range(2500))
    [line] = order_lines(ann, area)
    hazy = add_scene(area, days_ago=15)
    run()
    call("POST", f"/complaints/{complain(ann, line, hazy, area)}/uphold")
    timed("POST", f"/lines/{line}/relax", {"max_cloud": 30}, ann)
    cloudy = add_scene(area, days_ago=12, cloud=30)

    with ThreadPoolExecutor(4) as pool:
        running = pool.submit(run)
        time.sleep(delay)
        replies = list(pool.map(lambda _: timed("POST", f"/lines/{line}/close", None, ann), range(3)))
        running.result()

    shown = call("GET", f"/lines/{line}")
    assert shown["status"] == "closed" and replies == [shown] * 3
    if shown["tiles"]["delivered"] == 2500:
        assert credit_notes(line) == []
        timed("POST", f"/complaints/{complain(ann, line, cloudy, area)}/uphold")
    assert call("GET", f"/lines/{line}")["tiles"]["credited"] == 2500
    assert credit_notes(line) == [(area, 250_000)]


def exercise():
    call("PUT", "/tariff", {"tile_cents": 100, "exclusive_day_cents": 10})
    for row, delay in enumerate([0, 0.05, 0.3]):
        race(row, delay)


with_server(exercise)

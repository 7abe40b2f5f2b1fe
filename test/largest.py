#!/usr/bin/env python3
"""Sends the largest allowed requests through the built server, and prints how long each takes.

NIGHTS sets how many scenes there are to choose from.
"""
import os
import random

from client import call, day, run, sign_up, square, timed, with_server

NIGHTS = int(os.environ.get("NIGHTS", "3"))


def scene(name, taken_on, clouds):
    pictures = [{"tile": t, "cloud": random.choice(clouds), "sharpness": 100} for t in square(100)]
    return {"name": name, "taken_on": taken_on, "pictures": pictures}


def exercise():
    call("PUT", "/tariff", {"tile_cents": 100_000_000, "exclusive_day_cents": 100_000_000})
    ann = sign_up("ann")

    area = square(50)
    terms = {"first_day": day(-NIGHTS), "last_day": day(30), "max_cloud": 20, "min_sharpness": 50,
             "max_spread_days": 3, "exclusive_days": 3650}
    too_large = {"reference": "a", "lines": [{"tiles": area + ["0,0"], "terms": terms}]}
    call("POST", "/orders", too_large, ann, status=[400])
    timed("POST", "/orders", {"reference": "a", "lines": [{"tiles": area, "terms": terms}] * 20}, ann)

    for night in range(1, NIGHTS + 1):
        call("POST", "/scenes", scene(f"night {night}", day(-night), [10, 100]))
    run()
    gaps = timed("GET", "/gaps")["items"]
    deliveries = timed("GET", "/notes/1", None, ann)["deliveries"]
    assert len(gaps) == 20
    assert sorted(gaps[0]["missing"] + [sent["tile"] for sent in deliveries]) == sorted(area)

    clear = timed("POST", "/scenes", scene("clear", day(0), [0]))["id"]
    order = call("POST", "/orders", {"reference": "b", "lines": [{"tiles": area, "terms": terms}]}, ann)
    run()
    line = order["lines"][0]["id"]
    complaint = {"line_id": line, "scene_id": clear, "tiles": area, "reason": "\U0001F32B" * 2000}
    timed("POST", f"/complaints/{timed('POST', '/complaints', complaint, ann)['id']}/uphold")
    clear_again = call("POST", "/scenes", scene("clear again", day(0), [0]))["id"]
    run()

    for path in ["/orders/1", f"/lines/{line}/tiles", "/complaints", f"/scenes/{clear}/pictures"]:
        timed("GET", path)
    assert timed("GET", "/gaps")["items"] == []
    bill = timed("GET", f"/bills?first_day={day(0)}&last_day={day(1)}", None, ann)["items"][0]
    assert bill["cents"] == 21 * 2500 * 3651 * 100_000_000

    timed("POST", f"/lines/{line}/close", None, ann)
    complaint["scene_id"] = clear_again
    timed("POST", f"/complaints/{call('POST', '/complaints', complaint, ann)['id']}/uphold")
    assert timed("GET", "/credits")["items"][0]["cents"] == 2500 * 3651 * 100_000_000
    bill = call("GET", f"/bills?first_day={day(0)}&last_day={day(1)}", None, ann)["items"][0]
    assert bill["due_cents"] == 20 * 2500 * 3651 * 100_000_000


random.seed(1)
with_server(exercise)

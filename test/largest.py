#!/usr/bin/env python3
"""Sends the largest allowed requests through the built server, and prints how long each takes.

NIGHTS sets how many scenes there are to choose from.
"""
import os
import random

from client import (
    bill, call, complain_and_uphold, day, new_order, order_lines, run, sign_up, square, timed,
    with_server,
)

NIGHTS = int(os.environ.get("NIGHTS", "3"))
HIGHEST_PRICE = 100_000_000
LONGEST_REASON = "\U0001F32B" * 2000


def scene(name, taken_on, clouds):
    pictures = [{"tile": t, "cloud": random.choice(clouds), "sharpness": 100} for t in square(100)]
    return {"name": name, "taken_on": taken_on, "pictures": pictures}


def exercise():
    ann = sign_up("ann")

    area = square(50)
    terms = {"first_day": day(-NIGHTS), "max_spread_days": 3, "exclusive_days": 3650}
    call("POST", "/orders", new_order(area + ["0,0"], reference="a", **terms), ann, status=[400])
    timed("POST", "/orders", new_order(area, 20, reference="a", **terms), ann)

    for night in range(1, NIGHTS + 1):
        call("POST", "/scenes", scene(f"night {night}", day(-night), [10, 100]))
    run()
    gaps = timed("GET", "/gaps")["items"]
    deliveries = timed("GET", "/notes/1", None, ann)["deliveries"]
    assert len(gaps) == 20
    assert sorted(gaps[0]["missing"] + [sent["tile"] for sent in deliveries]) == sorted(area)

    clear = timed("POST", "/scenes", scene("clear", day(0), [0]))["id"]
    [line] = order_lines(ann, area, **terms)
    run()
    complain_and_uphold(ann, line, clear, area, LONGEST_REASON, send=timed)
    clear_again = call("POST", "/scenes", scene("clear again", day(0), [0]))["id"]
    run()

    for path in ["/orders/1", f"/lines/{line}/tiles", "/complaints", f"/scenes/{clear}/pictures"]:
        timed("GET", path)
    assert timed("GET", "/gaps")["items"] == []
    assert bill(ann, send=timed)["cents"] == 21 * 2500 * 3651 * HIGHEST_PRICE

    timed("POST", f"/lines/{line}/close", None, ann)
    complain_and_uphold(ann, line, clear_again, area, LONGEST_REASON, send=timed)
    assert timed("GET", "/credits")["items"][0]["cents"] == 2500 * 3651 * HIGHEST_PRICE
    assert bill(ann)["due_cents"] == 20 * 2500 * 3651 * HIGHEST_PRICE


random.seed(1)
with_server(exercise, tile_cents=HIGHEST_PRICE, exclusive_day_cents=HIGHEST_PRICE)

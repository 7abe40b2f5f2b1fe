#!/usr/bin/env python3
"""Ordinary lines don't slow a run when every scene is in someone else's exclusive period."""
import os
import sys

sys.path.append(os.path.join(os.path.dirname(__file__), "..", "test"))
from client import add_scene, call, corner, day, order_lines, run, sign_up, with_server

DATES = {"first_day": day(-400), "last_day": day(10)}


def exercise():
    call("PUT", "/tariff", {"tile_cents": 100, "exclusive_day_cents": 10})
    ann, bo = sign_up("ann"), sign_up("bo")
    for n in range(365):
        add_scene(corner(50) + [f"{n},100"], days_ago=n, cloud=5)
    order_lines(bo, [f"{n},100" for n in range(365)], exclusive_days=1, **DATES)
    run()

    order_lines(ann, corner(50), 20, **DATES)
    run(seconds=3)
    assert call("GET", "/notes", token=ann)["items"] == []


with_server(exercise)

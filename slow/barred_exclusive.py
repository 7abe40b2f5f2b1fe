#!/usr/bin/env python3
"""Exclusive lines don't slow a run when someone else has had every scene."""
import os
import sys

sys.path.append(os.path.join(os.path.dirname(__file__), "..", "test"))
from client import add_scene, call, corner, day, order_lines, run, sign_up, with_server

DATES = {"first_day": day(-400), "last_day": day(10)}


def notes(token):
    return call("GET", "/notes", token=token)["items"]


def exercise():
    call("PUT", "/tariff", {"tile_cents": 100, "exclusive_day_cents": 10})
    ann, bo, cy = sign_up("ann"), sign_up("bo"), sign_up("cy")
    scenes = [add_scene(corner(50) + [f"{n},100"], days_ago=n, cloud=5) for n in range(365)]
    order_lines(bo, [f"{n},100" for n in range(365)], **DATES)
    run()

    barred = [line for _ in range(5) for line in order_lines(ann, corner(50), 20, exclusive_days=1, **DATES)]
    [ordinary] = order_lines(cy, ["0,0"], **DATES)
    run(seconds=10)
    assert call("GET", f"/lines/{ordinary}/tiles")["items"][0]["scene_id"] == scenes[0]
    assert notes(ann) == []

    add_scene(["0,0"], cloud=5)
    run(seconds=60)
    assert [(note["line_id"], note["cents"]) for note in notes(ann)] == [(line, 110) for line in barred]


with_server(exercise)

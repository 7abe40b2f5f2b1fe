#!/usr/bin/env python3
"""Exclusive lines don't slow a run when someone else has had every scene."""
import os
import sys

sys.path.append(os.path.join(os.path.dirname(__file__), "..", "test"))
from client import add_scene, notes, order_lines, run, sign_up, slots, with_server
from sold_year import AREA, DATES, sell_a_year_of_scenes


def exercise():
    scenes = sell_a_year_of_scenes(exclusive_days=0)
    ann, cy = sign_up("ann"), sign_up("cy")
    barred = [line for _ in range(5) for line in order_lines(ann, AREA, 20, exclusive_days=1, **DATES)]
    [ordinary] = order_lines(cy, AREA[:1], **DATES)
    run(seconds=10)
    assert slots(ordinary)[0]["scene_id"] == scenes[0]
    assert notes(ann) == []

    add_scene(AREA[:1], cloud=5)
    run(seconds=60)
    assert [(note["line_id"], note["cents"]) for note in notes(ann)] == [(line, 110) for line in barred]


with_server(exercise)

#!/usr/bin/env python3
"""Ordinary lines don't slow a run when every scene is in someone else's exclusive period."""
import os
import sys

sys.path.append(os.path.join(os.path.dirname(__file__), "..", "test"))
from client import notes, order_lines, run, sign_up, with_server
from sold_year import AREA, DATES, sell_a_year_of_scenes


def exercise():
    sell_a_year_of_scenes(exclusive_days=1)
    ann = sign_up("ann")
    order_lines(ann, AREA, 20, **DATES)
    run(seconds=3)
    assert notes(ann) == []


with_server(exercise)

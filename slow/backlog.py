#!/usr/bin/env python3
"""One customer's lines that can't be filled don't stop a run from serving another."""
import os
import sys

sys.path.append(os.path.join(os.path.dirname(__file__), "..", "test"))
from client import add_scene, call, order_lines, run, sign_up, square, with_server


def exercise():
    ann, bo = sign_up("ann"), sign_up("bo")
    for night in range(365):
        add_scene(square(12), days_ago=night, cloud=1 + night % 20)
    for _ in range(50):
        order_lines(ann, square(12), count=20, max_cloud=0)

    [line] = order_lines(bo, square(1))
    run(seconds=240)
    assert call("GET", f"/lines/{line}")["status"] == "complete"


# A statement's usual limit is 30 minutes. This scales that down, along with the lines' areas.
url = os.environ["DATABASE_URL"]
os.environ["DATABASE_URL"] = url + ("&" if "?" in url else "?") + "options=-c%20statement_timeout%3D3s"
with_server(exercise)

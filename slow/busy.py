#!/usr/bin/env python3
"""The largest lines are filled from a long archive while other people keep writing."""
import itertools
import os
import sys
import threading
from concurrent.futures import ThreadPoolExecutor

sys.path.append(os.path.join(os.path.dirname(__file__), "..", "test"))
from client import add_scene, call, order_lines, run, sign_up, square, with_server


def exercise():
    call("PUT", "/tariff", {"tile_cents": 100, "exclusive_day_cents": 10})
    ann, bo = sign_up("ann"), sign_up("bo")
    elsewhere = [f"{x},0" for x in range(2500)]
    [served] = order_lines(bo, elsewhere)
    hazy = add_scene(elsewhere)
    run()

    for night in range(500):
        add_scene(square(50), days_ago=night)
    lines = order_lines(ann, square(50), count=3, max_spread_days=3, exclusive_days=2)

    def order_and_cancel(_):
        call("POST", f"/lines/{order_lines(bo, ['0,1'])[0]}/cancel", token=bo)

    def complain_and_uphold(n):
        complaint = {"line_id": served, "scene_id": hazy, "tiles": [elsewhere[n]], "reason": "Haze"}
        call("POST", f"/complaints/{call('POST', '/complaints', complaint, bo)['id']}/uphold")

    def register(_):
        add_scene(square(1))

    done = threading.Event()

    def repeat(write):
        for n in itertools.count():
            if done.wait(0.2):
                return
            write(n)

    with ThreadPoolExecutor() as pool:
        writers = [pool.submit(repeat, f) for f in [order_and_cancel, complain_and_uphold, register]]
        try:
            run(seconds=120)
        finally:
            done.set()
    for writer in writers:
        writer.result()
    assert all(call("GET", f"/lines/{line}")["status"] == "complete" for line in lines)


with_server(exercise)

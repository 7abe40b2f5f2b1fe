#!/usr/bin/env python3
"""The largest lines are filled from a long archive while other people keep writing."""
import itertools
import os
import sys
import threading
import time
from concurrent.futures import ThreadPoolExecutor

sys.path.append(os.path.join(os.path.dirname(__file__), "..", "test"))
from client import (
    add_scene, await_run, call, complain_and_uphold, day, is_finished, new_order, order_lines, run,
    sign_up, square, start_run, with_server,
)


def keep_correcting(scene, run_id, until):
    """A run gives way to corrections, so it's only promised to finish once they stop."""
    corrected = 0
    while time.monotonic() < until and not is_finished(run_id):
        time.sleep(0.2)
        correction = {"taken_on": day(-1 - corrected)}
        reply = call("POST", f"/scenes/{scene}/correct", correction, status=[200, 503])
        if "taken_on" in reply:  # After a 503, the same one is sent again.
            corrected += 1
    print(f"{corrected} corrections were made", flush=True)
    assert corrected > 0


def exercise():
    ann, bo = sign_up("ann"), sign_up("bo")
    elsewhere = [f"{x},0" for x in range(2500)]
    [served] = order_lines(bo, elsewhere)
    hazy = add_scene(elsewhere)
    run()

    for night in range(500):
        add_scene(square(50), days_ago=night)
    lines = order_lines(ann, square(50), count=3, max_spread_days=3, exclusive_days=2)

    # These take her to the limit, so each order that she tries reads the lines that are being filled.
    # They start after the archive ends, since searching it would add about a second for each.
    for count in [20, 20, 20, 20, 17]:
        order_lines(ann, [f"{x},2" for x in range(2500)], count, first_day=day(10))

    def order_too_much(_):
        refusal = call("POST", "/orders", new_order(elsewhere, count=4), ann, status=[409])
        assert refusal["code"] == "too_many_wanted_tiles"

    def order_and_cancel(_):
        call("POST", f"/lines/{order_lines(bo, ['0,1'])[0]}/cancel", token=bo)

    def lose_a_tile(n):
        complain_and_uphold(bo, served, hazy, [elsewhere[n]])

    def register(_):
        add_scene(square(1))

    done = threading.Event()

    def repeat(write):
        for n in itertools.count():
            if done.wait(0.2):
                return
            write(n)

    with ThreadPoolExecutor() as pool:
        writes = [order_too_much, order_and_cancel, lose_a_tile, register]
        writers = [pool.submit(repeat, write) for write in writes]
        try:
            start, run_id = time.monotonic(), start_run()
            keep_correcting(hazy, run_id, until=start + 60)
            await_run(run_id, seconds=120)
            print(f"{time.monotonic() - start:6.2f} s  a run among other writers", flush=True)
        finally:
            done.set()
    for writer in writers:
        writer.result()
    assert all(call("GET", f"/lines/{line}")["status"] == "complete" for line in lines)


with_server(exercise)

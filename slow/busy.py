#!/usr/bin/env python3
"""The largest lines are filled from a long archive while other people keep writing."""
import itertools
import os
import sys
import threading
from concurrent.futures import ThreadPoolExecutor

sys.path.append(os.path.join(os.path.dirname(__file__), "..", "test"))
from client import (
    add_scene, call, complain_and_uphold, day, new_order, order_lines, run, sign_up, square,
    with_server,
)


def exercise():
    ann, bo = sign_up("ann"), sign_up("bo")
    elsewhere = [f"{x},0" for x in range(2500)]
    [served] = order_lines(bo, elsewhere)
    hazy = add_scene(elsewhere)
    run()

    for night in range(500):
        add_scene(square(50), days_ago=night)
    lines = order_lines(ann, square(50), count=3, max_spread_days=3, exclusive_days=2)

    # These take her to the limit, so each order that she tries reads the lines that are being filled.
    # They start after the archive ends, since searching it would add about a second for each.
    for count in [20, 20, 20, 20, 17]:
        order_lines(ann, [f"{x},2" for x in range(2500)], count, first_day=day(10))

    def order_too_much(_):
        refusal = call("POST", "/orders", new_order(elsewhere, count=4), ann, status=[409])
        assert refusal["code"] == "too_many_wanted_tiles"

    def order_and_cancel(_):
        call("POST", f"/lines/{order_lines(bo, ['0,1'])[0]}/cancel", token=bo)

    def lose_a_tile(n):
        complain_and_uphold(bo, served, hazy, [elsewhere[n]])

    def register(_):
        add_scene(square(1))

    def correct(n):
        call("POST", f"/scenes/{hazy}/correct", {"taken_on": day(-1 - n)})

    done = threading.Event()

    def repeat(write):
        for n in itertools.count():
            if done.wait(0.2):
                return
            write(n)

    with ThreadPoolExecutor() as pool:
        writes = [order_too_much, order_and_cancel, lose_a_tile, register, correct]
        writers = [pool.submit(repeat, write) for write in writes]
        try:
            run(seconds=120)
        finally:
            done.set()
    for writer in writers:
        writer.result()
    assert all(call("GET", f"/lines/{line}")["status"] == "complete" for line in lines)


with_server(exercise)

#!/usr/bin/env python3
"""The largest orders and another customer's small ones don't get in each other's way."""
import os
import statistics
import sys
import threading
import time
from concurrent.futures import ThreadPoolExecutor

sys.path.append(os.path.join(os.path.dirname(__file__), "..", "test"))
from client import call, day, new_order, sign_up, square, with_server

DATES = {"first_day": day(-20), "last_day": day(10)}


def seconds_to_order(token, tiles, count):
    order, start = new_order(tiles, count, **DATES), time.monotonic()
    call("POST", "/orders", order, token, status=[201])
    return time.monotonic() - start


def order_each_second(token, done):
    times = []
    while not done.wait(1):
        times.append(seconds_to_order(token, ["900,900"], 1))
    return times


def exercise():
    alone = statistics.median(seconds_to_order(sign_up("ann"), square(50), 20) for _ in range(3))
    customers = [sign_up(f"customer {n}") for n in range(12)]

    def one_of_six(_):
        order = new_order(square(50), 20, **DATES)
        return call("POST", "/orders", order, customers[-1], status=[201, 409]).get("code", "placed")

    done = threading.Event()
    with ThreadPoolExecutor(7) as pool:
        ordering = pool.submit(order_each_second, sign_up("bo"), done)
        try:
            large = [seconds_to_order(token, square(50), 20) for token in customers]
            outcomes = sorted(pool.map(one_of_six, range(6)))
        finally:
            done.set()

    small = ordering.result()
    print(f"{alone:.2f} s alone, at most {max(large):.2f} s with Bo, and {max(small):.2f} s for Bo")
    assert outcomes == ["placed"] * 4 + ["too_many_wanted_tiles"] * 2
    assert max(large) < 2 * alone and max(small) < alone / 2


with_server(exercise)

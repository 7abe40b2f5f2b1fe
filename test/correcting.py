#!/usr/bin/env python3
"""The largest scene is corrected once it's delivered, and again while a run is sending it.

Last, it's withdrawn while a run is sending it.
"""
import time
from concurrent.futures import ThreadPoolExecutor

from client import (
    add_scene, bill, call, day, notes, order_lines, run, sign_up, slots, square, timed, with_server,
)

AREA = square(100)
PAST = {"first_day": day(-20), "last_day": day(-10)}


def correct(scene, days_ago):
    timed("POST", f"/scenes/{scene}/correct", {"taken_on": day(-days_ago)})


def shown_dates(lines):
    return [slot["taken_on"] for line in lines for slot in slots(line)]


def after_a_run(scene):
    ann = sign_up("ann")
    lines = [order_lines(ann, AREA[start:start + 2500], **PAST)[0] for start in range(0, 10_000, 2500)]
    run()
    correct(scene, 16)
    assert shown_dates(lines) == [day(-16)] * 10_000
    assert [call("GET", f"/lines/{line}")["status"] for line in lines] == ["complete"] * 4
    assert bill(ann)["due_cents"] == 1_000_000


def during_a_run(scene, days_ago, delay):
    bo = sign_up("bo")
    lines = order_lines(bo, AREA[:500], count=20, max_spread_days=0, **PAST)
    with ThreadPoolExecutor() as pool:
        running = pool.submit(run)
        while not notes(bo) and not running.done():
            time.sleep(0.01)
        time.sleep(delay)
        correct(scene, days_ago)
        earlier = notes(bo)
        running.result()

    print(f"{len(earlier)} of 20 lines were filled first", flush=True)
    assert notes(bo) == earlier
    run()
    for note in notes(bo)[len(earlier):]:
        deliveries = call("GET", f"/notes/{note['id']}")["deliveries"]
        assert {sent["picture"]["taken_on"] for sent in deliveries} == {day(-days_ago)}
    assert shown_dates(lines) == [day(-days_ago)] * 10_000 and bill(bo)["due_cents"] == 1_000_000


def withdrawn_during_a_run(scene):
    cy = sign_up("cy")
    spare = add_scene(AREA[:500], days_ago=20)
    lines = order_lines(cy, AREA[:500], count=20, **PAST)
    with ThreadPoolExecutor() as pool:
        running = pool.submit(run)
        while not notes(cy) and not running.done():
            time.sleep(0.01)
        timed("POST", f"/scenes/{scene}/withdraw")
        earlier = len(notes(cy))
        running.result()

    print(f"{earlier} of 20 lines were filled first", flush=True)
    for line in lines[earlier:]:
        assert {slot["scene_id"] for slot in slots(line)} == {spare}
    assert bill(cy)["due_cents"] == 1_000_000


def exercise():
    scene = add_scene(AREA, days_ago=15)
    after_a_run(scene)
    for days_ago, delay in [(17, 0), (18, 0.03), (19, 0.06)]:
        during_a_run(scene, days_ago, delay)
    withdrawn_during_a_run(scene)


with_server(exercise)

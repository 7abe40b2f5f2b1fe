#!/usr/bin/env python3
"""A customer reaches the limit of 250,000 wanted tiles by real orders, and makes room again."""
from concurrent.futures import ThreadPoolExecutor

from client import (
    add_scene, call, complain_and_uphold, day, new_order, run, sign_up, square, with_server,
)

REFUSED = "too_many_wanted_tiles"


def order(token, reference, tiles, count=1, last_day=10, status=(201,), key=None):
    body = new_order(tiles, count, reference, first_day=day(-20), last_day=day(last_day))
    return call("POST", "/orders", body, token, status, key)


def exercise():
    bo, cy = sign_up("bo"), sign_up("cy")
    area, tile = square(50), ["0,0"]

    # Expired lines count, and other customers' don't.
    for n in range(4):
        order(bo, f"open {n}", area, 20)
    expired = order(bo, "expired", area, 20, last_day=-1)["lines"]
    assert order(bo, "more", tile, status=[409])["code"] == REFUSED
    order(cy, "more", ["1,0"])

    # A cancel makes room, the reference is still free, and a repeat isn't counted again.
    call("POST", f"/lines/{expired[0]['id']}/cancel", token=bo)
    more = order(bo, "more", area[1:] + tile, key="more")
    assert order(bo, "more", area[1:] + tile, key="more") == more

    # A delivery makes room, which a complaint doesn't take back. A tile on two lines counts twice.
    scene = add_scene(tile)
    run()
    complain_and_uphold(bo, more["lines"][0]["id"], scene, tile)
    assert order(bo, "twice", tile, 2, status=[409])["code"] == REFUSED
    order(bo, "once", tile)

    call("POST", f"/lines/{expired[1]['id']}/cancel", token=bo)
    with ThreadPoolExecutor(6) as pool:
        replies = pool.map(lambda n: order(bo, f"race {n}", area, status=[201, 409]), range(6))
    assert sorted(reply.get("code", "placed") for reply in replies) == ["placed"] + [REFUSED] * 5
    assert len(call("GET", "/orders", token=bo)["items"]) == 8


with_server(exercise)

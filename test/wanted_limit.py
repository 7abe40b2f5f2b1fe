#!/usr/bin/env python3
"""A customer reaches the limit of 250,000 wanted tiles by real orders, and makes room again."""
from concurrent.futures import ThreadPoolExecutor

from client import add_scene, call, day, run, sign_up, square, with_server

REFUSED = "too_many_wanted_tiles"


def order(token, reference, areas, last_day=10, status=(201,), key=None):
    terms = {"first_day": day(-20), "last_day": day(last_day), "max_cloud": 20, "min_sharpness": 50}
    lines = [{"tiles": area, "terms": terms} for area in areas]
    return call("POST", "/orders", {"reference": reference, "lines": lines}, token, status, key)


def exercise():
    call("PUT", "/tariff", {"tile_cents": 100, "exclusive_day_cents": 10})
    bo, cy = sign_up("bo"), sign_up("cy")
    area, tile = square(50), ["0,0"]

    # Expired lines count, and other customers' don't.
    for n in range(4):
        order(bo, f"open {n}", [area] * 20)
    expired = order(bo, "expired", [area] * 20, last_day=-1)["lines"]
    assert order(bo, "more", [tile], status=[409])["code"] == REFUSED
    order(cy, "more", [["1,0"]])

    # A cancel makes room, the reference is still free, and a repeat isn't counted again.
    call("POST", f"/lines/{expired[0]['id']}/cancel", token=bo)
    more = order(bo, "more", [area[1:] + tile], key="more")
    assert order(bo, "more", [area[1:] + tile], key="more") == more

    # A delivery makes room, which a complaint doesn't take back. A tile on two lines counts twice.
    scene = add_scene(tile)
    run()
    complaint = {"line_id": more["lines"][0]["id"], "scene_id": scene, "tiles": tile, "reason": "Haze"}
    call("POST", f"/complaints/{call('POST', '/complaints', complaint, bo)['id']}/uphold")
    assert order(bo, "twice", [tile, tile], status=[409])["code"] == REFUSED
    order(bo, "once", [tile])

    call("POST", f"/lines/{expired[1]['id']}/cancel", token=bo)
    with ThreadPoolExecutor(6) as pool:
        replies = pool.map(lambda n: order(bo, f"race {n}", [area], status=[201, 409]), range(6))
    assert sorted(reply.get("code", "placed") for reply in replies) == ["placed"] + [REFUSED] * 5
    assert len(call("GET", "/orders", token=bo)["items"]) == 8


with_server(exercise)

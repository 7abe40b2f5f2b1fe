#!/usr/bin/env python3
"""Sends the largest allowed requests through the built server, and prints how long each takes.

NIGHTS sets how many scenes there are to choose from.
"""
import datetime
import json
import os
import random
import subprocess
import time
import urllib.error
import urllib.request

ADMIN = "the admin's token for this script"
NIGHTS = int(os.environ.get("NIGHTS", "3"))
TODAY = datetime.datetime.now(datetime.timezone.utc).date()


def call(method, path, body=None, token=ADMIN, status=(200, 201, 202)):
    data = None if body is None else json.dumps(body).encode()
    headers = {"Authorization": f"Bearer {token}", "Content-Type": "application/json"}
    request = urllib.request.Request(os.environ["URL"] + path, data, headers, method=method)
    try:
        reply = urllib.request.urlopen(request, timeout=60)
    except urllib.error.HTTPError as refusal:
        reply = refusal
    text = reply.read()
    assert reply.status in status, f"{method} {path}: {reply.status} {text[:300]}"
    return json.loads(text)


def timed(method, path, *rest):
    start = time.monotonic()
    reply = call(method, path, *rest)
    print(f"{time.monotonic() - start:6.2f} s  {method} {path}", flush=True)
    return reply


def wait_until(is_done, seconds):
    deadline = time.monotonic() + seconds
    while not is_done():
        assert time.monotonic() < deadline, "timed out"
        time.sleep(0.1)


def is_up():
    try:
        return urllib.request.urlopen(os.environ["URL"] + "/healthz", timeout=5).status == 200
    except OSError:
        return False


def run():
    start = time.monotonic()
    path = f"/runs/{call('POST', '/runs')['id']}"
    wait_until(lambda: "finished_at" in call("GET", path), 900)
    assert call("GET", path)["failed_lines"] == []
    print(f"{time.monotonic() - start:6.2f} s  a run", flush=True)


def day(offset):
    return str(TODAY + datetime.timedelta(days=offset))


def square(side):
    return [f"{999_999_999 - x},{999_999_999 - y}" for x in range(side) for y in range(side)]


def scene(name, taken_on, clouds):
    pictures = [{"tile": t, "cloud": random.choice(clouds), "sharpness": 100} for t in square(100)]
    return {"name": name, "taken_on": taken_on, "pictures": pictures}


def exercise():
    call("PUT", "/tariff", {"tile_cents": 100_000_000, "exclusive_day_cents": 100_000_000})
    account = call("POST", "/accounts", {"name": "ann", "role": "customer"})
    ann = call("POST", f"/accounts/{account['id']}/token")["token"]

    area = square(50)
    terms = {"first_day": day(-NIGHTS), "last_day": day(30), "max_cloud": 20, "min_sharpness": 50,
             "max_spread_days": 3, "exclusive_days": 3650}
    too_large = {"reference": "a", "lines": [{"tiles": area + ["0,0"], "terms": terms}]}
    call("POST", "/orders", too_large, ann, status=[400])
    timed("POST", "/orders", {"reference": "a", "lines": [{"tiles": area, "terms": terms}] * 20}, ann)

    for night in range(1, NIGHTS + 1):
        call("POST", "/scenes", scene(f"night {night}", day(-night), [10, 100]))
    run()
    gaps = timed("GET", "/gaps")["items"]
    deliveries = timed("GET", "/notes/1", None, ann)["deliveries"]
    assert len(gaps) == 20
    assert sorted(gaps[0]["missing"] + [sent["tile"] for sent in deliveries]) == sorted(area)

    clear = timed("POST", "/scenes", scene("clear", day(0), [0]))["id"]
    order = call("POST", "/orders", {"reference": "b", "lines": [{"tiles": area, "terms": terms}]}, ann)
    run()
    line = order["lines"][0]["id"]
    complaint = {"line_id": line, "scene_id": clear, "tiles": area, "reason": "\U0001F32B" * 2000}
    timed("POST", f"/complaints/{timed('POST', '/complaints', complaint, ann)['id']}/uphold")
    call("POST", "/scenes", scene("clear again", day(0), [0]))
    run()

    for path in ["/orders/1", f"/lines/{line}/tiles", "/complaints", f"/scenes/{clear}/pictures"]:
        timed("GET", path)
    assert timed("GET", "/gaps")["items"] == []
    bill = timed("GET", f"/bills?first_day={day(0)}&last_day={day(1)}", None, ann)["items"][0]
    assert bill["cents"] == 21 * 2500 * 3651 * 100_000_000


random.seed(1)
with open("server.log", "w") as log:
    server = subprocess.Popen(
        [os.environ["PROGRAM"]], env={**os.environ, "ADMIN_TOKEN": ADMIN}, stderr=log)
try:
    wait_until(is_up, 60)
    exercise()
except BaseException:
    print(open("server.log").read()[-4000:])
    raise
finally:
    server.terminate()
    server.wait()

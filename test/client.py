"""Starts the built server and calls it, for the scripts here and in slow/."""
import datetime
import json
import os
import subprocess
import time
import urllib.error
import urllib.request
import uuid

ADMIN = "the admin's token for this script"
TODAY = datetime.datetime.now(datetime.timezone.utc).date()


def call(method, path, body=None, token=ADMIN, status=(200, 201, 202), key=None):
    data = None if body is None else json.dumps(body).encode()
    headers = {"Authorization": f"Bearer {token}", "Content-Type": "application/json"}
    if key is not None:
        headers["Idempotency-Key"] = key
    request = urllib.request.Request(os.environ["URL"] + path, data, headers, method=method)
    try:
        reply = urllib.request.urlopen(request, timeout=60)
    except urllib.error.HTTPError as refusal:
        reply = refusal
    text = reply.read()
    assert reply.status in status, f"{method} {path}: {reply.status} {text[:300]}"
    return json.loads(text)


def timed(method, path, *rest):
    start = time.monotonic()
    reply = call(method, path, *rest)
    print(f"{time.monotonic() - start:6.2f} s  {method} {path}", flush=True)
    return reply


def wait_until(is_done, seconds):
    deadline = time.monotonic() + seconds
    while not is_done():
        assert time.monotonic() < deadline, "timed out"
        time.sleep(0.1)


def is_up():
    try:
        return urllib.request.urlopen(os.environ["URL"] + "/healthz", timeout=5).status == 200
    except OSError:
        return False


def run(seconds=900):
    start = time.monotonic()
    path = f"/runs/{call('POST', '/runs')['id']}"
    wait_until(lambda: "finished_at" in call("GET", path), seconds)
    assert call("GET", path)["failed_lines"] == []
    print(f"{time.monotonic() - start:6.2f} s  a run", flush=True)


def day(offset):
    return str(TODAY + datetime.timedelta(days=offset))


def square(side):
    return [f"{999_999_999 - x},{999_999_999 - y}" for x in range(side) for y in range(side)]


def corner(side):
    return [f"{x},{y}" for x in range(side) for y in range(side)]


def sign_up(name):
    account = call("POST", "/accounts", {"name": name, "role": "customer"})
    return call("POST", f"/accounts/{account['id']}/token")["token"]


def add_scene(tiles, days_ago=0, cloud=0):
    pictures = [{"tile": tile, "cloud": cloud, "sharpness": 90} for tile in tiles]
    scene = {"name": str(uuid.uuid4()), "taken_on": day(-days_ago), "pictures": pictures}
    return call("POST", "/scenes", scene)["id"]


def new_order(tiles, count=1, **terms):
    terms = {"first_day": day(-4000), "last_day": day(30), "max_cloud": 20, "min_sharpness": 50, **terms}
    return {"reference": str(uuid.uuid4()), "lines": [{"tiles": tiles, "terms": terms}] * count}


def order_lines(token, tiles, count=1, **terms):
    order = new_order(tiles, count, **terms)
    return [line["id"] for line in call("POST", "/orders", order, token)["lines"]]


def with_server(exercise):
    with open("server.log", "w") as log:
        server = subprocess.Popen(
            [os.environ["PROGRAM"]], env={**os.environ, "ADMIN_TOKEN": ADMIN}, stderr=log)
    try:
        wait_until(is_up, 60)
        exercise()
    except BaseException:
        print(open("server.log").read()[-4000:])
        raise
    finally:
        server.terminate()
        server.wait()

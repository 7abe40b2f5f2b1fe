"""Starts the built server and calls it, for the scripts here and in slow/."""
import datetime
import json
import os
import subprocess
import time
import urllib.error
import urllib.request
import uuid

ADMIN = "the admin's token for this script"
TODAY = datetime.datetime.now(datetime.timezone.utc).date()


def call(method, path, body=None, token=ADMIN, status=(200, 201, 202), key=None):
    data = None if body is None else json.dumps(body).encode()
    headers = {"Authorization": f"Bearer {token}", "Content-Type": "application/json"}
    if key is not None:
        headers["Idempotency-Key"] = key
    request = urllib.request.Request(os.environ["URL"] + path, data, headers, method=method)
    try:
        reply = urllib.request.urlopen(request, timeout=60)
    except urllib.error.HTTPError as refusal:
        reply = refusal
    text = reply.read()
    assert reply.status in status, f"{method} {path}: {reply.status} {text[:300]}"
    return json.loads(text)


def timed(method, path, *rest):
    start = time.monotonic()
    reply = call(method, path, *rest)
    print(f"{time.monotonic() - start:6.2f} s  {method} {path}", flush=True)
    return reply


def wait_until(is_done, seconds):
    deadline = time.monotonic() + seconds
    while not is_done():
        assert time.monotonic() < deadline, "timed out"
        time.sleep(0.1)


def is_up():
    try:
        return urllib.request.urlopen(os.environ["URL"] + "/healthz", timeout=5).status == 200
    except OSError:
        return False


def start_run():
    return call("POST", "/runs")["id"]


def is_finished(run_id):
    return "finished_at" in call("GET", f"/runs/{run_id}")


def await_run(run_id, seconds):
    wait_until(lambda: is_finished(run_id), seconds)
    assert call("GET", f"/runs/{run_id}")["failed_lines"] == []


def run(seconds=900):
    start = time.monotonic()
    await_run(start_run(), seconds)
    print(f"{time.monotonic() - start:6.2f} s  a run", flush=True)


def day(offset):
    return str(TODAY + datetime.timedelta(days=offset))


def square(side):
    """Its tiles have the longest names, which make the largest requests. Short ones lie outside it."""
    return [f"{999_999_999 - x},{999_999_999 - y}" for x in range(side) for y in range(side)]


def sign_up(name):
    account = call("POST", "/accounts", {"name": name, "role": "customer"})
    return call("POST", f"/accounts/{account['id']}/token")["token"]


def add_scene(tiles, days_ago=0, cloud=0):
    pictures = [{"tile": tile, "cloud": cloud, "sharpness": 90} for tile in tiles]
    scene = {"name": str(uuid.uuid4()), "taken_on": day(-days_ago), "pictures": pictures}
    return call("POST", "/scenes", scene)["id"]


def new_order(tiles, count=1, reference=None, **terms):
    terms = {"first_day": day(-4000), "last_day": day(30), "max_cloud": 20, "min_sharpness": 50, **terms}
    return {"reference": reference or str(uuid.uuid4()), "lines": [{"tiles": tiles, "terms": terms}] * count}


def order_lines(token, tiles, count=1, **terms):
    order = new_order(tiles, count, **terms)
    return [line["id"] for line in call("POST", "/orders", order, token)["lines"]]


def complain_and_uphold(token, line, scene, tiles, reason="Haze", send=call):
    complaint = {"line_id": line, "scene_id": scene, "tiles": tiles, "reason": reason}
    complaint_id = send("POST", "/complaints", complaint, token)["id"]
    send("POST", f"/complaints/{complaint_id}/uphold")


def notes(token):
    return call("GET", "/notes", token=token)["items"]


def slots(line):
    return call("GET", f"/lines/{line}/tiles")["items"]


def bill(token, send=call):
    """It takes in tomorrow too, in case the script passes midnight."""
    return send("GET", f"/bills?first_day={day(0)}&last_day={day(1)}", None, token)["items"][0]


def with_server(exercise, tile_cents=100, exclusive_day_cents=10):
    with open("server.log", "w") as log:
        server = subprocess.Popen(
            [os.environ["PROGRAM"]], env={**os.environ, "ADMIN_TOKEN": ADMIN}, stderr=log)
    try:
        wait_until(is_up, 60)
        call("PUT", "/tariff", {"tile_cents": tile_cents, "exclusive_day_cents": exclusive_day_cents})
        exercise()
    except BaseException:
        print(open("server.log").read()[-4000:])
        raise
    finally:
        server.terminate()
        server.wait()

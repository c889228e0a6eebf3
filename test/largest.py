#!/usr/bin/env python3
"""Runs the built server on its largest requests, while one officer keeps reading their queue.

OFFICERS and BATCHES set the embassy's size, for timing a larger one by hand.
"""
import itertools
import json
import os
import subprocess
import threading
import time
import urllib.error
import urllib.request
from concurrent.futures import ThreadPoolExecutor, wait

OFFICERS = int(os.environ.get("OFFICERS", 500))
BATCHES = int(os.environ.get("BATCHES", 2))
BATCH_SIZE = 1000
PASSWORD = "a long password for the test"


def call(token, method, path, body=None, expect=200):
    headers = {"content-type": "application/json"}
    if token:
        headers["authorization"] = "Bearer " + token
    data = None if body is None else json.dumps(body).encode()
    request = urllib.request.Request(os.environ["URL"] + path, data, headers, method=method)
    try:
        reply = urllib.request.urlopen(request, timeout=300)
    except urllib.error.HTTPError as refusal:
        reply = refusal
    text = reply.read()
    assert reply.status == expect, (method, path, reply.status, text[:300])
    return json.loads(text) if text.startswith(b"{") else None


def timed(what, work):
    started = time.monotonic()
    result = work()
    print(f"{what}: {time.monotonic() - started:.2f} s", flush=True)
    return result


def wait_until(is_done):
    deadline = time.monotonic() + 300
    while not is_done():
        assert time.monotonic() < deadline, "gave up waiting"
        time.sleep(0.1)


def is_up():
    try:
        call(None, "GET", "/healthz")
        return True
    except urllib.error.URLError:
        return False


def log_in(name):
    return call(None, "POST", "/login", {"name": name, "password": PASSWORD})["token"]


def invite(admin, name, **grants):
    code = call(admin, "POST", "/officers", {"name": name}, 201)["code"]
    grants = {"is_active": True, "clearance": "top_secret", **grants}
    call(admin, "PUT", "/officers/" + name, grants, 204)
    return code


def enroll(admin, name, **grants):
    call(None, "POST", "/join", {"code": invite(admin, name, **grants), "password": PASSWORD}, 204)
    return log_in(name)


def batch(number, body, size):
    return {"cables": [
        {"reference": f"PARIS {number}-{at}", "originator": "PARIS", "tags": [f"T{at % 20}"],
         "precedence": "routine", "classification": "secret", "caveats": [],
         "subject": "A visit", "body": body}
        for at in range(size)]}


def rule(condition, **whom):
    return {"name": "a rule", "condition": condition, **whom}


def keep_reading(reader, stop, waits):
    while not stop.is_set():
        started = time.monotonic()
        call(reader, "GET", "/queue")
        waits.append(time.monotonic() - started)
        time.sleep(0.02)
    waits.append(0)  # Shows that no read failed.


def run():
    wait_until(is_up)
    admin = log_in("admin")
    call(admin, "POST", "/sections", {"name": "Political"}, 201)
    rules = "/sections/1/rules"
    comms = enroll(admin, "comms", is_communicator=True)
    chief = enroll(admin, "chief", chief_of=[1])
    names = [f"officer{at}" for at in range(OFFICERS)]
    for at, name in enumerate(names):
        invite(admin, name, roles=[f"DESK {at % 20}"])
    reader = enroll(admin, "reader", roles=["DESK 0"])

    # The section has all the rules that it may. Each cable goes to one officer in twenty.
    for at in range(199):
        condition = f"tag = 'T{at % 20}' and originator in ('PARIS', 'POST {at}')"
        call(chief, "POST", rules, rule(condition, roles=[f"DESK {at % 20}"]), 201)

    stop, waits = threading.Event(), []
    reading = threading.Thread(target=keep_reading, args=(reader, stop, waits), daemon=True)
    reading.start()

    def send(number, body="Text.", size=BATCH_SIZE):
        return call(comms, "POST", "/batches", batch(number, body, size), 202)

    def wait_for(receipt):
        wait_until(lambda: call(comms, "GET", f"/batches/{receipt['id']}")["waiting"] == 0)

    receipt = timed("accept a 16 MB batch", lambda: send(0, "word " * 3300))
    timed("distribute it", lambda: wait_for(receipt))
    assert timed("accept it again", lambda: send(0, "word " * 3300))["repeats"] == BATCH_SIZE
    for number in range(1, BATCHES - 1):
        wait_for(send(number))

    # The longest condition, with the most readers, matches one cable in ten.
    widest = rule("tag in (" + "'X'," * 494 + "'T1','T2')", readers=names[:500])
    preview = timed("preview", lambda: call(chief, "POST", rules + "/preview", widest))
    path = f"{rules}?preview={preview['fingerprint']}"
    saved = timed("save", lambda: call(chief, "POST", path, widest, 201))
    print(saved["summary"])
    assert saved["summary"] == preview["summary"] and saved["summary"]["added"] > 0

    # A deletion that races a batch takes back the batch's deliveries too, or comes before them.
    receipt = send(BATCHES)
    time.sleep(0.5)
    path = f"{rules}/{saved['rule_id']}"
    print(timed("delete during a batch", lambda: call(chief, "DELETE", path))["summary"])
    timed("finish that batch", lambda: wait_for(receipt))
    again = call(chief, "POST", rules + "/preview", widest)["summary"]
    assert again["added"] * (BATCHES - 1) == saved["summary"]["added"] * BATCHES, again

    # A save that takes several seconds still finishes while cables keep arriving.
    everyone = rule("tag in ('T3', 'T4', 'T5')", readers=names[:500])
    with ThreadPoolExecutor() as pool:
        saving = pool.submit(timed, "long save", lambda: call(chief, "POST", rules, everyone, 201))
        for number in itertools.count(BATCHES + 1):
            receipt = send(number, size=5)
            if wait([saving], timeout=0.5).done:
                break
    print(saving.result()["summary"])
    for earlier in range(receipt["id"]):
        wait_for({"id": earlier + 1})
    path = f"{rules}/{saving.result()['rule_id']}/preview"
    assert call(chief, "POST", path, everyone)["cables"] == [], "the rule missed a cable"

    stop.set()
    reading.join()
    assert waits[-1] == 0, "a read failed"
    waits.sort()
    print(f"{len(waits)} reads: median {waits[len(waits) // 2]:.3f} s, slowest {waits[-1]:.3f} s")
    assert waits[-1] < 5, "a reader was held up"


settings = {**os.environ, "ADMIN_NAME": "admin", "ADMIN_PASSWORD": PASSWORD}
with open("server.log", "w") as log:
    server = subprocess.Popen([os.environ["PROGRAM"]], env=settings, stdout=log, stderr=log)
try:
    run()
except BaseException:
    with open("server.log") as log:
        print("".join(line for line in log if "audit" not in line)[-4000:])
    raise
finally:
    server.terminate()
    server.wait()

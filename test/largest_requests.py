#!/usr/bin/env python3
"""Runs the built server on its largest requests, while one officer keeps reading their queue.

OFFICERS and BATCHES set the embassy's size, for timing a larger one by hand.
"""
import itertools
import os
import threading
import time
from concurrent.futures import ThreadPoolExecutor, wait

from embassy import (
    call, enroll, invite, keep_reading, log_in, rule, timed, wait_for_batch, with_server)

OFFICERS = int(os.environ.get("OFFICERS", 500))
BATCHES = int(os.environ.get("BATCHES", 2))
BATCH_SIZE = 1000


def batch(number, body, size, originator="PARIS", cites=0):
    return {"cables": [
        {"reference": f"PARIS {number}-{at}", "originator": originator, "tags": [f"T{at % 20}"],
         "precedence": "routine", "classification": "secret", "caveats": [],
         "subject": "A visit", "body": body,
         "cites": [f"{at:020}{cited:020}" for cited in range(cites)]}
        for at in range(size)]}


def run():
    admin = log_in("admin")
    call(admin, "POST", "/sections", {"name": "Political"}, 201)
    rules = "/sections/1/rules"
    comms = enroll(admin, "comms", is_communicator=True)
    chief = enroll(admin, "chief", chief_of=[1])
    junior = enroll(admin, "junior", chief_of=[1], clearance="confidential")
    names = [f"officer{at}" for at in range(OFFICERS)]
    for at, name in enumerate(names):
        invite(admin, name, roles=[f"DESK {at % 20}"])
    reader = enroll(admin, "reader", roles=["DESK 0"])

    # The section has all the rules that it may. Each cable goes to one officer in twenty.
    for at in range(199):
        condition = f"tag = 'T{at % 20}' and originator in ('PARIS', 'POST {at}')"
        call(chief, "POST", rules, rule(condition, roles=[f"DESK {at % 20}"]), 201)

    stop, waits = threading.Event(), []
    reading = threading.Thread(target=keep_reading, args=(reader, stop, waits), daemon=True)
    reading.start()

    def send(number, body="Text.", size=BATCH_SIZE, cites=0):
        return call(comms, "POST", "/batches", batch(number, body, size, cites=cites), 202)

    def wait_for(receipt):
        wait_for_batch(comms, receipt["id"])

    def send_largest():
        return send(0, "word " * 3125, cites=20)

    receipt = timed("accept a 16 MB batch", send_largest)
    timed("distribute it", lambda: wait_for(receipt))
    assert timed("accept it again", send_largest)["repeats"] == BATCH_SIZE
    for number in range(1, BATCHES - 1):
        wait_for(send(number))

    # The longest condition, with the most readers, matches one cable in ten.
    widest = rule("tag in (" + "'X'," * 494 + "'T1','T2')", readers=names[:500])
    preview = timed("preview", lambda: call(chief, "POST", rules + "/preview", widest))
    path = f"{rules}?preview={preview['fingerprint']}"
    saved = timed("save", lambda: call(chief, "POST", path, widest, 201))
    print(saved["summary"])
    assert saved["summary"] == preview["summary"] and saved["summary"]["added"] > 0

    # A deletion that races a batch takes back the batch's deliveries too, or comes before them.
    receipt = send(BATCHES)
    time.sleep(0.5)
    path = f"{rules}/{saved['rule_id']}"
    print(timed("delete during a batch", lambda: call(chief, "DELETE", path))["summary"])
    timed("finish that batch", lambda: wait_for(receipt))
    again = call(chief, "POST", rules + "/preview", widest)["summary"]
    assert again["added"] * (BATCHES - 1) == saved["summary"]["added"] * BATCHES, again

    # A save that takes several seconds still finishes while cables keep arriving.
    everyone = rule("tag in ('T3', 'T4', 'T5')", readers=names[:500])
    with ThreadPoolExecutor() as pool:
        saving = pool.submit(timed, "long save", lambda: call(chief, "POST", rules, everyone, 201))
        for number in itertools.count(BATCHES + 1):
            receipt = send(number, size=5)
            if wait([saving], timeout=0.5).done:
                break
    print(saving.result()["summary"])
    for earlier in range(receipt["id"]):
        wait_for({"id": earlier + 1})
    path = f"{rules}/{saving.result()['rule_id']}"
    assert call(chief, "POST", path + "/preview", everyone)["cables"] == [], "it missed a cable"

    # Only that rule matches any of these.
    from_rome = batch("ROME", "Text.", BATCH_SIZE, originator="ROME")
    receipt = call(comms, "POST", "/batches", from_rome, 202)
    wait_for(receipt)

    def check_undelivered(delivered_tags):
        progress = timed("progress", lambda: call(comms, "GET", f"/batches/{receipt['id']}"))
        assert progress["undelivered"] == [
            cable["reference"] for cable in from_rome["cables"]
            if cable["tags"][0] not in delivered_tags]

    # The junior's deletion reaches no cable, so it leaves them all to the chief's.
    assert call(junior, "DELETE", path)["summary"] == {"added": 0, "removed": 0}
    check_undelivered(["T3", "T4", "T5"])
    preview = timed("preview deleting again", lambda: call(chief, "GET", path + "/preview-delete"))
    path += "?preview=" + preview["fingerprint"]
    deleted = timed("delete again", lambda: call(chief, "DELETE", path))
    assert deleted["summary"] == preview["summary"], deleted["summary"]
    check_undelivered([])

    stop.set()
    reading.join()
    assert waits[-1] == 0, "a read failed"
    waits.sort()
    print(f"{len(waits)} reads: median {waits[len(waits) // 2]:.3f} s, slowest {waits[-1]:.3f} s")
    assert waits[-1] < 5, "a reader was held up"


with_server(run)

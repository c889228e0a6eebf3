#!/usr/bin/env python3
"""Runs the built server on its largest requests, while one officer keeps reading their queue.

OFFICERS and BATCHES set the embassy's size, for timing a larger one by hand.
"""
import itertools
import os
import time
from concurrent.futures import ThreadPoolExecutor, wait

from embassy import (
    RULES, add_rule, cable, call, enroll, invite, keep_reading, open_embassy, preview_and_save,
    rule, send, timed, wait_for_batch, with_server)

OFFICERS = int(os.environ.get("OFFICERS", 500))
BATCHES = int(os.environ.get("BATCHES", 2))
BATCH_SIZE = 1000
NAMES = [f"officer{at}" for at in range(OFFICERS)]


def batch(number, size=BATCH_SIZE, cites=0, **fields):
    return [cable(f"PARIS {number}-{at}", tags=[f"T{at % 20}"], classification="secret",
                  cites=[f"{at:020}{cited:020}" for cited in range(cites)], **fields)
            for at in range(size)]


def send_largest_batch(comms):
    largest = batch(0, cites=20, body="word " * 3125)
    accepted = timed("accept a 16 MB batch", lambda: send(comms, largest))
    timed("distribute it", lambda: wait_for_batch(comms, accepted["id"]))
    assert timed("accept it again", lambda: send(comms, largest))["repeats"] == BATCH_SIZE


def add_and_delete_largest_rule(comms, chief):
    # The longest condition, with the most readers, matches one cable in ten.
    largest = rule("tag in (" + "'X'," * 494 + "'T1','T2')", readers=NAMES[:500])
    saved = preview_and_save(chief, RULES, largest)
    print(saved["summary"])
    assert saved["summary"]["added"] > 0

    # A deletion that races a batch takes back the batch's deliveries too, or comes before them.
    accepted = send(comms, batch(BATCHES))
    time.sleep(0.5)
    path = f"{RULES}/{saved['rule_id']}"
    print(timed("delete during a batch", lambda: call(chief, "DELETE", path))["summary"])
    timed("finish that batch", lambda: wait_for_batch(comms, accepted["id"]))
    again = call(chief, "POST", RULES + "/preview", largest)["summary"]
    assert again["added"] * (BATCHES - 1) == saved["summary"]["added"] * BATCHES, again


def save_while_cables_arrive(comms, chief):
    """A save that takes several seconds still finishes. Returns its rule's path."""
    everyone = rule("tag in ('T3', 'T4', 'T5')", readers=NAMES[:500])
    with ThreadPoolExecutor() as pool:
        saving = pool.submit(timed, "long save", lambda: add_rule(chief, everyone))
        for number in itertools.count(BATCHES + 1):
            last = send(comms, batch(number, size=5))
            if wait([saving], timeout=0.5).done:
                break
    path = saving.result()
    for batch_id in range(1, last["id"] + 1):
        wait_for_batch(comms, batch_id)
    assert call(chief, "POST", path + "/preview", everyone)["cables"] == [], "it missed a cable"
    return path


def delete_twice(comms, chief, junior, path):
    # Only that rule matches any of these.
    from_rome = batch("ROME", originator="ROME")
    batch_id = send(comms, from_rome)["id"]
    wait_for_batch(comms, batch_id)

    def check_undelivered(delivered_tags):
        progress = timed("progress", lambda: call(comms, "GET", f"/batches/{batch_id}"))
        assert progress["undelivered"] == [
            sent["reference"] for sent in from_rome if sent["tags"][0] not in delivered_tags]

    # The junior's deletion reaches no cable, so it leaves them all to the chief's.
    assert call(junior, "DELETE", path)["summary"] == {"added": 0, "removed": 0}
    check_undelivered(["T3", "T4", "T5"])
    preview_and_save(chief, path)
    check_undelivered([])


def run():
    admin, comms, chief = open_embassy()
    junior = enroll(admin, "junior", chief_of=[1], clearance="confidential")
    for at, name in enumerate(NAMES):
        invite(admin, name, roles=[f"DESK {at % 20}"])
    reader = enroll(admin, "reader", roles=["DESK 0"])

    # The section has all the rules that it may. Each cable goes to one officer in twenty.
    for at in range(199):
        condition = f"tag = 'T{at % 20}' and originator in ('PARIS', 'POST {at}')"
        add_rule(chief, rule(condition, roles=[f"DESK {at % 20}"]))

    with keep_reading(reader, seconds=5):
        send_largest_batch(comms)
        for number in range(1, BATCHES - 1):
            wait_for_batch(comms, send(comms, batch(number))["id"])
        add_and_delete_largest_rule(comms, chief)
        path = save_while_cables_arrive(comms, chief)
        delete_twice(comms, chief, junior, path)


with_server(run)

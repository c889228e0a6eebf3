#!/usr/bin/env python3
"""Sends a flash cable just after eight batches of 1,000 routine ones, for 301 readers each.

The backlog takes about two minutes to clear, so the gate doesn't run this. After `stet build`:

    DATA=$(mktemp -d) PROGRAM=tmp/main URL=http://127.0.0.1:8080 \\
        sh kit/bin/with-database slow/flash_behind_backlog.py
"""
import os
import sys
import time

sys.path.insert(0, os.path.join(os.path.dirname(os.path.abspath(__file__)), "..", "test"))
from embassy import (
    add_rule, cable, call, enroll, invite, open_embassy, rule, send, timed, wait_for_batch,
    wait_until, with_server)

BATCHES = 8
OTHERS = 300


def run():
    admin, comms, chief = open_embassy()
    bob = enroll(admin, "bob")
    for at in range(OTHERS):
        invite(admin, f"officer{at}", roles=["DESK"])
    add_rule(chief, rule("true", readers=["bob"], roles=["DESK"]))

    def most_urgent():
        return call(bob, "GET", "/queue?order=urgent&limit=2")["items"]

    ids = [send(comms, [cable(f"R {batch}-{at}") for at in range(1000)])["id"]
           for batch in range(BATCHES)]
    started = time.monotonic()
    urgent = [cable("P 1", precedence="priority"), cable("F 1", precedence="flash")]
    ids.append(send(comms, urgent)["id"])
    wait_until(lambda: [item["reference"] for item in most_urgent()] == ["F 1", "P 1"])
    took = time.monotonic() - started
    waiting = sum(call(comms, "GET", f"/batches/{batch}")["waiting"] for batch in ids)
    print(f"the flash cable: {took:.2f} s, with {waiting} still waiting", flush=True)
    assert took < 5 and waiting > BATCHES * 1000 / 2
    flash, priority = most_urgent()
    assert flash["delivered_at"] <= priority["delivered_at"]

    timed("the rest", lambda: [wait_for_batch(comms, batch) for batch in ids])
    after, readers = "", []
    while after is not None:
        page = call(chief, "GET", "/receipts?after=" + after)
        readers += [sum(one["can_read"] for one in item["readers"]) for item in page["items"]]
        after = page.get("next")
    assert readers == [OTHERS + 1] * (BATCHES * 1000 + 2)


with_server(run)

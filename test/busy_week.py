#!/usr/bin/env python3
"""Times queues, counts, acknowledgements, citations and receipts in a week of 5,000 cables and
500,000 deliveries.

Each should take under a second. The gate runs scripts side by side, perhaps on a slow machine, so
it allows more. Set LIMIT=1 to check the second on a quiet one. READERS and TAGS are each cable's.
"""
import os
import time
from concurrent.futures import ThreadPoolExecutor
from urllib.parse import urlencode

from embassy import (
    RULES, add_rule, cable, call, enroll, invite, keep_reading, longest_codes, open_embassy, rule,
    send, sql, wait_for_batch, with_server)

LIMIT = float(os.environ.get("LIMIT", 5))
READERS = int(os.environ.get("READERS", 100))
CABLES = 500_000 // READERS
TAGS = int(os.environ.get("TAGS", 3))
CROWD = 20
PRECEDENCES = ["routine", "priority", "immediate", "flash"]
LONGEST = "tag in (" + ",".join(f"'{at}'" for at in range(349)) + ")"


def citing_cable(at):
    """Each cites the first cable, and the 19 before itself."""
    cited = [0, *range(max(1, at - 19), at)] if at else []
    return cable(f"PARIS {at}", originator="PARIS" if at else "ROME", tags=longest_codes(TAGS),
                 precedence=PRECEDENCES[at % 4], classification="secret",
                 cites=[f"PARIS {earlier}" for earlier in cited])


def quickly(token, method, path, body=None):
    started = time.monotonic()
    reply = call(token, method, path, body)
    took = time.monotonic() - started
    print(f"  {took:.2f} s  {path[:70]}", flush=True)
    assert took < LIMIT, "too slow"
    return reply


def time_lists(situation, reader, chief, in_queue, in_receipts):
    """`in_queue` and `in_receipts` are the one state that each list's cables are in, if any."""
    print(situation)
    for token, path, state in [(reader, "/queue?", in_queue), (chief, "/receipts?", in_receipts)]:
        def size(**options):
            return len(quickly(token, "GET", path + urlencode(options))["items"])

        for wanted in ["pending", "acknowledged"]:
            for order in ["newest", "urgent"]:
                assert size(state=wanted, order=order) == (100 if wanted == state else 0)
        assert size(reference="PARIS 7") == (1 if state else 0)
        assert size(order="urgent", where=LONGEST) == 0
        assert size(order="urgent", where=f"not {LONGEST}") == (100 if state else 0)
    counts = quickly(reader, "GET", "/queue/counts")
    assert counts == dict.fromkeys(PRECEDENCES, CABLES // 4 if in_queue == "pending" else 0)


def time_openings(reader):
    """Postgres may change its plan once it has run a statement five times."""
    for _ in range(3):
        first = quickly(reader, "GET", "/queue/1")
        assert [link["id"] for link in first["cited_by"]] == list(range(CABLES, CABLES - 100, -1))
        middle = quickly(reader, "GET", "/queue/500")
        assert [link["id"] for link in middle["cites"]] == [1, *range(481, 500)]
        assert [link["id"] for link in middle["cited_by"]] == list(range(519, 500, -1))


def read_in_a_crowd(reader, chiefs):
    print("A crowd of chiefs ask for receipts")
    with keep_reading(reader, LIMIT), ThreadPoolExecutor(CROWD) as pool:
        path = "/receipts?state=acknowledged&order=urgent"
        pages = pool.map(lambda at: call(chiefs[at % 2], "GET", path), range(CROWD))
        assert all(len(page["items"][99]["readers"]) == READERS for page in pages)


def acknowledge_during_a_save(latecomer, chief):
    print("A save is withdrawing every delivery, from the first cable on")
    with ThreadPoolExecutor() as pool:
        saving = pool.submit(call, chief, "DELETE", f"{RULES}/1")
        time.sleep(1)
        done = quickly(latecomer, "POST", "/queue/acknowledge", {"cables": [1]})
        assert done == {"acknowledged": 1, "missing": []}
        assert sum(quickly(latecomer, "GET", "/queue/counts").values()) == CABLES - 1
        assert len(quickly(chief, "GET", "/receipts?state=acknowledged")["items"]) == 100
        assert len(quickly(latecomer, "GET", "/queue/1")["cited_by"]) == 100
        assert not saving.done()
    assert saving.result()["summary"] == {"added": 0, "removed": CABLES * READERS}

    [receipt] = call(chief, "GET", "/receipts?state=pending&reference=PARIS+0")["items"]
    assert all(one["acknowledged_at"] and not one["can_read"] for one in receipt["readers"])


def run():
    admin, comms, chief = open_embassy()
    reader = enroll(admin, "reader", roles=["DESK"])
    latecomer = enroll(admin, "latecomer", roles=["DESK"])
    for at in range(READERS - 2):
        invite(admin, f"officer{at}", roles=["DESK"])
    add_rule(chief, rule("true", roles=["DESK"]))
    for first in range(0, CABLES, 1000):
        batch = send(comms, [citing_cable(at) for at in range(first, first + 1000)])
        wait_for_batch(comms, batch["id"])

    time_lists("Nothing is acknowledged", reader, chief, "pending", "pending")
    time_openings(reader)
    done = quickly(reader, "POST", "/queue/acknowledge", {"cables": list(range(1, 101))})
    assert done == {"acknowledged": 100, "missing": []}

    sql("""insert into acknowledgement select cable_id, reader from delivery
           where reader <> 'latecomer' on conflict do nothing""")
    time_lists("All but one have acknowledged", reader, chief, "acknowledged", "acknowledged")
    read_in_a_crowd(reader, [chief, enroll(admin, "deputy", chief_of=[1])])

    # A cable is then only found to be pending once all of its acknowledgements have been tried.
    sql("update officer set level = 0 where 'DESK' = any(roles)")
    time_lists("They've all lost their clearance", reader, chief, None, "pending")
    sql("update officer set level = 3")
    acknowledge_during_a_save(latecomer, chief)
    time_lists("Every delivery is withdrawn", reader, chief, None, "pending")

    # Every cable that cites the first then has to be tried.
    add_rule(chief, rule("originator = 'ROME'", readers=["reader"]))
    print("Only the cable that they all cite is in the queue")
    assert quickly(reader, "GET", "/queue/1")["cited_by"] == []


with_server(run)

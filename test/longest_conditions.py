#!/usr/bin/env python3
"""Runs the built server on the cables and rules that take longest to match.

Eight sections have all the rules that they may, each with the longest condition, and each cable has
the most and longest tags. Matching them all takes longer than a transaction may be idle.
"""
from embassy import (
    RULES, add_rule, cable, call, longest_codes, open_embassy, rule, send, sql, timed,
    wait_for_batch, with_server)

SECTIONS = 8
CABLES = 25
FROM_ROME = 16


def fill_sections(chief):
    longest = rule("tag in (" + "'X'," * 496 + "'Y')", roles=["DESK"])
    model = call(chief, "POST", RULES, longest, 201)["rule_id"]

    # Each save reads every rule, so saving these one at a time would take minutes.
    sql(f"""
        with added as (
          insert into rule (section_id)
          select section.id from section, generate_series(1, 198) returning id)
        insert into rule_version (rule_id, version, name, condition, readers, roles, saved_by)
        select added.id, 1, name, condition, readers, roles, saved_by
        from added, rule_version where rule_id = {model}""")


def run():
    _, comms, chief = open_embassy(SECTIONS)
    from_rome = rule("originator = 'ROME'", readers=["chief"])
    path = add_rule(chief, from_rome)
    fill_sections(chief)

    send(comms, [cable(f"CABLE {at}", originator="ROME" if at < FROM_ROME else "PARIS",
                       tags=longest_codes(100), classification="secret") for at in range(CABLES)])
    timed("distribute", lambda: wait_for_batch(comms, 1))
    assert len(call(chief, "GET", "/queue")["items"]) == FROM_ROME

    # Each of these tries every other rule on the chief's cables, and the save writes no delivery.
    preview = timed("preview", lambda: call(chief, "GET", path + "/preview-delete"))
    assert preview["summary"] == {"added": 0, "removed": FROM_ROME}, preview["summary"]
    saved = timed("save", lambda: call(chief, "PUT", path, from_rome))
    assert saved["summary"] == {"added": 0, "removed": 0}, saved["summary"]


with_server(run)

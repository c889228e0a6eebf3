#!/usr/bin/env python3
"""Runs the built server with 3,000 officers of 100 roles each, and eight sections of rules that all
match and each name 100 roles.

To try every officer's roles on every rule would take longer than a transaction may be idle.
"""
from concurrent.futures import ThreadPoolExecutor

from embassy import (
    add_rule, cable, call, enroll, longest_codes, open_embassy, preview_and_save, rule, send, sql,
    timed, wait_for_batch, with_server)

OFFICERS = 3000
SECTIONS = 8
CROWD = 1585

# The size of the pool that roles are drawn from, so that many rules name an officer, or a few, or
# seldom any. Then how many readers each rule has, and how many caveats each cable.
DRAWN = [(5_000, 0, 0), (10_000_000, 0, 100), (1_000_000_000, 500, 0)]


def codes(pattern, count):
    """An array in SQL. The pattern may use `at`, which goes from 1 to `count`."""
    return f"array(select {pattern} from generate_series(1, {count}) at)"


def give_roles(pattern):
    """The pattern may also use the officer's `number`. Their last role is ALL."""
    sql(f"""update officer set level = 3, roles = {codes(pattern, 99)} || array['ALL']
            from generate_series(1, {OFFICERS}) number where name = 'officer' || number""")


def add_crowd(roles, readers="'{}'"):
    """The arrays may use the rule's `number`."""
    # Each save reads every rule, so saving these one at a time would take minutes.
    sql(f"""
        with added as (
          insert into rule (section_id)
          select at % {SECTIONS} + 1 from generate_series(1, {CROWD}) at returning id)
        insert into rule_version (rule_id, version, name, condition, readers, roles, saved_by)
        select id, 1, 'crowd', 'true', {readers}, {roles}, 'chief'
        from (select id, row_number() over (order by id) as number from added) numbered""")


def distribute(comms, chief, reference, caveats=()):
    """Sends one cable, and returns its `readers_of`."""
    batch = send(comms, [cable(reference, caveats=caveats)])
    timed("distribute", lambda: wait_for_batch(comms, batch["id"], seconds=30))
    return readers_of(chief, reference)


def readers_of(chief, reference):
    """Each officer who has the cable, with the rule that's recorded."""
    [receipt] = call(chief, "GET", "/receipts?reference=" + reference)["items"]
    return {reader["name"]: reader["admitted_by"]["rule_id"]
            for reader in receipt["readers"] if reader["can_read"]}


def oldest_rules():
    """Each officer whom a rule names, with the oldest that does."""
    return {name: int(rule_id) for name, rule_id in sql("""
        with saved as (
          select id, readers, roles from rule_version saved
          join rule on id = rule_id and rule.version = saved.version where deleted_at is null)
        select name, min(id) from (
          select unnest(readers) as name, id from saved
          union all
          select name, id from (select name, unnest(roles) as role from officer) held
          join (select id, unnest(roles) as role from saved) named using (role)) found
        group by name""")}


def change(chief, path, draft=None):
    """Previews and saves an edit, or else a deletion. Returns how many it added and removed."""
    summary = preview_and_save(chief, path, draft)["summary"]
    return summary["added"], summary["removed"]


def try_drawn_crowd(comms, chief, seed, pool, readers, caveats):
    print(f"Roles from a pool of {pool}, {readers} readers and {caveats} caveats")
    marked = longest_codes(caveats)
    sql(f"""update cable set distributed_at = now() - interval '8 days';
            update officer set caveats = {codes("lpad(at::text, 40, '0')", caveats)}""")

    def draw(whose):
        drawn = f"hashtext('{seed} {whose} ' || number || ' ' || at)::bigint"
        return f"lpad((abs({drawn}) % {pool})::text, 40, '0')"

    # This is the oldest rule, so deleting it has every reader look for another.
    sql("update rule set deleted_at = now() where deleted_at is null")
    path = add_rule(chief, rule("true", roles=["ALL"]))
    give_roles(draw("officer"))
    add_crowd(codes(draw("rule"), 100), codes("'officer' || at + number / 2", readers))
    assert len(distribute(comms, chief, f"B{seed}", marked)) == OFFICERS

    _, removed = change(chief, path)
    expected = oldest_rules()
    assert removed == OFFICERS - len(expected) and readers_of(chief, f"B{seed}") == expected
    assert distribute(comms, chief, f"C{seed}", marked) == expected
    print(f"{len(expected)} readers, under {len(set(expected.values()))} rules")


def run():
    admin, comms, chief = open_embassy(SECTIONS)
    enroll(admin, "bob")
    with ThreadPoolExecutor(4) as pool:
        list(pool.map(lambda at: call(admin, "POST", "/officers", {"name": f"officer{at}"}, 201),
                      range(1, OFFICERS + 1)))

    print("Nobody holds the roles that the crowd of rules names")
    path = add_rule(chief, rule("true", readers=["bob"]))
    give_roles("'HELD ' || at")
    add_crowd(codes("'NAMED ' || number || '-' || at", 100))
    assert distribute(comms, chief, "A") == {"bob": 1}
    assert change(chief, path, rule("true", roles=["ALL"])) == (OFFICERS, 1)
    assert change(chief, path) == (0, OFFICERS)

    for at, drawn in enumerate(DRAWN):
        try_drawn_crowd(comms, chief, at, *drawn)


with_server(run)

// Tests that the database refuses, by itself, what no route should ever write.
import error
import keys
import sql
import server/db
import server/scenarios
import server/test_db
import ./embassy {
  Cable, Grants, enroll, grant, open_embassy, queue_of, rule, send, send_and_wait, wait_for_batch,
  with_server,
}
import ./locks { lock_officer, while_locked }

with scenarios, Keys, keys.KeyChecks = embassy.server_keys()

// Returns whether the database saved the write.
fn is_accepted(write: sql.Statement) -> Bool {
  with db.Pool = db.new_pool(), db.Db = test_db.of_scene() {
    db.transaction(tx => tx.execute(write)) catch error.Error(_) { return false }
  }

  true
}

fn cleared() -> Grants {
  Grants { clearance: :secret, caveats: ["EXDIS", "NOFORN"], roles: ["DESK", "DUTY"] }
}

fn marked(reference: Str) -> Cable {
  Cable { reference, classification: :secret, caveats: ["NOFORN", "EXDIS"] }
}

// Each of these lacks one thing that a reader of a `marked` cable needs, under a rule for DESK.
fn lacking() -> List<Grants> {
  [
    Grants { ..cleared(), clearance: :confidential },
    Grants { ..cleared(), caveats: ["NOFORN"] },
    Grants { ..cleared(), caveats: ["EXDIS", "NODIS"] },
    Grants { ..cleared(), roles: ["DUTY"] },
    Grants { ..cleared(), is_active: false },
  ]
}

test "a delivery is only written for a cleared reader whom its rule names" {
  with_server(() => {
    post = open_embassy()
    for name in ["ann", "bo"] { _ = enroll(post.admin, name, cleared()) }
    send_and_wait(post.comms, [marked("A"), marked("B")])

    // The chief isn't cleared for these cables, so saving a rule delivers neither.
    _ = post.add_rule(rule("true", readers: ["bo"], roles: ["DESK"]))
    grant(post.admin, "bo", Grants { ..cleared(), roles: [] })
    expect is_accepted("insert into delivery values (1, 'ann', 1, 1)")

    add: sql.Statement = "insert into delivery values (2, 'bo', 1, 1), (2, 'ann', 1, 1)"
    bring_back: sql.Statement = "update delivery set withdrawn_at = null"
    for grants in lacking() {
      grant(post.admin, "ann", grants)
      expect is_accepted("update delivery set withdrawn_at = now()")
      expect not is_accepted(add) and not is_accepted(bring_back)
    }

    grant(post.admin, "ann", cleared())
    expect is_accepted(add) and is_accepted(bring_back)
    expect not is_accepted("delete from delivery")
  })
}

test "a delivery is only written under the current version of a rule that names its reader" {
  with_server(() => {
    post = open_embassy()
    _ = enroll(post.admin, "ann", cleared())
    send_and_wait(post.comms, [marked("A"), marked("B")])
    for_ann = rule("true", readers: ["ann"])
    expect post.chief.put(post.add_rule(for_ann), for_ann).status() == 200
    expect post.chief.delete(post.add_rule(for_ann)).status() == 200
    _ = post.add_rule(rule("true", readers: ["chief"], roles: ["PRESS"]))
    _ = post.add_rule(for_ann)
    expect is_accepted("insert into delivery values (1, 'ann', 4, 1)")

    for (id, version, is_due) in [(1, 1, false), (2, 1, false), (3, 1, false), (1, 2, true)] {
      expect is_accepted("insert into delivery values (2, 'ann', {id}, {version})") == is_due
      expect is_accepted("update delivery set rule_id = {id}, version = {version}") == is_due
    }
  })
}

test "a rule's version and a cable's envelope never change" {
  with_server(() => {
    post = open_embassy()
    _ = post.add_rule(rule("true", readers: ["chief"]))
    send_and_wait(post.comms, [marked("A")])
    expect not is_accepted("update rule_version set condition = 'false'")
    expect not is_accepted("update cable set tags = array['ECON']")
    expect not is_accepted("update cable set precedence = 3")
    expect not is_accepted("update cable set classification = 0")
    expect not is_accepted("update cable set caveats = array['NOFORN']")
    expect is_accepted("update cable set subject = 'Another'")
  })
}

test "a cable's citations never change" {
  with_server(() => {
    send_and_wait(open_embassy().comms, [marked("A"), Cable { reference: "B", cites: ["A", "X"] }])
    expect not is_accepted("update cable set cites = array['B'] where id = 1")
    for cites in ["", "A", "X A", "A X Y"] {
      expect not is_accepted("update cable set cites = string_to_array({cites}, ' ') where id = 2")
    }

    expect is_accepted("update cable set cites = array['A', 'X'] where id = 2")
  })
}

test "an acknowledgement is only written for a cable in its reader's queue, and is final" {
  with_server(() => {
    post = open_embassy()
    for name in ["ann", "bo"] { _ = enroll(post.admin, name, cleared()) }
    _ = post.add_rule(rule("true", readers: ["ann"]))
    send_and_wait(post.comms, [marked("A"), marked("B")])
    expect is_accepted("update delivery set withdrawn_at = now() where cable_id = 2")
    for (id, name) in [(1, "bo"), (2, "ann"), (3, "ann"), (1, "nobody")] {
      expect not is_accepted("insert into acknowledgement values ({id}, {name})")
    }

    // A role makes no difference once the cable has been delivered.
    add: sql.Statement = "insert into acknowledgement values (1, 'ann')"
    for grants in lacking().filter(grants => grants.roles.has("DESK")) {
      grant(post.admin, "ann", grants)
      expect not is_accepted(add)
    }

    grant(post.admin, "ann", Grants { ..cleared(), roles: [] })
    expect is_accepted(add) and not is_accepted(add)
    expect not is_accepted("update acknowledgement set acknowledged_at = now()")
    expect not is_accepted("update acknowledgement set reader = 'bo'")
    expect not is_accepted("delete from acknowledgement")
  })
}

test "a reader who loses a grant during a distribution or a save doesn't get the cable" {
  (is_save, reduced) = (each(false, true), lacking()[each(0..lacking().size)])
  with_server(() => {
    post = open_embassy()
    grant(post.admin, "chief", Grants { ..cleared(), roles: [], chief_of: [1] })
    _ = enroll(post.admin, "ann", cleared())
    bo = enroll(post.admin, "bo", cleared())
    for_desk = rule("true", roles: ["DESK"])
    if is_save { send_and_wait(post.comms, [marked("A")]) } else { _ = post.add_rule(for_desk) }

    while_locked(
      lock_officer("bo"),
      () => if is_save {
        expect post.chief.post(post.rules, for_desk).int_at("summary.added") == 1
      } else {
        wait_for_batch(post.comms, send(post.comms, [marked("A")]).int_at("id"))
      },
      () => grant(post.admin, "ann", reduced),
      held_up: 1,
    )

    expect queue_of(bo) == ["A"] and test_db.rows("select reader from delivery").size == 1
  })
}

import keys
import sql
import tasks
import server/scenarios { Reply, TestClient }
import server/test_db
import ./embassy {
  Cable, Grants, StaffedEmbassy, enroll, grant, log_in, numbered_cables, open_with_staff, send,
  send_and_wait, tag_for_bob, undelivered, with_server,
}
import ./locks { lock_officer, lock_turns, while_locked }

with scenarios, Keys, keys.KeyChecks = embassy.server_keys()

test "only the communications unit sends and follows batches" {
  with_server(() => {
    admin = log_in("admin")
    (comms, ann) = (enroll(admin, "comms", Grants { is_communicator: true }), enroll(admin, "ann"))
    cables = [Cable { reference: "PARIS 1" }, Cable { reference: "PARIS 2" }]
    expect send(ann, cables).status() == 403 and send(admin, cables).status() == 403
    expect send(comms, cables).status() == 202
    expect comms.get("/batches/1").int_at("new_cables") == 2
    expect ann.get("/batches/1").status() == 403 and comms.get("/batches/2").status() == 404
  })
}

test "a repeated cable is skipped, and a changed one refuses its whole batch" {
  with_server(() => {
    comms = enroll(log_in("admin"), "comms", Grants { is_communicator: true })
    first = Cable { reference: "PARIS 1" }
    expect send(comms, [first, first]).int_at("repeats") == 1
    expect send(comms, [first, Cable { reference: "PARIS 2" }]).int_at("new_cables") == 1

    changed = send(comms, [Cable { reference: "PARIS 3" }, Cable { ..first, caveats: ["NODIS"] }])
    expect changed.status() == 409 and changed.contains("cables[1]")
    expect test_db.rows("select id from cable").size == 2
  })
}

test "a cable whose markings are missing or misspelled is refused" {
  with_server(() => {
    comms = enroll(log_in("admin"), "comms", Grants { is_communicator: true })
    good = json.object().put("cables", [Cable { reference: "PARIS 1" }]).finish()
    for wrong in ["", `"caveats":null,`, `"caveat":["NODIS"],`, `"caveats":["nodis"],`] {
      expect comms.post("/batches", good.replace(`"caveats":[],`, wrong)).status() == 400
    }

    expect comms.post("/batches", good.replace("unclassified", "restricted")).status() == 400
    expect send(comms, []).status() == 400
    expect comms.post("/batches", good).status() == 202
  })
}

test "the largest cable is accepted, and a larger one or a larger batch is refused by its field" {
  with_server(() => {
    comms = embassy.open_embassy().comms
    tags = List.filled_by(100, at => "T{at}")
    largest = Cable { reference: "A 1", subject: "é".repeat(500), body: "é".repeat(100_000), tags }
    too_large: List<(List<Cable>, Text)> = [
      ([Cable { ..largest, subject: largest.subject + "é" }], "cables[0].subject"),
      ([Cable { ..largest, body: largest.body + "a" }], "cables[0].body"),
      ([Cable { ..largest, tags: tags + ["T100"] }], "cables[0].tags"),
      (numbered_cables("A", 1_001), "cables"),
    ]

    for (cables, field) in too_large {
      refusal = send(comms, cables)
      expect refusal.status() == 400 and refusal.text_at("field") == field
    }

    expect send(comms, [largest]).status() == 202
  })
}

test "a batch that's refused for a NUL names the cable and its field" {
  with_server(() => {
    StaffedEmbassy { post, bob, .. } = open_with_staff()
    _ = post.add_rule(tag_for_bob("PGOV"))
    for (bad, field) in [
      (Cable { reference: "N 1", body: "a\0b" }, "cables[1].body"),
      (Cable { reference: "N 1", subject: "a\0b" }, "cables[1].subject"),
    ] {
      refusal = send(post.comms, [Cable { reference: "G 1" }, bad])
      expect refusal.status() == 400 and refusal.text_at("error").contains(field)
      expect refusal.text_at("field") == field
    }

    expect test_db.rows("select id from cable").is_empty()
    send_and_wait(post.comms, [Cable { reference: "N 1", body: "a\tb\nc" }])
    id = bob.get("/queue").int_at("items.0.id")
    expect bob.get("/queue/{id}").text_at("body") == "a\tb\nc"
  })
}

// Sends the batches, which are lists of references, at once. An unfinished transaction has taken
// the reference HELD, so each gets that far and no further until it's undone.
fn send_together(comms: TestClient, batches: [Text]) -> List<Reply> {
  expect send(comms, [Cable { reference: "FIRST" }]).status() == 202
  holder: sql.Statement = """
    insert into cable values (0, 1, 'HELD', 'PARIS', '\{}', 0, 0, '\{}', 'A visit', 'Text.')
    """

  while_locked(
    holder,
    () => tasks.map(batches, batch => send(comms, batch.words()
      .map(reference => Cable { reference }))),
    () => {},
  )
}

// A batch that has to be run again uses up another id.
fn expect_no_retry(replies: [Reply]) {
  for reply in replies { expect reply.int_at("id") <= 1 + replies.size }
}

test "two batches with the same cables in opposite orders don't deadlock" {
  with_server(() => {
    comms = enroll(log_in("admin"), "comms", Grants { is_communicator: true })
    expect_no_retry(send_together(comms, ["A HELD B", "B HELD A"]))
  })
}

const orders = ["A B HELD", "A HELD B", "B A HELD", "B HELD A", "HELD A B", "HELD B A"]

test "batches that are sent at once are accepted in any order, with each cable new in just one" {
  set_time_limit(120s)
  batches: List<Text> = [each(orders), "C {each(orders)}", "B HELD C"]
  with_server(() => {
    comms = enroll(log_in("admin"), "comms", Grants { is_communicator: true })
    replies = send_together(comms, batches)
    expect_no_retry(replies)
    expect replies.sum(reply => reply.int_at("new_cables")) == 4
  })
}

// On one copy, batches are kept apart before they reach the database. `while_locked` fails unless
// this one waits there.
test "a batch waits for one that another copy of the server is adding" {
  with_server(() => {
    comms = enroll(log_in("admin"), "comms", Grants { is_communicator: true })
    reply =
      while_locked(lock_turns([:intake]), () => send(comms, [Cable { reference: "A" }]), () => {})

    expect reply.int_at("new_cables") == 1
  })
}

// ## Cables that reach nobody

test "a batch lists its new cables that reach nobody, in the order that they were sent" {
  with_server(() => {
    StaffedEmbassy { post, ann, .. } = open_with_staff()
    _ = post.add_rule(tag_for_bob("PGOV"))
    cables = [
      Cable { reference: "C 3", caveats: ["NODISS"] },
      Cable { reference: "C 1" },
      Cable { reference: "C 2", tags: ["ECON"] },
    ]

    send_and_wait(post.comms, cables)
    expect undelivered(post.comms, 1) == ["C 3", "C 2"]
    expect ann.post(post.rules, tag_for_bob("ECON")).status() == 201
    expect undelivered(post.comms, 1) == ["C 3"]

    send_and_wait(post.comms, cables)
    expect post.comms.get("/batches/2").int_at("new_cables") == 0
    expect undelivered(post.comms, 2).is_empty() and undelivered(post.comms, 1) == ["C 3"]
  })
}

test "neither precedence nor a repeat changes the order of the undelivered cables" {
  with_server(() => {
    post = embassy.open_embassy()
    (first, urgent) = (Cable { reference: "B" }, Cable { reference: "C", precedence: :flash })
    send_and_wait(post.comms, [first, urgent, Cable { reference: "A" }, first])
    expect undelivered(post.comms, 1) == ["B", "C", "A"]
  })
}

test "the undelivered cables follow grants and saves, for any communicator" {
  with_server(() => {
    StaffedEmbassy { post, cy, .. } = open_with_staff()
    clerk = enroll(post.admin, "clerk", Grants { clearance: :unclassified, is_communicator: true })
    path = post.add_rule(tag_for_bob("PGOV"))
    send_and_wait(post.comms, [
      Cable { reference: "A 1" },
      Cable { reference: "B 1", classification: :top_secret },
    ])

    expect undelivered(clerk, 1).is_empty()
    grant(post.admin, "bob", Grants { clearance: :secret })
    expect undelivered(clerk, 1) == ["B 1"]
    grant(post.admin, "bob", Grants { is_active: false })
    expect undelivered(clerk, 1) == ["A 1", "B 1"]
    grant(post.admin, "bob", Grants {})
    expect undelivered(clerk, 1).is_empty()
    expect cy.delete(path).status() == 200
    expect undelivered(clerk, 1) == ["A 1", "B 1"]
  })
}

test "a cable is undelivered unless one of its readers has all that it takes to read it" {
  with_server(() => {
    post = embassy.open_embassy()
    cleared = Grants { caveats: ["EXDIS", "NODIS"] }
    for name in ["ann", "bob"] {
      _ = embassy.invite(post.admin, name)  // They count even before they've joined.
      grant(post.admin, name, cleared)
    }

    _ = post.add_rule(embassy.rule("true", readers: ["ann", "bob"]))
    marked = Cable { reference: "A", classification: :secret, caveats: ["NODIS", "EXDIS"] }
    send_and_wait(post.comms, [marked])

    grant(post.admin, "ann", Grants { caveats: ["EXDIS"] })
    expect undelivered(post.comms, 1).is_empty()
    grant(post.admin, "bob", Grants { ..cleared, clearance: :confidential })
    expect undelivered(post.comms, 1) == ["A"]
  })
}

test "the undelivered cables are listed at once, without work that isn't saved yet" {
  is_save = each(true, false)
  with_server(() => {
    StaffedEmbassy { post, cy, .. } = open_with_staff()
    _ = post.add_rule(tag_for_bob("PGOV"))
    (lost, found) = (Cable { reference: "A", tags: ["ECON"] }, Cable { reference: "B" })
    if is_save { send_and_wait(post.comms, [lost, found]) }

    // The job has dealt with A by the time that it's held up, and the save has added its rule.
    while_locked(
      lock_officer("bob"),
      () => if is_save {
        expect cy.post(post.rules, tag_for_bob("ECON")).status() == 201
      } else {
        send_and_wait(post.comms, [lost, found])
      },
      () => {
        expect post.comms.get("/batches/1").int_at("waiting") == if is_save { 0 } else { 2 }
        expect undelivered(post.comms, 1).has("A") == is_save
        expect not undelivered(post.comms, 1).has("B")
      },
    )

    expect undelivered(post.comms, 1).has("A") == not is_save
  })
}

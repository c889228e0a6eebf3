import keys
import tasks
import server/scenarios
import server/test_db
import ./embassy {
  Cable, Grants, enroll, grant, open_embassy, queue_of, rule, send, send_and_wait, wait_for_batch,
  with_server,
}

with scenarios, Keys, keys.KeyChecks = embassy.server_keys()

test "a cable reaches those whom a rule admits, once, and records the rule" {
  with_server(() => {
    post = open_embassy()
    ann = enroll(post.admin, "ann", Grants { roles: ["DESK"] })
    bo = enroll(post.admin, "bo")
    _ = post.add_rule(rule(`tag = "ECON"`, readers: ["ann", "bo"]))
    _ = post.add_rule(rule(`originator = "PARIS"`, roles: ["DESK"]))
    _ = post.add_rule(rule(`tag = "PGOV"`, readers: ["ann"]))

    cable = Cable { reference: "PARIS 1" }
    for _ in 0..2 { send_and_wait(post.comms, [cable]) }
    expect queue_of(ann) == ["PARIS 1"]
    opened = ann.get("/queue/1")
    expect opened.text_at("body") == cable.body
    expect opened.json_at("cable.admitted_by") == `{"rule_id":2,"version":1}`

    for other in [bo, post.chief, post.comms] {
      expect queue_of(other).is_empty() and other.get("/queue/1").status() == 404
    }

    expect post.admin.get("/queue/1").status() == 403
  })
}

test "markings exclude a reader on delivery, and again on reading" {
  with_server(() => {
    post = open_embassy()
    cleared = Grants { clearance: :secret, caveats: ["NOFORN", "EXDIS"] }
    ann = enroll(post.admin, "ann", cleared)
    _ = post.add_rule(rule("true", readers: ["ann"]))
    send_and_wait(post.comms, [
      Cable { reference: "A", classification: :secret },
      Cable { reference: "B", caveats: ["EXDIS", "NOFORN"] },
      Cable { reference: "C", classification: :top_secret },
      Cable { reference: "D", caveats: ["NOFORN", "NODIS"] },
    ])

    expect queue_of(ann) == ["B", "A"]
    expect test_db.rows("select cable_id from delivery").size == 2

    grant(post.admin, "ann", Grants { ..cleared, clearance: :confidential })
    expect queue_of(ann) == ["B"] and ann.get("/queue/1").status() == 404
    grant(post.admin, "ann", Grants { ..cleared, caveats: ["NOFORN"] })
    expect queue_of(ann) == ["A"] and ann.get("/queue/2").status() == 404
  })
}

fn numbered(prefix: Str, count: Size) -> List<Cable> {
  List.filled_by(count, at => Cable { reference: "{prefix} {at}" })
}

test "overlapping batches that are sent at once deliver each cable once" {
  with_server(() => {
    post = open_embassy()
    _ = post.add_rule(rule("true", readers: ["chief"]))
    batches = [numbered("A", 30), numbered("B", 30) + numbered("A", 10), numbered("A", 30)]
    ids = tasks.map_index(3, at => send(post.comms, batches[at]).int_at("id"))
    for id in ids { wait_for_batch(post.comms, id) }

    queue = queue_of(post.chief)
    expect queue.size == 60 and Set.of(queue).size == 60

    first = post.chief.get("/queue?limit=50")
    expect post.chief.get("/queue?after={first.text_at("next")}").int_at("items.size") == 10
  })
}

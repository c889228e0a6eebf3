import keys
import tasks
import server/scenarios { day, kill, move_clock, start, wait }
import server/test_db
import ./embassy {
  Cable, Embassy, Grants, StaffedEmbassy, enroll, first_rule, grant, listed, log_in,
  numbered_cables, open_embassy, open_with_staff, query_for, queue_of, rule, send_and_wait,
  tag_for_bob, with_server,
}
import ./locks { lock_turns, while_locked }

with scenarios, Keys, keys.KeyChecks = embassy.server_keys()

fn traffic() -> List<Cable> {
  [
    Cable { reference: "A", tags: ["PGOV"] },
    Cable { reference: "B", tags: ["ECON", "PGOV"], caveats: ["NOFORN"] },
    Cable { reference: "C", tags: ["ECON"], precedence: :flash },
  ]
}

test "a preview lists who would gain and lose which cables, and changes nothing" {
  with_server(() => {
    post = open_embassy()
    ann = enroll(post.admin, "ann", Grants { caveats: ["NOFORN"], roles: ["DESK"] })
    _ = enroll(post.admin, "bo", Grants { roles: ["DESK"] })
    path = post.add_rule(rule(`tag = "PGOV"`, roles: ["DESK"]))
    send_and_wait(post.comms, traffic())

    economic = rule(`tag = "ECON"`, roles: ["DESK"])
    expect listed(post.chief.post("{post.rules}/preview", economic)) == ["C +ann", "C +bo"]
    expect listed(post.chief.post("{path}/preview", economic))
      == ["A -ann", "A -bo", "C +ann", "C +bo"]
    expect listed(post.chief.get("{path}/preview-delete")) == ["A -ann", "A -bo", "B -ann"]

    expect queue_of(ann) == ["B", "A"]
    expect post.chief.post("{post.rules}/9/preview", economic).status() == 404
    expect ann.post("{path}/preview", economic).status() == 403
  })
}

test "a cable is recent for seven days" {
  with_server(() => {
    send_and_wait(open_embassy().comms, [Cable { reference: "A" }])
    for (pause, expected) in [(day * 7 - 1h, 1), (2h, 0)] {
      kill()  // Time passes quickest while the server is off.
      wait(pause)
      start([])
      shown = log_in("chief").post("/sections/1/rules/preview", rule("true", readers: ["chief"]))
      expect listed(shown).size == expected
    }
  })
}

test "a save withdraws a delivery, and a later one brings the same delivery back" {
  with_server(() => {
    post = open_embassy()
    ann = enroll(post.admin, "ann", Grants { caveats: ["NOFORN"] })
    path = post.add_rule(rule(`tag = "PGOV"`, readers: ["ann"]))
    send_and_wait(post.comms, traffic())
    first_delivered = ann.get("/queue/1").text_at("cable.delivered_at")
    wait(1m)

    saved = post.chief.put(path, rule(`tag = "ECON"`, readers: ["ann"]))
    expect saved.json_at("summary") == `{"added":1,"removed":1}`
    expect queue_of(ann) == ["C", "B"] and ann.get("/queue/1").status() == 404
    expect ann.get("/queue/2").int_at("cable.admitted_by.version") == 1
    expect ann.get("/queue/3").int_at("cable.admitted_by.version") == 2

    _ = post.add_rule(rule("true", readers: ["ann"]))
    expect queue_of(ann) == ["C", "B", "A"]
    expect ann.get("/queue/1").text_at("cable.delivered_at") == first_delivered
    expect test_db.rows("select reader from delivery").size == 3

    // The second rule admits her to all three, so deleting the first costs her nothing.
    expect post.chief.delete(path).json_at("summary") == `{"added":0,"removed":0}`
    for id in 1..=3 {
      expect ann.get("/queue/{id}").int_at("cable.admitted_by.rule_id") == 2
    }
  })
}

test "a save's deliveries are dated from when it began, though it had to wait" {
  with_server(() => {
    post = open_embassy()
    send_and_wait(post.comms, [Cable { reference: "A" }])
    path = while_locked(
      lock_turns([:delivery]),
      () => post.add_rule(rule("true", readers: ["chief"])),
      () => {},
    )

    expect post.chief.get("/queue/1").text_at("cable.delivered_at")
      == post.chief.get("{path}/versions").text_at("items.0.saved_at")
  })
}

test "a save takes a cable from a reader who has lost a grant, unless another section admits them" {
  with_server(() => {
    post = open_embassy()
    desk = Grants { caveats: ["NOFORN"], roles: ["DESK"] }
    (ann, bo) = (enroll(post.admin, "ann", desk), enroll(post.admin, "bo", desk))
    for_desk = rule("true", roles: ["DESK"])
    path = post.add_rule(for_desk)
    consular = embassy.add_section(post.admin, "Consular")
    consul = enroll(post.admin, "consul", Grants { chief_of: [2] })
    expect consul.post(consular, rule(`tag = "ECON"`, readers: ["ann", "bo"])).status() == 201
    send_and_wait(post.comms, traffic())

    grant(post.admin, "ann", Grants { ..desk, roles: [] })
    grant(post.admin, "bo", Grants { ..desk, caveats: [] })
    expect queue_of(ann) == ["C", "B", "A"]
    expect listed(post.chief.post("{path}/preview", for_desk)) == ["A -ann", "B -bo"]
    expect post.chief.put(path, for_desk).json_at("summary") == `{"added":0,"removed":2}`

    grant(post.admin, "bo", desk)
    expect queue_of(ann) == ["C", "B"] and queue_of(bo) == ["C", "A"]
    expect ann.get("/queue/2").json_at("cable.admitted_by") == `{"rule_id":2,"version":1}`
  })
}

test "a save is refused if it would no longer do what its preview showed" {
  with_server(() => {
    post = open_embassy()
    draft = rule(`tag = "ECON"`, readers: ["chief"])
    stale = post.chief.post("{post.rules}/preview", draft).text_at("fingerprint")
    send_and_wait(post.comms, traffic())
    expect post.chief.post("{post.rules}?preview={stale}", draft).contains("stale_preview")
    expect post.chief.post("{post.rules}?preview=", draft).contains("stale_preview")
    expect queue_of(post.chief).is_empty() and post.chief.get(post.rules).int_at("items.size") == 0

    fresh = post.chief.post("{post.rules}/preview", draft).text_at("fingerprint")
    expect post.chief.post("{post.rules}?preview={fresh}", draft).status() == 201
    expect queue_of(post.chief) == ["C", "B"]
  })
}

test "a save reaches every recent cable, however many reads that takes" {
  with_server(() => {
    post = open_embassy()
    send_and_wait(post.comms, numbered_cables("A", 120))
    path = post.add_rule(rule("true", readers: ["chief"]))
    expect test_db.rows("select reader from delivery").size == 120
    expect post.chief.delete(path).int_at("summary.removed") == 120
    expect queue_of(post.chief).is_empty()
  })
}

test "the longest condition can be saved" {
  with_server(() => {
    post = open_embassy()
    send_and_wait(post.comms, traffic())
    longest = `tag in (` + `"X",`.repeat(496) + `"ECON")`
    expect post.chief.post(post.rules, rule(longest, readers: ["chief"])).int_at("summary.added")
      == 2
  })
}

test "a better cleared chief saves a rule as it is, and withdraws what an edit left behind" {
  with_server(() => {
    StaffedEmbassy { post, ann, bob, cy, dee } = open_with_staff()
    path = post.add_rule(rule("true", readers: ["bob", "dee"]))
    send_and_wait(post.comms, [Cable { reference: "T 1", classification: :top_secret }])

    for_bob = rule("true", readers: ["bob"])
    expect ann.put(path, for_bob).json_at("summary") == no_change and queue_of(dee) == ["T 1"]
    expect cy.put(path, for_bob).body
      == `{"rule_id":1,"version":3,"summary":{"added":0,"removed":1}}`
    expect queue_of(dee).is_empty()
    expect bob.get("/queue/1").json_at("cable.admitted_by") == `{"rule_id":1,"version":1}`
  })
}

// ## Deleting a rule again

const no_change = `{"added":0,"removed":0}`

// A rule has sent two cables to Bob, and Ann has deleted it. She isn't cleared for B 1.
fn with_stranded_delivery(scene: fn(StaffedEmbassy)) {
  with_server(() => {
    staff = open_with_staff()
    _ = staff.post.add_rule(tag_for_bob("PGOV"))
    send_and_wait(staff.post.comms, [
      Cable { reference: "A 1" },
      Cable { reference: "B 1", classification: :top_secret },
    ])

    expect staff.ann.delete(first_rule).int_at("summary.removed") == 1
    expect queue_of(staff.bob) == ["B 1"]
    scene(staff)
  })
}

fn saved_rules() -> List<List<Text?>> {
  test_db.rows("select * from rule order by id") + test_db.rows("select * from rule_version")
}

test "a better cleared chief deletes a rule again, and withdraws what the first chief couldn't" {
  with_stranded_delivery(StaffedEmbassy { post, ann, bob, cy, .. } => {
    as_first_deleted = saved_rules()
    wait(1m)

    empty = ann.get("{first_rule}/preview-delete")
    expect listed(empty).is_empty() and empty.json_at("summary") == no_change
    repeated = ann.delete(first_rule)
    expect repeated.status() == 200 and repeated.json_at("summary") == no_change

    expect cy.delete("{first_rule}{query_for(empty)}").status() == 409
    expect queue_of(bob) == ["B 1"]

    shown = cy.get("{first_rule}/preview-delete")
    expect listed(shown) == ["B 1 -bob"]
    deleted = cy.delete("{first_rule}{query_for(shown)}")
    expect deleted.status() == 200 and deleted.int_at("version") == 1
    expect deleted.json_at("summary") == `{"added":0,"removed":1}` and queue_of(bob).is_empty()

    // Ann is told the same now that no hidden delivery is left.
    expect ann.get("{first_rule}/preview-delete").body == empty.body
    expect ann.delete(first_rule).body == repeated.body

    expect cy.put(first_rule, tag_for_bob("PGOV")).status() == 404
    expect saved_rules() == as_first_deleted
  })
}

test "deleting a rule again passes a delivery to another rule that admits its reader" {
  with_stranded_delivery(StaffedEmbassy { post, bob, cy, .. } => {
    expect cy.post(post.rules, rule("true", readers: ["bob"])).int_at("summary.added") == 1
    expect listed(cy.get("{first_rule}/preview-delete")).is_empty()
    expect cy.delete(first_rule).json_at("summary") == no_change
    expect queue_of(bob) == ["B 1", "A 1"]
    expect bob.get("/queue/2").json_at("cable.admitted_by") == `{"rule_id":2,"version":1}`
  })
}

test "deleting a rule again doesn't reach an old cable" {
  with_stranded_delivery(_ => {
    move_clock(day * 8)
    deleted = log_in("cy").delete(first_rule)
    expect deleted.status() == 200 and deleted.json_at("summary") == no_change
    expect queue_of(log_in("bob")) == ["B 1"]
  })
}

test "only a rule that the section once had can be deleted again" {
  with_stranded_delivery(StaffedEmbassy { post, bob, cy, .. } => {
    consular = embassy.add_section(post.admin, "Consular")
    consul = enroll(post.admin, "consul", Grants { chief_of: [2] })
    for (chief, path, status) in [
      (consul, "{consular}/1", 404),
      (consul, first_rule, 403),
      (cy, "{post.rules}/9", 404),
    ] {
      expect chief.get("{path}/preview-delete").status() == status
      expect chief.delete(path).status() == status
    }

    expect queue_of(bob) == ["B 1"]
  })
}

test "chiefs who delete a rule again at once withdraw each delivery once" {
  with_stranded_delivery(StaffedEmbassy { post, ann, bob, cy, .. } => {
    (chiefs, as_first_deleted) = ([ann, cy, post.chief], saved_rules())
    removed = tasks.map(chiefs, chief => chief.delete(first_rule).int_at("summary.removed"))
    expect removed[0] == 0 and removed.sum() == 1
    expect queue_of(bob).is_empty() and saved_rules() == as_first_deleted
  })
}

// ## An officer who's away

fn for_both(name: Str = "a rule") -> Text { rule("true", readers: ["bob", "dee"], name: name) }

// Rule 1 has sent Bob and Dee three cables. Dee is made inactive, after `first`.
fn with_dee_away(first: fn(Embassy), scene: fn(StaffedEmbassy, Str)) {
  with_server(() => {
    staff = open_with_staff()
    path = staff.post.add_rule(for_both())
    send_and_wait(staff.post.comms, [
      Cable { reference: "A 1" },
      Cable { reference: "A 2" },
      Cable { reference: "S 1", classification: :secret },
    ])

    first(staff.post)
    grant(staff.post.admin, "dee", Grants { is_active: false })
    scene(staff, path)
  })
}

test "renaming a rule leaves an inactive officer's cables, and gives them no more" {
  with_dee_away(
    _ => {},
    (StaffedEmbassy { post, ann, .. }, path) => {
      send_and_wait(post.comms, [Cable { reference: "A 3" }])
      expect listed(ann.post("{path}/preview", for_both("renamed"))).is_empty()
      expect ann.put(path, for_both("renamed")).json_at("summary") == no_change
      receipts = ann.get("/receipts?reference=A%201")
      expect receipts.text_at("items.0.readers.1.name") == "dee"
      expect receipts.json_at("items.0.readers.1.can_read") == "false"

      grant(post.admin, "dee", Grants {})
      dee = log_in("dee")
      expect queue_of(dee) == ["S 1", "A 2", "A 1"]
      for id in 1..=3 {
        expect dee.get("/queue/{id}").int_at("cable.admitted_by.version") == 1
      }

      expect ann.put(path, for_both("renamed")).json_at("summary") == `{"added":1,"removed":0}`
      expect queue_of(dee) == ["A 3", "S 1", "A 2", "A 1"]
    },
  )
}

test "an inactive officer who's taken off a rule loses its cables, whatever other rules say" {
  has_other_rule = each(false, true)
  with_dee_away(
    post => if has_other_rule { _ = post.add_rule(rule("true", readers: ["dee"])) },
    (StaffedEmbassy { ann, .. }, path) => {
      saved = ann.put(path, rule("true", readers: ["bob"]))
      expect saved.json_at("summary") == `{"added":0,"removed":3}`
    },
  )
}

test "an inactive officer only loses the cables that they're no longer cleared for" {
  with_dee_away(
    _ => {},
    (StaffedEmbassy { post, ann, .. }, path) => {
      grant(post.admin, "dee", Grants { is_active: false, clearance: :unclassified })
      expect listed(ann.post("{path}/preview", for_both("renamed"))) == ["S 1 -dee"]
      expect ann.put(path, for_both("renamed")).json_at("summary") == `{"added":0,"removed":1}`
    },
  )
}

test "an inactive officer loses a role's cables once their grants are sent without it" {
  with_server(() => {
    StaffedEmbassy { post, ann, dee, .. } = open_with_staff()
    grant(post.admin, "dee", Grants { roles: ["DESK"] })
    for_desk = rule("true", roles: ["DESK"])
    path = post.add_rule(for_desk)
    send_and_wait(post.comms, [Cable { reference: "A 1" }])
    expect queue_of(dee) == ["A 1"]

    grant(post.admin, "dee", Grants { is_active: false, roles: ["DESK"] })
    expect ann.put(path, for_desk).int_at("summary.removed") == 0
    no_roles = `{"is_active": false, "clearance": "top_secret"}`
    expect post.admin.put("/officers/dee", no_roles).status() == 204
    expect ann.put(path, for_desk).int_at("summary.removed") == 1
  })
}

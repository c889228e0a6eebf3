import keys
import server/scenarios
import ./embassy {
  Cable, Grants, Staff, add_section, enroll, grant, log_in, open_with_staff, queue_of, rule,
  send_and_wait, tag_for_bob, with_server,
}

with scenarios, Keys, keys.KeyChecks = embassy.server_keys()

test "a chief adds, edits and deletes a rule, and each version is kept" {
  with_server(() => {
    admin = log_in("admin")
    path = add_section(admin, "Political")
    chief = enroll(admin, "chief", Grants { chief_of: [1] })
    expect chief.get("/sections/1/readers").text_at("items.0.name") == "chief"

    expect chief.post(path, rule(`tag = "PGOV"`, readers: ["chief"])).status() == 201
    expect chief.put("{path}/1", rule(`tag = "PREL"`, roles: ["DESK"])).int_at("version") == 2
    listed = chief.get(path)
    expect listed.int_at("items.size") == 1 and listed.json_at("items.0.roles") == `["DESK"]`

    expect chief.delete("{path}/1").status() == 200
    expect chief.get(path).int_at("items.size") == 0
    expect chief.delete("{path}/1").status() == 404
    expect chief.put("{path}/1", rule("true", roles: ["DESK"])).status() == 404
    expect chief.get("{path}/1/preview-delete").status() == 404

    versions = chief.get("{path}/1/versions")
    expect versions.text_at("items.0.condition") == `tag = "PGOV"`
    expect versions.text_at("items.1.condition") == `tag = "PREL"`
  })
}

test "only a section's own chiefs reach its rules" {
  with_server(() => {
    admin = log_in("admin")
    (political, consular) = (add_section(admin, "Political"), add_section(admin, "Consular"))
    ann = enroll(admin, "ann", Grants { chief_of: [1] })
    bo = enroll(admin, "bo", Grants { chief_of: [2] })
    body = rule("true", roles: ["DESK"])
    expect ann.post(political, body).int_at("rule_id") == 1

    for outsider in [bo, admin] {
      expect outsider.get(political).status() == 403
        and outsider.post(political, body).status() == 403
    }

    expect bo.put("{consular}/1", body).status() == 404
      and bo.delete("{consular}/1").status() == 404
    expect bo.post("{consular}/1/preview", body).status() == 404
    expect bo.put("{political}/1", body).status() == 403
    for path in ["{political}/preview", "{political}/1/preview"] {
      expect bo.post(path, body).status() == 403
    }

    expect bo.get("{consular}/1/preview-delete").status() == 404
    expect bo.get("{political}/1/preview-delete").status() == 403
    expect bo.get("{consular}/1/versions").status() == 404
    expect bo.get(consular).int_at("items.size") == 0

    grant(admin, "ann", Grants {})
    expect ann.delete("{political}/1").status() == 403
  })
}

test "a bad rule isn't saved, nor one too many" {
  with_server(() => {
    admin = log_in("admin")
    path = add_section(admin, "Political")
    chief = enroll(admin, "chief", Grants { chief_of: [1] })
    expect chief.post(path, rule(`tag = "pgov"`, roles: ["DESK"])).contains("bad_condition")
    expect chief.post(path, rule("true")).contains("no_readers")
    expect chief.post(path, rule("true", readers: ["chief", "nobody"])).contains("unknown_reader")
    expect chief.post(path, rule("true", roles: ["desk"])).status() == 400
    expect chief.get(path).int_at("items.size") == 0

    body = rule("true", roles: ["DESK"])
    for _ in 0..200 { expect chief.post(path, body).status() == 201 }
    expect chief.post(path, body).contains("too_many_rules")
    expect chief.delete("{path}/1").status() == 200 and chief.post(path, body).status() == 201
  })
}

// ## A save's query

test "a rule isn't added if its query has any name but preview" {
  with_server(() => {
    Staff { post, ann, bob, .. } = open_with_staff()
    draft = tag_for_bob("PGOV")
    send_and_wait(post.comms, [Cable { reference: "A 1" }])
    stale = ann.post("{post.rules}/preview", draft).text_at("fingerprint")
    send_and_wait(post.comms, [Cable { reference: "A 2" }])
    fresh = ann.post("{post.rules}/preview", draft).text_at("fingerprint")

    misspelled = ["fingerprint=", "previw=", "Preview=", ""].map(name => "{name}{stale}")
    for query in misspelled + ["preview={fresh}&x=1"] {
      refusal = ann.post("{post.rules}?{query}", draft)
      expect refusal.status() == 400 and refusal.body.contains("preview")
    }

    expect ann.post("{post.rules}?preview={stale}", draft).status() == 409
    expect ann.get(post.rules).int_at("items.size") == 0 and queue_of(bob).is_empty()

    saved = ann.post("{post.rules}?preview={fresh}", draft)
    expect saved.status() == 201 and saved.int_at("summary.added") == 2
  })
}

test "a rule isn't edited or deleted if its query has any name but preview" {
  with_server(() => {
    Staff { post, ann, bob, .. } = open_with_staff()
    path = post.add_rule(tag_for_bob("PGOV"))
    send_and_wait(post.comms, [Cable { reference: "A 1" }])

    expect ann.put("{path}?previw=x", tag_for_bob("ECON")).status() == 400
    expect ann.delete("{path}?previw=x").status() == 400

    // Other routes ignore a name that they don't know.
    expect ann.get("{post.rules}?previw=x").int_at("items.0.version") == 1
    expect ann.get("{path}/preview-delete?previw=x").status() == 200
    expect queue_of(bob) == ["A 1"]

    deleted = ann.delete(path)
    expect deleted.status() == 200 and deleted.int_at("summary.removed") == 1
  })
}

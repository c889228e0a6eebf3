import keys
import server/scenarios { Reply }
import ./embassy {
  Cable, Change, Embassy, Grants, StaffedEmbassy, add_section, enroll, grant, log_in, open_embassy,
  open_with_staff, queue_of, rule, rules_and_deliveries, send_and_wait, tag_for_bob, with_server,
}

with scenarios, Keys, keys.KeyChecks = embassy.server_keys()

test "a chief adds, edits and deletes a rule, and each version is kept" {
  with_server(() => {
    admin = log_in("admin")
    path = add_section(admin, "Political")
    chief = enroll(admin, "chief", Grants { chief_of: [1] })
    expect chief.get("/sections/1/readers").text_at("items.0.name") == "chief"

    expect chief.post(path, rule(`tag = "PGOV"`, readers: ["chief"])).status() == 201
    expect chief.put("{path}/1", rule(`tag = "PREL"`, roles: ["DESK"])).int_at("version") == 2
    listed = chief.get(path)
    expect listed.int_at("items.size") == 1 and listed.json_at("items.0.roles") == `["DESK"]`

    expect chief.delete("{path}/1").status() == 200
    expect chief.get(path).int_at("items.size") == 0
    expect chief.delete("{path}/1").int_at("version") == 2
    expect chief.put("{path}/1", rule("true", roles: ["DESK"])).status() == 404
    expect chief.post("{path}/1/preview", rule("true", roles: ["DESK"])).status() == 404
    expect chief.get("{path}/1/preview-delete").status() == 200

    versions = chief.get("{path}/1/versions")
    expect versions.text_at("items.0.condition") == `tag = "PGOV"`
    expect versions.text_at("items.1.condition") == `tag = "PREL"`
  })
}

test "only a section's own chiefs reach its rules" {
  with_server(() => {
    admin = log_in("admin")
    (political, consular) = (add_section(admin, "Political"), add_section(admin, "Consular"))
    ann = enroll(admin, "ann", Grants { chief_of: [1] })
    bo = enroll(admin, "bo", Grants { chief_of: [2] })
    body = rule("true", roles: ["DESK"])
    expect ann.post(political, body).int_at("rule_id") == 1

    for outsider in [bo, admin] {
      expect outsider.get(political).status() == 403
        and outsider.post(political, body).status() == 403
    }

    expect bo.put("{consular}/1", body).status() == 404
      and bo.delete("{consular}/1").status() == 404
    expect bo.post("{consular}/1/preview", body).status() == 404
    expect bo.put("{political}/1", body).status() == 403
    for path in ["{political}/preview", "{political}/1/preview"] {
      expect bo.post(path, body).status() == 403
    }

    expect bo.get("{consular}/1/preview-delete").status() == 404
    expect bo.get("{political}/1/preview-delete").status() == 403
    expect bo.get("{consular}/1/versions").status() == 404
    expect bo.get(consular).int_at("items.size") == 0

    grant(admin, "ann", Grants {})
    expect ann.delete("{political}/1").status() == 403
  })
}

test "a bad rule isn't saved, nor one too many" {
  with_server(() => {
    admin = log_in("admin")
    path = add_section(admin, "Political")
    chief = enroll(admin, "chief", Grants { chief_of: [1] })
    expect chief.post(path, rule(`tag = "pgov"`, roles: ["DESK"])).contains("bad_condition")
    expect chief.post(path, rule("true")).contains("no_readers")
    expect chief.post(path, rule("true", readers: ["chief", "nobody"])).contains("unknown_reader")
    expect chief.post(path, rule("true", roles: ["desk"])).status() == 400
    expect chief.get(path).int_at("items.size") == 0

    body = rule("true", roles: ["DESK"])
    for _ in 0..200 { expect chief.post(path, body).status() == 201 }
    expect chief.post(path, body).contains("too_many_rules")
    expect chief.delete("{path}/1").status() == 200 and chief.post(path, body).status() == 201
  })
}

// Expects the same refusal of a draft's preview and of its save, and returns it.
fn refusal_of_both(post: Embassy, id: Int?, draft: Str) -> Reply {
  change = Change { id, draft: copy draft }
  (shown, saved) = (change.preview(post.chief), change.save(post.chief, "?preview=x"))
  expect saved.status() == shown.status() and saved.body == shown.body
  shown
}

test "a preview and its save find a change's faults in the same order" {
  with_server(() => {
    post = open_embassy()
    (good, bad) = (rule("true", readers: ["chief"]), rule(`tag = "pgov"`, readers: ["nobody"]))
    path = post.add_rule(good)
    expect refusal_of_both(post, 9, bad).status() == 404
    for id in [some(1), none] {
      refusal = refusal_of_both(post, id, bad)
      expect refusal.status() == 400 and refusal.text_at("code") == "bad_condition"
    }

    unknown = refusal_of_both(post, 1, rule("true", readers: ["nobody"]))
    expect unknown.status() == 400 and unknown.text_at("code") == "unknown_reader"

    for _ in 1..200 { _ = post.add_rule(good) }
    full = refusal_of_both(post, none, bad)
    expect full.status() == 409 and full.text_at("code") == "too_many_rules"
    expect post.chief.post("{path}/preview", good).status() == 200
    expect post.chief.put(path, good).status() == 200
  })
}

test "a rule's name has up to 100 characters, and its readers up to 500 entries" {
  with_server(() => {
    post = open_with_staff().post
    for (letters, readers, field) in [(101, 500, "name"), (100, 501, "readers"), (100, 500, "")] {
      draft = rule("true", List.filled(readers, "bob"), name: "é".repeat(letters))
      reply = post.chief.post(post.rules, draft)
      if field.is_empty() {
        expect reply.status() == 201
      } else {
        expect reply.status() == 400 and reply.text_at("field") == field
      }
    }
  })
}

test "a rule's name with a NUL is refused by name, previewed or saved" {
  with_server(() => {
    post = open_embassy()
    path = post.add_rule(rule("true", roles: ["DESK"]))
    bad = rule("true", roles: ["DESK"], name: "a\0b")
    for refusal in [
      post.chief.post(post.rules, bad),
      post.chief.post("{post.rules}/preview", bad),
      post.chief.put(path, bad),
      post.chief.post("{path}/preview", bad),
    ] {
      expect refusal.status() == 400 and refusal.text_at("error").starts_with("name:")
      expect refusal.text_at("field") == "name"
    }
  })
}

// ## A save's query

test "a rule isn't added if its query has any name but preview" {
  with_server(() => {
    StaffedEmbassy { post, ann, bob, .. } = open_with_staff()
    draft = tag_for_bob("PGOV")
    send_and_wait(post.comms, [Cable { reference: "A 1" }])
    stale = ann.post("{post.rules}/preview", draft).text_at("fingerprint")
    send_and_wait(post.comms, [Cable { reference: "A 2" }])
    fresh = ann.post("{post.rules}/preview", draft).text_at("fingerprint")

    misspelled = ["fingerprint=", "previw=", "Preview=", ""].map(name => "{name}{stale}")
    for query in misspelled + ["preview={fresh}&x=1"] {
      refusal = ann.post("{post.rules}?{query}", draft)
      expect refusal.status() == 400 and refusal.body.contains("preview")
    }

    expect ann.post("{post.rules}?preview={stale}", draft).status() == 409
    expect ann.get(post.rules).int_at("items.size") == 0 and queue_of(bob).is_empty()

    saved = ann.post("{post.rules}?preview={fresh}", draft)
    expect saved.status() == 201 and saved.int_at("summary.added") == 2
  })
}

test "a rule isn't edited or deleted if its query has any name but preview" {
  with_server(() => {
    StaffedEmbassy { post, ann, bob, .. } = open_with_staff()
    path = post.add_rule(tag_for_bob("PGOV"))
    send_and_wait(post.comms, [Cable { reference: "A 1" }])

    expect ann.put("{path}?previw=x", tag_for_bob("ECON")).status() == 400
    expect ann.delete("{path}?previw=x").status() == 400

    // Other routes ignore a name that they don't know.
    expect ann.get("{post.rules}?previw=x").int_at("items.0.version") == 1
    expect ann.get("{path}/preview-delete?previw=x").status() == 200
    expect queue_of(bob) == ["A 1"]

    deleted = ann.delete(path)
    expect deleted.status() == 200 and deleted.int_at("summary.removed") == 1
  })
}

table Name   | text: Str {
  preview    | "preview"
  nothing    | ""
  escaped    | "%70review"
  capital    | "Preview"
  shorter    | "previe"
  longer     | "preview+"
  marked     | "?preview"
  unreadable | "%ff"
}

type Value = absent | fresh | stale | empty | unreadable
data Pair { name: Name, value: Value }
type Query = List<Pair> where it.size <= 3

fn Pair.text(self, fresh: Str, stale: Str) -> Text {
  match @value {
    :absent => "{@name.text}"
    :fresh => "{@name.text}={fresh}"
    :stale => "{@name.text}={stale}"
    :empty => "{@name.text}="
    :unreadable => "{@name.text}=%zz"
  }
}

// The status that a query with anything in it is refused with, or none if it's the right one.
fn refusal_of(query: Query) -> Int? {
  pairs = query.filter(pair => pair != Pair { name: :nothing, value: :absent })
  [Pair { name: :preview | :escaped, value }] = pairs else return 400
  match value {
    :fresh => none
    :absent | :stale | :empty => 409
    :unreadable => 400
  }
}

type Kind = add | replace | delete

fn Kind.change(self) -> Change {
  for_comms = rule("true", readers: ["comms"])
  match self {
    :add => Change { id: none, draft: for_comms }
    :replace => Change { id: 1, draft: for_comms }
    :delete => Change { id: 1, draft: none }
  }
}

test "a save with anything in its query does what was previewed, or changes nothing" (
  kind: Kind,
  drawn: [Query; 20],
) {
  set_time_limit(120s)
  change = kind.change()
  with_server(() => {
    post = open_embassy()
    _ = post.add_rule(rule("true", readers: ["chief"]))
    send_and_wait(post.comms, [Cable { reference: "A" }])
    stale = change.preview(post.chief).text_at("fingerprint")
    send_and_wait(post.comms, [Cable { reference: "B" }])
    (shown, before) = (change.preview(post.chief), rules_and_deliveries())

    right: List<Query> = [[Pair { name: :preview, value: :fresh }]]
    for query in drawn + right {
      text = query.map(pair => pair.text(shown.text_at("fingerprint"), stale)).join("&")
      if text.is_empty() { continue }  // That's no query, so it would be saved unchecked.

      reply = change.save(post.chief, "?{text}")
      status = refusal_of(query) else {
        expect reply.json_at("summary") == shown.json_at("summary")
        return
      }

      expect rules_and_deliveries() == before
      expect reply.status() == status and reply.body.contains("preview")
    }
  })
}

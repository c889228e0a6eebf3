// Tests that a chief can't learn of a cable that they aren't cleared for, or change its deliveries.
import keys
import server/scenarios { TestClient }
import server/two_worlds
import ./embassy {
  Cable, Change, Grants, acknowledge, enroll, grant, listed, open_embassy, queue_of, rule,
  send_and_wait, with_server,
}

with scenarios, Keys, keys.KeyChecks = embassy.server_keys()

fn junior_grants() -> Grants {
  Grants { clearance: :secret, caveats: ["EXDIS"], roles: ["DESK"], chief_of: [1] }
}

test "a preview has no subject or text, and no cable that the chief isn't cleared for" {
  with_server(() => {
    post = open_embassy()
    _ = enroll(post.admin, "ann", Grants { caveats: ["NODIS"] })
    junior = enroll(post.admin, "junior", Grants { clearance: :secret, chief_of: [1] })
    send_and_wait(post.comms, [
      Cable { reference: "A" },
      Cable { reference: "B", caveats: ["NODIS"] },
      Cable { reference: "C", classification: :top_secret },
    ])

    shown = junior.post("{post.rules}/preview", rule("true", readers: ["ann"]))
    expect listed(shown) == ["A +ann"] and not shown.contains("minister")
  })
}

test "a chief's saves leave alone the cables that they aren't cleared for" {
  hidden = each(
    Cable { reference: "HIDDEN", classification: :top_secret },
    Cable { reference: "HIDDEN", caveats: ["EXDIS", "NOFORN"] },
  )

  with_server(() => {
    post = open_embassy()
    cleared = Grants { caveats: ["EXDIS", "NOFORN"] }
    (ann, bo) = (enroll(post.admin, "ann", cleared), enroll(post.admin, "bo", cleared))
    junior = enroll(post.admin, "junior", junior_grants())
    path = post.add_rule(rule("true", readers: ["ann"]))
    send_and_wait(post.comms, [hidden, Cable { reference: "OPEN" }])

    for_bo = rule("true", readers: ["bo"])
    expect listed(junior.post("{path}/preview", for_bo)) == ["OPEN +bo", "OPEN -ann"]
    expect junior.put(path, for_bo).json_at("summary") == `{"added":1,"removed":1}`
    expect queue_of(ann) == ["HIDDEN"] and queue_of(bo) == ["OPEN"]

    expect listed(junior.get("{path}/preview-delete")) == ["OPEN -bo"]
    expect junior.delete(path).json_at("summary") == `{"added":0,"removed":1}`
    expect junior.post(post.rules, for_bo).json_at("summary") == `{"added":1,"removed":0}`
    expect listed(junior.get("{path}/preview-delete")).is_empty()
    expect junior.delete(path).json_at("summary") == `{"added":0,"removed":0}`
    expect queue_of(ann) == ["HIDDEN"] and queue_of(bo) == ["OPEN"]
    expect ann.get("/queue/1").json_at("cable.admitted_by") == `{"rule_id":1,"version":1}`

    // The junior's rule does apply to a later cable, whatever its markings.
    send_and_wait(post.comms, [Cable { ..hidden, reference: "LATER" }])
    expect queue_of(bo) == ["LATER", "OPEN"]
  })
}

// ## Two worlds that differ only in what's hidden

// Three cables that anyone may read, with the two given ones among them. The first cites both
// worlds' hidden cables.
fn traffic(first: Cable, second: Cable) -> List<Cable> {
  [
    Cable { reference: "B", tags: ["PGOV"], cites: ["A", "C", "F", "Y", "Z"] },
    first,
    Cable { reference: "D", tags: ["ECON"] },
    second,
    Cable { reference: "F", tags: ["ECON", "PGOV"], precedence: :priority },
  ]
}

// Between the two worlds, the hidden cables differ in every field, and in which rules match them.
fn one_world() -> List<Cable> {
  traffic(
    Cable { reference: "A", classification: :top_secret, cites: ["B"] },
    Cable { reference: "C", caveats: ["NOFORN"], cites: ["B", "D"] },
  )
}

fn other_world() -> List<Cable> {
  other = Cable {
    reference: "Z",
    originator: "ROME",
    tags: ["ECON"],
    precedence: :flash,
    subject: "A coup",
    body: "It begins at dawn, and the army is divided.",
    cites: ["F"],
  }

  traffic(
    Cable { ..other, caveats: ["EXDIS", "NOFORN"] },
    Cable { ..other, reference: "Y", tags: [], classification: :top_secret },
  )
}

fn page_through_queue(reader: TestClient) {
  var page = reader.get("/queue?limit=1")
  while page.contains(`"next":"`) {
    page = reader.get("/queue?limit=1&after={page.text_at("next")}")
  }
}

// Every reply to the junior is compared between the worlds, so this needn't look at them.
fn pry(junior: TestClient, rules: Str) {
  page_through_queue(junior)
  for id in 1..=5 { _ = junior.get("/queue/{id}") }
  _ = acknowledge(junior, [2, 4, 5])

  conditions = [
    "true",
    `tag = "ECON"`,
    `originator = "ROME"`,
    `caveat = "NOFORN"`,
    `precedence = "flash"`,
  ]
  for condition in conditions {
    draft = rule(condition, readers: ["chief", "comms"], roles: ["DESK"])
    _ = junior.post("{rules}/preview", draft)
    _ = Change { id: 1, draft }.preview_and_save(junior)
    _ = junior.get("{rules}/1/preview-delete")
  }

  _ = junior.post(rules, rule("true", readers: ["comms"], roles: ["DESK"]))
  _ = junior.delete("{rules}/1")

  // In one world, some hidden deliveries still record that rule.
  _ = Change { id: 1, draft: none }.preview_and_save(junior)

  _ = junior.post(
    "/password",
    `{"old_password": "not their password", "password": "another long one"}`,
  )
  page_through_queue(junior)
}

test "a chief is sent the same replies, whatever the cables that are hidden from them say" {
  set_time_limit(5m)
  two_worlds.run(with_server, worlds => {
    post = open_embassy()
    cleared = Grants { ..junior_grants(), clearance: :top_secret, caveats: ["EXDIS", "NOFORN"] }
    grant(post.admin, "chief", cleared)

    // They lose this level once the cables have come, so they have a delivery that they can't read.
    junior = enroll(post.admin, "junior", Grants { ..junior_grants(), clearance: :top_secret })
    _ = post.add_rule(rule(`tag = "PGOV"`, roles: ["DESK"]))
    _ = post.add_rule(rule(`originator = "ROME"`, readers: ["chief"]))

    _ = worlds.secretly_either(
      owner: post.chief,
      outsiders: [junior],
      () => embassy.send(post.comms, one_world()),
      () => embassy.send(post.comms, other_world()),
    )

    embassy.wait_for_batch(post.comms, 1)
    grant(post.admin, "junior", junior_grants())
    pry(junior, post.rules)
    worlds.also_get([
      "/queue?state=pending&order=urgent",
      "/queue?where=originator='ROME'",
      "/receipts?state=pending&order=urgent",
      "/receipts?where=originator='ROME'",
    ])
  })
}

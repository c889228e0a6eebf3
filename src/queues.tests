// Tests that a cable stays hidden from those who aren't cleared for it, and of working a queue.
import keys
import tasks
import server/scenarios { TestClient, day, move_clock, wait }
import server/two_worlds
import ./embassy {
  Cable, Change, Grants, StaffedEmbassy, acknowledge, acknowledged_at, counts_of, enroll,
  first_rule, grant, listed, numbered_cables, open_embassy, open_with_politics_rule, politics_for,
  query_for, queue_of, references_on, rule, send_and_wait, send_two_batches, with_server,
}
import ./locks { while_locked }

with scenarios, Keys, keys.KeyChecks = embassy.server_keys()

fn junior_grants() -> Grants {
  Grants { clearance: :secret, caveats: ["EXDIS"], roles: ["DESK"], chief_of: [1] }
}

test "a chief's saves leave alone the cables that they aren't cleared for" {
  hidden = each(
    Cable { reference: "HIDDEN", classification: :top_secret },
    Cable { reference: "HIDDEN", caveats: ["EXDIS", "NOFORN"] },
  )

  with_server(() => {
    post = open_embassy()
    cleared = Grants { caveats: ["EXDIS", "NOFORN"] }
    (ann, bo) = (enroll(post.admin, "ann", cleared), enroll(post.admin, "bo", cleared))
    junior = enroll(post.admin, "junior", junior_grants())
    path = post.add_rule(rule("true", readers: ["ann"]))
    send_and_wait(post.comms, [hidden, Cable { reference: "OPEN" }])

    for_bo = rule("true", readers: ["bo"])
    expect listed(junior.post("{path}/preview", for_bo)) == ["OPEN +bo", "OPEN -ann"]
    expect junior.put(path, for_bo).json_at("summary") == `{"added":1,"removed":1}`
    expect queue_of(ann) == ["HIDDEN"] and queue_of(bo) == ["OPEN"]

    expect listed(junior.get("{path}/preview-delete")) == ["OPEN -bo"]
    expect junior.delete(path).json_at("summary") == `{"added":0,"removed":1}`
    expect junior.post(post.rules, for_bo).json_at("summary") == `{"added":1,"removed":0}`
    expect listed(junior.get("{path}/preview-delete")).is_empty()
    expect junior.delete(path).json_at("summary") == `{"added":0,"removed":0}`
    expect queue_of(ann) == ["HIDDEN"] and queue_of(bo) == ["OPEN"]
    expect ann.get("/queue/1").json_at("cable.admitted_by") == `{"rule_id":1,"version":1}`

    // The junior's rule does apply to a later cable, whatever its markings.
    send_and_wait(post.comms, [Cable { ..hidden, reference: "LATER" }])
    expect queue_of(bo) == ["LATER", "OPEN"]
  })
}

// Three cables that anyone may read, with the two given ones among them. The first cites both
// worlds' hidden cables.
fn traffic(first: Cable, second: Cable) -> List<Cable> {
  [
    Cable { reference: "B", tags: ["PGOV"], cites: ["A", "C", "F", "Y", "Z"] },
    first,
    Cable { reference: "D", tags: ["ECON"] },
    second,
    Cable { reference: "F", tags: ["ECON", "PGOV"], precedence: :priority },
  ]
}

// Between the two worlds, the hidden cables differ in every field, and in which rules match them.
fn one_world() -> List<Cable> {
  traffic(
    Cable { reference: "A", classification: :top_secret, cites: ["B"] },
    Cable { reference: "C", caveats: ["NOFORN"], cites: ["B", "D"] },
  )
}

fn other_world() -> List<Cable> {
  other = Cable {
    reference: "Z",
    originator: "ROME",
    tags: ["ECON"],
    precedence: :flash,
    subject: "A coup",
    body: "It begins at dawn, and the army is divided.",
    cites: ["F"],
  }

  traffic(
    Cable { ..other, caveats: ["EXDIS", "NOFORN"] },
    Cable { ..other, reference: "Y", tags: [], classification: :top_secret },
  )
}

fn page_through_queue(reader: TestClient) {
  var page = reader.get("/queue?limit=1")
  while page.contains(`"next":"`) {
    page = reader.get("/queue?limit=1&after={page.text_at("next")}")
  }
}

// Every reply to the junior is compared between the worlds, so this needn't look at them.
fn pry(junior: TestClient, rules: Str) {
  page_through_queue(junior)
  for id in 1..=5 { _ = junior.get("/queue/{id}") }
  _ = acknowledge(junior, [2, 4, 5])

  conditions = [
    "true",
    `tag = "ECON"`,
    `originator = "ROME"`,
    `caveat = "NOFORN"`,
    `precedence = "flash"`,
  ]
  for condition in conditions {
    draft = rule(condition, readers: ["chief", "comms"], roles: ["DESK"])
    _ = junior.post("{rules}/preview", draft)
    _ = Change { id: 1, draft }.preview_and_save(junior)
    _ = junior.get("{rules}/1/preview-delete")
  }

  _ = junior.post(rules, rule("true", readers: ["comms"], roles: ["DESK"]))
  _ = junior.delete("{rules}/1")

  // In one world, some hidden deliveries still record that rule.
  _ = Change { id: 1, draft: none }.preview_and_save(junior)

  _ = junior.post(
    "/password",
    `{"old_password": "not their password", "password": "another long one"}`,
  )
  page_through_queue(junior)
}

test "a chief is sent the same replies, whatever the cables that are hidden from them say" {
  set_time_limit(5m)
  two_worlds.run(with_server, worlds => {
    post = open_embassy()
    cleared = Grants { ..junior_grants(), clearance: :top_secret, caveats: ["EXDIS", "NOFORN"] }
    embassy.grant(post.admin, "chief", cleared)

    // They lose this level once the cables have come, so they have a delivery that they can't read.
    junior = enroll(post.admin, "junior", Grants { ..junior_grants(), clearance: :top_secret })
    _ = post.add_rule(rule(`tag = "PGOV"`, roles: ["DESK"]))
    _ = post.add_rule(rule(`originator = "ROME"`, readers: ["chief"]))

    _ = worlds.secretly_either(
      owner: post.chief,
      outsiders: [junior],
      () => embassy.send(post.comms, one_world()),
      () => embassy.send(post.comms, other_world()),
    )

    embassy.wait_for_batch(post.comms, 1)
    embassy.grant(post.admin, "junior", junior_grants())
    pry(junior, post.rules)
    worlds.also_get([
      "/queue?state=pending&order=urgent",
      "/queue?where=originator='ROME'",
      "/receipts?state=pending&order=urgent",
      "/receipts?where=originator='ROME'",
    ])
  })
}

// ## Acknowledging

test "an officer acknowledges the cables in their queue, once, and for themselves alone" {
  with_server(() => {
    StaffedEmbassy { post, bob, cy, dee, .. } = open_with_politics_rule()
    send_and_wait(post.comms, numbered_cables("A", 3))
    send_and_wait(post.comms, [Cable { reference: "E 1", tags: ["ECON"] }])
    expect bob.get("/queue").json_at("items.0.acknowledged_at") == "null"
    expect acknowledged_at(bob, 1) == "null"

    expect acknowledge(bob, [999, 1, 2, 1, 4, -1, 999]).body
      == `{"acknowledged":2,"missing":[-1,4,999]}`
    first = acknowledged_at(bob, 1)
    expect first != "null" and bob.get("/queue").json_at("items.2.acknowledged_at") == first
    expect acknowledged_at(bob, 3) == "null" and acknowledged_at(dee, 1) == "null"
    expect acknowledge(cy, [1]).body == `{"acknowledged":0,"missing":[1]}`
    expect acknowledge(post.admin, [1]).status() == 403

    wait(1m)
    expect acknowledge(bob, [1]).body == `{"acknowledged":0,"missing":[]}`
    expect acknowledge(bob, [3, 1]).body == `{"acknowledged":1,"missing":[]}`
    expect acknowledged_at(bob, 1) == first and acknowledged_at(bob, 3) > first
  })
}

test "an acknowledgement has 1 to 100 different ids" {
  with_server(() => {
    StaffedEmbassy { post, bob, .. } = open_with_politics_rule()
    send_and_wait(post.comms, numbered_cables("A", 1))
    hundred = List.filled_by(100, at => at + 1)
    expect acknowledge(bob, []).status() == 400
    expect acknowledge(bob, hundred + [101]).status() == 400
    for body in ["\{}", `{"cables":["A 1"]}`, `{"cables":[1],"reader":"dee"}`] {
      expect bob.post("/queue/acknowledge", body).status() == 400
    }

    expect acknowledged_at(bob, 1) == "null"
    done = acknowledge(bob, hundred + [1])
    expect done.int_at("acknowledged") == 1 and done.int_at("missing.size") == 99
  })
}

test "an acknowledgement outlasts whatever becomes of its delivery" {
  with_server(() => {
    StaffedEmbassy { post, ann, bob, .. } = open_with_politics_rule()
    send_and_wait(post.comms, [Cable { reference: "A 1", classification: :secret }])
    only_dee = politics_for(["dee"])
    shown = ann.post("{first_rule}/preview", only_dee)
    expect acknowledge(bob, [1]).int_at("acknowledged") == 1
    first = acknowledged_at(bob, 1)
    wait(1m)

    expect ann.post("{first_rule}/preview", only_dee).body == shown.body
    saved = ann.put("{first_rule}{query_for(shown)}", only_dee)
    expect saved.json_at("summary") == `{"added":0,"removed":1}`
    expect acknowledge(bob, [1]).body == `{"acknowledged":0,"missing":[1]}`

    brings_back = post.add_rule(rule("true", readers: ["bob"]))
    expect acknowledged_at(bob, 1) == first

    _ = post.add_rule(rule("true", readers: ["bob"]))
    expect ann.delete(brings_back).status() == 200
    expect bob.get("/queue/1").int_at("cable.admitted_by.rule_id") == 3
    expect acknowledged_at(bob, 1) == first

    grant(post.admin, "bob", Grants { clearance: :confidential })
    expect acknowledge(bob, [1]).body == `{"acknowledged":0,"missing":[1]}`
    grant(post.admin, "bob", Grants {})
    expect acknowledged_at(bob, 1) == first
  })
}

test "an acknowledgement that was answered outlasts crashes and lost replies" {
  with_server(() => {
    StaffedEmbassy { post, bob, .. } = open_with_politics_rule()
    send_and_wait(post.comms, numbered_cables("A", 2))
    expect acknowledge(bob, [1]).status() == 200
    first = acknowledged_at(bob, 1)
    is_answered = simulate(() => acknowledge(bob, [1, 2]).end is :status(200))
    if not is_answered { expect acknowledge(bob, [1, 2]).status() == 200 }
    expect acknowledged_at(bob, 1) == first and counts_of(bob) == [0, 0, 0, 0]
  })
}

test "a cable that's withdrawn just before its acknowledgement is written is missing" {
  with_server(() => {
    StaffedEmbassy { post, ann, bob, .. } = open_with_politics_rule()
    send_and_wait(post.comms, numbered_cables("A", 1))
    reply = while_locked(
      "lock table acknowledgement in share mode",
      () => acknowledge(bob, [1]),
      () => {
        expect ann.put(first_rule, politics_for(["dee"])).status() == 200
      },
    )

    expect reply.body == `{"acknowledged":0,"missing":[1]}`
    expect ann.get("/receipts").json_at("items.0.readers.0.acknowledged_at") == "null"
  })
}

test "acknowledgements that are sent at once count each cable once" {
  with_server(() => {
    StaffedEmbassy { post, bob, dee, .. } = open_with_politics_rule()
    send_and_wait(post.comms, numbered_cables("A", 4))
    counts = tasks.map_index(8, at => {
      ids = List.filled_by(3, step => (at / 2 + step) % 4 + 1)
      acknowledge(if at % 2 == 0 { bob } else { dee }, ids).int_at("acknowledged")
    })

    expect counts.sum() == 8
    for id in 1..=4 {
      expect acknowledged_at(bob, id) != "null" and acknowledged_at(dee, id) != "null"
    }
  })
}

// ## Counting

test "the counts are of the cables that are pending in the officer's own queue" {
  with_server(() => {
    StaffedEmbassy { post, bob, cy, dee, .. } = open_with_politics_rule()
    send_two_batches(post.comms)
    expect bob.get("/queue/2").status() == 200
    expect bob.get("/queue/counts").body == `{"flash":2,"immediate":1,"priority":0,"routine":2}`
    expect counts_of(cy) == [0, 0, 0, 0]

    expect acknowledge(bob, [999, 2, 5, 2, 998]).body == `{"acknowledged":2,"missing":[998,999]}`
    expect counts_of(bob) == [0, 1, 0, 2] and counts_of(dee) == [2, 1, 0, 2]

    secret = Cable { reference: "P 1", precedence: :priority, classification: :secret }
    send_and_wait(post.comms, [secret])
    grant(post.admin, "dee", Grants { clearance: :confidential })
    expect counts_of(bob) == [0, 1, 1, 2] and counts_of(dee) == [2, 1, 0, 2]
  })
}

// ## Finding

test "a queue is searched by state, condition and reference, in either order" {
  with_server(() => {
    StaffedEmbassy { post, bob, .. } = open_with_politics_rule()
    send_two_batches(post.comms)
    for query in ["", "?order=newest", "?state=pending", "?where=true", "?after=&unknown=1"] {
      expect queue_of(bob, query) == ["F 2", "I 1", "R 2", "F 1", "R 1"]
    }

    expect queue_of(bob, "?order=urgent") == ["F 1", "F 2", "I 1", "R 1", "R 2"]
    from_berlin = `originator = "BERLIN"`.percent_encode()
    expect queue_of(bob, "?where={from_berlin}") == ["I 1"]
    expect queue_of(bob, "?reference=R%202") == ["R 2"] and queue_of(bob, "?reference=R").is_empty()
    expect queue_of(bob, "?where={from_berlin}&reference=R%202").is_empty()
    expect queue_of(bob, "?where={from_berlin}&reference=I+1&state=pending&order=urgent") == ["I 1"]
    expect queue_of(bob, "?state=acknowledged").is_empty()
  })
}

test "acknowledging one page doesn't make the next skip or repeat a cable" {
  with_server(() => {
    StaffedEmbassy { post, bob, .. } = open_with_politics_rule()
    send_two_batches(post.comms)
    round = "/queue?state=pending&order=urgent&limit=2"
    first = bob.get(round)
    expect references_on(first) == ["F 1", "F 2"]
    expect acknowledge(bob, [2, 5]).int_at("acknowledged") == 2

    second = bob.get("{round}&after={first.text_at("next")}")
    expect references_on(second) == ["I 1", "R 1"]
    last = bob.get("{round}&after={second.text_at("next")}")
    expect references_on(last) == ["R 2"] and not last.contains(`"next":"`)
    expect queue_of(bob, "?state=acknowledged") == ["F 2", "F 1"]
    expect bob.get("/queue?order=newest&after={first.text_at("next")}").status() == 400
  })
}

test "the earliest delivery is the more urgent, though its cable came later" {
  with_server(() => {
    StaffedEmbassy { post, bob, .. } = open_with_politics_rule()
    send_and_wait(post.comms, [
      Cable { reference: "E 1", tags: ["ECON"] },
      Cable { reference: "A 1" },
    ])
    wait(1m)
    _ = post.add_rule(rule("true", readers: ["bob"]))
    expect queue_of(bob, "?order=urgent") == ["A 1", "E 1"]
  })
}

test "a cable delivered eight days ago is still pending, and can be acknowledged" {
  with_server(() => {
    send_and_wait(open_with_politics_rule().post.comms, numbered_cables("A", 1))
    move_clock(day * 8)
    bob = embassy.log_in("bob")
    expect queue_of(bob, "?state=pending") == ["A 1"] and counts_of(bob) == [0, 0, 0, 1]
    expect acknowledge(bob, [1]).body == `{"acknowledged":1,"missing":[]}`
  })
}

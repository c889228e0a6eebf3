// Tests of working a queue.
import keys
import tasks
import server/scenarios { day, move_clock, wait }
import ./embassy {
  Cable, Grants, StaffedEmbassy, acknowledge, acknowledged_at, counts_of, first_rule, grant,
  numbered_cables, open_with_politics_rule, politics_for, query_for, queue_of, references_on, rule,
  send_and_wait, send_two_batches, with_server,
}
import ./locks { while_locked }

with scenarios, Keys, keys.KeyChecks = embassy.server_keys()

// ## Acknowledging

test "an officer acknowledges the cables in their queue, once, and for themselves alone" {
  with_server(() => {
    StaffedEmbassy { post, bob, cy, dee, .. } = open_with_politics_rule()
    send_and_wait(post.comms, numbered_cables("A", 3))
    send_and_wait(post.comms, [Cable { reference: "E 1", tags: ["ECON"] }])
    expect bob.get("/queue").json_at("items.0.acknowledged_at") == "null"
    expect acknowledged_at(bob, 1) == "null"

    expect acknowledge(bob, [999, 1, 2, 1, 4, -1, 999]).body
      == `{"acknowledged":2,"missing":[-1,4,999]}`
    first = acknowledged_at(bob, 1)
    expect first != "null" and bob.get("/queue").json_at("items.2.acknowledged_at") == first
    expect acknowledged_at(bob, 3) == "null" and acknowledged_at(dee, 1) == "null"
    expect acknowledge(cy, [1]).body == `{"acknowledged":0,"missing":[1]}`
    expect acknowledge(post.admin, [1]).status() == 403

    wait(1m)
    expect acknowledge(bob, [1]).body == `{"acknowledged":0,"missing":[]}`
    expect acknowledge(bob, [3, 1]).body == `{"acknowledged":1,"missing":[]}`
    expect acknowledged_at(bob, 1) == first and acknowledged_at(bob, 3) > first
  })
}

test "an acknowledgement has 1 to 100 different ids" {
  with_server(() => {
    StaffedEmbassy { post, bob, .. } = open_with_politics_rule()
    send_and_wait(post.comms, numbered_cables("A", 1))
    hundred = List.filled_by(100, at => at + 1)
    expect acknowledge(bob, []).status() == 400
    expect acknowledge(bob, hundred + [101]).status() == 400
    for body in ["\{}", `{"cables":["A 1"]}`, `{"cables":[1],"reader":"dee"}`] {
      expect bob.post("/queue/acknowledge", body).status() == 400
    }

    expect acknowledged_at(bob, 1) == "null"
    done = acknowledge(bob, hundred + [1])
    expect done.int_at("acknowledged") == 1 and done.int_at("missing.size") == 99
  })
}

test "an acknowledgement outlasts whatever becomes of its delivery" {
  with_server(() => {
    StaffedEmbassy { post, ann, bob, .. } = open_with_politics_rule()
    send_and_wait(post.comms, [Cable { reference: "A 1", classification: :secret }])
    only_dee = politics_for(["dee"])
    shown = ann.post("{first_rule}/preview", only_dee)
    expect acknowledge(bob, [1]).int_at("acknowledged") == 1
    first = acknowledged_at(bob, 1)
    wait(1m)

    expect ann.post("{first_rule}/preview", only_dee).body == shown.body
    saved = ann.put("{first_rule}{query_for(shown)}", only_dee)
    expect saved.json_at("summary") == `{"added":0,"removed":1}`
    expect acknowledge(bob, [1]).body == `{"acknowledged":0,"missing":[1]}`

    brings_back = post.add_rule(rule("true", readers: ["bob"]))
    expect acknowledged_at(bob, 1) == first

    _ = post.add_rule(rule("true", readers: ["bob"]))
    expect ann.delete(brings_back).status() == 200
    expect bob.get("/queue/1").int_at("cable.admitted_by.rule_id") == 3
    expect acknowledged_at(bob, 1) == first

    grant(post.admin, "bob", Grants { clearance: :confidential })
    expect acknowledge(bob, [1]).body == `{"acknowledged":0,"missing":[1]}`
    grant(post.admin, "bob", Grants {})
    expect acknowledged_at(bob, 1) == first
  })
}

test "an acknowledgement that was answered outlasts crashes and lost replies" {
  with_server(() => {
    StaffedEmbassy { post, bob, .. } = open_with_politics_rule()
    send_and_wait(post.comms, numbered_cables("A", 2))
    expect acknowledge(bob, [1]).status() == 200
    first = acknowledged_at(bob, 1)
    is_answered = simulate(() => acknowledge(bob, [1, 2]).end is :status(200))
    if not is_answered { expect acknowledge(bob, [1, 2]).status() == 200 }
    expect acknowledged_at(bob, 1) == first and counts_of(bob) == [0, 0, 0, 0]
  })
}

test "a cable that's withdrawn just before its acknowledgement is written is missing" {
  with_server(() => {
    StaffedEmbassy { post, ann, bob, .. } = open_with_politics_rule()
    send_and_wait(post.comms, numbered_cables("A", 1))
    reply = while_locked(
      "lock table acknowledgement in share mode",
      () => acknowledge(bob, [1]),
      () => {
        expect ann.put(first_rule, politics_for(["dee"])).status() == 200
      },
    )

    expect reply.body == `{"acknowledged":0,"missing":[1]}`
    expect ann.get("/receipts").json_at("items.0.readers.0.acknowledged_at") == "null"
  })
}

test "acknowledgements that are sent at once count each cable once" {
  with_server(() => {
    StaffedEmbassy { post, bob, dee, .. } = open_with_politics_rule()
    send_and_wait(post.comms, numbered_cables("A", 4))
    counts = tasks.map_index(8, at => {
      ids = List.filled_by(3, step => (at / 2 + step) % 4 + 1)
      acknowledge(if at % 2 == 0 { bob } else { dee }, ids).int_at("acknowledged")
    })

    expect counts.sum() == 8
    for id in 1..=4 {
      expect acknowledged_at(bob, id) != "null" and acknowledged_at(dee, id) != "null"
    }
  })
}

// ## Counting

test "the counts are of the cables that are pending in the officer's own queue" {
  with_server(() => {
    StaffedEmbassy { post, bob, cy, dee, .. } = open_with_politics_rule()
    send_two_batches(post.comms)
    expect bob.get("/queue/2").status() == 200
    expect bob.get("/queue/counts").body == `{"flash":2,"immediate":1,"priority":0,"routine":2}`
    expect counts_of(cy) == [0, 0, 0, 0]

    expect acknowledge(bob, [999, 2, 5, 2, 998]).body == `{"acknowledged":2,"missing":[998,999]}`
    expect counts_of(bob) == [0, 1, 0, 2] and counts_of(dee) == [2, 1, 0, 2]

    secret = Cable { reference: "P 1", precedence: :priority, classification: :secret }
    send_and_wait(post.comms, [secret])
    grant(post.admin, "dee", Grants { clearance: :confidential })
    expect counts_of(bob) == [0, 1, 1, 2] and counts_of(dee) == [2, 1, 0, 2]
  })
}

// ## Finding

test "a queue is searched by state, condition and reference, in either order" {
  with_server(() => {
    StaffedEmbassy { post, bob, .. } = open_with_politics_rule()
    send_two_batches(post.comms)
    for query in ["", "?order=newest", "?state=pending", "?where=true", "?after=&unknown=1"] {
      expect queue_of(bob, query) == ["F 2", "I 1", "R 2", "F 1", "R 1"]
    }

    expect queue_of(bob, "?order=urgent") == ["F 1", "F 2", "I 1", "R 1", "R 2"]
    from_berlin = `originator = "BERLIN"`.percent_encode()
    expect queue_of(bob, "?where={from_berlin}") == ["I 1"]
    expect queue_of(bob, "?reference=R%202") == ["R 2"] and queue_of(bob, "?reference=R").is_empty()
    expect queue_of(bob, "?where={from_berlin}&reference=R%202").is_empty()
    expect queue_of(bob, "?where={from_berlin}&reference=I+1&state=pending&order=urgent") == ["I 1"]
    expect queue_of(bob, "?state=acknowledged").is_empty()
  })
}

test "acknowledging one page doesn't make the next skip or repeat a cable" {
  with_server(() => {
    StaffedEmbassy { post, bob, .. } = open_with_politics_rule()
    send_two_batches(post.comms)
    round = "/queue?state=pending&order=urgent&limit=2"
    first = bob.get(round)
    expect references_on(first) == ["F 1", "F 2"]
    expect acknowledge(bob, [2, 5]).int_at("acknowledged") == 2

    second = bob.get("{round}&after={first.text_at("next")}")
    expect references_on(second) == ["I 1", "R 1"]
    last = bob.get("{round}&after={second.text_at("next")}")
    expect references_on(last) == ["R 2"] and not last.contains(`"next":"`)
    expect queue_of(bob, "?state=acknowledged") == ["F 2", "F 1"]
    expect bob.get("/queue?order=newest&after={first.text_at("next")}").status() == 400
  })
}

test "the earliest delivery is the more urgent, though its cable came later" {
  with_server(() => {
    StaffedEmbassy { post, bob, .. } = open_with_politics_rule()
    send_and_wait(post.comms, [
      Cable { reference: "E 1", tags: ["ECON"] },
      Cable { reference: "A 1" },
    ])
    wait(1m)
    _ = post.add_rule(rule("true", readers: ["bob"]))
    expect queue_of(bob, "?order=urgent") == ["A 1", "E 1"]
  })
}

test "a cable delivered eight days ago is still pending, and can be acknowledged" {
  with_server(() => {
    send_and_wait(open_with_politics_rule().post.comms, numbered_cables("A", 1))
    move_clock(day * 8)
    bob = embassy.log_in("bob")
    expect queue_of(bob, "?state=pending") == ["A 1"] and counts_of(bob) == [0, 0, 0, 1]
    expect acknowledge(bob, [1]).body == `{"acknowledged":1,"missing":[]}`
  })
}

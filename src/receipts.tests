import keys
import server/scenarios { TestClient, day, move_clock, wait }
import ./embassy {
  Cable, Grants, StaffedEmbassy, acknowledge, acknowledged_at, counts_of, enroll, first_rule, grant,
  open_with_politics_rule, politics_for, queue_of, receipts_of, references_on, rule, send_and_wait,
  send_two_batches, with_server,
}

with scenarios, Keys, keys.KeyChecks = embassy.server_keys()

fn neglected(chief: TestClient) -> List<Text> { receipts_of(chief, "?state=pending&order=urgent") }

test "a receipt has a cable's envelope, and its readers in order of name" {
  with_server(() => {
    StaffedEmbassy { post, ann, bob, dee, .. } = open_with_politics_rule()
    send_and_wait(post.comms, [Cable { reference: "A 1" }])
    expect acknowledge(bob, [1]).status() == 200
    at = dee.get("/queue/1").json_at("cable.delivered_at")
    reader = `{"name":"NAME","delivered_at":DELIVERED,"acknowledged_at":TIME,`
      + `"admitted_by":{"rule_id":1,"version":1},"can_read":true}`

    expected = `{"id":1,"reference":"A 1","originator":"PARIS","tags":["PGOV"],`
      + `"precedence":"routine","classification":"unclassified","caveats":[],`
      + `"distributed_at":DELIVERED,"readers":[`
      + reader.replace("NAME", "bob").replace("TIME", acknowledged_at(bob, 1))
      + ","
      + reader.replace("NAME", "dee").replace("TIME", "null")
      + "]}"

    expect ann.get("/receipts").json_at("items") == "[{expected.replace("DELIVERED", at)}]"

    // Abe hasn't joined yet.
    _ = embassy.invite(post.admin, "abe")
    _ = post.add_rule(rule("true", readers: ["abe"]))
    receipts = ann.get("/receipts")
    expect receipts.text_at("items.0.readers.0.name") == "abe"
    expect receipts.json_at("items.0.readers.0.can_read") == "true"
  })
}

test "receipts are for the chief of any section, and nobody else" {
  with_server(() => {
    StaffedEmbassy { post, ann, bob, .. } = open_with_politics_rule()
    send_two_batches(post.comms)
    _ = embassy.add_section(post.admin, "Consular")
    eve = enroll(post.admin, "eve", Grants { clearance: :secret, chief_of: [2] })
    expect receipts_of(eve).size == 5 and eve.get("/receipts").body == ann.get("/receipts").body

    grant(post.admin, "eve", Grants {})
    for other in [bob, eve, post.comms, post.admin] {
      expect other.get("/receipts").status() == 403
    }
  })
}

test "receipts are searched and paged as a queue is, by the time of distribution" {
  with_server(() => {
    StaffedEmbassy { post, ann, bob, .. } = open_with_politics_rule()
    send_two_batches(post.comms)
    expect receipts_of(ann) == ["F 2", "I 1", "R 2", "F 1", "R 1"]
    from_berlin = `originator = "BERLIN"`.percent_encode()
    expect receipts_of(ann, "?where={from_berlin}") == ["I 1"]
    expect receipts_of(ann, "?reference=R%202") == ["R 2"]
    expect receipts_of(ann, "?where={from_berlin}&reference=R%202").is_empty()

    round = "/receipts?state=pending&order=urgent&limit=2"
    first = ann.get(round)
    expect references_on(first) == ["F 1", "F 2"]
    expect acknowledge(bob, [2, 5]).int_at("acknowledged") == 2
    expect references_on(ann.get("{round}&after={first.text_at("next")}")) == ["I 1", "R 1"]
    expect neglected(ann) == ["I 1", "R 1", "R 2"]
    expect receipts_of(ann, "?state=acknowledged") == ["F 2", "F 1"]
  })
}

test "a cable is pending again while its only acknowledger's delivery is withdrawn" {
  with_server(() => {
    StaffedEmbassy { post, ann, bob, .. } = open_with_politics_rule()
    send_and_wait(post.comms, [Cable { reference: "A 1" }])
    expect acknowledge(bob, [1]).status() == 200
    first = acknowledged_at(bob, 1)
    expect ann.put(first_rule, politics_for(["dee"])).int_at("summary.removed") == 1

    pending = ann.get("/receipts?state=pending")
    expect pending.json_at("items.0.readers.0.acknowledged_at") == first
    expect pending.json_at("items.0.readers.0.admitted_by") == `{"rule_id":1,"version":1}`
    expect pending.json_at("items.0.readers.0.can_read") == "false"
    expect pending.json_at("items.0.readers.1.acknowledged_at") == "null"
    expect pending.json_at("items.0.readers.1.can_read") == "true"

    wait(1m)
    expect ann.post(post.rules, rule("true", readers: ["bob"])).status() == 201
    expect acknowledged_at(bob, 1) == first and counts_of(bob) == [0, 0, 0, 0]
    expect neglected(ann).is_empty()
    acknowledged = ann.get("/receipts?state=acknowledged")
    expect acknowledged.json_at("items.0.readers.0.admitted_by") == `{"rule_id":2,"version":1}`
  })
}

test "receipts follow the chief's clearance, and the acknowledger's grants" {
  with_server(() => {
    StaffedEmbassy { post, ann, bob, cy, dee, .. } = open_with_politics_rule()
    send_and_wait(post.comms, [
      Cable { reference: "A 1" },
      Cable { reference: "B 1", precedence: :flash, classification: :top_secret },
      Cable { reference: "E 1", tags: ["ECON"] },
      Cable { reference: "N 1", caveats: ["NODIS"] },
    ])

    expect neglected(ann) == ["A 1", "E 1"] and neglected(cy) == ["B 1", "A 1", "E 1"]
    expect ann.get("/receipts?reference=E%201").json_at("items.0.readers") == "[]"
    expect receipts_of(ann, "?reference=B%201").is_empty()
    expect acknowledge(cy, [2]).body == `{"acknowledged":0,"missing":[2]}`
    expect acknowledge(bob, [2]).int_at("acknowledged") == 1 and neglected(cy) == ["A 1", "E 1"]
    first = acknowledged_at(bob, 2)

    grant(post.admin, "bob", Grants { clearance: :secret })
    expect queue_of(bob, "?state=acknowledged").is_empty()
    expect neglected(cy) == ["B 1", "A 1", "E 1"]
    grant(post.admin, "bob", Grants {})
    expect acknowledged_at(bob, 2) == first and neglected(cy) == ["A 1", "E 1"]
    grant(post.admin, "bob", Grants { is_active: false })
    expect neglected(cy) == ["B 1", "A 1", "E 1"]
    grant(post.admin, "dee", Grants { clearance: :secret })
    expect counts_of(dee) == [0, 0, 0, 1]
  })
}

test "a cable leaves the receipts seven days after its distribution" {
  with_server(() => {
    send_and_wait(open_with_politics_rule().post.comms, [Cable { reference: "A 1" }])
    move_clock(day * 7 - 1m)
    cy = embassy.log_in("cy")
    expect receipts_of(cy) == ["A 1"]
    move_clock(2m)
    expect receipts_of(cy).is_empty()
  })
}

// Tests that slow work never keeps an officer from reading.
import keys
import tasks
import server/scenarios { Reply, TestClient }
import ./embassy {
  Cable, Embassy, Grants, StaffedEmbassy, acknowledge, enroll, first_rule, grant, open_embassy,
  queue_of, rule, send, send_and_wait, with_server,
}
import ./locks { lock_turns, while_locked }

with scenarios, Keys, keys.KeyChecks = embassy.server_keys()

// This is more than the server's connections to the database.
const crowd = 20

test "an officer reads their queue while saves wait for their turn" {
  with_server(() => {
    post = open_embassy()
    ann = enroll(post.admin, "ann")
    for_ann = rule("true", readers: ["ann"])
    _ = post.add_rule(for_ann)
    send_and_wait(post.comms, [Cable { reference: "A" }])

    statuses = while_locked(
      lock_turns([:delivery, :intake]),
      () => tasks.map_index(crowd, _ => post.chief.post(post.rules, for_ann).status()),
      () => { expect queue_of(ann) == ["A"] },
    )

    expect statuses == List.filled(crowd, 201)
  })
}

// Each kind of request that can take long, with the status that it should end with.
table Slow       | status: Int {
  batch          | 202
  progress       | 200
  add            | 201
  replace        | 200
  delete         | 200
  preview_add    | 200
  preview_edit   | 200
  preview_delete | 200
}

// A preview is of one of the second `crowd` of rules, which nothing deletes.
fn Slow.request(self, post: Embassy, chief: TestClient, at: Int) -> Reply {
  (draft, kept) = (rule("true", readers: ["ann"]), "{post.rules}/{crowd + at + 1}")
  match self {
    :batch => send(post.comms, [Cable { reference: "B {at}" }])
    :progress => post.comms.get("/batches/1")
    :add => chief.post(post.rules, draft)
    :replace => chief.put(kept, draft)
    :delete => chief.delete("{post.rules}/{at + 1}")
    :preview_add => chief.post("{post.rules}/preview", draft)
    :preview_edit => chief.post("{kept}/preview", draft)
    :preview_delete => chief.get("{kept}/preview-delete")
  }
}

test "however much slow work there is, officers read and grants change, and it's all done" {
  set_time_limit(120s)
  are_batches_stalled = each(true, false)  // If they aren't, their jobs are.
  with_server(() => {
    post = open_embassy()
    ann = enroll(post.admin, "ann")
    chiefs =
      ["bo", "cy", "di", "ed"].map(name => enroll(post.admin, name, Grants { chief_of: [1] }))
    for _ in 0..2 * crowd { _ = post.add_rule(rule("true", readers: ["ann"])) }
    send_and_wait(post.comms, [Cable { reference: "A" }])

    kinds = Slow.all.flat_map(kind => List.filled(crowd, kind))
    statuses = while_locked(
      if are_batches_stalled { "lock table rule, batch" } else { "lock table rule" },
      () => tasks.map_index(kinds.size, at => {
        kinds[at].request(post, chiefs[at % chiefs.size], at % crowd).status()
      }),
      () => {
        expect queue_of(ann).has("A") and ann.get("/queue/1").status() == 200
        if not are_batches_stalled { expect embassy.undelivered(post.comms, 1).is_empty() }
        expect acknowledge(ann, [1]).int_at("acknowledged") == 1
        expect embassy.receipts_of(post.chief, "?state=acknowledged") == ["A"]
        grant(post.admin, "ann", Grants { roles: ["DESK"] })
      },
    )

    expect statuses == kinds.map(kind => kind.status)
  })
}

// Any lock that stalls receipts stalls queues too, so test/busy_week.py reads a queue in such a
// crowd.
test "a crowd of stalled requests for receipts leaves connections for everyone else" {
  with_server(() => {
    StaffedEmbassy { post, ann, bob, cy, .. } = embassy.open_with_politics_rule()
    send_and_wait(post.comms, [Cable { reference: "A" }])
    chiefs = [ann, cy, post.chief]
    statuses = while_locked(
      "lock table acknowledgement",
      () => tasks.map_index(crowd * 3, at => chiefs[at % 3].get("/receipts").status()),
      () => { expect bob.get("/me").status() == 200 },
    )

    expect statuses == List.filled(crowd * 3, 200)
  })
}

test "a cable is acknowledged, counted and traced while a save is withdrawing it" {
  with_server(() => {
    StaffedEmbassy { post, bob, cy, .. } = embassy.open_with_politics_rule()
    send_and_wait(post.comms, [Cable { reference: "A 1" }, Cable { reference: "A 2" }])

    // Bob saves this himself. It has withdrawn A 1 from him by the time that it's held up.
    grant(post.admin, "bob", Grants { chief_of: [1] })
    saved = while_locked(
      "select from delivery where cable_id = 2 for update",
      () => with_key(bob).put(first_rule, embassy.politics_for(["dee"])),
      () => {
        expect acknowledge(bob, [1]).body == `{"acknowledged":1,"missing":[]}`
        expect embassy.counts_of(bob) == [0, 0, 0, 1]
        expect queue_of(bob, "?state=acknowledged") == ["A 1"]
        expect embassy.receipts_of(cy, "?state=acknowledged") == ["A 1"]
      },
    )

    expect saved.json_at("summary") == `{"added":0,"removed":2}`
    receipts = cy.get("/receipts?state=pending&reference=A%201")
    expect receipts.json_at("items.0.readers.0.acknowledged_at") != "null"
    expect receipts.json_at("items.0.readers.0.can_read") == "false"
  })
}

test "a save or a batch that's repeated under one idempotency key is only done once" {
  with_server(() => {
    post = open_embassy()
    (chief, comms) = (with_key(post.chief), with_key(post.comms))
    saves = tasks.map_index(3, _ => chief.post(post.rules, rule("true", readers: ["chief"])))
    batches = tasks.map_index(3, _ => send(comms, [Cable { reference: "A" }]))
    for saved in saves {
      expect saved.status() == 201 and saved.int_at("rule_id") == 1
    }

    for batch in batches { expect batch.int_at("new_cables") == 1 }
    expect chief.post(post.rules, rule("false", readers: ["chief"])).contains("key_reused")
  })
}

fn with_key(client: TestClient) -> TestClient { client.with_header("idempotency-key", "one key") }

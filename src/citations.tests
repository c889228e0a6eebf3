// Tests of sending citations, and of following them back and forward.
import json
import keys
import sql
import tasks
import server/scenarios { TestClient }
import server/test_db
import ./embassy {
  Cable, Grants, StaffedEmbassy, grant, numbered_references, rule, send, send_and_wait, with_server,
}
import ./locks { lock_cable, lock_officer, while_locked }

with scenarios, Keys, keys.KeyChecks = embassy.server_keys()

fn about(reference: Str, cites: List<Text>? = none) -> Cable {
  Cable { reference, subject: "About {reference}", cites }
}

// The only rule sends every cable to Bob.
fn open_for_bob() -> StaffedEmbassy {
  staff = embassy.open_with_staff()
  _ = staff.post.add_rule(rule("true", readers: ["bob"]))
  staff
}

// In the order of their ids, these are A 1, B 1 and C 1. X 9 hasn't come.
fn send_correction(comms: TestClient) {
  send_and_wait(comms, [about("A 1"), about("B 1")])
  send_and_wait(comms, [about("C 1", ["B 1", "X 9", "A 1"])])
}

// ## Sending

test "a cable that comes again is only a repeat if it has the same citations in the same order" {
  with_server(() => {
    StaffedEmbassy { post, bob, .. } = open_for_bob()
    comms = post.comms
    send_correction(comms)
    again = send(comms, [about("C 1", ["B 1", "X 9", "A 1"]), about("A 1", [])])
    expect again.int_at("new_cables") == 0 and again.int_at("repeats") == 2
    embassy.wait_for_batch(comms, again.int_at("id"))
    expect citing(bob, 1) == ["C 1=3"]

    saved = test_db.rows("select * from cable order by id")
    for changed in [about("C 1"), about("C 1", ["A 1", "B 1", "X 9"]), about("A 1", ["B 1"])] {
      expect send(comms, [about("G 1"), changed]).status() == 409
    }

    expect send(comms, [about("G 1", ["A 1"]), about("G 1", ["B 1"])]).status() == 409
    expect test_db.rows("select * from cable order by id") == saved
  })
}

test "too many citations, or a misspelled, repeated or own one, refuse the whole batch" {
  with_server(() => {
    comms = open_for_bob().post.comms
    wrong: List<List<Text>> = [
      numbered_references("X", 21),
      ["a 1"],
      [""],
      ["A 1", "A 1"],
      ["A 1", "B 1", "A 1"],
      ["A 1", "D 1"],
    ]
    for cites in wrong + [["D 1"]] {
      refusal = send(comms, [about("G 1"), about("D 1", cites)])
      expect refusal.status() == 400 and refusal.contains("cables[1]")
    }

    good = json.object().put("cables", [about("G 1"), about("D 1", [])]).finish()
    for cites in ["null", `"A 1"`, "[null]", "[1]"] {
      expect comms.post("/batches", good.replace(`"cites":[]`, "\"cites\":{cites}")).status() == 400
    }

    expect test_db.rows("select id from cable").is_empty()
    expect send(comms, [about("G 1"), about("D 1", numbered_references("X", 20))])
        .int_at("new_cables")
      == 2
  })
}

// ## Following citations

// One of an opened cable's lists. An entry is "REFERENCE=id", or just the reference if it has no
// id.
fn list_of(reader: TestClient, id: Int, list: Str) -> List<Text> {
  opened = reader.get("/queue/{id}")
  List.filled_by(opened.int_at("{list}.size"), at => {
    reference = opened.text_at("{list}.{at}.reference")
    (linked, subject) = (opened.json_at("{list}.{at}.id"), opened.json_at("{list}.{at}.subject"))
    expect subject == if linked == "null" { "null" } else { "\"About {reference}\"" }
    if linked == "null" { reference } else { "{reference}={linked}" }
  })
}

fn cites_of(reader: TestClient, id: Int) -> List<Text> { list_of(reader, id, "cites") }
fn citing(reader: TestClient, id: Int) -> List<Text> { list_of(reader, id, "cited_by") }

test "a cable lists what it cites in the order sent, and is found from each that has come" {
  with_server(() => {
    StaffedEmbassy { post, bob, .. } = open_for_bob()
    send_correction(post.comms)
    entries = [
      `{"reference":"B 1","id":2,"subject":"About B 1"}`,
      `{"reference":"X 9","id":null,"subject":null}`,
      `{"reference":"A 1","id":1,"subject":"About A 1"}`,
    ]

    expect bob.get("/queue/3").json_at("cites") == "[{entries.join(",")}]"
    expect bob.get("/queue/1").json_at("cites") == "[]"
    expect bob.get("/queue/3").json_at("cited_by") == "[]"
    expect bob.get("/queue/1").json_at("cited_by")
      == `[{"reference":"C 1","id":3,"subject":"About C 1"}]`
    expect embassy.counts_of(bob) == [0, 0, 0, 3]
    for page in [bob.get("/queue"), post.chief.get("/receipts")] {
      expect not page.contains("cite")
    }
  })
}

test "a cable that comes late is linked, and acknowledging makes no difference" {
  with_server(() => {
    StaffedEmbassy { post, bob, .. } = open_for_bob()
    send_correction(post.comms)
    expect embassy.acknowledge(bob, [1, 3]).int_at("acknowledged") == 2
    send_and_wait(post.comms, [about("X 9", ["C 1", "A 1"])])
    expect cites_of(bob, 3) == ["B 1=2", "X 9=4", "A 1=1"]
    expect cites_of(bob, 4) == ["C 1=3", "A 1=1"]
    expect citing(bob, 3) == ["X 9=4"] and citing(bob, 1) == ["X 9=4", "C 1=3"]
    expect citing(bob, 2) == ["C 1=3"] and citing(bob, 4) == ["C 1=3"]
  })
}

test "two cables are linked in the same way whichever arrives first" {
  (is_old_first, is_one_batch) = (each(true, false), each(true, false))
  with_server(() => {
    StaffedEmbassy { post, bob, .. } = open_for_bob()
    (older, newer) = (about("A 1"), about("C 1", ["A 1"]))
    cables = if is_old_first { [older, newer] } else { [newer, older] }
    for batch in cables.chunks(if is_one_batch { 2 } else { 1 }) {
      send_and_wait(post.comms, batch)
    }

    (a, c) = if is_old_first { (1, 2) } else { (2, 1) }
    expect cites_of(bob, c) == ["A 1={a}"] and citing(bob, a) == ["C 1={c}"]
    expect cites_of(bob, a).is_empty() and citing(bob, c).is_empty()
  })
}

test "the latest hundred that cite a cable are listed, and hidden ones don't take their places" {
  with_server(() => {
    StaffedEmbassy { post, bob, .. } = open_for_bob()
    references = numbered_references("N", 101)
    send_and_wait(
      post.comms,
      references.map(reference => about(reference, ["A 1"])) + [about("A 1")],
    )
    latest = List.filled_by(100, at => "N {101 - at}={101 - at}")
    expect citing(bob, 102) == latest and cites_of(bob, 1) == ["A 1=102"]

    send_and_wait(post.comms, [
      Cable { ..about("S 1", ["A 1"]), classification: :secret },
      Cable { ..about("S 2", ["A 1"]), caveats: ["NOFORN"] },
    ])

    expect citing(bob, 102) == ["S 1=103"] + latest[..99]
    grant(post.admin, "bob", Grants { clearance: :confidential })
    expect citing(bob, 102) == latest
  })
}

test "a cable may cite twenty that never came" {
  with_server(() => {
    StaffedEmbassy { post, bob, .. } = open_for_bob()
    send_and_wait(post.comms, [about("G 1"), about("D 1", numbered_references("X", 20).reversed())])
    expect cites_of(bob, 2) == numbered_references("X", 20).reversed()
  })
}

test "a cable is only linked while it's in the reader's queue" {
  with_server(() => {
    StaffedEmbassy { post, ann, bob, dee, .. } = embassy.open_with_politics_rule()
    grant(post.admin, "bob", Grants { caveats: ["NOFORN"] })
    send_and_wait(post.comms, [
      about("A 1", ["S 1", "N 1", "E 1"]),
      Cable { ..about("S 1", ["A 1"]), classification: :secret },
      Cable { ..about("N 1", ["A 1"]), caveats: ["NOFORN"] },
      Cable { ..about("E 1", ["A 1"]), tags: ["ECON"] },
    ])

    // Both are cleared for E 1, but no rule sends it to them.
    expect cites_of(bob, 1) == ["S 1=2", "N 1=3", "E 1"]
    expect cites_of(dee, 1) == ["S 1=2", "N 1", "E 1"]
    expect citing(bob, 1) == ["N 1=3", "S 1=2"] and citing(dee, 1) == ["S 1=2"]

    economics = post.add_rule(embassy.tag_for_bob("ECON"))
    grant(post.admin, "bob", Grants { clearance: :confidential })
    expect cites_of(bob, 1) == ["S 1", "N 1", "E 1=4"]
    expect cites_of(dee, 1) == ["S 1=2", "N 1", "E 1"]
    expect citing(bob, 1) == ["E 1=4"] and citing(dee, 1) == ["S 1=2"]

    expect ann.delete(economics).status() == 200
    grant(post.admin, "bob", Grants { caveats: ["NOFORN"] })
    expect cites_of(bob, 1) == ["S 1=2", "N 1=3", "E 1"]
    expect citing(bob, 1) == ["N 1=3", "S 1=2"]
  })
}

// ## While other work is under way

test "a cable is opened at once, without the links of a save that isn't done" {
  with_server(() => {
    StaffedEmbassy { post, ann, bob, .. } = embassy.open_with_politics_rule()
    send_and_wait(post.comms, [
      about("A 1", ["C 1"]),
      Cable { ..about("C 1", ["A 1"]), tags: ["ECON"] },
      Cable { ..about("E 1"), tags: ["ECON"] },
    ])

    // The save has added C 1 for Bob by the time that it's held up.
    while_locked(
      lock_cable("E 1"),
      () => {
        expect ann.post(post.rules, embassy.tag_for_bob("ECON")).status() == 201
      },
      () => {
        expect cites_of(bob, 1) == ["C 1"] and citing(bob, 1).is_empty()
      },
    )

    expect cites_of(bob, 1) == ["C 1=2"] and citing(bob, 1) == ["C 1=2"]
  })
}

test "a cable is opened at once, without the links of a distribution that isn't done" {
  with_server(() => {
    StaffedEmbassy { post, bob, .. } = open_for_bob()
    _ = post.add_rule(rule(`tag = "ECON"`, readers: ["cy"]))
    send_and_wait(post.comms, [about("A 1", ["C 1"])])

    // The job has dealt with C 1 by the time that it's held up.
    batch = [about("C 1", ["A 1"]), Cable { ..about("E 1"), tags: ["ECON"] }]
    while_locked(
      lock_officer("cy"),
      () => send_and_wait(post.comms, batch),
      () => {
        expect cites_of(bob, 1) == ["C 1"] and citing(bob, 1).is_empty()
      },
    )

    expect cites_of(bob, 1) == ["C 1=2"] and citing(bob, 1) == ["C 1=2"]
  })
}

test "cables that cite each other are linked when they're sent at once" {
  with_server(() => {
    StaffedEmbassy { post, bob, .. } = open_for_bob()
    references = numbered_references("N", 4)
    _ = tasks.map(references, own => {
      send_and_wait(post.comms, [about(own, references.filter(other => other != own))])
    })

    for id in 1..=4 {
      expect citing(bob, id).size == 3 and cites_of(bob, id).sorted() == citing(bob, id).sorted()
    }
  })
}

// ## Cables from before there were citations

const earlier_migrations = 21

const earlier_cable: Sql = """
  insert into st_member (id, name, login_name, stamp) values ('m', 'clerk', 'clerk', '');
  insert into officer (name, member_id) values ('clerk', 'm');
  insert into batch (sent_by) values ('clerk');
  insert into cable (batch_id, reference, originator, tags, precedence, classification, caveats,
    subject, body, distributed_at)
  values (1, 'A 1', 'PARIS', array['PGOV'], 0, 0, '\{}', 'About A 1',
    'The minister arrives on Tuesday.', now() - interval '8 days')
  """

test "an earlier cable cites nothing, and can be cited however old it is" {
  embassy.with_old_rows(earlier_migrations, [earlier_cable], () => {
    StaffedEmbassy { post, bob, .. } = open_for_bob()
    with db.Pool = db.new_pool(), db.Db = test_db.of_scene() {
      db.transaction(tx => {
        tx.execute("insert into delivery values (1, 'bob', 1, 1, now() - interval '8 days')")
      })
    }

    expect cites_of(bob, 1).is_empty() and citing(bob, 1).is_empty()
    expect send(post.comms, [about("A 1"), about("A 1", [])]).int_at("repeats") == 2
    expect send(post.comms, [about("A 1", ["B 1"])]).status() == 409

    send_and_wait(post.comms, [about("C 1", ["A 1"])])
    id = bob.get("/queue?reference=C+1").int_at("items.0.id")
    expect cites_of(bob, id) == ["A 1=1"] and citing(bob, 1) == ["C 1={id}"]
  })
}

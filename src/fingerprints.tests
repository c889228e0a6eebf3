// Tests that a preview's fingerprint is good for just the change that was previewed.
import keys
import tasks
import server/scenarios { Reply, TestClient }
import ./embassy {
  Cable, Change, Grants, StaffedEmbassy, listed, open_with_staff, query_for, queue_of,
  rules_and_deliveries, send_and_wait, with_server,
}

with scenarios, Keys, keys.KeyChecks = embassy.server_keys()

data Draft {
  name: Text = "Politics",
  condition: Text = "true",
  readers: List<Text> = ["bob"],
  roles: List<Text> = [],
}

fn Draft.body(self) -> Text { embassy.rule(@condition, @readers, @roles, @name) }

fn is_stale(reply: Reply) -> Bool {
  reply.status() == 409 and reply.text_at("code") == "stale_preview"
}

test "a checked save doesn't undo a colleague's edit" {
  with_server(() => {
    StaffedEmbassy { post, ann, bob, cy, dee } = open_with_staff()
    path = post.add_rule(Draft { readers: ["bob", "dee"] }.body())
    renamed = Draft { name: "Political", readers: ["bob", "dee"] }.body()
    early = query_for(ann.post("{path}/preview", renamed))
    expect cy.put(path, Draft {}.body()).int_at("version") == 2

    expect is_stale(ann.put("{path}{early}", renamed))
    expect ann.get(post.rules).int_at("items.0.version") == 2
    send_and_wait(post.comms, [Cable { reference: "T 1", classification: :top_secret }])
    expect queue_of(bob) == ["T 1"] and queue_of(dee).is_empty()

    for_bob = Draft { name: "Political" }.body()
    checked = "{path}{query_for(ann.post("{path}/preview", for_bob))}"
    saved = ann.put(checked, for_bob)
    expect saved.status() == 200 and saved.int_at("version") == 3
    expect is_stale(ann.put(checked, for_bob))
  })
}

test "an empty preview's fingerprint passes for no other change" {
  with_server(() => {
    StaffedEmbassy { post, ann, cy, .. } = open_with_staff()
    politics = Draft { condition: `tag = "PGOV"` }
    (first, second) = (post.add_rule(politics.body()), post.add_rule(politics.body()))
    renamed = Draft { ..politics, name: "Political" }
    renaming = query_for(ann.post("{first}/preview", renamed.body()))

    before = rules_and_deliveries()
    for other in [
      Draft { ..renamed, name: "Policy" },
      Draft { ..renamed, condition: `tag = "PREL"` },
      Draft { ..renamed, readers: ["bob", "dee"] },
      Draft { ..renamed, roles: ["DESK"] },
    ] {
      expect is_stale(ann.put("{first}{renaming}", other.body()))
    }

    expect is_stale(ann.put("{second}{renaming}", renamed.body()))
    expect is_stale(ann.post("{post.rules}{renaming}", renamed.body()))
    expect is_stale(ann.delete("{first}{renaming}"))
    expect rules_and_deliveries() == before

    deleting = query_for(ann.get("{second}/preview-delete"))
    expect cy.put(second, renamed.body()).status() == 200
    send_and_wait(post.comms, [Cable { reference: "E 1", tags: ["ECON"] }])
    expect is_stale(ann.delete("{second}{deleting}"))
    expect ann.put("{first}{renaming}", renamed.body()).status() == 200
  })
}

test "a colleague's repeated deletion of hidden deliveries doesn't spoil a fingerprint" {
  with_server(() => {
    StaffedEmbassy { post, ann, cy, .. } = open_with_staff()
    path = post.add_rule(Draft {}.body())
    send_and_wait(post.comms, [Cable { reference: "T 1", classification: :top_secret }])
    expect ann.delete(path).status() == 200
    shown = ann.get("{path}/preview-delete")
    expect listed(shown).is_empty()

    expect cy.delete(path).int_at("summary.removed") == 1
    expect ann.get("{path}/preview-delete").body == shown.body
    deleted = ann.delete("{path}{query_for(shown)}")
    expect deleted.status() == 200 and deleted.json_at("summary") == `{"added":0,"removed":0}`
  })
}

test "a new rule's fingerprint passes for any chief, and again while it lists the same" {
  with_server(() => {
    StaffedEmbassy { post, ann, cy, .. } = open_with_staff()
    checked = "{post.rules}{query_for(ann.post("{post.rules}/preview", Draft {}.body()))}"
    for at, chief in [cy, ann] {
      saved = chief.post(checked, Draft {}.body())
      expect saved.status() == 201 and saved.int_at("rule_id") == at + 1
    }
  })
}

// A chief may preview before an upgrade, and save after it.
test "a preview's cables and its fingerprint are the same from one build to the next" {
  with_server(() => {
    StaffedEmbassy { post, ann, .. } = open_with_staff()
    send_and_wait(post.comms, [
      Cable { reference: "A 1", precedence: :flash, classification: :secret },
      Cable { reference: "A 2" },
    ])

    draft = Draft { roles: ["DESK"] }.body()
    shown = ann.post("{post.rules}/preview", draft)
    expect shown.json_at("cables.0")
      == `{"id":1,"reference":"A 1","originator":"PARIS","tags":["PGOV"],"precedence":"flash",`
        + `"classification":"secret","caveats":[],"added":["bob"],"removed":[]}`
    expect shown.text_at("fingerprint")
      == "61b062d1b2078c97a26d6fe25e805ef6944eb09e6f7f76217dd7bdc72a19ce53"

    path = post.add_rule(draft)
    expect ann.post("{path}/preview", Draft { readers: ["cy"] }.body()).text_at("fingerprint")
      == "44792e5bb39f93531687f973173f23c30ec03bbdbddbb26122afcc4b1e59b1a4"
    expect ann.get("{path}/preview-delete").text_at("fingerprint")
      == "fb32bb38b6997246533e5476506f1238e7ff3fb3812f00b98ca8aaa121f278d2"
  })
}

// ## Every change, and everything that can come between

// Rules 1 and 2 are the same, and the chief keeps a second section too. There are no cables, so
// every preview lists the same.
fn open_with_twins() -> StaffedEmbassy {
  staff = open_with_staff()
  _ = embassy.add_section(staff.post.admin, "Consular")
  embassy.grant(staff.post.admin, "ann", Grants { chief_of: [1, 2] })
  for _ in 0..2 { _ = staff.post.add_rule(Draft {}.body()) }
  staff
}

// Some differ only in spelling or order, or in where one field ends and the next begins.
fn drafts() -> List<Draft> {
  [
    Draft {},
    Draft { name: "politics" },
    Draft { condition: "true " },
    Draft { condition: "false" },
    Draft { condition: "not false" },
    Draft { name: "Politicsnot ", condition: "false" },
    Draft { readers: ["bob", "bob"] },
    Draft { readers: ["bob", "cy"] },
    Draft { readers: ["cy", "bob"] },
    Draft { roles: ["A", "B"] },
    Draft { roles: ["B", "A"] },
    Draft { roles: ["A,B"] },
  ]
}

test "a fingerprint is refused for every change but its own" {
  set_time_limit(120s)
  var changes = drafts().flat_map(draft => {
    [Change { id: none, draft: draft.body() }, Change { id: 1, draft: draft.body() }]
  })

  changes.extend([
    Change { section: 2, id: none, draft: Draft {}.body() },
    Change { id: 2, draft: Draft {}.body() },
    Change { id: 1, draft: none },
    Change { id: 2, draft: none },
  ])

  with_server(() => {
    ann = open_with_twins().ann
    before = rules_and_deliveries()
    for previewed in changes {
      query = query_for(previewed.preview(ann))
      for other in changes {
        if other != previewed { expect is_stale(other.save(ann, query)) }
      }
    }

    expect rules_and_deliveries() == before
  })
}

// The second edit saves a rule just as it was.
fn kinds_of_change(id: Int) -> List<Change> {
  [
    Change { id: none, draft: Draft {}.body() },
    Change { id, draft: Draft { readers: ["cy"] }.body() },
    Change { id, draft: Draft {}.body() },
    Change { id, draft: none },
  ]
}

test "a colleague's change only spoils a fingerprint if it gives that rule a version" {
  set_time_limit(120s)
  mine = kinds_of_change(1)[each(0..4)]
  theirs = kinds_of_change(each(1, 2))[each(0..4)]
  with_server(() => {
    StaffedEmbassy { ann, cy, .. } = open_with_twins()
    query = query_for(mine.preview(ann))
    expect theirs.save(cy).status() is 200 | 201

    before = rules_and_deliveries()
    saved = mine.save(ann, query)
    is_same_rule = mine.id is not none and mine.id == theirs.id
    if is_same_rule and theirs.draft is not none {
      expect is_stale(saved) and rules_and_deliveries() == before
    } else if is_same_rule and mine.draft is not none {
      expect saved.status() == 404 and rules_and_deliveries() == before
    } else {
      expect saved.status() == if mine.id is none { 201 } else { 200 }
    }
  })
}

test "of the chiefs who previewed one version and save at once, only one succeeds" {
  with_server(() => {
    StaffedEmbassy { post, ann, cy, .. } = open_with_twins()
    (chiefs, names) = ([ann, cy, post.chief], ["ann", "cy", "chief"])
    edits = names.map(name => Change { id: 1, draft: Draft { readers: [name] }.body() })
    queries = List.filled_by(3, at => query_for(edits[at].preview(chiefs[at])))
    statuses = tasks.map_index(3, at => edits[at].save(chiefs[at], queries[at]).status())
    expect statuses.sorted() == [200, 409, 409]

    saved = ann.get(post.rules)
    expect saved.int_at("items.0.version") == 2
    expect saved.text_at("items.0.readers.0") == names[statuses.find(200) else panic("no winner")]
  })
}

// Tests that a preview's fingerprint is good for just the change that was previewed.
import json { Json }
import keys
import server/scenarios { Reply }
import ./embassy {
  Cable, Staff, enroll, listed, open_with_staff, queue_of, rules_and_deliveries, send_and_wait,
  with_server,
}

with scenarios, Keys, keys.KeyChecks = embassy.server_keys()

data Draft is Json {
  name: Text = "Politics",
  condition: Text = "true",
  readers: List<Text> = ["bob"],
  roles: List<Text> = [],
}

fn Draft.body(self) -> Text { json.encode(self) }

fn query_for(preview: Reply) -> Text { "?preview={preview.text_at("fingerprint")}" }

fn is_stale(reply: Reply) -> Bool {
  reply.status() == 409 and reply.text_at("code") == "stale_preview"
}

test "a checked save doesn't undo a colleague's edit" {
  with_server(() => {
    Staff { post, ann, bob, cy } = open_with_staff()
    dee = enroll(post.admin, "dee")
    path = post.add_rule(Draft { readers: ["bob", "dee"] }.body())
    renamed = Draft { name: "Political", readers: ["bob", "dee"] }.body()
    early = query_for(ann.post("{path}/preview", renamed))
    expect cy.put(path, Draft {}.body()).int_at("version") == 2

    expect is_stale(ann.put("{path}{early}", renamed))
    expect ann.get(post.rules).int_at("items.0.version") == 2
    send_and_wait(post.comms, [Cable { reference: "T 1", classification: :top_secret }])
    expect queue_of(bob) == ["T 1"] and queue_of(dee).is_empty()

    for_bob = Draft { name: "Political" }.body()
    checked = "{path}{query_for(ann.post("{path}/preview", for_bob))}"
    saved = ann.put(checked, for_bob)
    expect saved.status() == 200 and saved.int_at("version") == 3
    expect is_stale(ann.put(checked, for_bob))
  })
}

test "an empty preview's fingerprint passes for no other change" {
  with_server(() => {
    Staff { post, ann, cy, .. } = open_with_staff()
    _ = enroll(post.admin, "dee")
    politics = Draft { condition: `tag = "PGOV"` }
    (first, second) = (post.add_rule(politics.body()), post.add_rule(politics.body()))
    renamed = Draft { ..politics, name: "Political" }
    renaming = query_for(ann.post("{first}/preview", renamed.body()))

    before = rules_and_deliveries()
    for other in [
      Draft { ..renamed, name: "Policy" },
      Draft { ..renamed, condition: `tag = "PREL"` },
      Draft { ..renamed, readers: ["bob", "dee"] },
      Draft { ..renamed, roles: ["DESK"] },
    ] {
      expect is_stale(ann.put("{first}{renaming}", other.body()))
    }

    expect is_stale(ann.put("{second}{renaming}", renamed.body()))
    expect is_stale(ann.post("{post.rules}{renaming}", renamed.body()))
    expect is_stale(ann.delete("{first}{renaming}"))
    expect rules_and_deliveries() == before

    deleting = query_for(ann.get("{second}/preview-delete"))
    expect cy.put(second, renamed.body()).status() == 200
    send_and_wait(post.comms, [Cable { reference: "E 1", tags: ["ECON"] }])
    expect is_stale(ann.delete("{second}{deleting}"))
    expect ann.put("{first}{renaming}", renamed.body()).status() == 200
  })
}

test "a colleague's repeated deletion of hidden deliveries doesn't spoil a fingerprint" {
  with_server(() => {
    Staff { post, ann, cy, .. } = open_with_staff()
    path = post.add_rule(Draft {}.body())
    send_and_wait(post.comms, [Cable { reference: "T 1", classification: :top_secret }])
    expect ann.delete(path).status() == 200
    shown = ann.get("{path}/preview-delete")
    expect listed(shown).is_empty()

    expect cy.delete(path).int_at("summary.removed") == 1
    expect ann.get("{path}/preview-delete").body == shown.body
    deleted = ann.delete("{path}{query_for(shown)}")
    expect deleted.status() == 200 and deleted.json_at("summary") == `{"added":0,"removed":0}`
  })
}

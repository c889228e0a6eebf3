// Tests that odd text in a request is either accepted, or refused by the name of its field.
import json { Tree }
import keys
import server/scenarios { TestClient }
import ./embassy { Cable, Embassy, Grants, open_embassy, rule, with_server }

with scenarios, Keys, keys.KeyChecks = embassy.server_keys()

// `prose` are the fields that may have any character but NUL. The rest have a spelling to keep to.
data Sample { client: TestClient, method: Text, path: Text, body: Text, prose: List<Text> = [] }

// A good request to each route that saves text or previews it. NUMBER is new each time.
fn samples(post: Embassy) -> List<Sample> {
  draft = rule("true", readers: ["chief"], roles: ["DESK"])
  path = post.add_rule(draft)
  cables = ["A", "B"].map(name => {
    Cable { reference: "{name} NUMBER", caveats: ["NODIS"], cites: some(["C"]) }
  })

  var all: List<Sample> = [
    Sample {
      client: post.comms,
      method: "POST",
      path: "/batches",
      body: json.object().put("cables", cables).finish(),
      prose: ["cables[0].subject", "cables[0].body", "cables[1].subject", "cables[1].body"],
    },
    Sample {
      client: post.admin,
      method: "POST",
      path: "/sections",
      body: `{"name": "Consular"}`,
      prose: ["name"],
    },
    Sample { client: post.admin, method: "POST", path: "/officers", body: `{"name": "ann"}` },
    Sample {
      client: post.admin,
      method: "PUT",
      path: "/officers/comms",
      body: json.encode(Grants { caveats: ["NODIS"], roles: ["DESK"] }),
    },
  ]

  for (method, to) in [
    ("POST", post.rules),
    ("POST", "{post.rules}/preview"),
    ("PUT", path),
    ("POST", "{path}/preview"),
  ] {
    all.push(Sample { client: post.chief, method, path: to, body: draft, prose: ["name"] })
  }

  all
}

// For each string in the tree, its field and a copy of the tree that has `text` in its place.
fn replacements(tree: Tree, field: Str, text: Str) -> List<(Text, Tree)> {
  var found = List<(Text, Tree)>()
  match tree {
    :text(_) => found.push((copy field, :text(text)))
    :list(items) => for at, item in items {
      for (inner, replaced) in replacements(item, "{field}[{at}]", text) {
        var changed = copy items
        changed[at] = replaced
        found.push((inner, :list(changed)))
      }
    }
    :object(fields) => for at, name in fields.names {
      for (inner, replaced) in replacements(fields.values[at], "{field}.{name}", text) {
        var changed = copy tree
        _ = changed.put(name, replaced)
        found.push((inner, changed))
      }
    }
    else => {}
  }

  found
}

// A condition's parser words its own refusals.
table as_condition(text: Str) -> Str {
  "\t\r\n" => "is blank"
  "😀"     => "the fields are"
  else     => "at byte"
}

test "odd text in any field is accepted if it can be kept, and is otherwise refused by name" {
  odd = each("\0", "\0a", "a\0", "é\0é", "\u{1}", "\t\r\n", "\u{7f}\u{ffff}", `\u0000`, "😀")
  with_server(() => {
    for sample in samples(open_embassy()) {
      tree = Tree.read_json(sample.body) else panic("not JSON")
      for at, (dotted, changed) in replacements(tree, "", odd) {
        field = dotted.trim_prefix(".")
        body = changed.json().replace("NUMBER", "{at}")
        reply = sample.client.call(sample.method, sample.path, body)
        if sample.prose.has(field) and not odd.contains("\0") {
          expect reply.status() is 200..=202
        } else if field == "condition" {
          expect reply.status() == 400 and reply.text_at("error").contains(as_condition(odd))
        } else {
          expect reply.status() == 400 and reply.text_at("error").starts_with("{field}: ")
          expect reply.text_at("field") == field
        }
      }
    }
  })
}

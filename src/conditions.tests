import keys
import server/scenarios
import ./embassy { Embassy, Grants, listed, open_embassy, rule, send_and_wait, with_server }
import ./markings { Markings }
import ./model { Formula, Message, Pick, Word }

fn from_paris() -> Envelope {
  Envelope {
    originator: "PARIS",
    tags: ["PGOV", "PREL"],
    precedence: :immediate,
    markings: Markings { classification: :secret, caveats: ["NOFORN"] },
  }
}

test "conditions that match" {
  text = each(
    `true`,
    `originator in ("BERLIN", "PARIS")`,
    `tag = "PGOV" and tag = "PREL"`,
    `tag != "ECON"`,
    `caveat = "NOFORN"`,
    `precedence > "priority" and precedence < "flash"`,
    `classification >= "confidential"`,
    `not (originator = "ROME" or classification = "top_secret")`,
  )
  expect parse(text).matches(from_paris())
}

test "conditions that don't match" {
  text = each(
    `false`,
    `originator = "PAR"`,
    `tag = "GOV"`,
    `tag != "PGOV"`,
    `tag not in ("ECON", "PREL")`,
    `caveat = "PGOV"`,
    `precedence >= "flash"`,
    `classification <= "confidential"`,
  )
  expect not parse(text).matches(from_paris())
}

test "a condition that's probably a slip is refused" {
  text = each(
    "",
    `tag =`,
    `tag`,
    `tag = null`,
    `not tag = "pgov"`,
    `tag = "PGOV|PREL"`,
    `tag contains "P"`,
    `tag = originator`,
    `"PGOV" = tag`,
    `tag.any()`,
    `subject = "VISIT"`,
    `cites = "A 1"`,
    `tag_list = "PGOV"`,
    `precedence = "secret"`,
    `precedence = 2`,
    `classification like "secret"`,
  )
  expect parse(text) fails error.Error { status: 400, .. }
}

test "a condition of any depth is refused, or can be tested" {
  depth = each(0..150)
  text = `tag = "X" or not (`.repeat(depth) + `tag in ("X", "PGOV")` + ")".repeat(depth)
  condition = parse(text) catch error.Error { status: 400, .. } {
    expect depth > 10
    return
  }

  expect condition.matches(from_paris()) == (depth % 2 == 0)
}

fn envelope_of(message: Message) -> Envelope {
  cable = message.cable("A")
  Envelope {
    originator: cable.originator,
    tags: cable.tags,
    precedence: cable.precedence,
    markings: Markings { classification: cable.classification, caveats: cable.caveats },
  }
}

test "a condition picks the cables that the model does" (pick: Pick, message: Message) {
  condition = parse(pick.text())
  for tried in model.assorted_messages() + [message] {
    expect condition.matches(envelope_of(tried)) == pick.picks(tried)
  }
}

// ## In SQL

fn with_assorted_cables(scene: fn(Embassy)) {
  with_server(() => {
    post = open_embassy()
    every_caveat = Word.all.map(word => copy word.code)
    embassy.grant(post.admin, "chief", Grants { caveats: every_caveat, chief_of: [1] })
    messages = model.assorted_messages()
    send_and_wait(post.comms, List.filled_by(messages.size, at => messages[at].cable("{at}")))
    scene(post)
  })
}

// A preview lists a cable only if both SQL and the evaluator in memory pick it. So if either picks
// one too many, that only shows as one too few for the opposite condition.
fn check_previews(post: Embassy, formula: Formula) {
  for tried in [formula, :opposite(formula)] {
    var expected = List<Text>()
    for at, message in model.assorted_messages() {
      if tried.picks(message) { expected.push("{at} +chief") }
    }

    shown = post.chief.post("{post.rules}/preview", rule(tried.text(), readers: ["chief"]))
    expect listed(shown) == expected
  }
}

// A list's `where` is only tested in SQL.
fn check_searches(post: Embassy, formula: Formula) {
  var expected = List<Text>()
  for at, message in model.assorted_messages() {
    if formula.picks(message) { expected.push("{at}") }
  }

  for list in ["/queue", "/receipts"] {
    found = post.chief.get("{list}?where={formula.text().percent_encode()}")
    expect embassy.references_on(found).sorted() == expected.sorted()
  }
}

test "each comparison finds the same cables in SQL, in memory and in the model"
    with scenarios, Keys, keys.KeyChecks = embassy.server_keys() {
  set_time_limit(120s)
  with_assorted_cables(post => {
    for single in model.every_test() { check_previews(post, :one(single)) }
  })
}

test "generated conditions find the same cables in SQL, in memory and in the model" (
  picks: [Pick; 10],
) with scenarios, Keys, keys.KeyChecks = embassy.server_keys() {
  set_time_limit(120s)
  with_assorted_cables(post => {
    for pick in picks { check_previews(post, pick) }
  })
}

test "a list's condition finds the cables that the model does" (picks: [Pick; 10])
    with scenarios, Keys, keys.KeyChecks = embassy.server_keys() {
  set_time_limit(120s)
  with_assorted_cables(post => {
    _ = post.add_rule(rule("true", readers: ["chief"]))
    for pick in picks { check_searches(post, pick) }
  })
}

test "no cable's tag is in an empty list, whether or not it has any"
    with scenarios, Keys, keys.KeyChecks = embassy.server_keys() {
  with_server(() => {
    post = embassy.open_with_staff().post
    send_and_wait(post.comms, [
      embassy.Cable { reference: "A 1" },
      embassy.Cable { reference: "A 2", tags: [] },
    ])

    for (condition, added) in [("tag in ()", 0), ("tag not in ()", 2)] {
      shown = post.chief.post("{post.rules}/preview", rule(condition, readers: ["bob"]))
      expect shown.int_at("summary.added") == added
    }
  })
}

// SQL's limit is lower than the parser's, so a rule that only parses mustn't be saved.
test "a deep condition is previewed and saved rightly, or refused by both"
    with scenarios, Keys, keys.KeyChecks = embassy.server_keys() {
  set_time_limit(120s)
  opening = each("not (", "tag='X' or not (", "not (tag!='X' and ", "tag!='X' and (tag='X' or ")
  with_server(() => {
    post = open_embassy()
    send_and_wait(post.comms, [embassy.Cable { reference: "A" }])
    path = post.add_rule(rule("false", readers: ["chief"]))
    for depth in 0..60 {
      text = opening.repeat(depth) + `tag not in ("X", "Y")` + ")".repeat(depth)
      draft = rule(text, readers: ["chief"])
      (shown, saved) = (post.chief.post("{path}/preview", draft), post.chief.put(path, draft))
      expect post.chief.get("/queue?where={text.percent_encode()}").status() == shown.status()
      if shown.status() != 200 {
        expect depth > 20 and shown.status() == 400 and saved.status() == 400
        continue
      }

      is_match = depth % 2 == 0 or not opening.contains("not")
      expect saved.json_at("summary") == shown.json_at("summary")
      expect embassy.queue_of(post.chief).size == if is_match { 1 } else { 0 }
    }
  })
}

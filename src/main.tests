// Tests of the whole server against the rules in NOTES.md.
import json
import keys
import server/access_test { Customer }
import server/scenarios { Reply, TestClient }
import server/test_db
import ./embassy {
  Change, Embassy, Grants, enroll, grant, listed, open_embassy, send_and_wait, with_server,
}
import ./model { Holding, Message, Person, Policy, Word }
import ./envelopes
import ./markings

with scenarios, Keys, keys.KeyChecks = embassy.server_keys()

// What the model knows. A cable's reference is its position, and a rule's id is one more than its.
type World {
  holdings: [Holding; 3],
  messages: List<Message> = [],
  versions: List<List<Policy>> = [],
  live_ids: List<Int> = [],
}

// Each delivery that the rules call for, as "REFERENCE reader".
fn World.expected(self) -> Set<Text> {
  var deliveries = Set<Text>()
  for at, message in @messages {
    for person in Person.all {
      holding = @holdings[Int(person)]
      is_admitted = @live_ids.any(id => {
        (@versions[id - 1].last() else panic("no version")).admits(message, person, holding)
      })

      if is_admitted and holding.may_see(message) { deliveries.add("{at} {person.name}") }
    }
  }

  deliveries
}

// Reads everyone's queue, and checks the rule that each delivery records.
fn World.observed(self, clients: [TestClient]) -> Set<Text> {
  var deliveries = Set<Text>()
  for person in Person.all {
    page = clients[Int(person)].get("/queue")
    for item in 0..page.int_at("items.size") {
      at = page.text_at("items.{item}.reference").to_int() else panic("not a position")
      expect not deliveries.has("{at} {person.name}")
      deliveries.add("{at} {person.name}")

      id = page.int_at("items.{item}.admitted_by.rule_id")
      recorded = @versions[id - 1][page.int_at("items.{item}.admitted_by.version") - 1]
      expect @live_ids.has(id) and recorded.admits(@messages[at], person, @holdings[Int(person)])
    }
  }

  deliveries
}

type Action = send(Message, Message) | add(Policy) | replace(u8, Policy) | delete(u8)

fn World.send(edit self, post: Embassy, messages: [Message]) {
  cables = List.filled_by(messages.size, at => messages[at].cable("{@messages.size + at}"))
  send_and_wait(post.comms, cables)
  @messages.extend(messages)
}

// Takes the action in the server and in the model. Returns its preview, if it changed a rule.
fn World.act(edit self, post: Embassy, action: Action) -> Reply? {
  change = match action {
    :send(first, second) => {
      @send(post, [first, second])
      return none
    }
    :add(policy) => {
      @versions.push([policy])
      @live_ids.push(@versions.size)
      Change { id: none, draft: policy.body() }
    }
    :replace(choice, policy) => {
      if @live_ids.is_empty() { return none }
      id = @live_ids[Int(choice) % @live_ids.size]
      @versions[id - 1].push(policy)
      Change { id, draft: policy.body() }
    }
    :delete(choice) => {
      if @live_ids.is_empty() { return none }
      Change { id: @live_ids.remove(Int(choice) % @live_ids.size), draft: none }
    }
  }

  (shown, _) = change.preview_and_save(post.chief)
  shown
}

fn difference(before: Set<Text>, after: Set<Text>) -> List<Text> {
  added = after.difference(before).map(delivery => delivery.replace(" ", " +"))
  removed = before.difference(after).map(delivery => delivery.replace(" ", " -"))
  (added + removed).sorted()
}

test "queues and previews agree with the model" (
  holdings: [Holding; 3],
  first: [Message; 6],
  policies: [Policy; 2],
  then: [Action; 8],
) {
  set_time_limit(5m)
  with_server(() => {
    post = open_embassy()
    every_caveat = Word.all.map(word => copy word.code)
    grant(post.admin, "chief", Grants { caveats: every_caveat, chief_of: [1] })
    clients = Person.all.map(person => {
      enroll(post.admin, person.name, holdings[Int(person)].grants())
    })

    var world = World { holdings }, before = Set<Text>()
    world.send(post, first)
    for action in policies.map(policy => Action.add(policy)) + then {
      preview = world.act(post, action)
      after = world.observed(clients)
      expect after == world.expected()
      if preview is some(shown) { expect listed(shown).sorted() == difference(before, after) }
      before = after
    }
  })
}

// A rule may name any officer, which the access test takes for a leak if only one section has used
// that name. So both sections' rules name both of these.
const chiefs: List<Text> = ["chief2", "chief3"]

// Each section's rules admit both sections' officers, so only a caveat keeps their cables apart.
// The names of sections and chiefs are no secret, so they don't have `name` in them.
fn set_up_section(name: Str) -> Customer {
  (admin, comms, code) = (embassy.log_in("admin"), embassy.log_in("comms"), name.upper_ascii())
  id = admin.get("/sections").int_at("items.size") + 1
  rules = embassy.add_section(admin, "Section {id}")
  officer = "chief{id}"
  password = embassy.password_of(officer)
  _ = enroll(admin, officer, Grants { caveats: [code], roles: ["DESK"], chief_of: [id] }).post(
    "/password",
    json.object().put("old_password", password).put("password", password).finish(),
  )

  // Previews list these officers, so the test can tell whose a preview is.
  for role in ["DESK", "DUTY"] {
    reader = "{name}-{role.lower_ascii()}"
    _ = embassy.invite(admin, reader)
    grant(admin, reader, Grants { caveats: [code], roles: [role] })
  }

  chief = embassy.log_in(officer)
  for operator in ["=", "!="] {
    condition = "caveat = '{code}' and precedence {operator} 'flash'"
    _ = chief.post(rules, embassy.rule(condition, readers: chiefs, roles: ["DESK"]))
  }

  send_and_wait(comms, List.filled_by(4, at => embassy.Cable {
    reference: "{code} {at}",
    tags: ["PGOV", "PREL"],
    precedence: envelopes.Precedence.all[at],
    classification: markings.Classification.all[at],
    caveats: [code, code],
    subject: "For {name}",
    body: "Only {name} may read this.",
    cites: ["{code} {(at + 1) % 4}", "{code} {(at + 2) % 4}"],
  }))

  // The first rule gets a second version, so that its versions have a second page.
  saved = chief.get(rules)
  path = "{rules}/{saved.int_at("items.0.rule_id")}"
  _ = chief.put(path, embassy.rule(saved.text_at("items.0.condition"), chiefs, ["DESK"]))

  // Each of these lists some of the section's cables.
  _ = chief.post("{rules}/preview", embassy.rule("true", roles: ["DUTY"]))
  _ = chief.post("{path}/preview", embassy.rule("false", roles: ["DUTY"]))
  expect chief.get("{path}/preview-delete").contains(name)

  for list in ["/queue", "/receipts"] {
    expect chief.get("{list}?where=true&reference={code}%200").contains("{code} 0")
  }

  for list in ["/queue", "/receipts", "/sections", "/sections/{id}/readers", "{path}/versions"] {
    _ = chief.get("{list}?after={chief.get("{list}?limit=1").text_at("next")}")
  }

  Customer {
    people: [chief],
    staff: [admin, comms],
    staff_only: ["POST /sections", "/officers/*", "/batches/*"],
    refused: [(comms, "/sections/:section/*")],
    never_changes: [([chief], "select * from officer"), ([chief], "select * from cable")],
  }
}

fn with_communicator(scene: fn()) {
  with_server(() => {
    admin = embassy.log_in("admin")
    _ = embassy.add_section(admin, "Front office")
    for name in chiefs { _ = embassy.invite(admin, name) }
    _ = enroll(admin, "comms", Grants { is_communicator: true })
    scene()
  })
}

// These two find each route by themselves, and fail if a chief can reach another section's rules or
// another officer's cables. Saves have their own, since they would empty the previews in the first.
test "each route but the saves keeps sections and queues apart" {
  set_time_limit(5m)
  access_test.run(
    with_communicator,
    set_up_section,
    read_rows: test_db.rows,
    except: allowed() + [
      :untested("POST /sections/:section/rules"),
      :untested("PUT DELETE /sections/:section/rules/:id"),
    ],
  )
}

test "each save keeps sections apart" {
  set_time_limit(5m)
  access_test.run(
    with_communicator,
    set_up_saves,
    read_rows: test_db.rows,
    except: allowed()
      + [:untested("/* except /sections/:section/rules /sections/:section/rules/:id")],
  )
}

fn allowed() -> List<access_test.Exception> {
  [
    :shared_input("POST /join", "code"),
    :shared_reply("GET /sections"),
    :shared_reply("GET /sections/:section/readers"),

    // Two sections may happen to write the same condition.
    :shared_input("POST PUT /sections/:section/rules/*", "condition"),
  ]
}

fn set_up_saves(name: Str) -> Customer {
  customer = set_up_section(name)
  chief = customer.people[0]
  section = chief.get("/me").int_at("chief_of.0")
  draft = embassy.rule("false", readers: chiefs, name: "The rule of {name}")
  (_, added) = Change { section, id: none, draft }.preview_and_save(chief)
  id = added.int_at("rule_id")

  // The access test repeats these calls, and an edit with a fingerprint would only work once.
  expect Change { section, id, draft }.save(chief).status() == 200
  _ = Change { section, id, draft: none }.preview_and_save(chief)
  customer
}

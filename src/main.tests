// Tests of the whole server against the rules in NOTES.md.
import json
import keys
import server/access_test { Customer }
import server/scenarios { Reply, TestClient }
import ./embassy {
  Embassy, Grants, enroll, grant, listed, open_embassy, send_and_wait, with_server,
}
import ./model { Holding, Message, Person, Policy, Word }
import ./envelopes
import ./markings

with scenarios, Keys, keys.KeyChecks = embassy.server_keys()

// What the model knows. A cable's reference is its position, and a rule's id is one more than its.
type World {
  holdings: [Holding; 3],
  messages: List<Message> = [],
  versions: List<List<Policy>> = [],
  live_ids: List<Int> = [],
}

// Each delivery that the rules call for, as "REFERENCE reader".
fn World.expected(self) -> Set<Text> {
  var deliveries = Set<Text>()
  for at, message in @messages {
    for person in Person.all {
      holding = @holdings[Int(person)]
      is_admitted = @live_ids.any(id => {
        (@versions[id - 1].last() else panic("no version")).admits(message, person, holding)
      })

      if is_admitted and holding.may_see(message) { deliveries.add("{at} {person.name}") }
    }
  }

  deliveries
}

// Reads everyone's queue, and checks the rule that each delivery records.
fn World.observed(self, clients: [TestClient]) -> Set<Text> {
  var deliveries = Set<Text>()
  for person in Person.all {
    page = clients[Int(person)].get("/queue")
    for item in 0..page.int_at("items.size") {
      at = page.text_at("items.{item}.reference").to_int() else panic("not a position")
      expect not deliveries.has("{at} {person.name}")
      deliveries.add("{at} {person.name}")

      id = page.int_at("items.{item}.admitted_by.rule_id")
      recorded = @versions[id - 1][page.int_at("items.{item}.admitted_by.version") - 1]
      expect @live_ids.has(id) and recorded.admits(@messages[at], person, @holdings[Int(person)])
    }
  }

  deliveries
}

type Action = send(Message, Message) | add(Policy) | replace(u8, Policy) | delete(u8)

fn World.send(edit self, post: Embassy, messages: [Message]) {
  cables = List.filled_by(messages.size, at => messages[at].cable("{@messages.size + at}"))
  send_and_wait(post.comms, cables)
  @messages.extend(messages)
}

// Takes the action in the server and in the model. Returns its preview, if it changed a rule.
fn World.act(edit self, post: Embassy, action: Action) -> Reply? {
  match action {
    :send(first, second) => {
      @send(post, [first, second])
      none
    }
    :add(policy) => {
      shown = post.chief.post("{post.rules}/preview", policy.body())
      expect post.chief.post(as_shown(post.rules, shown), policy.body()).status() == 201
      @versions.push([policy])
      @live_ids.push(@versions.size)
      shown
    }
    :replace(choice, policy) => {
      if @live_ids.is_empty() { return none }
      id = @live_ids[Int(choice) % @live_ids.size]
      shown = post.chief.post("{post.rules}/{id}/preview", policy.body())
      expect post.chief.put(as_shown("{post.rules}/{id}", shown), policy.body()).status() == 200
      @versions[id - 1].push(policy)
      shown
    }
    :delete(choice) => {
      if @live_ids.is_empty() { return none }
      id = @live_ids.remove(Int(choice) % @live_ids.size)
      shown = post.chief.get("{post.rules}/{id}/preview-delete")
      expect post.chief.delete(as_shown("{post.rules}/{id}", shown)).status() == 200
      shown
    }
  }
}

fn as_shown(path: Str, preview: Reply) -> Text { "{path}?preview={preview.text_at("fingerprint")}" }

fn difference(before: Set<Text>, after: Set<Text>) -> List<Text> {
  added = after.difference(before).map(delivery => delivery.replace(" ", " +"))
  removed = before.difference(after).map(delivery => delivery.replace(" ", " -"))
  (added + removed).sorted()
}

test "queues and previews agree with the model" (
  holdings: [Holding; 3],
  first: [Message; 6],
  policies: [Policy; 2],
  then: [Action; 8],
) {
  set_time_limit(5m)
  with_server(() => {
    post = open_embassy()
    every_caveat = Word.all.map(word => copy word.code)
    grant(post.admin, "chief", Grants { caveats: every_caveat, chief_of: [1] })
    clients = Person.all.map(person => {
      enroll(post.admin, person.name, holdings[Int(person)].grants())
    })

    var world = World { holdings }, before = Set<Text>()
    world.send(post, first)
    for action in policies.map(policy => Action.add(policy)) + then {
      preview = world.act(post, action)
      after = world.observed(clients)
      expect after == world.expected()
      if preview is some(shown) { expect listed(shown).sorted() == difference(before, after) }
      before = after
    }
  })
}

// Each section's rules admit both chiefs, so only a caveat keeps their cables apart. The names of
// sections and officers are no secret, so they don't have `name` in them.
fn set_up_section(name: Str) -> Customer {
  (admin, comms, code) = (embassy.log_in("admin"), embassy.log_in("comms"), name.upper_ascii())
  id = admin.get("/sections").int_at("items.size") + 1
  rules = embassy.add_section(admin, "Section {id}")
  officer = "chief{id}"
  password = embassy.password_of(officer)
  _ = enroll(admin, officer, Grants { caveats: [code], roles: ["DESK"], chief_of: [id] }).post(
    "/password",
    json.object().put("old_password", password).put("password", password).finish(),
  )

  chief = embassy.log_in(officer)
  for operator in ["=", "!="] {
    condition = "caveat = '{code}' and precedence {operator} 'flash'"
    _ = chief.post(rules, embassy.rule(condition, roles: ["DESK"]))
  }

  send_and_wait(comms, List.filled_by(4, at => embassy.Cable {
    reference: "{code} {at}",
    tags: ["PGOV", "PREL"],
    precedence: envelopes.Precedence.all[at],
    classification: markings.Classification.all[at],
    caveats: [code, code],
    subject: "For {name}",
    body: "Only {name} may read this.",
  }))

  _ = chief.get("/queue?after={chief.get("/queue?limit=1").text_at("next")}")
  Customer {
    people: [chief],
    staff: [admin, comms],
    staff_only: ["POST /sections", "/officers/*", "/batches/*"],
  }
}

fn with_communicator(scene: fn()) {
  with_server(() => {
    _ = enroll(embassy.log_in("admin"), "comms", Grants { is_communicator: true })
    scene()
  })
}

// This finds each route by itself, and fails if a chief can reach another section's rules or
// another officer's cables.
test "each route keeps sections and queues apart" {
  set_time_limit(5m)
  access_test.run(with_communicator, set_up_section, [
    :shared_input("POST /join", "code"),
    :shared_reply("GET /sections"),
    :shared_reply("GET /sections/:section/readers"),

    // A rule may name any officer, which this test takes for a leak even if `readers` is listed as
    // a shared input. rules.tests checks that these routes keep sections apart.
    :shared("POST PUT /sections/:section/rules/*"),
  ])
}

// Tests of the whole server against the rules in NOTES.md.
import keys
import server/scenarios { Reply, TestClient }
import ./embassy {
  Embassy, Grants, enroll, grant, listed, open_embassy, send_and_wait, with_server,
}
import ./model { Holding, Message, Person, Policy, Word }

with scenarios, Keys, keys.KeyChecks = embassy.server_keys()

// What the model knows. A cable's reference is its position, and a rule's id is one more than its.
type World {
  holdings: [Holding; 3],
  messages: List<Message> = [],
  versions: List<List<Policy>> = [],
  live_ids: List<Int> = [],
}

// Each delivery that the rules call for, as "REFERENCE reader".
fn World.expected(self) -> Set<Text> {
  var deliveries = Set<Text>()
  for at, message in @messages {
    for person in Person.all {
      holding = @holdings[Int(person)]
      is_admitted = @live_ids.any(id => {
        (@versions[id - 1].last() else panic("no version")).admits(message, person, holding)
      })

      if is_admitted and holding.may_see(message) { deliveries.add("{at} {person.name}") }
    }
  }

  deliveries
}

// Reads everyone's queue, and checks the rule that each delivery records.
fn World.observed(self, clients: [TestClient]) -> Set<Text> {
  var deliveries = Set<Text>()
  for person in Person.all {
    page = clients[Int(person)].get("/queue")
    for item in 0..page.int_at("items.size") {
      at = page.text_at("items.{item}.reference").to_int() else panic("not a position")
      expect not deliveries.has("{at} {person.name}")
      deliveries.add("{at} {person.name}")

      id = page.int_at("items.{item}.admitted_by.rule_id")
      recorded = @versions[id - 1][page.int_at("items.{item}.admitted_by.version") - 1]
      expect @live_ids.has(id) and recorded.admits(@messages[at], person, @holdings[Int(person)])
    }
  }

  deliveries
}

type Action = send(Message, Message) | add(Policy) | replace(u8, Policy) | delete(u8)

fn World.send(edit self, post: Embassy, messages: [Message]) {
  cables = List.filled_by(messages.size, at => messages[at].cable("{@messages.size + at}"))
  send_and_wait(post.comms, cables)
  @messages.extend(messages)
}

// Takes the action in the server and in the model. Returns its preview, if it changed a rule.
fn World.act(edit self, post: Embassy, action: Action) -> Reply? {
  match action {
    :send(first, second) => {
      @send(post, [first, second])
      none
    }
    :add(policy) => {
      shown = post.chief.post("{post.rules}/preview", policy.body())
      expect post.chief.post(as_shown(post.rules, shown), policy.body()).status() == 201
      @versions.push([policy])
      @live_ids.push(@versions.size)
      shown
    }
    :replace(choice, policy) => {
      if @live_ids.is_empty() { return none }
      id = @live_ids[Int(choice) % @live_ids.size]
      shown = post.chief.post("{post.rules}/{id}/preview", policy.body())
      expect post.chief.put(as_shown("{post.rules}/{id}", shown), policy.body()).status() == 200
      @versions[id - 1].push(policy)
      shown
    }
    :delete(choice) => {
      if @live_ids.is_empty() { return none }
      id = @live_ids.remove(Int(choice) % @live_ids.size)
      shown = post.chief.get("{post.rules}/{id}/preview-delete")
      expect post.chief.delete(as_shown("{post.rules}/{id}", shown)).status() == 200
      shown
    }
  }
}

fn as_shown(path: Str, preview: Reply) -> Text { "{path}?preview={preview.text_at("fingerprint")}" }

fn difference(before: Set<Text>, after: Set<Text>) -> List<Text> {
  added = after.difference(before).map(delivery => delivery.replace(" ", " +"))
  removed = before.difference(after).map(delivery => delivery.replace(" ", " -"))
  (added + removed).sorted()
}

test "queues and previews agree with the model" (
  holdings: [Holding; 3],
  first: [Message; 6],
  policies: [Policy; 2],
  then: [Action; 8],
) {
  set_time_limit(120s)
  with_server(() => {
    post = open_embassy()
    every_caveat = Word.all.map(word => copy word.code)
    grant(post.admin, "chief", Grants { caveats: every_caveat, chief_of: [1] })
    clients = Person.all.map(person => {
      enroll(post.admin, person.name, holdings[Int(person)].grants())
    })

    var world = World { holdings }, before = Set<Text>()
    world.send(post, first)
    for action in policies.map(policy => Action.add(policy)) + then {
      preview = world.act(post, action)
      after = world.observed(clients)
      expect after == world.expected()
      if preview is some(shown) { expect listed(shown).sorted() == difference(before, after) }
      before = after
    }
  })
}

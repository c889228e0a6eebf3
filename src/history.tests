// Generated histories of an embassy with two sections, in which grants change and cables grow old.
// Who has a cable then depends on the order of events, so this follows NOTES.md step by step.
import json
import keys
import server/scenarios { Reply, TestClient, day, move_clock }
import server/test_db
import ./embassy {
  Cable, Change, Grants, enroll, grant, listed, log_in, send_and_wait, with_server,
}
import ./envelopes { Precedence }
import ./markings { Classification }
import ./model { Holding, Message, Person, Policy, Word, Words }

with scenarios, Keys, keys.KeyChecks = embassy.server_keys()

// The senior chief is cleared for everything, and keeps both sections' rules. The junior is Cy, who
// is a chief of the second section and a reader too, so their clearance changes.
type Author = senior_in_first | senior_in_second | junior

fn Author.section(self) -> Int {
  if self is :senior_in_first { 1 } else { 2 }
}

type Regrant = role(Word) | caveat(Word) | level(Classification) | activity

// It cites a few of the first twelve cables, which needn't have been sent.
data Draft { message: Message, cites: [u8; 3] }

// A u8 chooses among the rules of the author's section, or among the cables.
type Event =
  | save_again(Author, u8)
  | regrant(Person, Regrant)
  | replace(Author, u8, Policy)
  | add(Author, Policy)
  | delete(Author, u8)
  | delete_again(Author, u8)
  | send(Draft, Draft)
  | acknowledge(Person, [u8; 3])
  | pass_four_days

// ## The model

data Officer { holding: Holding, is_active: Bool }
data SavedRule { section: Int, versions: List<Policy>, is_deleted: Bool }
data SentCable { message: Message, cites: List<Int>, days_old: Int }
data Record { rule_id: Int, version: Int }

// A cable's reference is its position, and a rule's id is one more than its.
type History {
  officers: List<Officer>,
  rules: List<SavedRule> = [],
  cables: List<SentCable> = [],
  deliveries: Map<(Int, Person), Record> = Map(),
  last_recorded: Map<(Int, Person), Record> = Map(),
  acknowledged_at: Map<(Int, Person), Text> = Map(),
}

fn History.can_read(self, at: Int, person: Person) -> Bool {
  officer = @officers[Int(person)]
  officer.is_active
    and @deliveries.has((at, person))
    and officer.holding.may_see(@cables[at].message)
}

fn Draft.sent_as(self, at: Int) -> SentCable {
  var cites = List<Int>()
  for choice in @cites { cites.push_unique(Int(choice) % 12) }
  SentCable { message: @message, cites: cites.filter(cited => cited != at), days_old: 0 }
}

// Whether the person is cleared for the cable, and the rule admits them. They needn't be active.
fn History.may_keep(self, rule_id: Int, at: Int, person: Person) -> Bool {
  (rule, officer, message) = (@rules[rule_id - 1], @officers[Int(person)], @cables[at].message)
  not rule.is_deleted
    and officer.holding.may_see(message)
    and rule.versions[rule.versions.size - 1].admits(message, person, officer.holding)
}

// The rule's current version, if by that the person should be given the cable.
fn History.admission(self, rule_id: Int, at: Int, person: Person) -> Record? {
  if not (@officers[Int(person)].is_active and @may_keep(rule_id, at, person)) { return none }
  Record { rule_id, version: @rules[rule_id - 1].versions.size }
}

fn History.deliver_by_oldest_rule(edit self, at: Int, person: Person) {
  _ = @deliveries.swap_remove((at, person))
  for rule_id in 1..=@rules.size {
    @deliveries[(at, person)] = @admission(rule_id, at, person) else continue
    return
  }
}

fn History.catch_up(edit self, author: Author, rule_id: Int) {
  for at in 0..@cables.size {
    is_hidden =
      author is :junior and not @officers[Int(Person.cy)].holding.may_see(@cables[at].message)
    if is_hidden or @cables[at].days_old > 7 { continue }

    for person in Person.all {
      if @deliveries.get((at, person)) is some(held) {
        if held.rule_id == rule_id and not @may_keep(rule_id, at, person) {
          @deliver_by_oldest_rule(at, person)
        }
      } else if @admission(rule_id, at, person) is some(record) {
        @deliveries[(at, person)] = record
      }
    }
  }
}

fn Officer.change(edit self, regrant: Regrant) {
  match regrant {
    :role(word) => @holding.roles.toggle(word)
    :caveat(word) => @holding.caveats.toggle(word)
    :level(level) => @holding.level = level
    :activity => @is_active = not @is_active
  }
}

fn History.choose_rule(self, author: Author, choice: u8, is_deleted: Bool = false) -> Int? {
  var ids = List<Int>()
  for at, rule in @rules {
    if rule.section == author.section() and rule.is_deleted == is_deleted { ids.push(at + 1) }
  }

  if ids.is_empty() { none } else { ids[Int(choice) % ids.size] }
}

// ## The server

// Everyone who is active is signed in.
type Clients { by_name: Map<Text, TestClient> = Map() }

fn Clients.of(edit self, name: Str) -> TestClient {
  @by_name.get_or_insert_by(name, () => log_in(name))
}

fn Officer.grants(self, person: Person) -> Grants {
  Grants {
    ..@holding.grants(),
    is_active: @is_active,
    chief_of: if person is :cy { [2] } else { [] },
  }
}

fn SentCable.cable(self, at: Int) -> Cable {
  Cable { ..@message.cable("{at}"), subject: "About {at}", cites: @cites.map(cited => "{cited}") }
}

// Each delivery that's saved, as "REFERENCE reader" with the rule that it records. A reader's queue
// may hide some of these.
fn saved_deliveries() -> Map<Text, Text> {
  rows = test_db.rows("""
    select reference || ' ' || reader, rule_id || '.' || version
    from delivery join cable on cable.id = cable_id where withdrawn_at is null
    """)

  Map.of(rows, row => (row[0] else panic("no reader"), row[1] else panic("no rule")))
}

// Checks that a save does just what its preview listed.
fn check_save(chief: TestClient, change: Change) {
  before = saved_deliveries()
  (shown, saved) = change.preview_and_save(chief)
  after = saved_deliveries()

  added = after.keys().filter(key => not before.has(key)).map(key => key.replace(" ", " +"))
  removed = before.keys().filter(key => not after.has(key)).map(key => key.replace(" ", " -"))
  expect listed(shown).sorted() == (added + removed).sorted()
  for reply in [shown, saved] {
    expect reply.int_at("summary.added") == added.size
    expect reply.int_at("summary.removed") == removed.size
  }
}

// ## Both together

// Adds a rule if there's no id, and deletes one if there's no policy.
fn History.change_rule(
  edit self,
  edit clients: Clients,
  author: Author,
  id: Int?,
  policy: Policy?,
) {
  if author is :junior and not @officers[Int(Person.cy)].is_active { return }
  chief = clients.of(if author is :junior { "cy" } else { "senior" })
  check_save(chief, Change { section: author.section(), id, draft: policy?.body() })
  if id is none {
    @rules.push(SavedRule { section: author.section(), versions: [], is_deleted: false })
  }

  rule_id = id else @rules.size
  edit rule = @rules[rule_id - 1]
  if policy is some(terms) { rule.versions.push(terms) } else { rule.is_deleted = true }
  @catch_up(author, rule_id)
}

// A cable's id is one more than its position.
fn History.acknowledge(edit self, reader: TestClient, person: Person, positions: [Int]) {
  reply = embassy.acknowledge(reader, positions.map(at => at + 1))
  var count = 0, missing = List<Int>()
  for at in 0..=@cables.size {
    if not positions.has(at) { continue }
    if not @can_read(at, person) {
      missing.push(at + 1)
    } else if not @acknowledged_at.has((at, person)) {
      count += 1
      @acknowledged_at[(at, person)] = embassy.acknowledged_at(reader, at + 1)
    }
  }

  expect reply.int_at("acknowledged") == count and reply.json_at("missing") == json.encode(missing)
}

fn History.happen(edit self, edit clients: Clients, event: Event) {
  match event {
    :add(author, policy) => @change_rule(edit clients, author, none, policy)
    :replace(author, choice, policy) => {
      @change_rule(edit clients, author, @choose_rule(author, choice), policy)
    }
    :save_again(author, choice) => {
      id = @choose_rule(author, choice) else return
      policy = copy (@rules[id - 1].versions.last() else panic("no version"))
      @change_rule(edit clients, author, id, policy)
    }
    :delete(author, choice) => {
      @change_rule(edit clients, author, @choose_rule(author, choice) else return, none)
    }
    :delete_again(author, choice) => {
      id = @choose_rule(author, choice, is_deleted: true) else return
      @change_rule(edit clients, author, id, none)
    }
    :regrant(person, regrant) => {
      @officers[Int(person)].change(regrant)
      grant(clients.of("admin"), person.name, @officers[Int(person)].grants(person))
      if regrant is :activity { _ = clients.by_name.swap_remove(person.name) }
    }
    :send(first, second) => {
      at = @cables.size
      sent = [first.sent_as(at), second.sent_as(at + 1)]
      send_and_wait(clients.of("comms"), [sent[0].cable(at), sent[1].cable(at + 1)])
      for cable in sent {
        @cables.push(cable)
        for person in Person.all { @deliver_by_oldest_rule(@cables.size - 1, person) }
      }
    }
    :acknowledge(person, choices) => {
      if not @officers[Int(person)].is_active { return }
      positions = choices.map(choice => Int(choice) % (@cables.size + 1))
      @acknowledge(clients.of(person.name), person, positions)
    }
    :pass_four_days => {
      move_clock(day * 4)
      clients.by_name.clear()  // Every session has ended.
      for edit cable in @cables { cable.days_old += 4 }
    }
  }

  for key, record in @deliveries { @last_recorded[key] = record }
}

fn History.check(self, edit clients: Clients) {
  var expected = Map<Text, Text>()
  for (at, person), record in @deliveries {
    expected["{at} {person.name}"] = "{record.rule_id}.{record.version}"

    // However it came about, the version that's recorded matches the cable.
    expect @rules[record.rule_id - 1].versions[record.version - 1].pick.picks(@cables[at].message)
  }

  expect saved_deliveries() == expected

  var readable = Set<Text>()
  for person in Person.all {
    officer = @officers[Int(person)]
    if not officer.is_active { continue }
    visible = @deliveries.filter_map(((at, reader), _) => {
      if reader == person and officer.holding.may_see(@cables[at].message) { "{at}" } else { none }
    })

    expect embassy.queue_of(clients.of(person.name)).sorted() == visible.sorted()
    readable.extend(visible)
    @check_pending(clients.of(person.name), person)
    @check_citations(clients.of(person.name), person)
  }

  @check_receipts(clients.of("senior"), everything())
  junior = @officers[Int(Person.cy)]
  if junior.is_active { @check_receipts(clients.of("cy"), junior.holding) }

  // Each batch has two cables.
  for at in 0..@cables.size by 2 {
    expect embassy.undelivered(clients.of("comms"), at / 2 + 1)
      == ["{at}", "{at + 1}"].filter(reference => not readable.has(reference))
  }
}

fn History.check_pending(self, reader: TestClient, person: Person) {
  var pending = List<Int>()
  for at in 0..@cables.size {
    if @can_read(at, person) and not @acknowledged_at.has((at, person)) { pending.push(at) }
  }

  expect embassy.queue_of(reader, "?state=pending").sorted() == pending.map(at => "{at}").sorted()
  expect embassy.counts_of(reader) == most_urgent_first.map(precedence => {
    pending.count(at => @cables[at].message.precedence == precedence)
  })
}

fn History.check_citations(self, reader: TestClient, person: Person) {
  for at, cable in @cables {
    if not @can_read(at, person) { continue }
    var cited_by = List<Text>()
    for other, citing in reverse @cables {
      if citing.cites.has(at) and @can_read(other, person) { cited_by.push(@entry(other, person)) }
    }

    opened = reader.get("/queue/{at + 1}")
    expect opened.json_at("cites")
      == "[{cable.cites.map(cited => @entry(cited, person)).join(",")}]"
    expect opened.json_at("cited_by") == "[{cited_by.join(",")}]"
  }
}

fn History.entry(self, at: Int, person: Person) -> Text {
  (id, subject) = if @can_read(at, person) {
    ("{at + 1}", json.quote("About {at}"))
  } else {
    ("null", "null")
  }

  "\{\"reference\":\"{at}\",\"id\":{id},\"subject\":{subject}}"
}

const most_urgent_first: List<Precedence> = [:flash, :immediate, :priority, :routine]

fn History.check_receipts(self, chief: TestClient, holding: Holding) {
  var traced = List<Int>()
  for precedence in most_urgent_first {
    for at, cable in @cables {
      if cable.message.precedence == precedence
          and cable.days_old <= 7
          and holding.may_see(cable.message) {
        traced.push(at)
      }
    }
  }

  for state in ["pending", "acknowledged"] {
    expected = traced.filter(at => {
      is_seen =
        Person.all.any(person => @can_read(at, person) and @acknowledged_at.has((at, person)))
      is_seen == (state == "acknowledged")
    })

    page = chief.get("/receipts?state={state}&order=urgent")
    expect embassy.references_on(page) == expected.map(at => "{at}")
    for item, at in expected { @check_readers(page, "items.{item}.readers", at) }
  }
}

fn History.check_readers(self, page: Reply, path: Str, at: Int) {
  readers = Person.all.filter(person => @last_recorded.has((at, person)))
  expect page.int_at("{path}.size") == readers.size
  for item, person in readers {
    (reader, record) = ("{path}.{item}", @last_recorded[(at, person)])
    expect page.text_at("{reader}.name") == person.name
    expect page.int_at("{reader}.admitted_by.rule_id") == record.rule_id
    expect page.int_at("{reader}.admitted_by.version") == record.version
    expect page.json_at("{reader}.can_read") == "{@can_read(at, person)}"
    expect page.json_at("{reader}.acknowledged_at")
      == (@acknowledged_at.get((at, person)) else "null")
  }
}

fn everything() -> Holding {
  words = Words { flags: [true; 3] }
  Holding { level: :top_secret, caveats: words, roles: words }
}

// Everyone begins with every grant, so that there are deliveries to lose.
fn run_history(events: [Event]) {
  with_server(() => {
    holding = everything()
    var history = History { officers: List.filled(3, Officer { holding, is_active: true }) }
    var clients = Clients {}

    admin = clients.of("admin")
    for name in ["Political", "Consular"] { _ = embassy.add_section(admin, name) }
    _ = enroll(admin, "comms", Grants { is_communicator: true })
    _ = enroll(admin, "senior", Grants { ..holding.grants(), roles: [], chief_of: [1, 2] })
    for person in Person.all {
      _ = enroll(admin, person.name, history.officers[0].grants(person))
    }

    for event in events {
      history.happen(edit clients, event)
      history.check(edit clients)
    }
  })
}

test "previews, saves, queues and receipts follow the notes through any history" (
  policies: [Policy; 4],
  drafts: [Draft; 8],
  regrants: [(Person, Regrant); 4],
  then: [Event; 24],
) {
  set_time_limit(5m)
  var events = List<Event>()
  for at, policy in policies {
    events.push(:add(if at % 2 == 0 { :senior_in_first } else { :junior }, policy))
    events.push(:send(drafts[2 * at], drafts[2 * at + 1]))
  }

  // These come before the losses, so that some acknowledgers lose their cables.
  events.extend([
    :acknowledge(:ann, [0, 1, 2]),
    :acknowledge(:bo, [2, 3, 4]),
    :acknowledge(:cy, [4, 5, 6]),
  ])
  events.append(regrants.map(((person, regrant)) => Event.regrant(person, regrant)))

  // Chance would seldom save a rule while its reader is away, or strand a delivery and then come
  // back for it.
  ending: List<Event> = [
    :regrant(:ann, :activity),
    :save_again(:senior_in_first, 0),
    :save_again(:senior_in_second, 0),
    :regrant(:ann, :activity),
    :regrant(:cy, :level(:unclassified)),
    :delete(:junior, 0),
    :delete_again(:junior, 0),
    :delete_again(:senior_in_second, 0),
  ]

  run_history(events + then + ending)
}

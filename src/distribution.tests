import error
import keys
import tasks
import server/db
import server/scenarios { TestClient, wait }
import server/test_db
import ./embassy {
  Cable, Grants, enroll, grant, numbered_cables, open_embassy, queue_of, rule, send, send_and_wait,
  wait_for_batch, with_server,
}
import ./envelopes { Precedence }
import ./locks { lock_officer, lock_turns, while_locked }

with scenarios, Keys, keys.KeyChecks = embassy.server_keys()

test "a cable reaches those whom a rule admits, once, and records the rule" {
  with_server(() => {
    post = open_embassy()
    ann = enroll(post.admin, "ann", Grants { roles: ["DESK"] })
    bo = enroll(post.admin, "bo")
    _ = post.add_rule(rule(`tag = "ECON"`, readers: ["ann", "bo"]))
    _ = post.add_rule(rule(`originator = "PARIS"`, roles: ["DESK"]))
    _ = post.add_rule(rule(`tag = "PGOV"`, readers: ["ann"]))

    cable = Cable { reference: "PARIS 1" }
    for _ in 0..2 { send_and_wait(post.comms, [cable]) }
    expect queue_of(ann) == ["PARIS 1"]
    opened = ann.get("/queue/1")
    expect opened.text_at("body") == cable.body
    expect opened.json_at("cable.admitted_by") == `{"rule_id":2,"version":1}`

    for other in [bo, post.chief, post.comms] {
      expect queue_of(other).is_empty() and other.get("/queue/1").status() == 404
    }

    expect post.admin.get("/queue/1").status() == 403
  })
}

test "markings exclude a reader on delivery, and again on reading" {
  with_server(() => {
    post = open_embassy()
    cleared = Grants { clearance: :secret, caveats: ["NOFORN", "EXDIS"] }
    ann = enroll(post.admin, "ann", cleared)
    _ = post.add_rule(rule("true", readers: ["ann"]))
    send_and_wait(post.comms, [
      Cable { reference: "A", classification: :secret },
      Cable { reference: "B", caveats: ["EXDIS", "NOFORN"] },
      Cable { reference: "C", classification: :top_secret },
      Cable { reference: "D", caveats: ["NOFORN", "NODIS"] },
    ])

    expect queue_of(ann) == ["B", "A"]
    expect test_db.rows("select cable_id from delivery").size == 2

    grant(post.admin, "ann", Grants { ..cleared, clearance: :confidential })
    expect queue_of(ann) == ["B"] and ann.get("/queue/1").status() == 404
    grant(post.admin, "ann", Grants { ..cleared, caveats: ["NOFORN"] })
    expect queue_of(ann) == ["A"] and ann.get("/queue/2").status() == 404
  })
}

test "overlapping batches that are sent at once deliver each cable once" {
  with_server(() => {
    post = open_embassy()
    _ = post.add_rule(rule("true", readers: ["chief"]))
    batches = [
      numbered_cables("A", 30),
      numbered_cables("B", 30) + numbered_cables("A", 10),
      numbered_cables("A", 30),
    ]
    ids = tasks.map_index(3, at => send(post.comms, batches[at]).int_at("id"))
    for id in ids { wait_for_batch(post.comms, id) }

    queue = queue_of(post.chief)
    expect queue.size == 60 and Set.of(queue).size == 60

    first = post.chief.get("/queue?limit=50")
    expect post.chief.get("/queue?after={first.text_at("next")}").int_at("items.size") == 10
  })
}

test "whatever fails, an accepted batch is delivered, and only once" {
  set_time_limit(5m)
  with_server(() => {
    post = open_embassy()
    _ = post.add_rule(rule("true", readers: ["chief", "comms"]))
    cables = numbered_cables("A", 2)
    is_accepted = simulate(() => {
      reply = send(post.comms, cables)
      wait(1s)
      reply.end is :status(202)
    })

    // The unit only sends a batch again if it wasn't told that it had arrived.
    if not is_accepted { expect send(post.comms, cables).status() == 202 }
    expect scenarios.becomes_true(15m, () => queue_of(post.chief).size >= 2)
    wait(1m)
    for reader in [post.chief, post.comms] { expect queue_of(reader) == ["A 2", "A 1"] }
  })
}

test "a batch that's accepted just before a crash and a long outage is still delivered" {
  with_server(() => {
    post = open_embassy()
    _ = post.add_rule(rule("true", readers: ["chief"]))
    id = send(post.comms, numbered_cables("A", 60)).int_at("id")
    scenarios.kill()
    wait(scenarios.day * 10)
    scenarios.start([])
    wait_for_batch(embassy.log_in("comms"), id)
    expect queue_of(embassy.log_in("chief")).size == 60
  })
}

// The queue as it was when each job belonged to a batch.
data EarlierJobs {}

EarlierJobs is jobs_sql.Queue<Text> {
  name = "distribute_batch"
  Value = Int
}

test "a cable that an earlier build left waiting is delivered by that build's job" {
  with_server(() => {
    post = open_embassy()
    _ = post.add_rule(rule("true", readers: ["chief"]))
    with db.Pool = db.new_pool(), db.Db = test_db.of_scene() {
      db.transaction(tx => {
        tx.execute("insert into batch values (1, 'comms')")
        tx.execute("""
          insert into cable values (1, 1, 'A 1', 'PARIS', '\{}', 0, 0, '\{}', 'A visit', 'Text.')
          """)

        EarlierJobs {}.add(edit tx, "1", 1)
      })
    }

    wait_for_batch(post.comms, 1)
    expect queue_of(post.chief) == ["A 1"]
  })
}

// Whichever comes first, the queues end as the last rules say.
test "two chiefs' changes that race a batch leave no delivery behind, and miss none" {
  set_time_limit(120s)
  with_server(() => {
    post = open_embassy()
    (ann, bo) = (enroll(post.admin, "ann"), enroll(post.admin, "bo", Grants { chief_of: [1] }))
    first = post.add_rule(rule("true", readers: ["ann"]))
    second = post.add_rule(rule("true", readers: ["ann"]))
    send_and_wait(post.comms, numbered_cables("A", 1))

    delay = each(0ms, 1ms, 2ms, 5ms, 250ms, 500ms)
    statuses = tasks.map_index(3, task => {
      if task > 0 { wait(delay) }
      match task {
        0 => send(post.comms, numbered_cables("B", 30)).status()
        1 => post.chief.delete(first).status()
        else => bo.put(second, rule("true", readers: ["bo"])).status()
      }
    })

    expect statuses == [202, 200, 200]
    wait_for_batch(post.comms, 2)
    expect queue_of(ann).is_empty() and queue_of(bo).size == 31
  })
}

test "the database refuses a second delivery, and a change to what a delivery rests on" {
  with_server(() => {
    post = open_embassy()
    _ = post.add_rule(rule("true", readers: ["chief"]))
    send_and_wait(post.comms, numbered_cables("A", 1))
    with db.Pool = db.new_pool(), db.Db = test_db.of_scene() {
      expect db.transaction(tx => {
        tx.execute("insert into delivery values (1, 'chief', 1, 1)")
      }) fails error.Error { status: 409, .. }

      expect db.transaction(tx => {
        turn = access.take_turn(edit tx)
        tx.execute("update {access.all_cables(turn)} set originator = 'ROME'")
      }) fails error.Error { status: 500, .. }
    }
  })
}

// ## Precedence

// When the cable was delivered, by reference.
fn delivery_times(reader: TestClient) -> Map<Text, Text> {
  var times = Map<Text, Text>(), query = ""
  loop {
    page = reader.get("/queue{query}")
    for at, reference in embassy.references_on(page) {
      times[reference] = page.text_at("items.{at}.delivered_at")
    }

    if not page.contains(`"next":"`) { return times }
    query = "?after={page.text_at("next")}"
  }
}

test "a flash cable goes ahead of earlier batches' routine cables" {
  with_server(() => {
    post = open_embassy()
    _ = post.add_rule(rule("true", readers: ["chief"]))
    urgent = [
      Cable { reference: "P 1", precedence: :priority },
      Cable { reference: "F 1", precedence: :flash },
    ]

    while_locked(
      lock_turns([:delivery]),
      () => for batch in 0..8 {
        expect send(post.comms, numbered_cables("R{batch}", 30)).status() == 202
      },
      () => { expect send(post.comms, urgent).status() == 202 },
    )

    for id in 1..=9 { wait_for_batch(post.comms, id) }
    times = delivery_times(post.chief)
    expect times.size == 242 and times["F 1"] <= times["P 1"]
    expect times.count((_, time) => time < times["P 1"]) == 0
    expect times.count((_, time) => time > times["P 1"]) > 200
  })
}

// A batch has three runs of cables. Each run has one precedence, and may fill a transaction.
data Run { precedence: Precedence, is_long: Bool }
data Waiting { reference: Text, batch: Int, precedence: Precedence }

fn waiting_in(batch: Int, runs: [Run]) -> List<Waiting> {
  precedences = runs.flat_map(run => List.filled(if run.is_long { 30 } else { 1 }, run.precedence))
  List.filled_by(precedences.size, at => {
    Waiting { reference: "B{batch} {at}", batch, precedence: precedences[at] }
  })
}

// The cables are in the order that they were sent.
fn expect_urgent_first(cables: [Waiting], times: Map<Text, Text>) {
  for at, early in cables {
    for late in cables[at + 1..] {
      if late.precedence.rank > early.precedence.rank {
        expect times[late.reference] <= times[early.reference]
      } else if late.precedence != early.precedence or late.batch == early.batch {
        expect times[early.reference] <= times[late.reference]
      }
    }
  }
}

test "waiting cables go highest precedence first, whichever batch brought them" (
  drawn: [[Run; 3]; 6],
  has_begun: Bool,
) {
  set_time_limit(120s)
  batches = List.filled_by(drawn.size, at => waiting_in(at + 1, drawn[at]))
  with_server(() => {
    post = open_embassy()
    _ = enroll(post.admin, "bob")
    _ = post.add_rule(rule("true", readers: ["bob"]))

    // Distribution is held up as a save would hold it, or else as it writes its first delivery.
    while_locked(
      if has_begun { lock_officer("bob") } else { lock_turns([:delivery]) },
      () => for batch in batches {
        cables = batch.map(sent => Cable { reference: sent.reference, precedence: sent.precedence })
        expect send(post.comms, cables).status() == 202
        wait(200ms)
      },
      () => {},
    )

    for id in 1..=batches.size { wait_for_batch(post.comms, id) }
    (cables, times) = (batches.flat_map(batch => batch), delivery_times(embassy.log_in("bob")))
    expect times.size == cables.size

    first = times.values().min() else panic("nothing was delivered")
    taken_up = cables.filter(cable => has_begun and times[cable.reference] == first)
    expect taken_up.size <= 25
    expect_urgent_first(cables.filter(cable => not taken_up.has(cable)), times)

    // Work that was already waiting for its turn doesn't date a cable from before it came.
    expect test_db.rows("""
      select 1 from delivery join cable on cable.id = cable_id join batch on batch.id = batch_id
      where (delivered_at < received_at or delivered_at <> distributed_at)
      """)
      .is_empty()
  })
}

// Tests that once the administrator has taken a grant away, work that's under way can't use it.
import keys
import sql
import server/scenarios
import server/test_db
import ./embassy {
  Cable, Embassy, Grants, enroll, grant, open_embassy, rule, send, send_and_wait, wait_for_batch,
  with_server,
}
import ./locks { lock_cable, lock_deliveries_to, lock_officer, lock_turns, while_locked }

with scenarios, Keys, keys.KeyChecks = embassy.server_keys()

fn ann_grants() -> Grants { Grants { caveats: ["EXDIS"], roles: ["DESK"] } }
fn chief_grants() -> Grants { Grants { caveats: ["EXDIS", "NODIS"], chief_of: [1] } }

// Ann and Bo are both on the desk. Only Ann is cleared for A, and only Bo for B.
fn open_desk() -> Embassy {
  post = open_embassy()
  grant(post.admin, "chief", chief_grants())
  _ = enroll(post.admin, "ann", ann_grants())
  _ = enroll(post.admin, "bo", Grants { caveats: ["NODIS"], roles: ["DESK"] })
  post
}

fn traffic() -> List<Cable> {
  [
    Cable { reference: "A", classification: :secret, caveats: ["EXDIS"] },
    Cable { reference: "B", caveats: ["NODIS"] },
  ]
}

fn for_desk() -> Text { rule("true", roles: ["DESK"]) }

// Each delivery that stands, as "REFERENCE reader".
fn delivered() -> List<Text> {
  test_db.rows("""
    select reference || ' ' || reader from delivery join cable on cable.id = cable_id
    where withdrawn_at is null order by 1
    """)
    .map(row => copy (row[0] else panic("no reader")))
}

test "a reader who loses their role late in a save doesn't get its first cable" {
  with_server(() => {
    post = open_desk()
    send_and_wait(post.comms, traffic())
    saved = while_locked(
      lock_cable("B"),
      () => post.chief.post(post.rules, for_desk()),
      () => grant(post.admin, "ann", Grants { ..ann_grants(), roles: [] }),
    )

    expect saved.status() == 201 and delivered() == ["B bo"]
  })
}

test "a chief who is dismissed while their save waits loses their rights at once" {
  with_server(() => {
    post = open_desk()
    send_and_wait(post.comms, traffic())
    saved = while_locked(
      lock_turns([:delivery, :intake]),
      () => post.chief.post(post.rules, for_desk()),
      () => grant(post.admin, "chief", Grants { is_active: false }),
    )

    expect saved.status() == 403 and delivered().is_empty()
  })
}

// ## Every grant, and every kind of work

type Work = distribute | add | replace | delete
type Loss = level | caveat | post | activity

// Each of these keeps the officer from A, or takes their role or their section, or both.
fn Loss.applied_to(self, take grants: Grants) -> Grants {
  match self {
    :level => Grants { ..grants, clearance: :confidential }
    :caveat => Grants { ..grants, caveats: grants.caveats.filter(caveat => caveat != "EXDIS") }
    :post => Grants { ..grants, roles: [], chief_of: [] }
    :activity => Grants { ..grants, is_active: false }
  }
}

fn Work.prepare(self, post: Embassy) {
  _ = post.add_rule(if self is :distribute | :delete { for_desk() } else { rule("false", ["bo"]) })
  if self is not :distribute { send_and_wait(post.comms, traffic()) }
}

// Returns whether it was done. If it wasn't, it has to have been refused.
fn Work.is_done(self, post: Embassy) -> Bool {
  reply = match self {
    :distribute => send(post.comms, traffic())
    :add => post.chief.post(post.rules, for_desk())
    :replace => post.chief.put("{post.rules}/1", for_desk())
    :delete => post.chief.delete("{post.rules}/1")
  }

  if self is :distribute { wait_for_batch(post.comms, reply.int_at("id")) }
  expect reply.status() is 200..=202 | 403
  reply.status() != 403
}

// Holds the work up before its turn, or once it has dealt with A and has only B left.
fn Work.stall(self, is_late: Bool) -> sql.Statement {
  if not is_late { return lock_turns([:delivery]) }
  if self is :delete { return lock_deliveries_to("bo") }
  lock_officer("bo")
}

test "a reader who loses any grant before the work is saved doesn't get the cable" {
  set_time_limit(120s)
  work: Work = each(:distribute, :add, :replace)
  (loss, is_late) = (each(Loss.all), each(false, true))
  with_server(() => {
    post = open_desk()
    work.prepare(post)
    expect while_locked(
      work.stall(is_late),
      () => work.is_done(post),
      () => grant(post.admin, "ann", loss.applied_to(ann_grants())),
    )

    expect delivered() == ["B bo"]
  })
}

test "a chief who loses any grant before their change is saved can't use it" {
  set_time_limit(120s)
  work: Work = each(:add, :replace, :delete)
  (loss, is_late) = (each(Loss.all), each(false, true))
  with_server(() => {
    post = open_desk()
    work.prepare(post)
    (rules_before, delivered_before) = (test_db.rows("select * from rule"), delivered())
    is_done = while_locked(
      work.stall(is_late),
      () => work.is_done(post),
      () => grant(post.admin, "chief", loss.applied_to(chief_grants())),
    )

    if loss is :level | :caveat {
      // They're still a chief, but their change doesn't reach A.
      expect is_done and delivered() == [if work is :delete { "A ann" } else { "B bo" }]
    } else {
      expect not is_done and delivered() == delivered_before
      expect test_db.rows("select * from rule") == rules_before
    }
  })
}

// ## Grants that are given back

test "a reader who regains a grant late in a save keeps the cable" {
  loss: Loss = each(:level, :caveat, :post)
  with_server(() => {
    post = open_desk()
    path = post.add_rule(for_desk())
    send_and_wait(post.comms, traffic())
    grant(post.admin, "ann", loss.applied_to(ann_grants()))
    grant(post.admin, "bo", Grants {})

    // The save has withdrawn A from Ann by the time that it's held up.
    saved = while_locked(
      lock_deliveries_to("bo"),
      () => post.chief.put(path, for_desk()),
      () => grant(post.admin, "ann", ann_grants()),
    )

    expect delivered() == ["A ann"] and saved.int_at("summary.removed") == 1
  })
}

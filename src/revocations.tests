// Tests that once the administrator has taken a grant away, work that's under way can't use it.
import keys
import server/scenarios
import server/test_db
import ./embassy {
  Cable, Embassy, Grants, enroll, grant, open_embassy, queue_of, rule, send, send_and_wait,
  wait_for_batch, while_locked, with_server,
}

with scenarios, Keys, keys.KeyChecks = embassy.server_keys()

fn ann_grants() -> Grants { Grants { caveats: ["EXDIS"], roles: ["DESK"] } }
fn chief_grants() -> Grants { Grants { caveats: ["EXDIS", "NODIS"], chief_of: [1] } }

// Ann and Bo are both on the desk. Only Ann is cleared for A, and only Bo for B.
fn open_desk() -> Embassy {
  post = open_embassy()
  grant(post.admin, "chief", chief_grants())
  _ = enroll(post.admin, "ann", ann_grants())
  _ = enroll(post.admin, "bo", Grants { caveats: ["NODIS"], roles: ["DESK"] })
  post
}

fn traffic() -> List<Cable> {
  [
    Cable { reference: "A", classification: :secret, caveats: ["EXDIS"] },
    Cable { reference: "B", caveats: ["NODIS"] },
  ]
}

fn for_desk() -> Text { rule("true", roles: ["DESK"]) }

// Each delivery that stands, as "REFERENCE reader".
fn delivered() -> List<Text> {
  test_db.rows("""
    select reference || ' ' || reader from delivery join cable on cable.id = cable_id
    where withdrawn_at is null order by 1
    """)
    .map(row => copy (row[0] else panic("no reader")))
}

test "a reader who loses their role late in a save doesn't get its first cable" {
  with_server(() => {
    post = open_desk()
    send_and_wait(post.comms, traffic())
    saved = while_locked(
      "select from cable where reference = 'B' for update",
      () => post.chief.post(post.rules, for_desk()),
      () => grant(post.admin, "ann", Grants { ..ann_grants(), roles: [] }),
    )

    expect saved.status() == 201 and delivered() == ["B bo"]
  })
}

test "a chief who is dismissed while their save waits loses their rights at once" {
  with_server(() => {
    post = open_desk()
    send_and_wait(post.comms, traffic())
    saved = while_locked(
      "select from turn for update",
      () => post.chief.post(post.rules, for_desk()),
      () => grant(post.admin, "chief", Grants { is_active: false }),
    )

    expect saved.status() == 403 and delivered().is_empty()
  })
}

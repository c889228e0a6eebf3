// Tests that slow work never keeps an officer from reading.
import keys
import tasks
import server/scenarios
import ./embassy {
  Cable, Grants, enroll, open_embassy, queue_of, rule, send_and_wait, while_locked, with_server,
}

with scenarios, Keys, keys.KeyChecks = embassy.server_keys()

// This is more than the server's connections to the database.
const crowd = 20

test "an officer reads their queue while saves wait for their turn" {
  with_server(() => {
    post = open_embassy()
    ann = enroll(post.admin, "ann")
    for_ann = rule("true", readers: ["ann"])
    _ = post.add_rule(for_ann)
    send_and_wait(post.comms, [Cable { reference: "A" }])

    statuses = while_locked(
      "select from turn for update",
      () => tasks.map_index(crowd, _ => post.chief.post(post.rules, for_ann).status()),
      () => { expect queue_of(ann) == ["A"] },
    )

    expect statuses == List.filled(crowd, 201)
  })
}

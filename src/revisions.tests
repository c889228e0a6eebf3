import keys
import server/scenarios { day, kill, start, wait }
import ./embassy {
  Cable, Grants, enroll, listed, log_in, open_embassy, queue_of, rule, send_and_wait, with_server,
}

with scenarios, Keys, keys.KeyChecks = embassy.server_keys()

fn traffic() -> List<Cable> {
  [
    Cable { reference: "A", tags: ["PGOV"] },
    Cable { reference: "B", tags: ["ECON", "PGOV"], caveats: ["NOFORN"] },
    Cable { reference: "C", tags: ["ECON"], precedence: :flash },
  ]
}

test "a preview lists who would gain and lose which cables, and changes nothing" {
  with_server(() => {
    post = open_embassy()
    ann = enroll(post.admin, "ann", Grants { caveats: ["NOFORN"], roles: ["DESK"] })
    _ = enroll(post.admin, "bo", Grants { roles: ["DESK"] })
    path = post.add_rule(rule(`tag = "PGOV"`, roles: ["DESK"]))
    send_and_wait(post.comms, traffic())

    economic = rule(`tag = "ECON"`, roles: ["DESK"])
    expect listed(post.chief.post("{post.rules}/preview", economic)) == ["C +ann", "C +bo"]
    expect listed(post.chief.post("{path}/preview", economic))
      == ["A -ann", "A -bo", "C +ann", "C +bo"]
    expect listed(post.chief.get("{path}/preview-delete")) == ["A -ann", "A -bo", "B -ann"]

    expect queue_of(ann) == ["B", "A"]
    expect post.chief.post("{post.rules}/9/preview", economic).status() == 404
    expect ann.post("{path}/preview", economic).status() == 403
  })
}

test "a preview has no subject or text, and no cable that the chief isn't cleared for" {
  with_server(() => {
    post = open_embassy()
    _ = enroll(post.admin, "ann", Grants { caveats: ["NODIS"] })
    junior = enroll(post.admin, "junior", Grants { clearance: :secret, chief_of: [1] })
    send_and_wait(post.comms, [
      Cable { reference: "A" },
      Cable { reference: "B", caveats: ["NODIS"] },
      Cable { reference: "C", classification: :top_secret },
    ])

    shown = junior.post("{post.rules}/preview", rule("true", readers: ["ann"]))
    expect listed(shown) == ["A +ann"] and not shown.contains("minister")
  })
}

test "a cable is recent for seven days" {
  with_server(() => {
    send_and_wait(open_embassy().comms, [Cable { reference: "A" }])
    for (pause, expected) in [(day * 7 - 1h, 1), (2h, 0)] {
      kill()  // Time passes quickest while the server is off.
      wait(pause)
      start([])
      shown = log_in("chief").post("/sections/1/rules/preview", rule("true", readers: ["chief"]))
      expect listed(shown).size == expected
    }
  })
}

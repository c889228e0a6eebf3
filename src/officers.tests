import keys
import server/scenarios
import ./embassy { enroll, grant, invite, join, log_in, password_of, try_log_in, with_server }

with scenarios, Keys, keys.KeyChecks = embassy.server_keys()

test "an invitation works once, and gives no grants" {
  with_server(() => {
    admin = log_in("admin")
    lost = invite(admin, "ann").text_at("code")
    code = invite(admin, "ann").text_at("code")
    expect join("ann", lost).status() == 403
    expect join("ann", code).status() == 204
    expect log_in("ann").get("/me").text_at("clearance") == "unclassified"

    // Nobody can get into an account that has a password by inviting its owner again.
    expect invite(admin, "ann").status() == 409 and invite(admin, "admin").status() == 409
    expect invite(admin, "Ann").status() == 400

    // No path could name this officer.
    expect invite(admin, "..").status() == 400
  })
}

test "making an invited officer inactive ends their invitation" {
  with_server(() => {
    admin = log_in("admin")
    ended = invite(admin, "eve").text_at("code")
    grant(admin, "eve", embassy.Grants { is_active: false })
    grant(admin, "eve", embassy.Grants { clearance: :secret })
    expect join("eve", ended).status() == 403
    expect join("eve", invite(admin, "eve").text_at("code")).status() == 204
    expect log_in("eve").get("/me").text_at("clearance") == "secret"
  })
}

test "only the administrator changes grants" {
  with_server(() => {
    admin = log_in("admin")
    ann = enroll(admin, "ann", embassy.Grants { clearance: :secret, caveats: ["NOFORN"] })
    raise = `{"is_active": true, "clearance": "top_secret"}`
    expect ann.put("/officers/ann", raise).status() == 403 and invite(ann, "bo").status() == 403
    expect ann.get("/me").text_at("clearance") == "secret"

    expect admin.put("/officers/ann", raise).status() == 204
    expect ann.get("/me").text_at("clearance") == "top_secret"
    expect admin.get("/officers").json_at("items.0.caveats") == "[]"

    expect admin.put("/officers/bo", raise).status() == 404
    for bad in [`"caveats": ["noforn"]`, `"chief_of": [7]`] {
      expect admin.put("/officers/ann", raise.replace("}", ", {bad}}")).status() == 400
    }

    expect admin.get("/me").status() == 403
  })
}

test "an inactive officer is signed out, and stays out" {
  with_server(() => {
    admin = log_in("admin")
    ann = enroll(admin, "ann")
    grant(admin, "ann", embassy.Grants { is_active: false })
    expect ann.get("/me").status() == 401
    expect try_log_in("ann", password_of("ann")).status() == 403

    grant(admin, "ann", embassy.Grants {})
    expect log_in("ann").get("/me").status() == 200
  })
}

test "a new password or signing out ends a session" {
  with_server(() => {
    ann = enroll(log_in("admin"), "ann")
    change = `{"old_password": "the long password of ann", "password": "another long one"}`
    expect ann.post("/password", change).status() == 200
    expect ann.get("/me").status() == 401 and try_log_in("ann", password_of("ann")).status() == 401

    again = scenarios.as_user("ann").with_login(try_log_in("ann", "another long one"))
    expect again.post("/logout", "").status() == 204 and again.get("/me").status() == 401
  })
}

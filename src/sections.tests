import keys
import server/scenarios { anonymous }
import ./embassy { log_in, with_server }

with scenarios, Keys, keys.KeyChecks = embassy.server_keys()

test "the administrator adds sections, each with its own name" {
  with_server(() => {
    (admin, political) = (log_in("admin"), `{"name": "Political"}`)
    expect anonymous().post("/sections", political).status() == 401
    expect admin.post("/sections", political).text_at("name") == "Political"
    expect admin.post("/sections", political).status() == 409
  })
}

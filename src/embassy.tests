// Helpers for the tests that run the real server beside an empty database, on a simulated network
// and clock.
import json { Json }
import keys { FakeKeys }
import sql
import server/db { Schema }
import server/scenarios { Reply, TestClient, anonymous, as_user, becomes_true }
import server/test_db
import ./database
import ./envelopes { Precedence }
import ./main
import ./markings { Classification }

// The test database accepts any client, so its password is empty.
pub fn server_keys() -> FakeKeys { FakeKeys.with_keys([("DATABASE_URL", "".bytes)]) }

pub fn with_server(scene: fn()) { with_old_rows(database.Migrations.steps.size, [], scene) }

// The server starts on a database that has had that many migrations, and then `inserts`.
pub fn with_old_rows(migrations: Int, inserts: [Sql], scene: fn()) {
  settings: [Text] = ["ADMIN_NAME=admin", "ADMIN_PASSWORD={password_of("admin")}"]
  steps = database.Migrations.steps
  test_db.run(main.main, steps[..migrations], settings: settings, inserts: inserts, scene)
}

pub fn password_of(name: Str) -> Text { "the long password of {name}" }

pub fn try_log_in(name: Str, password: Str) -> Reply {
  anonymous().post("/login", json.object().put("name", name).put("password", password).finish())
}

pub fn log_in(name: Str) -> TestClient {
  as_user(name).with_login(try_log_in(name, password_of(name)))
}

pub fn invite(admin: TestClient, name: Str) -> Reply {
  admin.post("/officers", json.object().put("name", name).finish())
}

pub fn join(name: Str, code: Str) -> Reply {
  body = json.object().put("code", code).put("password", password_of(name)).finish()
  anonymous().post("/join", body)
}

pub data Grants is Json {
  is_active: Bool = true,
  clearance: Classification = :top_secret,
  caveats: List<Text> = [],
  roles: List<Text> = [],
  chief_of: List<Int> = [],
  is_communicator: Bool = false,
}

pub fn grant(admin: TestClient, name: Str, grants: Grants) {
  expect admin.put("/officers/{name}", json.encode(grants)).status() == 204
}

// Adds an officer, and signs them in.
pub fn enroll(admin: TestClient, name: Str, grants: Grants = Grants {}) -> TestClient {
  expect join(name, invite(admin, name).text_at("code")).status() == 204
  grant(admin, name, grants)
  log_in(name)
}

// Returns the path of the new section's rules. The first section's id is 1.
pub fn add_section(admin: TestClient, name: Str) -> Text {
  id = admin.post("/sections", json.object().put("name", name).finish()).int_at("id")
  "/sections/{id}/rules"
}

pub fn rule(
  condition: Str,
  readers: [Text] = [],
  roles: [Text] = [],
  name: Str = "a rule",
) -> Text {
  json.object()
    .put("name", name)
    .put("condition", condition)
    .put("readers", readers)
    .put("roles", roles)
    .finish()
}

pub data Cable is Json {
  reference: Text,
  originator: Text = "PARIS",
  tags: List<Text> = ["PGOV"],
  precedence: Precedence = :routine,
  classification: Classification = :unclassified,
  caveats: List<Text> = [],
  subject: Text = "The minister's visit",
  body: Text = "The minister arrives on Tuesday.",
  cites: List<Text>? = none,  // None leaves it out.
}

// These are "PREFIX 1", "PREFIX 2" and so on.
pub fn numbered_references(prefix: Str, count: Size) -> List<Text> {
  List.filled_by(count, at => "{prefix} {at + 1}")
}

pub fn numbered_cables(prefix: Str, count: Size) -> List<Cable> {
  numbered_references(prefix, count).map(reference => Cable { reference })
}

pub fn send(communicator: TestClient, cables: [Cable]) -> Reply {
  communicator.post("/batches", json.object().put("cables", cables).finish())
}

pub fn wait_for_batch(communicator: TestClient, id: Int) {
  expect becomes_true(15m, () => communicator.get("/batches/{id}").int_at("waiting") == 0)
}

pub fn send_and_wait(communicator: TestClient, cables: [Cable]) {
  wait_for_batch(communicator, send(communicator, cables).int_at("id"))
}

pub fn undelivered(communicator: TestClient, batch_id: Int) -> List<Text> {
  batch = communicator.get("/batches/{batch_id}")
  List.filled_by(batch.int_at("undelivered.size"), at => batch.text_at("undelivered.{at}"))
}

// The references of the cables on the first page of a queue.
pub fn queue_of(reader: TestClient, query: Str = "") -> List<Text> {
  references_on(reader.get("/queue{query}"))
}

pub fn receipts_of(chief: TestClient, query: Str = "") -> List<Text> {
  references_on(chief.get("/receipts{query}"))
}

pub fn references_on(page: Reply) -> List<Text> {
  List.filled_by(page.int_at("items.size"), at => page.text_at("items.{at}.reference"))
}

pub fn acknowledge(reader: TestClient, ids: [Int]) -> Reply {
  reader.post("/queue/acknowledge", json.object().put("cables", ids).finish())
}

// As JSON, so it's "null" while the cable is pending.
pub fn acknowledged_at(reader: TestClient, id: Int) -> Text {
  reader.get("/queue/{id}").json_at("cable.acknowledged_at")
}

// How many cables are pending, from flash down to routine.
pub fn counts_of(reader: TestClient) -> List<Int> {
  counts = reader.get("/queue/counts")
  ["flash", "immediate", "priority", "routine"].map(name => counts.int_at(name))
}

// ## Embassies to begin with

// Just those who run it. `rules` is the path of its section's rules.
pub data Embassy { admin: TestClient, comms: TestClient, chief: TestClient, rules: Text }

// An embassy with one section, whose chief is cleared for top secret and NOFORN.
pub fn open_embassy() -> Embassy {
  admin = log_in("admin")
  rules = add_section(admin, "Political")
  comms = enroll(admin, "comms", Grants { is_communicator: true })
  chief = enroll(admin, "chief", Grants { caveats: ["NOFORN"], chief_of: [1] })
  Embassy { admin, comms, chief, rules }
}

// An embassy with four more officers. Ann and Cy are chiefs of the section too. Ann is cleared to
// secret, and the others to top secret.
pub data StaffedEmbassy {
  post: Embassy,
  ann: TestClient,
  bob: TestClient,
  cy: TestClient,
  dee: TestClient,
}

pub fn open_with_staff() -> StaffedEmbassy {
  post = open_embassy()
  ann = enroll(post.admin, "ann", Grants { clearance: :secret, chief_of: [1] })
  (bob, cy) = (enroll(post.admin, "bob"), enroll(post.admin, "cy", Grants { chief_of: [1] }))
  StaffedEmbassy { post, ann, bob, cy, dee: enroll(post.admin, "dee") }
}

pub const first_rule = "/sections/1/rules/1"

// Its only rule, `first_rule`, sends PGOV to Bob and Dee.
pub fn open_with_politics_rule() -> StaffedEmbassy {
  staff = open_with_staff()
  _ = staff.post.add_rule(politics_for(["bob", "dee"]))
  staff
}

// In the order of their ids, these are R 1 and F 1, and then R 2, I 1 and F 2 in a later batch.
pub fn send_two_batches(comms: TestClient) {
  send_and_wait(comms, [Cable { reference: "R 1" }, Cable { reference: "F 1", precedence: :flash }])
  send_and_wait(comms, [
    Cable { reference: "R 2" },
    Cable { reference: "I 1", precedence: :immediate, originator: "BERLIN" },
    Cable { reference: "F 2", precedence: :flash },
  ])
}

pub fn politics_for(readers: [Text]) -> Text { rule(`tag = "PGOV"`, readers) }

pub fn tag_for_bob(tag: Str) -> Text { rule("tag = \"{tag}\"", readers: ["bob"]) }

// Returns the new rule's path.
pub fn Embassy.add_rule(self, body: Str) -> Text {
  "{@rules}/{@chief.post(@rules, body).int_at("rule_id")}"
}

// ## Previewing and saving

// It adds a rule if there's no id, and deletes one if there's no draft.
pub data Change { section: Int = 1, id: Int?, draft: Text? }

fn Change.path(self) -> Text { "/sections/{@section}/rules{@id.map(id => "/{id}") else ""}" }

pub fn Change.preview(self, chief: TestClient) -> Reply {
  chief.post("{@path()}/preview", @draft else return chief.get("{@path()}/preview-delete"))
}

// To have the save checked, pass the `query_for` its preview.
pub fn Change.save(self, chief: TestClient, query: Str = "") -> Reply {
  method = if @id is none { "POST" } else if @draft is none { "DELETE" } else { "PUT" }
  chief.call(method, "{@path()}{query}", @draft else "")
}

pub fn query_for(preview: Reply) -> Text { "?preview={preview.text_at("fingerprint")}" }

// Previews the change, and expects it to be saved by that fingerprint. Returns both replies.
pub fn Change.preview_and_save(self, chief: TestClient) -> (Reply, Reply) {
  before = rules_and_deliveries()
  shown = @preview(chief)
  expect rules_and_deliveries() == before

  saved = @save(chief, query_for(shown))
  expect saved.status() == if @id is none { 201 } else { 200 }
  (shown, saved)
}

// A preview's deliveries, each as "REFERENCE +reader" or "REFERENCE -reader".
pub fn listed(preview: Reply) -> List<Text> {
  expect preview.status() == 200
  var lines = List<Text>()
  decoded = json.decode<Preview>(preview.body) catch e { panic("not a preview: {e}") }
  for cable in decoded.cables {
    for name in cable.added { lines.push("{cable.reference} +{name}") }
    for name in cable.removed { lines.push("{cable.reference} -{name}") }
  }

  lines
}

data ListedCable is Json { reference: Text, added: List<Text>, removed: List<Text> }
data Preview is Json { cables: List<ListedCable> }

// All that a save can change.
pub fn rules_and_deliveries() -> List<List<Text?>> {
  test_db.rows("select * from rule")
    + test_db.rows("select * from rule_version")
    + test_db.rows("select * from delivery order by cable_id, reader")
}

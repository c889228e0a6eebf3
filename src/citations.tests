// Tests of sending citations, and of following them back and forward.
import json
import keys
import sql
import server/scenarios { TestClient }
import server/test_db
import ./embassy { Cable, Staff, rule, send, send_and_wait, with_server }

with scenarios, Keys, keys.KeyChecks = embassy.server_keys()

fn about(reference: Str, cites: List<Text>? = none) -> Cable {
  Cable { reference, subject: "About {reference}", cites }
}

fn numbered(prefix: Str, count: Int) -> List<Text> {
  List.filled_by(count, at => "{prefix} {at + 1}")
}

// The only rule sends every cable to Bob.
fn open_for_bob() -> Staff {
  staff = embassy.open_with_staff()
  _ = staff.post.add_rule(rule("true", readers: ["bob"]))
  staff
}

// In the order of their ids, these are A 1, B 1 and C 1. X 9 hasn't come.
fn send_correction(comms: TestClient) {
  send_and_wait(comms, [about("A 1"), about("B 1")])
  send_and_wait(comms, [about("C 1", ["B 1", "X 9", "A 1"])])
}

// ## Sending

test "a cable that comes again is only a repeat if it has the same citations in the same order" {
  with_server(() => {
    comms = open_for_bob().post.comms
    send_correction(comms)
    again = send(comms, [about("C 1", ["B 1", "X 9", "A 1"]), about("A 1", [])])
    expect again.int_at("new_cables") == 0 and again.int_at("repeats") == 2

    saved = test_db.rows("select * from cable order by id")
    for changed in [about("C 1"), about("C 1", ["A 1", "B 1", "X 9"]), about("A 1", ["B 1"])] {
      expect send(comms, [about("G 1"), changed]).status() == 409
    }

    expect send(comms, [about("G 1", ["A 1"]), about("G 1", ["B 1"])]).status() == 409
    expect test_db.rows("select * from cable order by id") == saved
  })
}

test "too many citations, or a misspelled, repeated or own one, refuse the whole batch" {
  with_server(() => {
    comms = open_for_bob().post.comms
    wrong: List<List<Text>> = [
      numbered("X", 21),
      ["a 1"],
      [""],
      ["A 1", "A 1"],
      ["A 1", "B 1", "A 1"],
      ["A 1", "D 1"],
    ]
    for cites in wrong + [["D 1"]] {
      refusal = send(comms, [about("G 1"), about("D 1", cites)])
      expect refusal.status() == 400 and refusal.contains("cables[1]")
    }

    good = json.object().put("cables", [about("G 1"), about("D 1", [])]).finish()
    for cites in ["null", `"A 1"`, "[null]", "[1]"] {
      expect comms.post("/batches", good.replace(`"cites":[]`, "\"cites\":{cites}")).status() == 400
    }

    expect test_db.rows("select id from cable").is_empty()
    expect send(comms, [about("G 1"), about("D 1", numbered("X", 20))]).int_at("new_cables") == 2
  })
}

// ## Cables from before there were citations

const earlier_migrations = 21

const earlier_cable: Sql = """
  insert into st_member (id, name, login_name, stamp) values ('m', 'clerk', 'clerk', '');
  insert into officer (name, member_id) values ('clerk', 'm');
  insert into batch (sent_by) values ('clerk');
  insert into cable (batch_id, reference, originator, tags, precedence, classification, caveats,
    subject, body, distributed_at)
  values (1, 'A 1', 'PARIS', array['PGOV'], 0, 0, '\{}', 'About A 1',
    'The minister arrives on Tuesday.', now() - interval '8 days')
  """

test "an earlier cable cites nothing" {
  embassy.with_old_rows(earlier_migrations, [earlier_cable], () => {
    Staff { post, .. } = open_for_bob()
    expect send(post.comms, [about("A 1"), about("A 1", [])]).int_at("repeats") == 2
    expect send(post.comms, [about("A 1", ["B 1"])]).status() == 409
  })
}

// Writes deliveries, which no other module may do. Each caller has to prove that the deliveries
// it's writing are due, by the rules and the officers that it read from the database.
import sql { Row }
import server/db { Tx }
import ./access { Turn }
import ./envelopes { CableEnvelope, Envelope }
import ./routing { RuleVersion, is_due }
import ./rulebook { Rulebook }

// The readers who are to have a cable, each with the rule to record.
pub type Admitted = Map<Text, RuleVersion>

pub spec fn are_due(admitted: Admitted, envelope: Envelope, book: Rulebook) -> Bool {
  every name, recorded in admitted { is_due(recorded, envelope, book.rules, book.readers, name) }
}

data Delivery is Row { cable_id: Int, reader: Text, admitted_by: RuleVersion, delivered_at: Moment }

fn rows_for(
  book: Rulebook,
  cable: CableEnvelope,
  admitted: Admitted,
  at: Moment,
) -> List<Delivery> {
  proved require are_due(admitted, cable.envelope, book)

  claim every row in result {
    row.cable_id == cable.id
      and is_due(row.admitted_by, cable.envelope, book.rules, book.readers, row.reader)
  }

  // Nobody is left out, and the rule that was chosen for them is the one that's written.
  claim every name, recorded in admitted {
    any row in result { row.reader == name and row.admitted_by == recorded }
  }

  admitted.map((reader, admitted_by) => {
    Delivery { cable_id: cable.id, reader, admitted_by, delivered_at: at }
  })
}

// For a cable that nobody has had yet.
pub fn add(
  turn: Turn,
  edit tx: Tx,
  book: Rulebook,
  cable: CableEnvelope,
  admitted: Admitted,
  at: Moment,
) {
  proved require are_due(admitted, cable.envelope, book)

  _ = tx.insert_all(access.all_deliveries(turn), rows_for(book, cable, admitted, at))
}

// A reader who has the cable, or once had it, keeps that delivery and its time, under the rule
// that's given.
pub fn add_or_renew(
  turn: Turn,
  edit tx: Tx,
  book: Rulebook,
  cable: CableEnvelope,
  admitted: Admitted,
  at: Moment,
) {
  proved require are_due(admitted, cable.envelope, book)

  rows = rows_for(book, cable, admitted, at)
  _ = tx.insert_all(access.all_deliveries(turn), rows, on_conflict: """
    (cable_id, reader) do update
    set rule_id = excluded.rule_id, version = excluded.version, withdrawn_at = null
    """)
}

pub fn withdraw(turn: Turn, edit tx: Tx, cable_id: Int, readers: [Text]) {
  if readers.is_empty() { return }

  // With `reader = any(…)`, Postgres may go through each of those readers' whole queue.
  tx.must_change("""
    update {access.all_deliveries(turn)} set withdrawn_at = now()
    where cable_id = {cable_id} and array_position({readers}::text[], reader) is not null
    """)
}

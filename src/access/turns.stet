// The locks by which writers take turns, and the guard on grants that change during a turn.
//
// A change of grants doesn't wait for a turn. The work starts again instead, with the new grants,
// in either of these cases:
// - Any officer has lost a grant since the turn began. One trigger counts revocations, `take_turn`
//   notes that count, and another trigger compares the two at the commit. Both are in
//   database.stet, as the step `turn_outlasts_no_revocation`.
// - Someone whose cable a save withdraws has gained a grant, which might let them keep it. The save
//   looks for that by `confirm_grants`, just before it commits.
//
// Starting again reads the chief's own rights again too (`Chief.take_turn`).
part of access

// Shows that no other transaction is writing rules or deliveries, on any copy of the server. So a
// cable is distributed wholly before a rule changes, or wholly after. Readers never wait for this.
pub check Turn {}

data Turns is Row { id: Int }
Turns is tables.Shared { name = "turn" }

// The ids of the rows that are locked.
const delivery_turn = 1
const intake_turn = 2

type TurnStart {}
TurnStart is tables.Shared { name = "turn_start" }

type RevocationCount {}
RevocationCount is tables.Shared { name = "revocation_count" }

// Call this before reading the rules, the officers or the deliveries that a write depends on.
pub fn take_turn(edit tx: Tx) -> Turn {
  wait_for_turn(edit tx, delivery_turn)
  tx.must_change(
    "update {TurnStart.rows()} set revocations = (select total from {RevocationCount.rows()})"
  )

  Turn {}
}

fn wait_for_turn(edit tx: Tx, id: Int) {
  _ = row.required(tx.find_for_update<Turns>(Turns.rows(), id))
}

// A chief whose rights were read during this turn. Only they can change a rule.
pub check Editor { pub readonly chief: Chief, pub readonly turn: Turn }

// Fails with 403 if the chief has been dismissed while they waited.
pub fn Chief.take_turn(self, edit tx: Tx) -> Editor {
  turn = take_turn(edit tx)
  rights = tx.one<Rights>("select * from {Officers.rows()} where name = {@name} and is_active")
    else fail error.forbidden()

  Editor { chief: rights.as_chief(@section_id), turn }
}

// Starts the transaction again unless these officers' grants are still as they were `loaded`. A
// later change to them has to wait for the commit, so call this last.
pub fn confirm_grants(_: Turn, edit tx: Tx, names: [Text], loaded: Readers) {
  if names.is_empty() { return }

  officers =
    tx.all<NamedReader>("select * from {Officers.rows()} where name = any({names}) for share")
  if officers.any(officer => officer.reader != loaded[officer.name]) { start_again(edit tx) }
}

// The library only runs a transaction again after a conflict that the database reports.
fn start_again(edit tx: Tx) {
  tx.execute("do $$ begin raise serialization_failure using message = 'grants changed'; end $$")
}

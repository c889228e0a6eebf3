// The locks by which writers take turns.
part of access

// Shows that no other transaction is writing rules or deliveries, on any copy of the server. So a
// cable is distributed wholly before a rule changes, or wholly after. Readers never wait for this.
//
// Any grant that's read during a turn still stands at its commit, or the transaction is run again.
pub check Turn {}

data Turns is Row { id: Int }
Turns is tables.Shared { name = "turn" }

// The ids of the rows that are locked.
const delivery_turn = 1
const intake_turn = 2

type TurnStart {}
TurnStart is tables.Shared { name = "turn_start" }

type RevocationCount {}
RevocationCount is tables.Shared { name = "revocation_count" }

// Call this before reading the rules, the officers or the deliveries that a write depends on.
pub fn take_turn(edit tx: Tx) -> Turn {
  _ = row.required(tx.find_for_update<Turns>(Turns.rows(), delivery_turn))
  tx.must_change(
    "update {TurnStart.rows()} set revocations = (select total from {RevocationCount.rows()})"
  )

  Turn {}
}

// Until the commit, a change to any of these officers' grants has to wait.
pub fn hold_grants(_: Turn, edit tx: Tx, names: [Text]) {
  _ = tx.all<Text>("select name from {Officers.rows()} where name = any({names}) for share")
}

// A chief whose rights were read during this turn. Only they can change a rule.
pub check Editor { pub readonly chief: Chief, pub readonly turn: Turn }

// Fails with 403 if the chief has been dismissed while they waited.
pub fn Chief.take_turn(self, edit tx: Tx) -> Editor {
  turn = take_turn(edit tx)
  rights = tx.one<Rights>("select * from {Officers.rows()} where name = {@name} and is_active")
    else fail error.forbidden()

  Editor { chief: rights.as_chief(@section_id), turn }
}

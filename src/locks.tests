// Helpers for the tests that stop the server's work at a chosen point, by holding a lock that it
// needs.
import sql
import tasks
import server/db
import server/scenarios { wait }
import server/test_db

// Starts `work` while another transaction has the locks that `statement` takes. Once that has got
// as far as it can, this calls `meanwhile`, undoes the statement, and returns what `work` then
// does. Some of the server's statements have to be waiting by then, or exactly `held_up`.
pub fn while_locked<R: Owned>(
  statement: sql.Statement,
  work: concurrent fn() -> R,
  meanwhile: concurrent fn(),
  held_up: Int? = none,
) -> R {
  (result, _) = tasks.all(
    () => {
      wait(100ms)
      work()
    },
    () => with db.Pool = db.new_pool(), db.Db = test_db.of_scene() {
      db.transaction_no_retry(tx => {
        _ = tx.execute_and_count(statement)
        wait(2s)
        waiting = count_waiting()
        expect if held_up is some(count) { waiting == count } else { waiting > 0 }

        // If it waited, the database would end this idle transaction, and so let it through.
        started = Clock.monotonic()
        meanwhile()
        expect Clock.monotonic() - started < 500ms
        tx.rollback()
      })
    },
  )

  result
}

fn count_waiting() -> Int {
  test_db.rows("""
    select 1 from pg_stat_activity where datname = current_database() and wait_event_type = 'Lock'
    """).size
}

// ## What to lock

// The rows of the table `turn`. Saves and distribution wait for the first before they begin, and
// batches wait for the second.
pub table Turn | id: Int {
  delivery     | 1
  intake       | 2
}

pub fn lock_turns(turns: [Turn]) -> sql.Statement {
  "select from turn where id = any({turns.map(turn => turn.id)}) for update"
}

// Work stops as it adds a delivery for this officer.
pub fn lock_officer(name: Str) -> sql.Statement {
  "select from officer where name = {name} for update"
}

// Work stops as it adds a delivery of this cable.
pub fn lock_cable(reference: Str) -> sql.Statement {
  "select from cable where reference = {reference} for update"
}

// A save stops as it withdraws one of this reader's deliveries.
pub fn lock_deliveries_to(reader: Str) -> sql.Statement {
  "select from delivery where reader = {reader} for update"
}

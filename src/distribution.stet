// The background job that delivers a batch's cables.
import tasks
import server/db { Tx }
import server/jobs
import server/jobs_sql
import ./access
import ./deliveries
import ./routing
import ./rulebook

data BatchJobs {}

// Each batch is its own job's owner, so batches take turns.
BatchJobs is jobs_sql.Queue<Text> {
  name = "distribute_batch"
  Value = Int
}

pub fn schedule(edit tx: Tx, batch_id: Int) { BatchJobs {}.add(edit tx, "{batch_id}", batch_id) }

pub fn run() {
  options = jobs.Options {
    waits: jobs.doubling(1s, 1m),
    give_up: :not_ever,
    max_concurrent: 4,  // This leaves most of the database's connections to readers.
    limits: tasks.Limits { cpu: :between_waits(10s) },  // A whole batch may need much more.
  }

  BatchJobs {}.run_calls(:exact, (_: Text, job: jobs.Job<Int>) => deliver_batch(job.value), options)
}

// Each transaction is short, and marks the cables that it has dealt with. So a try that's cut short
// loses little, and the next goes on from there.
fn deliver_batch(batch_id: Int) {
  while db.transaction(tx => deliver_some(edit tx, batch_id)) {}
}

// Matching a cable takes longer with each rule, so a count alone wouldn't keep a transaction short.
const cables_per_transaction = 25
const time_per_transaction = 1s

// Delivers the batch's most urgent waiting cables, and returns whether there may be more.
fn deliver_some(edit tx: Tx, batch_id: Int) -> Bool {
  // No save can come between reading the rules and delivering by them.
  claim before rulebook.load(_) { access.take_turn returned _ }

  turn = access.take_turn(edit tx)
  waiting = tx.all<deliveries.Cable>("""
    select id, originator, tags, precedence, classification, caveats from {access.all_cables(turn)}
    where batch_id = {batch_id} and distributed_at is null
    order by precedence desc, id limit {cables_per_transaction}
    """)

  book = rulebook.load(edit tx)
  stop_at = Clock.monotonic() + time_per_transaction
  for cable in waiting {
    admitted = routing.distribute(cable.envelope, book.rules, book.readers)
    deliveries.add(turn, edit tx, book, cable, admitted)
    tx.must_change(
      "update {access.all_cables(turn)} set distributed_at = now() where id = {cable.id}"
    )

    if Clock.monotonic() > stop_at { return true }
  }

  waiting.size == cables_per_transaction
}

// The background job that delivers a batch's cables.
import sql { Row }
import server/db { Tx }
import server/jobs
import server/jobs_sql
import ./access
import ./envelopes { Envelope }
import ./routing { RuleVersion }
import ./rulebook

data BatchJobs {}

// Each batch is its own job's owner, so batches take turns.
BatchJobs is jobs_sql.Queue<Text> {
  name = "distribute_batch"
  Value = Int
}

pub fn schedule(edit tx: Tx, batch_id: Int) { BatchJobs {}.add(edit tx, "{batch_id}", batch_id) }

pub fn run() {
  // A few jobs at a time leave most of the database's connections to readers.
  options = jobs.Options { waits: jobs.doubling(1s, 1m), give_up: :not_ever, max_concurrent: 4 }
  BatchJobs {}.run_calls(:exact, (_: Text, job: jobs.Job<Int>) => deliver_batch(job.value), options)
}

// Each transaction is short, and marks the cables that it has dealt with. So a try that's cut short
// loses little, and the next goes on from there.
fn deliver_batch(batch_id: Int) {
  while db.transaction(tx => deliver_some(edit tx, batch_id)) {}
}

const cables_per_transaction = 25

data WaitingCable is Row { id: Int, envelope: Envelope }
data NewDelivery is Row { cable_id: Int, reader: Text, admitted_by: RuleVersion }

// Delivers the batch's most urgent waiting cables, and returns whether there may be more.
fn deliver_some(edit tx: Tx, batch_id: Int) -> Bool {
  turn = access.take_turn(edit tx)
  waiting = tx.all<WaitingCable>("""
    select id, originator, tags, precedence, classification, caveats from {access.all_cables(turn)}
    where batch_id = {batch_id} and distributed_at is null
    order by precedence desc, id limit {cables_per_transaction}
    """)

  (rules, readers) = (rulebook.load_rules(edit tx), rulebook.load_readers(edit tx))
  for cable in waiting {
    deliveries = routing.distribute(cable.envelope, rules, readers)
      .map((reader, admitted_by) => NewDelivery { cable_id: cable.id, reader, admitted_by })

    _ = tx.insert_all(access.all_deliveries(turn), deliveries)
    tx.must_change(
      "update {access.all_cables(turn)} set distributed_at = now() where id = {cable.id}"
    )
  }

  waiting.size == cables_per_transaction
}

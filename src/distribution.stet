// The background job that delivers the waiting cables.
import json { Json }
import tasks
import server/db { Tx }
import server/jobs
import server/jobs_sql
import server/row
import ./access
import ./deliveries
import ./envelopes { CableEnvelope, envelope_columns }
import ./routing
import ./rulebook

data DistributionJobs {}
data NoValue is Json {}

// Each batch adds a job, which goes on until no cable of any batch is waiting. So whichever job has
// the turn takes the most urgent, and a new batch needn't wait for its own job to start.
DistributionJobs is jobs_sql.Queue<Text> {
  name = "distribute_batch"  // Renaming it would leave the saved jobs behind.
  Value = NoValue

  // An earlier build's job holds a batch's id, and still has to run.
  fn read(_saved: jobs.SavedJson) -> NoValue { NoValue {} }
}

// The library needs an owner for each job, and they all have this one.
const owner = "embassy"

// This leaves most of the database's connections to readers.
const jobs_at_once = 4

pub fn schedule(edit tx: Tx) { DistributionJobs {}.add(edit tx, owner, NoValue {}) }

pub fn run() {
  options = jobs.Options {
    waits: jobs.doubling(1s, 1m),
    give_up: :not_ever,
    max_concurrent: jobs_at_once,
    max_concurrent_per_owner: jobs_at_once,
    limits: tasks.Limits { cpu: :between_waits(10s) },  // A whole backlog may need much more.
  }

  DistributionJobs {}.run_calls(:exact, (_: Text, _: jobs.Job<NoValue>) => deliver_all(), options)
}

// Each transaction is short, and marks the cables that it has dealt with. So a try that's cut short
// loses little, and the next goes on from there.
fn deliver_all() {
  while db.transaction(tx => deliver_some(edit tx)) {}
}

// Matching a cable takes longer with each rule, so a count alone wouldn't keep a transaction short.
const cables_per_transaction = 25
const time_per_transaction = 1s

// Delivers the most urgent waiting cables, and returns whether there may be more.
fn deliver_some(edit tx: Tx) -> Bool {
  // No save can come between reading the rules and delivering by them.
  claim before rulebook.load(_) { access.take_turn returned _ }

  turn = access.take_turn(edit tx)
  waiting = tx.all<CableEnvelope>("""
    select id, {envelope_columns} from {access.all_cables(turn)}
    where distributed_at is null order by precedence desc, id limit {cables_per_transaction}
    """)

  if waiting.is_empty() { return false }

  // `now()` is from before the wait for the turn, so it may be earlier than a cable that's ahead of
  // these, or than their own arrival.
  began_at = row.required(tx.one<Moment>("select clock_timestamp()"))
  book = rulebook.load(edit tx)
  stop_at = Clock.monotonic() + time_per_transaction
  for cable in waiting {
    admitted = routing.distribute(cable.envelope, book.rules, book.readers)
    deliveries.add(turn, edit tx, book, cable, admitted, began_at)
    tx.must_change(
      "update {access.all_cables(turn)} set distributed_at = {began_at} where id = {cable.id}"
    )

    if Clock.monotonic() > stop_at { return true }
  }

  waiting.size == cables_per_transaction
}

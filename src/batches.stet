// The communications unit hands in cables, a batch at a time.
import error
import json { Json }
import sql { Row }
import server/db { Tx }
import server/http { Accepted }
import server/row
import ./access { Communicator }
import ./distribution
import ./envelopes { Precedence }
import ./lines
import ./markings { Classification, Code, Codes }
import ./texts { Prose }

pub fn add_routes(edit router: http.Router<Text>) {
  router.with(http.Options { max_body: 16 << 20, cpu: 2s, time_limit: 30s }, group => {
    lines.change(edit group, :batches, "POST /batches", add_batch)
  })

  // This may go through every delivery of the batch.
  router.with(http.Options { time_limit: 5m }, group => {
    lines.query(edit group, :progress, "GET /batches/:id", show_batch)
  })
}

type Subject = Prose where 1 <= it.char_count() <= 500

// Only `cites` has a default, so a cable can't lose its caveats by leaving them out.
data NewCable is Json, Row {
  reference: Code,
  originator: Code,
  tags: Codes,
  precedence: Precedence,
  classification: Classification,
  caveats: Codes,
  subject: Subject,
  body: CableText,
  cites: Citations = [],
}

type Citations = List<Code>
  where it.size <= 20 and Set.of(it).size == it.size, "must have up to 20 references, each once"

type CableText = Prose where it.size <= 200_000
type NewCables = List<NewCable> where 1 <= it.size <= 1_000

data NewBatch is Json { cables: NewCables }
data CableInBatch is Row { batch_id: Int, cable: NewCable }
data AcceptedBatch is Json { id: Int, new_cables: Int, repeats: Int }

// The batch is saved whole or not at all. A cable that has come before is skipped, so it's always
// safe to send a batch again.
fn add_batch(sender: Communicator, edit tx: Tx, batch: NewBatch) -> Accepted<AcceptedBatch> {
  if batch.cables.find_where(cable => cable.cites.has(cable.reference)) is some(at) {
    fail error.bad_request("cables[{at}] cites itself")
  }

  id = row.required(
    tx.execute_one<Int>(
      "insert into {access.batches(sender)} (sent_by) values ({sender.name}) returning id"
    )
  )

  rows = batch.cables.map(cable => CableInBatch { batch_id: id, cable })
  cables = access.cables_to_add(sender, edit tx)
  repeats = tx.insert_all_new(cables, "reference", rows)
  for at in repeats { check_repeat(sender, edit tx, batch.cables[at], at) }

  distribution.schedule(edit tx)
  Accepted(AcceptedBatch { id, new_cables: rows.size - repeats.size, repeats: repeats.size })
}

// To skip a cable that differs would lose it, or lose a correction to its markings.
fn check_repeat(sender: Communicator, edit tx: Tx, cable: NewCable, at: Int) {
  first = tx.one<NewCable>(
    "select * from {access.cables_for_intake(sender)} where reference = {cable.reference}"
  )

  if row.required(first) != cable {
    fail error.conflict("cables[{at}] has a different cable's reference", code: "reference_taken")
  }
}

data Progress is Json, Row {
  id: Int,
  received_at: Moment,
  new_cables: Int,
  waiting: Int,
  undelivered: List<Text>,
}

// A batch's cables are numbered in the order that they were sent.
fn show_batch(sender: Communicator, edit tx: Tx, id: Int) -> Progress {
  error.found(tx.one<Progress>("""
    select batch.id, batch.received_at, count(cable.id) as new_cables,
      count(cable.id) - count(cable.distributed_at) as waiting,
      array(
        select unread.reference from {access.undelivered_cables(sender)} unread
        where unread.batch_id = {id} order by unread.id
      ) as undelivered
    from {access.batches(sender)}
    left join {access.cables_for_intake(sender)} on cable.batch_id = batch.id
    where batch.id = {id} group by batch.id, batch.received_at
    """))
}

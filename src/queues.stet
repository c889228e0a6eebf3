// Officers read the cables that have been delivered to them, and acknowledge them.
import error
import json { Json }
import sql { Row }
import server/db { Page, Tx }
import server/http
import server/owned { Wanted }
import server/row
import server/verbs { Verbs }
import ./access { Link, Officer, QueueItem, QueuedCable }
import ./citations { Citation }
import ./envelopes { Precedence }
import ./searches { Ranked, Search }

pub fn add_routes(edit router: http.Router<Text>) {
  router.query("GET /queue", list_queue)
  router.query("GET /queue/counts", count_pending)
  router.query("GET /queue/:id", read_cable)
  router.change("POST /queue/acknowledge", acknowledge_cables)
}

data ItemWithState is Row { item: QueueItem, is_acknowledged: Bool }

fn list_queue(me: Officer, edit tx: Tx, search: Search, wanted: Wanted<100>) -> Page<QueueItem> {
  queue: sql.Rows<ItemWithState> =
    "select *, acknowledged_at is not null as is_acknowledged from {access.queue(me)} queued"

  order: sql.Order<Ranked<QueueItem>> = match search.order {
    :newest => "delivered_at desc, id desc"
    :urgent => "urgency, delivered_at, id"
  }

  found = search.narrow(edit tx, queue, access.cleared_envelopes(me))
  searches.page(edit tx, found, order, wanted.page())
}

data Counts is Json, Row { flash: Int, immediate: Int, priority: Int, routine: Int }

fn count_pending(me: Officer, edit tx: Tx) -> Counts {
  row.required(tx.one<Counts>("""
    select count(*) filter (where precedence = {Precedence.flash}) as flash,
      count(*) filter (where precedence = {Precedence.immediate}) as immediate,
      count(*) filter (where precedence = {Precedence.priority}) as priority,
      count(*) filter (where precedence = {Precedence.routine}) as routine
    from {access.queue(me)} queued where acknowledged_at is null
    """))
}

data CableView is Json { cable: QueueItem, body: Text, cites: List<Citation>, cited_by: List<Link> }

// A cable that isn't in the queue gets 404, whether or not it exists.
fn read_cable(me: Officer, edit tx: Tx, id: Int) -> CableView {
  found = error.found(tx.one<QueuedCable>("select * from {access.queue(me)} where id = {id}"))
  CableView {
    cable: found.item,
    body: found.body,
    cites: citations.cites(me, edit tx, found),
    cited_by: citations.cited_by(me, edit tx, found),
  }
}

// ## Acknowledging

type CableIds = List<Int> where 1 <= Set.of(it).size <= 100, "must have 1 to 100 different ids"

data ToAcknowledge is Json { cables: CableIds }
data Acknowledged is Json { acknowledged: Int, missing: List<Int> }
data Acknowledgement is Row { cable_id: Int, reader: Text }

fn acknowledge_cables(me: Officer, edit tx: Tx, sent: ToAcknowledge) -> Acknowledged {
  // Two requests that added the same rows in different orders would deadlock.
  queued = tx.all<Int>(
    "select id from {access.queue(me)} queued where id = any({sent.cables}) order by id"
  )

  acknowledged = tx.insert_all(
    access.own_acknowledgements(me),
    queued.map(cable_id => Acknowledgement { cable_id, reader: me.name }),
    on_conflict: "(cable_id, reader) do nothing",
  )

  Acknowledged { acknowledged, missing: missing_ids(sent.cables, queued) }
}

fn missing_ids(sent: [Int], queued: [Int]) -> List<Int> {
  claim every id: Int { result.has(id) == (sent.has(id) and not queued.has(id)) }
  claim every at in 1..result.size { result[at - 1] < result[at] }

  var missing = sent.filter(id => not queued.has(id)).sorted()
  missing.dedup()
  missing
}

// Chiefs see who has had each recent cable, and who has acknowledged it.
import json { Json }
import sql { Row }
import server/db { Page, Tx }
import server/http
import server/owned { Wanted }
import ./access { AnyChief, Recipient, TracedCable, TracedDelivery }
import ./envelopes { Precedence }
import ./lines
import ./markings { Classification }
import ./searches { Search }

pub fn add_routes(edit router: http.Router<Text>) {
  // This may go through a week's deliveries.
  router.with(http.Options { time_limit: 5m, cpu: 5s, memory: 1 << 30 }, group => {
    lines.query(edit group, :receipts, "GET /receipts", list_receipts)
  })
}

data Receipt is Json {
  id: Int,
  reference: Text,
  originator: Text,
  tags: List<Text>,
  precedence: Precedence,
  classification: Classification,
  caveats: List<Text>,
  distributed_at: Moment,
  readers: List<Recipient>,
}

data Listed is Row { cable: access.RecentCable, distributed_at: Moment, urgency: Int }

fn list_receipts(
  chief: AnyChief,
  edit tx: Tx,
  search: Search,
  wanted: Wanted<100>,
) -> Page<Receipt> {
  traced = access.traced_cables(chief)
  found = search.narrow(edit tx, traced, traced)
  cables: sql.Rows<Listed> = "select *, -precedence as urgency from {found} found"
  order: sql.Order<Listed> = match search.order {
    :newest => "distributed_at desc, id desc"
    :urgent => "urgency, distributed_at, id"
  }

  page = tx.page<Listed>(cables, order, wanted.page())
  var receipts = Map.of(page.items, listed => (listed.cable.id, without_readers(listed)))
  deliveries = tx.all<TracedDelivery>("""
    select * from {access.traced_deliveries(chief)} traced
    where cable_id = any({receipts.keys()}) order by cable_id, name
    """)

  for delivery in take deliveries { receipts[delivery.cable_id].readers.push(delivery.recipient) }
  Page { items: receipts.values(), next: page.next }
}

fn without_readers(listed: Listed) -> Receipt {
  envelope = listed.cable.envelope
  Receipt {
    id: listed.cable.id,
    reference: listed.cable.reference,
    originator: envelope.originator,
    tags: envelope.tags,
    precedence: envelope.precedence,
    classification: envelope.markings.classification,
    caveats: envelope.markings.caveats,
    distributed_at: listed.distributed_at,
    readers: [],
  }
}

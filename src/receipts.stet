// Chiefs see who has had each recent cable, and who has acknowledged it.
import format { Flat }
import json { Json }
import sql
import server/db { Page, Tx }
import server/http
import server/owned { Wanted }
import ./access { AnyChief, DistributedCable, Recipient, TracedDelivery }
import ./envelopes { Heading }
import ./lines
import ./searches { Ranked, Search }

pub fn add_routes(edit router: http.Router<Text>) {
  // This may go through a week's deliveries.
  router.with(http.Options { time_limit: 5m, cpu: 5s, memory: 1 << 30 }, group => {
    lines.query(edit group, :receipts, "GET /receipts", list_receipts)
  })
}

data Receipt is Json { heading: Flat<Heading>, distributed_at: Moment, readers: List<Recipient> }

fn list_receipts(
  chief: AnyChief,
  edit tx: Tx,
  search: Search,
  wanted: Wanted<100>,
) -> Page<Receipt> {
  order: sql.Order<Ranked<DistributedCable>> = match search.order {
    :newest => "distributed_at desc, id desc"
    :urgent => "urgency, distributed_at, id"
  }

  traced = access.traced_cables(chief)
  found = search.narrow(edit tx, traced, traced)
  page = searches.page(edit tx, found, order, wanted.page())
  var receipts = Map.of(page.items, DistributedCable { heading, distributed_at } => {
    (heading.id, Receipt { heading: Flat(heading), distributed_at, readers: [] })
  })

  deliveries = tx.all<TracedDelivery>("""
    select * from {access.traced_deliveries(chief)} traced
    where cable_id = any({receipts.keys()}) order by cable_id, name
    """)

  for delivery in take deliveries { receipts[delivery.cable_id].readers.push(delivery.recipient) }
  Page { items: receipts.values(), next: page.next }
}

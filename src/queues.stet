// Officers read the cables that have been delivered to them.
import error
import json { Json }
import server/db { Page, Tx }
import server/http
import server/owned { Wanted }
import server/verbs { Verbs }
import ./access { Officer, QueueItem, QueuedCable }

pub fn add_routes(edit router: http.Router<Text>) {
  router.query("GET /queue", list_queue)
  router.query("GET /queue/:id", read_cable)
}

fn list_queue(me: Officer, edit tx: Tx, wanted: Wanted<100>) -> Page<QueueItem> {
  tx.page<QueueItem>(access.queue(me), "delivered_at desc, id desc", wanted.page())
}

data CableView is Json { cable: QueueItem, body: Text }

// A cable that isn't in the queue gets 404, whether or not it exists.
fn read_cable(me: Officer, edit tx: Tx, id: Int) -> CableView {
  found = error.found(tx.one<QueuedCable>("select * from {access.queue(me)} where id = {id}"))
  CableView { cable: found.item, body: found.body }
}

// Routes whose work can take long. Their requests wait in line before they take one of the
// database's connections, so that they can never take them all from readers.
import error
import serving
import type_parts
import server/db { Tx }
import server/http { Input }
import server/marks
import server/repeats
import server/row_ids
import server/slots
import server/verbs { Caller, Outcome }

// How many of each run at once, on one copy of the server. Saves take turns in the database anyway,
// and so do batches. With distribution's four jobs, that's 13 of the 14 connections for
// transactions.
pub table Line | slots: Int | slots_per_officer: Int {
  previews     | 3          | 2
  progress     | 2          | 1
  receipts     | 2          | 1
  saves        | 1          | 1
  batches      | 1          | 1
}

// The request's own time limit ends the wait.
fn Line.run(self, work: fn() -> http.Response fails error.Error) -> http.Response {
  slots.run_when_free(@name, () => @slots, forever, max_per_tenant: @slots_per_officer, work)
    else fail error.unavailable("the line is too long")
}

// The library locks a writer's account until the commit, and so a chief couldn't be dismissed
// during their own save. A save relies on `access.Editor` instead, which sees any grant that
// they've lost.
fn Line.run_change(self, work: fn() -> http.Response fails error.Error) -> http.Response {
  @run(() => if self is :saves { db.skip_caller_check(work) } else { work() })
}

// ## The kinds of route
// These are like `router.query` and `router.change`, but don't run a caller's `enter`. The caller
// is admitted after the wait, in the handler's transaction.

pub fn query<W: Caller<Text>, A: record of Input, R: http.Reply>(
  edit router: http.Router<Text>,
  line: Line,
  route: Route<http.Reads, W, A>,
  handler: readonly fn(W, edit Tx, ..A) -> R fails error.Error allowing serving.Reads,
) {
  from handler

  router.reads(route.planned, call => {
    line.run(() => db.snapshot(tx => {
      handler(admit<W>(call, edit tx), edit tx, ..call.inputs<A>()).respond()
    }))
  })
}

pub fn change<W: Caller<Text>, A: record of Input, O: row_ids.Searchable + Outcome of db.Recorded>(
  edit router: http.Router<Text>,
  line: Line,
  route: Route<http.Writes, W, A>,
  handler: pure fn(W, edit Tx, ..A) -> O fails error.Error allowing marks.InTx,
) {
  from handler

  router.writes(route.planned, before_body: call => check_caller<W>(call), call => {
    key = repeats.key_sent(call)
    line.run_change(
      () => verbs.change_once<http.Router<Text>, W, A, O>(call, key, :optional, (caller, tx) => {
        handler(caller, edit tx, ..call.inputs<A>())
      })
    )
  })
}

// A large body is only read for someone who may send it.
fn check_caller<W: Caller<Text>>(call: http.Call<W.By>) {
  db.snapshot(tx => { _ = admit<W>(call, edit tx) })
}

fn admit<W: Caller<Text>>(call: http.Call<W.By>, edit tx: Tx) -> W {
  W.Tx.within(edit tx, own => W.admit(call.verified(), call.inputs<W.Given>(), edit own))
}

// A method and a path, as in "POST /batches". It doesn't compile unless each `:name` is read.
pub type Route<V, W: Caller<Text>, A> { planned: read http.Planned<V, W.By> }

pub Route<V: http.Verb, W: Caller<Text>, A: record of Input> is FromLiteral<()> {
  fn plan(pieces: [Str], _known: [type_parts.Nothing?]) -> http.Planned<V, W.By>
      fails type_parts.Refused {
    http.plan<V, Text, W.By>(pieces[0], W.checks, http.taken_by<A>, http.taken_by<W.Given>, W.role)
  }

  fn fill(plan: http.Planned<V, W.By>, .._holes: ()) -> Route<V, W, A> { Route { planned: plan } }
}

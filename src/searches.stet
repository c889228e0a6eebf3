// Finds cables in SQL.
import filters
import sql { Row }
import server/db { Page, Tx }
import server/db_query
import server/http
import ./conditions { Condition, ConditionText }
import ./markings { Code }

// ## The options that a queue and the receipts share

pub type State = pending | acknowledged
pub type Order = newest | urgent

pub data Search {
  state: State?,
  condition: ConditionText?,
  reference: Code?,
  order: Order = :newest,
}

// An empty value is refused, and isn't taken as one that's left out.
pub Search is http.Query {
  condition as "where"
  null_is_none = false
}

// Each of `listed` has an id, a reference and `is_acknowledged`. A condition looks up their
// envelopes in `cables`.
pub fn Search.narrow<T: sql.Named + Row + record of Row, C: sql.Named>(
  self,
  edit tx: Tx,
  listed: sql.Rows<T>,
  cables: sql.Rows<C>,
) -> sql.Rows<T> {
  // Postgres may take longer to compile a search than to run it. This lasts for the transaction.
  _ = tx.one<Text>("select set_config('jit', 'off', true)")

  var found = listed
  if @state is some(state) {
    found = found.where("is_acknowledged = {state is :acknowledged}")
  }

  if @reference is some(reference) { found = found.where("reference = {reference}") }
  picked = matching(cables, conditions.parse(@condition else return found))

  // With `in` or a join, Postgres may search all of the cables once for each.
  "select * from {found} listed where (select true from {picked} picked where picked.id = listed.id)"
}

// A page's order runs one way, and the most urgent go earliest first. So `urgency` is lowest for
// flash.
pub data Ranked<T> { item: T, urgency: Int }

pub Ranked<T: Row> is Row

// Each of `found` has a precedence, and the columns of a T.
pub fn page<T: Row + Owned + Copy, F: sql.Named>(
  edit tx: Tx,
  found: sql.Rows<F>,
  order: sql.Order<Ranked<T>>,
  wanted: db.PageRequest,
) -> Page<T> {
  rows: sql.Rows<Ranked<T>> = "select *, -precedence as urgency from {found} found"
  ranked = tx.page<Ranked<T>>(rows, order, wanted)
  Page { items: ranked.items.map(row => row.item), next: ranked.next }
}

// ## By a condition

pub data CableId is Row { id: Int }

// Each of `cables` has an id and an envelope. If there's no condition, none matches.
pub fn matching<T: sql.Named>(
  cables: sql.Rows<T>,
  condition: read Condition?,
) -> sql.Rows<CableId> {
  (filter, codes) = (condition?.for_sql() else filters.no_rows(), condition?.codes() else [])

  // A condition's length already limits its terms.
  limits = db_query.Limits { max_terms: 2_000 }
  db_query.build("cables", filter, [], _ => searchable(cables, codes), limits).rows<CableId>()
}

// The columns that `Condition.for_sql` is about.
data Searchable is Row {
  id: Int,
  originator: Text,
  precedence: Int,
  classification: Int,
  tag_list: Text,
  caveat_list: Text,
}

fn searchable<T: sql.Named>(cables: sql.Rows<T>, codes: [Text]) -> db_query.Table {
  // Hundreds of tests may each search a list. So it only has the codes that they ask about, and
  // `offset 0` has it made once for a cable, and not for each test. `is true` has the codes put
  // in a hash table once for all of the cables.
  rows: sql.Rows<Searchable> = """
    select id, originator, precedence, classification, tag_list, caveat_list
    from {cables} cable, lateral (
      select
        '|' || array_to_string(array(
          select code from unnest(cable.tags) code
          where (code in (select unnest({codes}::text[]))) is true), '|') || '|' as tag_list,
        '|' || array_to_string(array(
          select code from unnest(cable.caveats) code
          where (code in (select unnest({codes}::text[]))) is true), '|') || '|' as caveat_list
      offset 0) lists
    """

  db_query.table(
    rows,
    fields: [
      db_query.column("id", :int),
      db_query.column("originator", :text),
      db_query.column("precedence", :int),
      db_query.column("classification", :int),
      db_query.column("tag_list", :text),
      db_query.column("caveat_list", :text),
    ],
    rule: filters.everything(),
  )
}

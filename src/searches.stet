// Finds cables in SQL.
import filters { Filter }
import sql { Row }
import server/db_query
import server/http
import ./conditions { ConditionText }
import ./markings { Code }

// ## The options that a queue and the receipts share

pub type State = pending | acknowledged
pub type Order = newest | urgent

pub data Search {
  state: State?,
  condition: ConditionText?,
  reference: Code?,
  order: Order = :newest,
}

// An empty value is refused, and isn't taken as one that's left out.
pub Search is http.Query {
  condition as "where"
  null_is_none = false
}

// Each of `cables` has an id, a reference, an envelope and `is_acknowledged`.
pub fn Search.narrow<T: sql.Named>(self, cables: sql.Rows<T>) -> sql.Rows<T> {
  var found = cables
  if @state is some(state) {
    found = found.where("is_acknowledged = {state is :acknowledged}")
  }

  if @reference is some(reference) { found = found.where("reference = {reference}") }
  if @condition is some(text) {
    picked = matching(cables, conditions.parse(text).for_sql())
    found = found.where("id in (select picked.id from {picked} picked)")
  }

  found
}

// ## By a condition

pub data CableId is Row { id: Int }

// Those of `cables` that pass a filter from `Condition.for_sql`. Each has an id and an envelope.
pub fn matching<T: sql.Named>(cables: sql.Rows<T>, filter: Filter) -> sql.Rows<CableId> {
  // A condition's length already limits its terms.
  limits = db_query.Limits { max_terms: 2_000 }
  db_query.build("cables", filter, [], _ => searchable(cables), limits).rows<CableId>()
}

// The columns that `Condition.for_sql` is about.
data Searchable is Row {
  id: Int,
  originator: Text,
  precedence: Int,
  classification: Int,
  tag_list: Text,
  caveat_list: Text,
}

fn searchable<T: sql.Named>(cables: sql.Rows<T>) -> db_query.Table {
  rows: sql.Rows<Searchable> = """
    select id, originator, precedence, classification,
      '|' || array_to_string(tags, '|') || '|' as tag_list,
      '|' || array_to_string(caveats, '|') || '|' as caveat_list
    from {cables} cable
    """

  db_query.table(
    rows,
    fields: [
      db_query.column("id", :int),
      db_query.column("originator", :text),
      db_query.column("precedence", :int),
      db_query.column("classification", :int),
      db_query.column("tag_list", :text),
      db_query.column("caveat_list", :text),
    ],
    rule: filters.everything(),
  )
}

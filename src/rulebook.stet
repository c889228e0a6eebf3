// Loads what routing.stet decides by.
import sql { Row }
import server/db { Tx }
import ./access { SavedRule }
import ./conditions
import ./routing { Reader, Readers, Rule, Terms }

data NamedReader is Row { name: Text, reader: Reader }

pub fn load_readers(edit tx: Tx) -> Readers {
  rows = tx.all<NamedReader>("select * from {access.all_officers()} order by name")
  Map.of(rows, row => (row.name, row.reader))
}

pub fn load_rules(edit tx: Tx) -> List<Rule> {
  tx.all<SavedRule>("select * from {access.all_rules()} order by rule_id").map(saved => {
    condition = conditions.parse(saved.condition) catch _ {
      panic("a condition is only saved if it parses")
    }

    terms = Terms { condition, readers: Set.of(saved.readers), roles: Set.of(saved.roles) }
    Rule { saved_as: saved.saved_as, terms }
  })
}

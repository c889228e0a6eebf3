// Loads what routing.stet decides by.
import sql { Row }
import server/db { Tx }
import ./access { SavedRule, Turn }
import ./conditions
import ./routing { Reader, Readers, Rule, Terms }

// Every section's current rules, and all of the officers. Only `load` can make one.
pub check Rulebook { pub readonly rules: List<Rule>, pub readonly readers: Readers }

pub fn load(edit tx: Tx) -> Rulebook {
  Rulebook { rules: load_rules(edit tx), readers: load_readers(edit tx) }
}

// With one missing, a change could take a cable from someone whom that rule admits. With the
// changed rule among them, it could leave the cable with someone whom that no longer does.
pub spec fn Rulebook.are_all_but(self, others: [Rule], rule_id: Int?) -> Bool {
  routing.are_among(others, @rules)
    and every rule in others { rule_id != some(rule.saved_as.rule_id) }
    and every rule in @rules {
      rule_id == some(rule.saved_as.rule_id) or any same in others { identical(same, rule) }
    }
}

pub fn Rulebook.rules_except(self, rule_id: Int?) -> List<Rule> {
  claim @are_all_but(result, rule_id)

  @rules.filter(rule => some(rule.saved_as.rule_id) != rule_id)
}

data NamedReader is Row { name: Text, reader: Reader }

fn load_readers(edit tx: Tx) -> Readers {
  rows = tx.all<NamedReader>("select * from {access.all_officers()} order by name")
  Map.of(rows, row => (row.name, row.reader))
}

// Runs the transaction again if any of these officers' grants have changed since they were loaded.
// A later change waits for the commit, so call this last.
pub fn Rulebook.confirm_readers(self, turn: Turn, edit tx: Tx, names: [Text]) {
  if names.is_empty() { return }

  access.hold_grants(turn, edit tx, names)
  rows = tx.all<NamedReader>("select * from {access.all_officers()} where name = any({names})")
  if rows.any(row => row.reader != @readers[row.name]) {
    tx.execute("do $$ begin raise serialization_failure using message = 'grants changed'; end $$")
  }
}

fn load_rules(edit tx: Tx) -> List<Rule> {
  tx.all<SavedRule>("select * from {access.all_rules()} order by rule_id").map(saved => {
    condition = conditions.parse(saved.condition) catch _ {
      panic("a condition is only saved if it parses")
    }

    terms = Terms { condition, readers: Set.of(saved.readers), roles: Set.of(saved.roles) }
    Rule { saved_as: saved.saved_as, terms }
  })
}

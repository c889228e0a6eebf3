// Loads what routing.stet decides by.
import server/db { Tx }
import ./access { NamedReader, SavedRule }
import ./conditions
import ./routing { Readers, Rule, Terms }

// Every section's current rules, and all of the officers. Only `load` can make one.
pub check Rulebook { pub readonly rules: List<Rule>, pub readonly readers: Readers }

pub fn load(edit tx: Tx) -> Rulebook {
  Rulebook { rules: load_rules(edit tx), readers: load_readers(edit tx) }
}

// With one missing, a change could take a cable from someone whom that rule admits. With the
// changed rule among them, it could leave the cable with someone whom that no longer does.
pub spec fn Rulebook.are_all_but(self, others: [Rule], rule_id: Int?) -> Bool {
  routing.are_among(others, @rules)
    and every rule in others { rule_id != some(rule.saved_as.rule_id) }
    and every rule in @rules {
      rule_id == some(rule.saved_as.rule_id) or any same in others { identical(same, rule) }
    }
}

pub fn Rulebook.rules_except(self, rule_id: Int?) -> List<Rule> {
  claim @are_all_but(result, rule_id)

  @rules.filter(rule => some(rule.saved_as.rule_id) != rule_id)
}

fn load_readers(edit tx: Tx) -> Readers {
  rows = tx.all<NamedReader>("select * from {access.all_officers()} order by name")
  Map.of(rows, row => (row.name, row.reader))
}

fn load_rules(edit tx: Tx) -> List<Rule> {
  tx.all<SavedRule>("select * from {access.all_rules()} order by rule_id").map(saved => {
    condition = conditions.parse(saved.condition) catch _ {
      panic("a condition is only saved if it parses")
    }

    terms = Terms { condition, readers: Set.of(saved.readers), roles: Set.of(saved.roles) }
    Rule { saved_as: saved.saved_as, terms }
  })
}

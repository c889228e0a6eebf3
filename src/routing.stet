// Decides who gets a cable. Nothing here reads or writes the database.
import json { Json }
import sql { Row }
import ./conditions { Condition }
import ./envelopes { Envelope }
import ./markings { Clearance, is_cleared }

pub data Reader is Row { is_active: Bool, clearance: Clearance, roles: List<Text> }

// All of the officers, by name.
pub type Readers = Map<Text, Reader>

// What a rule says: which cables, and to whom.
pub data Terms { condition: Condition, readers: Set<Text>, roles: Set<Text> }

// Each save makes a new version of a rule, and a version never changes.
pub data RuleVersion is Json, Row { rule_id: Int, version: Int }
pub data Rule { saved_as: RuleVersion, terms: Terms }

// ## The claims' own wording

spec fn admits(terms: Terms, envelope: Envelope, name: Str, reader: Reader) -> Bool {
  terms.condition.matches(envelope)
    and (terms.readers.has(name) or any role in reader.roles { terms.roles.has(role) })
}

spec fn is_admitted_by(
  recorded: RuleVersion,
  rules: [Rule],
  envelope: Envelope,
  name: Str,
  reader: Reader,
) -> Bool {
  any rule in rules {
    rule.saved_as == recorded and admits(rule.terms, envelope, name, reader)
  }
}

spec fn is_eligible(reader: Reader, envelope: Envelope) -> Bool {
  reader.is_active and is_cleared(reader.clearance, envelope.markings)
}

spec fn should_get(envelope: Envelope, rules: [Rule], readers: Readers, name: Str) -> Bool {
  readers.get(name) is some(reader)
    and is_eligible(reader, envelope)
    and any rule in rules { admits(rule.terms, envelope, name, reader) }
}

// ## A new cable

// Returns each reader who gets the cable, with the first of `rules` that admits them.
pub fn distribute(envelope: Envelope, rules: [Rule], readers: Readers) -> Map<Text, RuleVersion> {
  // Those who get it are exactly those who are cleared for it, and whom some rule admits.
  claim every name: Text {
    result.has(name) == should_get(envelope, rules, readers, name)
  }

  // The rule that's recorded matches the cable, and names the reader or one of their roles.
  claim every name, recorded in result {
    readers.get(name) is some(reader) and is_admitted_by(recorded, rules, envelope, name, reader)
  }

  // Whatever the rules say, nobody gets a cable whose level or caveats they lack.
  claim every name, _ in result {
    readers[name].clearance.level.rank >= envelope.markings.classification.rank
      and every caveat in envelope.markings.caveats { readers[name].clearance.caveats.has(caveat) }
  }

  matching = rules_matching(envelope, rules)
  var deliveries = Map<Text, RuleVersion>()
  for name, reader in readers {
    invariant every done: Text {
      deliveries.has(done) == (not _rest.has(done) and should_get(envelope, rules, readers, done))
    }

    invariant every done, recorded in deliveries {
      readers.get(done) is some(them) and is_admitted_by(recorded, rules, envelope, done, them)
    }

    if not reader.may_receive(envelope) { continue }
    recorded = first_naming(matching, name, reader) else continue
    prove is_admitted_by(recorded, rules, envelope, name, reader)
    deliveries[name] = recorded
  }

  deliveries
}

fn Reader.may_receive(self, envelope: Envelope) -> Bool {
  @is_active and @clearance.allows(envelope.markings)
}

fn Terms.names(self, name: Str, reader: Reader) -> Bool {
  @readers.has(name) or reader.roles.any(role => @roles.has(role))
}

fn rules_matching(envelope: Envelope, rules: [Rule]) -> List<Rule> {
  rules.filter(rule => rule.terms.condition.matches(envelope))
}

fn first_naming(rules: [Rule], name: Str, reader: Reader) -> RuleVersion? {
  claim (result is none) == every rule in rules { not rule.terms.names(name, reader) }
  claim if result is some(found) {
    any rule in rules { rule.saved_as == found and rule.terms.names(name, reader) }
  }

  rules.first_where(rule => rule.terms.names(name, reader))?.saved_as
}

// Decides who gets a cable. Nothing here reads or writes the database.
part routing/audience

import json { Json }
import sql { Row }
import ./conditions { Condition }
import ./envelopes { Envelope }
import ./markings { Clearance, is_cleared }

pub data Reader is Row { is_active: Bool, clearance: Clearance, roles: List<Text> }

// All of the officers, by name.
pub type Readers = Map<Text, Reader>

// What a rule says: which cables, and to whom.
pub data Terms { condition: Condition, readers: Set<Text>, roles: Set<Text> }

// Each save makes a new version of a rule, and a version never changes.
pub data RuleVersion is Json, Row { rule_id: Int, version: Int }
pub data Rule { saved_as: RuleVersion, terms: Terms }

// ## The claims' own wording

spec fn admits(terms: Terms, envelope: Envelope, name: Str, reader: Reader) -> Bool {
  terms.condition.matches(envelope)
    and (terms.readers.has(name) or any role in reader.roles { terms.roles.has(role) })
}

spec fn is_admitted_by(
  recorded: RuleVersion,
  rules: [Rule],
  envelope: Envelope,
  name: Str,
  reader: Reader,
) -> Bool {
  any rule in rules {
    rule.saved_as == recorded and admits(rule.terms, envelope, name, reader)
  }
}

// Rules are numbered as they're added, and editing one doesn't change its number.
spec fn is_oldest(
  recorded: RuleVersion,
  rules: [Rule],
  envelope: Envelope,
  name: Str,
  reader: Reader,
) -> Bool {
  every rule in rules {
    if admits(rule.terms, envelope, name, reader) { recorded.rule_id <= rule.saved_as.rule_id }
  }
}

spec fn is_eligible(reader: Reader, envelope: Envelope) -> Bool {
  reader.is_active and is_cleared(reader.clearance, envelope.markings)
}

spec fn should_get(envelope: Envelope, rules: [Rule], readers: Readers, name: Str) -> Bool {
  readers.get(name) is some(reader)
    and is_eligible(reader, envelope)
    and any rule in rules { admits(rule.terms, envelope, name, reader) }
}

// What has to be true of a delivery when it's written.
pub spec fn is_due(
  recorded: RuleVersion,
  envelope: Envelope,
  rules: [Rule],
  readers: Readers,
  name: Str,
) -> Bool {
  readers.get(name) is some(reader)
    and is_eligible(reader, envelope)
    and is_admitted_by(recorded, rules, envelope, name, reader)
}

// ## A new cable

// Returns each reader who gets the cable, with the oldest of `rules` that admits them.
pub fn distribute(envelope: Envelope, rules: [Rule], readers: Readers) -> Map<Text, RuleVersion> {
  // Those who get it are exactly those who are cleared for it, and whom some rule admits.
  claim every name: Text {
    result.has(name) == should_get(envelope, rules, readers, name)
  }

  // The rule that's recorded matches the cable, and names the reader or one of their roles.
  claim every name, recorded in result {
    readers.get(name) is some(reader) and is_admitted_by(recorded, rules, envelope, name, reader)
  }

  // No older rule admits them, in whatever order the rules are given.
  claim every name, recorded in result {
    readers.get(name) is some(reader) and is_oldest(recorded, rules, envelope, name, reader)
  }

  // Whatever the rules say, nobody gets a cable whose level or caveats they lack.
  claim every name, _ in result {
    readers[name].clearance.level.rank >= envelope.markings.classification.rank
      and every caveat in envelope.markings.caveats { readers[name].clearance.caveats.has(caveat) }
  }

  audience = audience_of(envelope, rules)
  var deliveries = Map<Text, RuleVersion>()
  for name, reader in readers {
    invariant every done: Text {
      deliveries.has(done) == (not _rest.has(done) and should_get(envelope, rules, readers, done))
    }

    if not reader.may_receive(envelope) { continue }
    recorded = audience.oldest_admitting(name, reader) else continue
    prove is_admitted_by(recorded, rules, envelope, name, reader)
    prove is_oldest(recorded, rules, envelope, name, reader)
    deliveries[name] = recorded
  }

  deliveries
}

fn Reader.may_receive(self, envelope: Envelope) -> Bool {
  @is_active and @clearance.allows(envelope.markings)
}

// ## A change to one rule

// Who has a cable now. `by_this_rule` are those whose delivery records the rule that's changing.
pub data Holders is Row { by_this_rule: Set<Text>, by_other_rules: Set<Text> }

// What a change does to one reader's delivery of one cable. With `pass_to` they keep it, under
// another rule.
pub type Step = add | remove | pass_to(RuleVersion)

spec fn Holders.has(self, name: Str) -> Bool {
  @by_this_rule.has(name) or @by_other_rules.has(name)
}

spec fn draft_admits(draft: Terms?, envelope: Envelope, name: Str, reader: Reader) -> Bool {
  draft is some(terms) and admits(terms, envelope, name, reader)
}

// The step that one reader is due, if any. `draft` is the rule's new terms, or none if it's being
// deleted, and `others` are the rest of the saved rules.
pub spec fn is_right_step(
  step: Step?,
  envelope: Envelope,
  draft: Terms?,
  others: [Rule],
  holders: Holders,
  name: Str,
  reader: Reader,
) -> Bool {
  may_keep =
    is_cleared(reader.clearance, envelope.markings) and draft_admits(draft, envelope, name, reader)
  is_wanted = reader.is_active and may_keep
  is_wanted_elsewhere = is_eligible(reader, envelope)
    and any rule in others { admits(rule.terms, envelope, name, reader) }
  is_dropped = holders.by_this_rule.has(name) and not may_keep

  match step {
    some(:add) => is_wanted and not holders.has(name)
    some(:remove) => is_dropped and not is_wanted_elsewhere
    some(:pass_to(recorded)) => is_dropped
      and is_wanted_elsewhere
      and is_admitted_by(recorded, others, envelope, name, reader)
      and is_oldest(recorded, others, envelope, name, reader)
    none => not is_dropped and (holders.has(name) or not is_wanted)
  }
}

// Returns what a change does to one cable's deliveries, by reader. A preview lists these steps, and
// a save takes them.
pub fn revise(
  envelope: Envelope,
  draft: Terms?,
  others: [Rule],
  readers: Readers,
  holders: Holders,
) -> Map<Text, Step> {
  claim every name, reader in readers {
    is_right_step(result.get(name), envelope, draft, others, holders, name, reader)
  }

  claim every name, _ in result { readers.has(name) }
  claim are_justified(result, envelope, draft, others, readers)

  // No change gives a cable to someone who has it already, or who lacks its level or a caveat.
  claim every name, step in result {
    if step is :add {
      not holders.has(name) and is_cleared(readers[name].clearance, envelope.markings)
    }
  }

  // Nobody loses a cable while they're cleared for it and its recorded rule admits them, and that
  // delivery isn't touched at all.
  claim every name, reader in readers {
    if holders.by_this_rule.has(name) {
      (result.get(name) is none)
        == (is_cleared(reader.clearance, envelope.markings)
          and draft_admits(draft, envelope, name, reader))
    } else {
      result.get(name) is none | some(:add)
    }
  }

  is_match = draft is some(terms) and terms.condition.matches(envelope)

  // The other rules only matter to a delivery that this one might drop.
  audience = audience_of(envelope, if holders.by_this_rule.is_empty() { [] } else { others })

  var steps = Map<Text, Step>()
  for name, reader in readers {
    invariant every done, them in readers {
      _rest.has(done)
        or is_right_step(steps.get(done), envelope, draft, others, holders, done, them)
    }

    invariant every done, _ in steps { readers.has(done) and not _rest.has(done) }

    is_admitted = is_match and draft is some(terms) and terms.names(name, reader)
    step = step_for(envelope, is_admitted, audience, holders, name, reader)
    prove is_right_step(step, envelope, draft, others, holders, name, reader)
    if step is some(found) { steps[name] = found }
  }

  steps
}

fn step_for(
  envelope: Envelope,
  is_admitted: Bool,
  audience: Audience,
  holders: Holders,
  name: Str,
  reader: Reader,
) -> Step? {
  if not holders.by_this_rule.has(name) {
    is_new = is_admitted and not holders.by_other_rules.has(name) and reader.may_receive(envelope)
    return if is_new { some(:add) } else { none }
  }

  // An inactive officer can keep a delivery, but can't be given one under another rule.
  if is_admitted and reader.clearance.allows(envelope.markings) { return none }
  if not reader.may_receive(envelope) { return some(:remove) }
  other = audience.oldest_admitting(name, reader) else return some(:remove)
  some(:pass_to(other))
}

fn Terms.names(self, name: Str, reader: Reader) -> Bool {
  @readers.has(name) or reader.roles.any(role => @roles.has(role))
}

// Each reader whom the steps add is due the cable under the draft, and each whom they pass on is
// due it under one of `rules`.
pub spec fn are_justified(
  steps: Map<Text, Step>,
  envelope: Envelope,
  draft: Terms?,
  rules: [Rule],
  readers: Readers,
) -> Bool {
  every name, step in steps {
    match step {
      :add => readers.get(name) is some(reader)
        and is_eligible(reader, envelope)
        and draft_admits(draft, envelope, name, reader)
      :pass_to(recorded) => is_due(recorded, envelope, rules, readers, name)
      :remove => true
    }
  }
}

pub spec fn are_among(some_rules: [Rule], rules: [Rule]) -> Bool {
  every rule in some_rules {
    any same in rules { identical(same, rule) }
  }
}

// If a cable's holders are those whom the old rules would send it to, then after the steps they're
// those whom the new rules would. So a preview also shows what the change would have sent to whom.
pub proof fn a_change_catches_up(
  envelope: Envelope,
  before: Terms?,
  draft: Terms?,
  others: [Rule],
  holders: Holders,
  name: Text,
  reader: Reader,
  step: Step?,
) {
  require is_right_step(step, envelope, draft, others, holders, name, reader)
  require holders.has(name) == would_get(envelope, before, others, name, reader)
  require if holders.by_other_rules.has(name) { would_get(envelope, none, others, name, reader) }

  claim would_get(envelope, draft, others, name, reader)
    == (step is some(:add) or (holders.has(name) and step is not some(:remove)))
}

spec fn would_get(
  envelope: Envelope,
  terms: Terms?,
  others: [Rule],
  name: Str,
  reader: Reader,
) -> Bool {
  is_eligible(reader, envelope)
    and (draft_admits(terms, envelope, name, reader)
      or any rule in others { admits(rule.terms, envelope, name, reader) })
}

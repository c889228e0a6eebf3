// An index for finding the oldest rule that admits a reader.
part of routing

// The names and the roles in the rules that match one cable, each with the oldest that has it. To
// try each reader's roles on each rule instead would take too long in a large embassy.
data Audience { by_name: Map<Text, RuleVersion>, by_role: Map<Text, RuleVersion> }

spec fn Audience.is_of(self, envelope: Envelope, rules: [Rule]) -> Bool {
  are_names_right = every name, found in @by_name {
    any rule in rules {
      rule.is_match(found, envelope) and rule.terms.readers.has(name)
    }
  }

  are_roles_right = every role, found in @by_role {
    any rule in rules {
      rule.is_match(found, envelope) and rule.terms.roles.has(role)
    }
  }

  is_complete = every rule in rules {
    if rule.terms.condition.matches(envelope) {
      covers(@by_name, rule.terms.readers, rule.saved_as)
        and covers(@by_role, rule.terms.roles, rule.saved_as)
    }
  }

  are_names_right and are_roles_right and is_complete
}

spec fn Rule.is_match(self, saved_as: RuleVersion, envelope: Envelope) -> Bool {
  @saved_as == saved_as and @terms.condition.matches(envelope)
}

// Each of the keys has that rule, or an older one.
spec fn covers(oldest: Map<Text, RuleVersion>, keys: Set<Text>, saved_as: RuleVersion) -> Bool {
  every key in keys {
    oldest.get(key) is some(found) and found.rule_id <= saved_as.rule_id
  }
}

fn audience_of(envelope: Envelope, rules: [Rule]) -> Audience {
  claim result.is_of(envelope, rules)

  var audience = Audience { by_name: Map(), by_role: Map() }
  for at, rule in rules {
    invariant audience.is_of(envelope, rules[..at])

    if not rule.terms.condition.matches(envelope) { continue }
    keep_oldest(edit audience.by_name, rule.terms.readers, rule.saved_as)
    keep_oldest(edit audience.by_role, rule.terms.roles, rule.saved_as)
  }

  audience
}

fn keep_oldest(edit oldest: Map<Text, RuleVersion>, keys: Set<Text>, saved_as: RuleVersion) {
  claim covers(oldest, keys, saved_as)
  claim every key, found in oldest {
    (old oldest).get(key) == some(found) or (keys.has(key) and found == saved_as)
  }

  claim every key, before in old oldest {
    oldest.get(key) is some(found) and found.rule_id <= before.rule_id
  }

  for key in keys {
    if oldest.get(key) is some(found) and found.rule_id <= saved_as.rule_id { continue }
    oldest[key] = saved_as
  }
}

fn Audience.oldest_admitting(self, name: Str, reader: Reader) -> RuleVersion? {
  claim if result is some(found) {
    @by_name.get(name) == some(found)
      or any role in reader.roles { @by_role.get(role) == some(found) }
  }

  claim if @by_name.get(name) is some(other) {
    result is some(found) and found.rule_id <= other.rule_id
  }

  claim every role in reader.roles {
    if @by_role.get(role) is some(other) {
      result is some(found) and found.rule_id <= other.rule_id
    }
  }

  var oldest: RuleVersion? = @by_name.get(name)
  for role in reader.roles {
    other = @by_role.get(role) else continue
    if oldest is some(found) and found.rule_id <= other.rule_id { continue }
    oldest = other
  }

  oldest
}

import ./markings { Classification, Markings }

fn cable(classification: Classification, caveats: [Text]) -> Envelope {
  markings = Markings { classification, caveats }
  Envelope { originator: "PARIS", tags: ["PGOV"], precedence: :routine, markings }
}

fn officer(level: Classification, caveats: [Text], roles: [Text]) -> Reader {
  Reader { is_active: true, clearance: Clearance { level, caveats }, roles }
}

fn staff() -> Readers {
  Map.of_pairs([
    ("ann", officer(:top_secret, ["NOFORN", "EXDIS"], ["DESK", "DUTY"])),
    ("bo", officer(:top_secret, ["NOFORN"], ["DESK"])),
    ("cy", officer(:confidential, ["NOFORN", "EXDIS"], ["DUTY"])),
    ("di", Reader { ..officer(:top_secret, ["NOFORN", "EXDIS"], ["DESK"]), is_active: false }),
  ])
}

fn terms(condition: Str, readers: [Text] = [], roles: [Text] = []) -> Terms {
  Terms { condition: conditions.parse(condition), readers: Set.of(readers), roles: Set.of(roles) }
}

fn saved(rule_id: Int, take terms: Terms) -> Rule {
  Rule { saved_as: RuleVersion { rule_id, version: 1 }, terms }
}

test "markings exclude a reader whom a rule admits" {
  rules = [saved(1, terms("true", readers: ["ann", "bo", "cy", "di"]))]
  expect distribute(cable(:unclassified, []), rules, staff()).keys() == ["ann", "bo", "cy"]
  expect distribute(cable(:secret, []), rules, staff()).keys() == ["ann", "bo"]
  expect distribute(cable(:confidential, ["NOFORN", "EXDIS"]), rules, staff()).keys()
    == ["ann", "cy"]
  expect distribute(cable(:unclassified, ["NODIS"]), rules, staff()).is_empty()
}

test "a reader whom several rules admit gets the cable under the oldest that matches" {
  rules: List<Rule> = [
    saved(1, terms(`tag = "ECON"`, roles: ["DESK", "DUTY"])),
    saved(2, terms(`tag = "PGOV"`, roles: ["DUTY"])),
    saved(3, terms("true", readers: ["ann"], roles: ["DESK"])),
  ]

  deliveries = distribute(cable(:unclassified, []), each(rules, rules.reversed()), staff())
  expect deliveries.map((name, by) => "{name} {by.rule_id}") == ["ann 2", "bo 3", "cy 2"]
  expect distribute(cable(:unclassified, []), [], staff()).is_empty()
}

fn holders(by_this_rule: [Text], by_other_rules: [Text]) -> Holders {
  Holders { by_this_rule: Set.of(by_this_rule), by_other_rules: Set.of(by_other_rules) }
}

test "a change adds only cleared readers who don't have the cable" {
  draft = terms("true", roles: ["DESK", "DUTY"])
  steps = revise(cable(:secret, []), draft, [], staff(), holders([], ["ann"]))
  expect steps == Map.of_pairs([("bo", Step.add)])
}

test "a dropped reader keeps the cable only if another rule admits them" {
  others = [saved(2, terms("false", roles: ["DESK"])), saved(3, terms("true", readers: ["ann"]))]
  draft: Terms? = each(none, some(terms(`tag = "ECON"`, roles: ["DESK"])), some(terms("true")))
  steps = revise(cable(:secret, []), draft, others, staff(), holders(["ann", "bo"], []))
  expect steps == Map.of_pairs([("ann", Step.pass_to(others[1].saved_as)), ("bo", Step.remove)])
}

test "a delivery passes to the oldest other rule that admits its reader" {
  others = [3, 2, 4].map(id => saved(id, terms("true", readers: ["ann"])))
  steps = revise(cable(:secret, []), none, others, staff(), holders(["ann"], []))
  expect steps == Map.of_pairs([("ann", Step.pass_to(others[1].saved_as))])
}

test "saving a rule unchanged removes only those who may no longer have the cable" {
  draft = terms("true", roles: ["DESK", "DUTY"])
  steps = revise(cable(:secret, []), draft, [], staff(), holders(["ann", "bo", "cy", "di"], []))
  expect steps == Map.of_pairs([("cy", Step.remove)])
}

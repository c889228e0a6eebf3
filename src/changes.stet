// One change to one rule. A preview and its save get theirs from the same function here, so they
// refuse the same requests, and have the same fingerprint.
import error
import json { Json }
import sql
import server/db { Tx }
import server/row
import ./access { Chief, Editor, Rules }
import ./conditions { ConditionText }
import ./markings { Codes }
import ./officers { OfficerName }
import ./routing { RuleVersion, Terms }
import ./texts { Prose }

type RuleName = Prose where 1 <= it.char_count() <= 100
type OfficerNames = List<OfficerName> where it.size <= 500

// A rule as a chief sends it.
pub data Draft is Json {
  name: RuleName,
  condition: ConditionText,
  readers: OfficerNames = [],
  roles: Codes = [],
}

// A new rule replaces no version, and a deletion has no draft. `terms` are what the draft means.
pub type Change {
  section_id: Int,
  replaces: RuleVersion?,
  draft: Draft?,
  pub readonly terms: Terms? = none,
}

Change is Json { skip terms }

// It's none for a new rule.
pub fn Change.rule_id(self) -> Int? { @replaces?.rule_id }

// Exactly what the chief asked for, which a fingerprint covers.
pub fn Change.as_json(self) -> Text { json.encode(self) }

// ## Checking a change

pub fn adding(chief: Chief, edit tx: Tx, draft: Draft) -> Change {
  check_room(chief, edit tx)
  terms = checked_terms(chief, edit tx, draft)
  Change { section_id: chief.section_id, replaces: none, draft, terms }
}

pub fn editing(chief: Chief, edit tx: Tx, id: Int, draft: Draft) -> Change {
  replaces = latest_version(edit tx, access.current_rules(chief), id)
  terms = checked_terms(chief, edit tx, draft)
  Change { section_id: chief.section_id, replaces, draft, terms }
}

// A rule can be deleted again, to deal with deliveries that its first deletion didn't reach.
pub fn deleting(chief: Chief, edit tx: Tx, id: Int) -> Change {
  replaces = latest_version(edit tx, access.section_rules(chief), id)
  Change { section_id: chief.section_id, replaces, draft: none }
}

// Fails with 404 unless the rule is one of `rules`.
pub fn latest_version(edit tx: Tx, rules: sql.Rows<Rules>, id: Int) -> RuleVersion {
  error.found(tx.one<RuleVersion>("select id as rule_id, version from {rules} where id = {id}"))
}

const max_rules_per_section = 200

fn check_room(chief: Chief, edit tx: Tx) {
  count = row.required(tx.one<Int>("select count(*) from {access.current_rules(chief)}"))
  if count >= max_rules_per_section {
    fail error.conflict(
      "a section has at most {max_rules_per_section} rules",
      code: "too_many_rules",
    )
  }
}

fn checked_terms(chief: Chief, edit tx: Tx, draft: Draft) -> Terms {
  condition = conditions.parse(draft.condition)
  if draft.readers.is_empty() and draft.roles.is_empty() {
    fail error.bad_request("a rule has to name a reader or a role", code: "no_readers")
  }

  known =
    tx.all<Text>("select name from {access.directory(chief)} where name = any({draft.readers})")
  if not draft.readers.all(name => known.has(name)) {
    fail error.bad_request("readers has a name that's no officer's", code: "unknown_reader")
  }

  Terms { condition, readers: Set.of(draft.readers), roles: Set.of(draft.roles) }
}

// ## Writing it

// Writes the rule, but no delivery, and returns its latest version. The change has to have been
// checked during the editor's turn.
pub fn Change.write(self, editor: Editor, edit tx: Tx) -> RuleVersion {
  rules = access.rules_to_write(editor)
  saved_as = match @replaces {
    none => row.required(tx.execute_one<RuleVersion>("""
      insert into {rules} (section_id) values ({@section_id}) returning id as rule_id, version
      """))
    some(replaced) if @draft is none => {
      tx.must_change("""
        update {rules} set deleted_at = coalesce(deleted_at, now()),
          deleted_by = coalesce(deleted_by, {editor.chief.name})
        where id = {replaced.rule_id}
        """)

      replaced
    }
    some(replaced) => row.required(tx.execute_one<RuleVersion>("""
      update {rules} set version = version + 1
      where id = {replaced.rule_id} returning id as rule_id, version
      """))
  }

  if @draft is some(draft) { add_version(editor, edit tx, saved_as, draft) }
  saved_as
}

fn add_version(editor: Editor, edit tx: Tx, saved_as: RuleVersion, draft: Draft) {
  tx.must_change("""
    insert into {access.versions_to_write(editor)}
      (rule_id, version, name, condition, readers, roles, saved_by)
    values ({saved_as.rule_id}, {saved_as.version}, {draft.name}, {draft.condition},
      {draft.readers}::text[], {draft.roles}::text[], {editor.chief.name})
    """)
}

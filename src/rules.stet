// The routes with which a section's chiefs keep its rules.
import error
import json { Json }
import sql { Row }
import url
import server/db { Page, Tx }
import server/http { Created }
import server/owned { Wanted }
import server/row
import server/verbs { Verbs }
import ./access { Chief, DirectoryEntry, Editor }
import ./conditions { ConditionText }
import ./lines
import ./markings { Codes }
import ./officers { OfficerName }
import ./revisions { Change, Preview, Summary }
import ./routing { RuleVersion, Terms }
import ./texts { Prose }

pub fn add_routes(edit router: http.Router<Text>) {
  router.query("GET /sections/:section/readers", list_readers)
  router.query("GET /sections/:section/rules", list_rules)
  router.query("GET /sections/:section/rules/:id/versions", list_versions)

  // These may go through a week of cables.
  router.with(http.Options { time_limit: 5m, cpu: 5s, memory: 1 << 30 }, group => {
    lines.query(edit group, :previews, "POST /sections/:section/rules/preview", preview_add)
    lines.query(edit group, :previews, "POST /sections/:section/rules/:id/preview", preview_edit)
    lines.query(
      edit group,
      :previews,
      "GET /sections/:section/rules/:id/preview-delete",
      preview_delete,
    )

    lines.change(edit group, :saves, "POST /sections/:section/rules", add_rule)
    lines.change(edit group, :saves, "PUT /sections/:section/rules/:id", edit_rule)
    lines.change(edit group, :saves, "DELETE /sections/:section/rules/:id", delete_rule)
  })
}

// ## Reading

fn list_readers(chief: Chief, edit tx: Tx, wanted: Wanted<100>) -> Page<DirectoryEntry> {
  tx.page<DirectoryEntry>(access.directory(chief), "name", wanted.page())
}

data RuleView is Json, Row {
  rule_id: Int,
  version: Int,
  name: Text,
  condition: Text,
  readers: List<Text>,
  roles: List<Text>,
  saved_by: Text,
  saved_at: Moment,
}

fn list_rules(chief: Chief, edit tx: Tx, wanted: Wanted<100>) -> Page<RuleView> {
  current = access.section_versions(chief).where("""
    (rule_id, version) in (
      select rule.id, rule.version from {access.section_rules(chief)} where rule.deleted_at is null)
    """)

  tx.page<RuleView>(current, "rule_id", wanted.page())
}

// This works for a deleted rule too, so that any delivery can be explained.
fn list_versions(chief: Chief, edit tx: Tx, id: Int, wanted: Wanted<100>) -> Page<RuleView> {
  _ = last_version(chief, edit tx, id)
  versions = access.section_versions(chief).where("rule_id = {id}")
  tx.page<RuleView>(versions, "version", wanted.page())
}

// Fails with 404 unless the section has the rule, or once had it.
fn last_version(chief: Chief, edit tx: Tx, id: Int) -> RuleVersion {
  error.found(tx.one<RuleVersion>("""
    select id as rule_id, version from {access.section_rules(chief)} where id = {id}
    """))
}

// ## Previewing

type RuleName = Prose where 1 <= it.char_count() <= 100
type OfficerNames = List<OfficerName> where it.size <= 500

data Draft is Json {
  name: RuleName,
  condition: ConditionText,
  readers: OfficerNames = [],
  roles: Codes = [],
}

// What a chief asks for, which a fingerprint covers. A new rule replaces no version, and a deletion
// has no draft.
data Proposal is Json { section_id: Int, replaces: RuleVersion?, draft: Draft? }

fn proposal(chief: Chief, replaces: RuleVersion?, draft: Draft?) -> Text {
  json.encode(Proposal { section_id: chief.section_id, replaces, draft })
}

fn preview_add(chief: Chief, edit tx: Tx, draft: Draft) -> Preview {
  check_room(chief, edit tx)
  terms = checked_terms(chief, edit tx, draft)
  asked = proposal(chief, none, draft)
  revisions.preview(chief, edit tx, Change { rule_id: none, draft: terms }, asked)
}

fn preview_edit(chief: Chief, edit tx: Tx, id: Int, draft: Draft) -> Preview {
  asked = proposal(chief, undeleted_version(chief, edit tx, id), draft)
  terms = checked_terms(chief, edit tx, draft)
  revisions.preview(chief, edit tx, Change { rule_id: id, draft: terms }, asked)
}

fn preview_delete(chief: Chief, edit tx: Tx, id: Int) -> Preview {
  asked = proposal(chief, last_version(chief, edit tx, id), none)
  revisions.preview(chief, edit tx, Change { rule_id: id, draft: none }, asked)
}

fn undeleted_version(chief: Chief, edit tx: Tx, id: Int) -> RuleVersion {
  error.found(tx.one<RuleVersion>("""
    select id as rule_id, version from {access.section_rules(chief)}
    where id = {id} and deleted_at is null
    """))
}

// ## Saving

const max_rules_per_section = 200

// With a fingerprint, only the previewed change is saved, and only if it still does the same.
data Previewed { fingerprint: Text? }

// An `http.Query` would ignore a misspelled name, and so turn the check off.
Previewed is http.Input {
  source = :query
  fn read(request: http.Request, _name: Str) -> Previewed {
    (_, query) = request.target().cut('?')
    Previewed { fingerprint: fingerprint_in(query else "") }
  }
}

fn fingerprint_in(query: Str) -> Text? {
  // Only a save with nothing in its query goes unchecked.
  claim (succeeds and result is none) == query.is_empty()

  if query.is_empty() { return none }
  if query.percent_decode() is not none
      and url.parse_query(query) is [url.Param { name: "preview", value }] {
    return value
  }

  refusal = error.bad_request("a save's query can only be preview=FINGERPRINT", code: "bad_query")
  fail error.with_field(refusal, "preview")
}

data Saved is Json { rule_id: Int, version: Int, summary: Summary }

fn add_rule(chief: Chief, edit tx: Tx, previewed: Previewed, draft: Draft) -> Created<Saved> {
  editor = chief.take_turn(edit tx)
  check_room(chief, edit tx)
  _ = checked_terms(chief, edit tx, draft)
  saved_as = row.required(tx.execute_one<RuleVersion>("""
    insert into {access.rules_to_write(editor)} (section_id) values ({chief.section_id})
    returning id as rule_id, version
    """))

  add_version(editor, edit tx, saved_as, draft)
  Created(finish(editor, edit tx, saved_as, proposal(chief, none, draft), previewed))
}

fn edit_rule(chief: Chief, edit tx: Tx, id: Int, previewed: Previewed, draft: Draft) -> Saved {
  editor = chief.take_turn(edit tx)
  replaced = undeleted_version(chief, edit tx, id)
  saved_as = row.required(tx.execute_one<RuleVersion>("""
    update {access.rules_to_write(editor)} set version = version + 1
    where id = {id} returning id as rule_id, version
    """))

  _ = checked_terms(chief, edit tx, draft)
  add_version(editor, edit tx, saved_as, draft)
  finish(editor, edit tx, saved_as, proposal(chief, replaced, draft), previewed)
}

// A rule can be deleted again, to deal with deliveries that its first deletion didn't reach.
fn delete_rule(chief: Chief, edit tx: Tx, id: Int, previewed: Previewed) -> Saved {
  editor = chief.take_turn(edit tx)
  last = error.found(tx.execute_one<RuleVersion>("""
    update {access.rules_to_write(editor)}
    set deleted_at = coalesce(deleted_at, now()), deleted_by = coalesce(deleted_by, {chief.name})
    where id = {id} returning id as rule_id, version
    """))

  finish(editor, edit tx, last, proposal(chief, last, none), previewed)
}

fn finish(
  editor: Editor,
  edit tx: Tx,
  saved_as: RuleVersion,
  asked: Str,
  previewed: Previewed,
) -> Saved {
  summary = revisions.apply(editor, edit tx, saved_as.rule_id, asked, previewed.fingerprint)
  Saved { rule_id: saved_as.rule_id, version: saved_as.version, summary }
}

fn check_room(chief: Chief, edit tx: Tx) {
  count = row.required(
    tx.one<Int>("select count(*) from {access.section_rules(chief)} where deleted_at is null")
  )

  if count >= max_rules_per_section {
    fail error.conflict(
      "a section has at most {max_rules_per_section} rules",
      code: "too_many_rules",
    )
  }
}

fn checked_terms(chief: Chief, edit tx: Tx, draft: Draft) -> Terms {
  condition = conditions.parse(draft.condition)
  if draft.readers.is_empty() and draft.roles.is_empty() {
    fail error.bad_request("a rule has to name a reader or a role", code: "no_readers")
  }

  known =
    tx.all<Text>("select name from {access.directory(chief)} where name = any({draft.readers})")
  if not draft.readers.all(name => known.has(name)) {
    fail error.bad_request("readers has a name that's no officer's", code: "unknown_reader")
  }

  Terms { condition, readers: Set.of(draft.readers), roles: Set.of(draft.roles) }
}

fn add_version(editor: Editor, edit tx: Tx, saved_as: RuleVersion, draft: Draft) {
  tx.must_change("""
    insert into {access.versions_to_write(editor)}
      (rule_id, version, name, condition, readers, roles, saved_by)
    values ({saved_as.rule_id}, {saved_as.version}, {draft.name}, {draft.condition},
      {draft.readers}::text[], {draft.roles}::text[], {editor.chief.name})
    """)
}

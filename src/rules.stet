// The routes with which a section's chiefs keep its rules.
import error
import json { Json }
import sql { Row }
import url
import server/db { Page, Tx }
import server/http { Created }
import server/owned { Wanted }
import server/verbs { Verbs }
import ./access { Chief, DirectoryEntry }
import ./changes { Draft }
import ./lines
import ./revisions { Preview, Saved }

pub fn add_routes(edit router: http.Router<Text>) {
  router.query("GET /sections/:section/readers", list_readers)
  router.query("GET /sections/:section/rules", list_rules)
  router.query("GET /sections/:section/rules/:id/versions", list_versions)

  // These may go through a week of cables.
  router.with(http.Options { time_limit: 5m, cpu: 5s, memory: 1 << 30 }, group => {
    lines.query(edit group, :previews, "POST /sections/:section/rules/preview", preview_add)
    lines.query(edit group, :previews, "POST /sections/:section/rules/:id/preview", preview_edit)
    lines.query(
      edit group,
      :previews,
      "GET /sections/:section/rules/:id/preview-delete",
      preview_delete,
    )

    lines.change(edit group, :saves, "POST /sections/:section/rules", add_rule)
    lines.change(edit group, :saves, "PUT /sections/:section/rules/:id", edit_rule)
    lines.change(edit group, :saves, "DELETE /sections/:section/rules/:id", delete_rule)
  })
}

// ## Reading

fn list_readers(chief: Chief, edit tx: Tx, wanted: Wanted<100>) -> Page<DirectoryEntry> {
  tx.page<DirectoryEntry>(access.directory(chief), "name", wanted.page())
}

data RuleView is Json, Row {
  rule_id: Int,
  version: Int,
  name: Text,
  condition: Text,
  readers: List<Text>,
  roles: List<Text>,
  saved_by: Text,
  saved_at: Moment,
}

fn list_rules(chief: Chief, edit tx: Tx, wanted: Wanted<100>) -> Page<RuleView> {
  current = access.section_versions(chief).where(
    "(rule_id, version) in (select rule.id, rule.version from {access.current_rules(chief)})"
  )

  tx.page<RuleView>(current, "rule_id", wanted.page())
}

// This works for a deleted rule too, so that any delivery can be explained.
fn list_versions(chief: Chief, edit tx: Tx, id: Int, wanted: Wanted<100>) -> Page<RuleView> {
  latest = changes.latest_version(edit tx, access.section_rules(chief), id)
  versions = access.section_versions(chief).where("rule_id = {latest.rule_id}")
  tx.page<RuleView>(versions, "version", wanted.page())
}

// ## Previewing and saving

fn preview_add(chief: Chief, edit tx: Tx, draft: Draft) -> Preview {
  revisions.preview(chief, edit tx, changes.adding(chief, edit tx, draft))
}

fn add_rule(chief: Chief, edit tx: Tx, previewed: Previewed, draft: Draft) -> Created<Saved> {
  editor = chief.take_turn(edit tx)
  change = changes.adding(chief, edit tx, draft)
  Created(revisions.save(editor, edit tx, change, previewed.fingerprint))
}

fn preview_edit(chief: Chief, edit tx: Tx, id: Int, draft: Draft) -> Preview {
  revisions.preview(chief, edit tx, changes.editing(chief, edit tx, id, draft))
}

fn edit_rule(chief: Chief, edit tx: Tx, id: Int, previewed: Previewed, draft: Draft) -> Saved {
  editor = chief.take_turn(edit tx)
  change = changes.editing(chief, edit tx, id, draft)
  revisions.save(editor, edit tx, change, previewed.fingerprint)
}

fn preview_delete(chief: Chief, edit tx: Tx, id: Int) -> Preview {
  revisions.preview(chief, edit tx, changes.deleting(chief, edit tx, id))
}

fn delete_rule(chief: Chief, edit tx: Tx, id: Int, previewed: Previewed) -> Saved {
  editor = chief.take_turn(edit tx)
  change = changes.deleting(chief, edit tx, id)
  revisions.save(editor, edit tx, change, previewed.fingerprint)
}

// ## A save's query

// With a fingerprint, only the previewed change is saved, and only if it still does the same.
data Previewed { fingerprint: Text? }

// An `http.Query` would ignore a misspelled name, and so turn the check off.
Previewed is http.Input {
  source = :query
  fn read(request: http.Request, _name: Str) -> Previewed {
    (_, query) = request.target().cut('?')
    Previewed { fingerprint: fingerprint_in(query else "") }
  }
}

fn fingerprint_in(query: Str) -> Text? {
  // Only a save with nothing in its query goes unchecked.
  claim (succeeds and result is none) == query.is_empty()

  if query.is_empty() { return none }
  if query.percent_decode() is not none
      and url.parse_query(query) is [url.Param { name: "preview", value }] {
    return value
  }

  refusal = error.bad_request("a save's query can only be preview=FINGERPRINT", code: "bad_query")
  fail error.with_field(refusal, "preview")
}

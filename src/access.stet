// Which rows each caller may reach. A statement takes each table from one of this module's
// functions, so a handler can't forget the condition. This file has the tables, and the parts share
// them privately.
part access/callers, access/turns, access/queues, access/citations, access/tracing

import error
import format { Flat }
import json { Json }
import sql { Row }
import server/db { Tx }
import server/http { SignedIn, Staff }
import server/row
import server/row_ids
import server/tables
import server/verbs
import ./envelopes { CableEnvelope, Heading, envelope_columns }
import ./markings { Clearance }
import ./routing { Reader, Readers, RuleVersion }

// ## Sections

pub type Sections {}
Sections is tables.Shared { name = "section" }

pub Sections is row_ids.Table {
  Key = Int
  fn column() -> row_ids.Column { Sections.whole().ids_in("id") }
}

pub fn sections_for_admin(_: Admin) -> sql.Writable<Sections, sql.Everyone> { Sections.rows() }
pub fn sections() -> sql.Rows<Sections> { Sections.rows().read_only() }

// ## Officers

pub type Officers {}

Officers is tables.Shared {
  name = "officer"
  fixed = ["name", "member_id"]
}

pub fn officers_for_admin(_: Admin) -> sql.Writable<Officers, sql.Everyone> { Officers.rows() }

pub fn own_record(me: Officer) -> sql.Rows<Officers> {
  Officers.rows().where("name = {me.name}").read_only()
}

pub data DirectoryEntry is Json, Row { name: Text, is_active: Bool, roles: List<Text> }

// Whom a chief's rule can name.
pub fn directory(_: Chief) -> sql.Rows<DirectoryEntry> {
  "select name, is_active, roles from {Officers.rows()}"
}

// ## Rules

pub type Rules {}

Rules is tables.Shared {
  name = "rule"
  fixed = ["section_id"]
}

pub type RuleVersions {}
RuleVersions is tables.Shared { name = "rule_version" }

// Deleted rules are among these.
pub fn section_rules(chief: Chief) -> sql.Rows<Rules> { rules_of(chief).read_only() }

pub fn current_rules(chief: Chief) -> sql.Rows<Rules> {
  section_rules(chief).where("deleted_at is null")
}

pub fn section_versions(chief: Chief) -> sql.Rows<RuleVersions> { versions_of(chief).read_only() }

pub fn rules_to_write(editor: Editor) -> sql.Writable<Rules, sql.Everyone> {
  rules_of(editor.chief)
}

pub fn versions_to_write(editor: Editor) -> sql.Writable<RuleVersions, sql.Everyone> {
  versions_of(editor.chief)
}

fn rules_of(chief: Chief) -> sql.Writable<Rules, sql.Everyone> {
  Rules.rows().restrict_to("section_id = {chief.section_id}")
}

fn versions_of(chief: Chief) -> sql.Writable<RuleVersions, sql.Everyone> {
  RuleVersions.rows().restrict_to("rule_id in (select rule.id from {rules_of(chief)})")
}

// ## Cables

pub type Batches {}
Batches is tables.Shared { name = "batch" }

pub type Cables {}
Cables is tables.Shared { name = "cable" }

pub fn batches(_: Communicator) -> sql.Writable<Batches, sql.Everyone> { Batches.rows() }

// These are for comparing and counting. A communicator reads cables as any officer does.
pub fn cables_for_intake(_: Communicator) -> sql.Rows<Cables> { Cables.rows().read_only() }

// Waits for any other batch that's being added, since two that had the same references in different
// orders would deadlock. It doesn't wait for a save or for distribution.
pub fn cables_to_add(_: Communicator, edit tx: Tx) -> sql.Writable<Cables, sql.Everyone> {
  from constants

  wait_for_turn(edit tx, intake_turn)
  Cables.rows()
}

fn cleared_cables(clearance: Clearance) -> sql.Rows<Cables> {
  Cables.rows()
    .where("classification <= {clearance.level} and caveats <@ {clearance.caveats}::text[]")
    .read_only()
}

const recent = 168h  // seven days

fn cables_in_reach(clearance: Clearance) -> sql.Rows<Cables> {
  cleared_cables(clearance).where("distributed_at > now() - {recent}")
}

// The cables that a chief's change reaches back to. A chief sees only their headings, and nothing
// at all of a cable that they aren't cleared for.
pub fn recent_cables(chief: Chief) -> sql.Rows<Heading> {
  "select id, reference, {envelope_columns} from {cables_in_reach(chief.clearance)}"
}

// ## Deliveries

pub type Deliveries {}

Deliveries is tables.Shared {
  name = "delivery"
  fixed = ["cable_id", "reader", "delivered_at"]
}

pub type Acknowledgements {}
Acknowledgements is tables.Shared { name = "acknowledgement" }

// ## For deciding who gets a cable
// These have no caller. package.stet says which modules may use each.

pub data NamedReader is Row { name: Text, reader: Reader }

pub fn all_officers() -> sql.Rows<Officers> { Officers.rows().read_only() }

pub data SavedRule is Row {
  saved_as: RuleVersion,
  condition: Text,
  readers: List<Text>,
  roles: List<Text>,
}

// The current version of every section's rules.
pub fn all_rules() -> sql.Rows<SavedRule> {
  """
    select rule.id as rule_id, rule.version, saved.condition, saved.readers, saved.roles
    from {Rules.rows()}
    join {RuleVersions.rows()} saved on saved.rule_id = rule.id and saved.version = rule.version
    where rule.deleted_at is null
    """
}

pub fn current_deliveries() -> sql.Rows<Deliveries> {
  Deliveries.rows().where("withdrawn_at is null").read_only()
}

pub fn all_cables(_: Turn) -> sql.Writable<Cables, sql.Everyone> { Cables.rows() }
pub fn all_deliveries(_: Turn) -> sql.Writable<Deliveries, sql.Everyone> { Deliveries.rows() }

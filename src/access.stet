// Who is calling, and which rows they may reach. A statement takes each table from one of these
// functions, so a handler can't forget the condition.

import error
import json { Json }
import sql { Row }
import server/db { Tx }
import server/http { SignedIn, Staff }
import server/row_ids
import server/tables
import server/verbs
import ./markings { Clearance }

// ## Callers

// The administrator manages sections and officers, and reads no cables.
pub type Admin = Staff<Text>
pub const admin_role = 1

// An officer's rights are read in the request's own transaction, so they're never out of date.
pub check Officer { pub readonly name: Text, pub readonly clearance: Clearance }

data Rights is Row { name: Text, clearance: Clearance, chief_of: List<Int>, is_communicator: Bool }

fn rights_of(caller: SignedIn<Text>, edit tx: Tx) -> Rights {
  tx.one<Rights>("select * from {Officers.rows()} where member_id = {caller.id} and is_active")
    else fail error.forbidden()
}

pub Officer is verbs.Caller<Text> {
  checks = ["officer"]
  fn admit(take by: SignedIn<Text>, _given: (), edit tx: Tx) -> Officer {
    rights = rights_of(by, edit tx)
    Officer { name: rights.name, clearance: rights.clearance }
  }
}

// A chief of the section in the path.
pub check Chief {
  pub readonly name: Text,
  pub readonly clearance: Clearance,
  pub readonly section_id: Int,
}

data InSection { section: Int }

pub Chief is verbs.Caller<Text> {
  checks = ["officer", "chief"]
  fn admit(take by: SignedIn<Text>, given: InSection, edit tx: Tx) -> Chief {
    rights = rights_of(by, edit tx)
    if not rights.chief_of.has(given.section) { fail error.forbidden() }
    Chief { name: rights.name, clearance: rights.clearance, section_id: given.section }
  }
}

// A member of the communications unit.
pub check Communicator { pub readonly name: Text }

pub Communicator is verbs.Caller<Text> {
  checks = ["officer", "communicator"]
  fn admit(take by: SignedIn<Text>, _given: (), edit tx: Tx) -> Communicator {
    rights = rights_of(by, edit tx)
    if not rights.is_communicator { fail error.forbidden() }
    Communicator { name: rights.name }
  }
}

// ## Sections

pub type Sections {}
Sections is tables.Shared { name = "section" }

pub Sections is row_ids.Table {
  Key = Int
  fn column() -> row_ids.Column { Sections.whole().ids_in("id") }
}

pub fn sections_for_admin(_: Admin) -> sql.Writable<Sections, sql.Everyone> { Sections.rows() }
pub fn sections() -> sql.Rows<Sections> { Sections.rows().read_only() }

// ## Officers

pub type Officers {}

Officers is tables.Shared {
  name = "officer"
  fixed = ["name", "member_id"]
}

pub fn officers_for_admin(_: Admin) -> sql.Writable<Officers, sql.Everyone> { Officers.rows() }

pub fn own_record(me: Officer) -> sql.Rows<Officers> {
  Officers.rows().where("name = {me.name}").read_only()
}

pub data DirectoryEntry is Json, Row { name: Text, is_active: Bool, roles: List<Text> }

// Whom a chief's rule can name.
pub fn directory(_: Chief) -> sql.Rows<DirectoryEntry> {
  "select name, is_active, roles from {Officers.rows()}"
}

// ## Rules

pub type Rules {}

Rules is tables.Shared {
  name = "rule"
  fixed = ["section_id"]
}

pub type RuleVersions {}
RuleVersions is tables.Shared { name = "rule_version" }

// Deleted rules are among these.
pub fn section_rules(chief: Chief) -> sql.Writable<Rules, sql.Everyone> {
  Rules.rows().restrict_to("section_id = {chief.section_id}")
}

pub fn section_rule_versions(chief: Chief) -> sql.Writable<RuleVersions, sql.Everyone> {
  RuleVersions.rows().restrict_to("rule_id in (select rule.id from {section_rules(chief)})")
}

// ## Cables

pub type Batches {}
Batches is tables.Shared { name = "batch" }

pub type Cables {}
Cables is tables.Shared { name = "cable" }

pub fn batches(_: Communicator) -> sql.Writable<Batches, sql.Everyone> { Batches.rows() }

// These are for adding, comparing and counting. A communicator reads cables as any officer does.
pub fn cables_for_intake(_: Communicator) -> sql.Writable<Cables, sql.Everyone> { Cables.rows() }

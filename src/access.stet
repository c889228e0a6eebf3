// Who is calling, and which rows they may reach. A statement takes each table from one of these
// functions, so a handler can't forget the condition.

import error
import json { Json }
import sql { Row }
import server/db { Tx }
import server/http { SignedIn, Staff }
import server/row
import server/row_ids
import server/tables
import server/verbs
import ./envelopes { Envelope, Precedence }
import ./markings { Classification, Clearance }
import ./routing { RuleVersion }

// ## Callers

// The administrator manages sections and officers, and reads no cables.
pub type Admin = Staff<Text>
pub const admin_role = 1

// An officer's rights are read afresh for each request.
pub check Officer { pub readonly name: Text, pub readonly clearance: Clearance }

data Rights is Row { name: Text, clearance: Clearance, chief_of: List<Int>, is_communicator: Bool }

fn rights_of(caller: SignedIn<Text>, edit tx: Tx) -> Rights {
  tx.one<Rights>("select * from {Officers.rows()} where member_id = {caller.id} and is_active")
    else fail error.forbidden()
}

pub Officer is verbs.Caller<Text> {
  checks = ["officer"]
  fn admit(take by: SignedIn<Text>, _given: (), edit tx: Tx) -> Officer {
    rights = rights_of(by, edit tx)
    Officer { name: rights.name, clearance: rights.clearance }
  }
}

// A chief of the section in the path.
pub check Chief {
  pub readonly name: Text,
  pub readonly clearance: Clearance,
  pub readonly section_id: Int,
}

data InSection { section: Int }

pub Chief is verbs.Caller<Text> {
  checks = ["officer", "chief"]
  fn admit(take by: SignedIn<Text>, given: InSection, edit tx: Tx) -> Chief {
    rights_of(by, edit tx).as_chief(given.section)
  }
}

fn Rights.as_chief(self, section_id: Int) -> Chief {
  if not @chief_of.has(section_id) { fail error.forbidden() }
  Chief { name: @name, clearance: @clearance, section_id }
}

// A chief of any section.
pub check AnyChief { pub readonly clearance: Clearance }

pub AnyChief is verbs.Caller<Text> {
  checks = ["officer", "chief"]
  fn admit(take by: SignedIn<Text>, _given: (), edit tx: Tx) -> AnyChief {
    rights = rights_of(by, edit tx)
    if rights.chief_of.is_empty() { fail error.forbidden() }
    AnyChief { clearance: rights.clearance }
  }
}

// A member of the communications unit.
pub check Communicator { pub readonly name: Text }

pub Communicator is verbs.Caller<Text> {
  checks = ["officer", "communicator"]
  fn admit(take by: SignedIn<Text>, _given: (), edit tx: Tx) -> Communicator {
    rights = rights_of(by, edit tx)
    if not rights.is_communicator { fail error.forbidden() }
    Communicator { name: rights.name }
  }
}

// ## Taking turns

// Shows that no other transaction is writing rules or deliveries, on any copy of the server. So a
// cable is distributed wholly before a rule changes, or wholly after. Readers never wait for this.
//
// Any grant that's read during a turn still stands at its commit, or the transaction is run again.
pub check Turn {}

data Turns is Row { id: Int }
Turns is tables.Shared { name = "turn" }

// The ids of the rows that are locked.
const delivery_turn = 1
const intake_turn = 2

type TurnStart {}
TurnStart is tables.Shared { name = "turn_start" }

type RevocationCount {}
RevocationCount is tables.Shared { name = "revocation_count" }

// Call this before reading the rules, the officers or the deliveries that a write depends on.
pub fn take_turn(edit tx: Tx) -> Turn {
  _ = row.required(tx.find_for_update<Turns>(Turns.rows(), delivery_turn))
  tx.must_change(
    "update {TurnStart.rows()} set revocations = (select total from {RevocationCount.rows()})"
  )

  Turn {}
}

// Until the commit, a change to any of these officers' grants has to wait.
pub fn hold_grants(_: Turn, edit tx: Tx, names: [Text]) {
  _ = tx.all<Text>("select name from {Officers.rows()} where name = any({names}) for share")
}

// A chief whose rights were read during this turn. Only they can change a rule.
pub check Editor { pub readonly chief: Chief, pub readonly turn: Turn }

// Fails with 403 if the chief has been dismissed while they waited.
pub fn Chief.take_turn(self, edit tx: Tx) -> Editor {
  turn = take_turn(edit tx)
  rights = tx.one<Rights>("select * from {Officers.rows()} where name = {@name} and is_active")
    else fail error.forbidden()

  Editor { chief: rights.as_chief(@section_id), turn }
}

// ## Sections

pub type Sections {}
Sections is tables.Shared { name = "section" }

pub Sections is row_ids.Table {
  Key = Int
  fn column() -> row_ids.Column { Sections.whole().ids_in("id") }
}

pub fn sections_for_admin(_: Admin) -> sql.Writable<Sections, sql.Everyone> { Sections.rows() }
pub fn sections() -> sql.Rows<Sections> { Sections.rows().read_only() }

// ## Officers

pub type Officers {}

Officers is tables.Shared {
  name = "officer"
  fixed = ["name", "member_id"]
}

pub fn officers_for_admin(_: Admin) -> sql.Writable<Officers, sql.Everyone> { Officers.rows() }

pub fn own_record(me: Officer) -> sql.Rows<Officers> {
  Officers.rows().where("name = {me.name}").read_only()
}

pub data DirectoryEntry is Json, Row { name: Text, is_active: Bool, roles: List<Text> }

// Whom a chief's rule can name.
pub fn directory(_: Chief) -> sql.Rows<DirectoryEntry> {
  "select name, is_active, roles from {Officers.rows()}"
}

// ## Rules

pub type Rules {}

Rules is tables.Shared {
  name = "rule"
  fixed = ["section_id"]
}

pub type RuleVersions {}
RuleVersions is tables.Shared { name = "rule_version" }

// Deleted rules are among these.
pub fn section_rules(chief: Chief) -> sql.Rows<Rules> { rules_of(chief).read_only() }

pub fn current_rules(chief: Chief) -> sql.Rows<Rules> {
  section_rules(chief).where("deleted_at is null")
}

pub fn section_versions(chief: Chief) -> sql.Rows<RuleVersions> { versions_of(chief).read_only() }

pub fn rules_to_write(editor: Editor) -> sql.Writable<Rules, sql.Everyone> {
  rules_of(editor.chief)
}

pub fn versions_to_write(editor: Editor) -> sql.Writable<RuleVersions, sql.Everyone> {
  versions_of(editor.chief)
}

fn rules_of(chief: Chief) -> sql.Writable<Rules, sql.Everyone> {
  Rules.rows().restrict_to("section_id = {chief.section_id}")
}

fn versions_of(chief: Chief) -> sql.Writable<RuleVersions, sql.Everyone> {
  RuleVersions.rows().restrict_to("rule_id in (select rule.id from {rules_of(chief)})")
}

// ## Cables

pub type Batches {}
Batches is tables.Shared { name = "batch" }

pub type Cables {}
Cables is tables.Shared { name = "cable" }

pub fn batches(_: Communicator) -> sql.Writable<Batches, sql.Everyone> { Batches.rows() }

// These are for comparing and counting. A communicator reads cables as any officer does.
pub fn cables_for_intake(_: Communicator) -> sql.Rows<Cables> { Cables.rows().read_only() }

// Waits for any other batch that's being added, since two that had the same references in different
// orders would deadlock. It doesn't wait for a save or for distribution.
pub fn cables_to_add(_: Communicator, edit tx: Tx) -> sql.Writable<Cables, sql.Everyone> {
  from constants

  _ = row.required(tx.find_for_update<Turns>(Turns.rows(), intake_turn))
  Cables.rows()
}

fn cleared_cables(clearance: Clearance) -> sql.Rows<Cables> {
  Cables.rows()
    .where("classification <= {clearance.level} and caveats <@ {clearance.caveats}::text[]")
    .read_only()
}

const recent = 168h  // seven days

fn cables_in_reach(clearance: Clearance) -> sql.Rows<Cables> {
  cleared_cables(clearance).where("distributed_at > now() - {recent}")
}

pub data RecentCable is Row { id: Int, reference: Text, envelope: Envelope }

// The cables that a chief's change reaches back to. A chief sees only their envelopes, and nothing
// at all of a cable that they aren't cleared for.
pub fn recent_cables(chief: Chief) -> sql.Rows<RecentCable> {
  """
    select id, reference, originator, tags, precedence, classification, caveats
    from {cables_in_reach(chief.clearance)}
    """
}

// ## Deliveries

pub type Deliveries {}

Deliveries is tables.Shared {
  name = "delivery"
  fixed = ["cable_id", "reader", "delivered_at"]
}

pub type Acknowledgements {}
Acknowledgements is tables.Shared { name = "acknowledgement" }

pub fn own_acknowledgements(me: Officer) -> sql.Writable<Acknowledgements, sql.Everyone> {
  Acknowledgements.rows().restrict_to("reader = {me.name}")
}

pub data QueueItem is Row {
  id: Int,
  reference: Text,
  originator: Text,
  tags: List<Text>,
  precedence: Precedence,
  classification: Classification,
  caveats: List<Text>,
  subject: Text,
  delivered_at: Moment,
  admitted_by: RuleVersion,
  acknowledged_at: Moment?,
}

pub QueueItem is Json { writes_null = true }

pub data QueuedCable is Row { item: QueueItem, body: Text, cites: List<Text> }

// This is the only way to a cable's subject and text. It tests the reader's clearance again, so a
// cable leaves their queue as soon as they lose its level or one of its caveats.
pub fn queue(me: Officer) -> sql.Rows<QueuedCable> {
  // With a plain join, Postgres may go through the whole queue once for each cable.
  """
    select delivery.cable_id as id, cable.reference, cable.originator, cable.tags, cable.precedence,
      cable.classification, cable.caveats, cable.subject, cable.body, cable.cites,
      delivery.delivered_at, delivery.rule_id, delivery.version, (
        select acknowledgement.acknowledged_at from {own_acknowledgements(me)}
        where acknowledgement.cable_id = delivery.cable_id
      ) as acknowledged_at
    from {Deliveries.rows()}, lateral (
      select * from {cleared_cables(me.clearance)} where cable.id = delivery.cable_id offset 0) cable
    where delivery.reader = {me.name} and delivery.withdrawn_at is null
    """
}

pub data Link is Json, Row { reference: Text, id: Int, subject: Text }

// The cables in `queue` that have one of these references.
pub fn links_to(me: Officer, references: [Text]) -> sql.Rows<Link> {
  links(me, Cables.rows().where("reference = any({references})").read_only())
}

// The cables in `queue` that cite this reference.
pub fn links_citing(me: Officer, reference: Str) -> sql.Rows<Link> {
  links(me, Cables.rows().where("cites @> array[{reference}::text]").read_only())
}

// A link shows a cable's subject, so being cleared for it isn't enough.
fn links(me: Officer, cables: sql.Rows<Cables>) -> sql.Rows<Link> {
  // Finding the ids first keeps Postgres from going through the whole queue.
  """
    select reference, id, subject from {queue(me)} queued
    where id = any(array(select cable.id from {cables}))
    """
}

pub data ClearedEnvelope is Row { id: Int, envelope: Envelope }

// These are for testing a condition on the cables in `queue`. They include others too.
pub fn cleared_envelopes(me: Officer) -> sql.Rows<ClearedEnvelope> {
  """
    select id, originator, tags, precedence, classification, caveats
    from {cleared_cables(me.clearance)}
    """
}

// Whether `officer` can read `cable`, if they have a delivery of it that isn't withdrawn.
const officer_may_read: Sql = """
  officer.is_active and cable.classification <= officer.level and cable.caveats <@ officer.caveats
  """

pub data UndeliveredCable is Row { id: Int, batch_id: Int, reference: Text }

// The distributed cables that are in no active officer's `queue`. Only their references are shown.
pub fn undelivered_cables(_: Communicator) -> sql.Rows<UndeliveredCable> {
  // With `not exists` or a join, Postgres may go through every delivery that was ever made.
  """
    select cable.id, cable.batch_id, cable.reference from {Cables.rows()}
    where cable.distributed_at is not null and (
      select delivery.reader from {current_deliveries()}
      where delivery.cable_id = cable.id and (
        select {officer_may_read} from {Officers.rows()} where officer.name = delivery.reader)
      limit 1) is null
    """
}

// ## Receipts

pub data TracedCable is Row { cable: RecentCable, distributed_at: Moment, is_acknowledged: Bool }

// The same cables as `recent_cables`. One is acknowledged while someone who has acknowledged it is
// active, and has it in their `queue`.
pub fn traced_cables(chief: AnyChief) -> sql.Rows<TracedCable> {
  // This reads a cable's rows together. A join may look up each of a week's deliveries by itself,
  // and even by going through its reader's whole queue.
  """
    select id, reference, originator, tags, precedence, classification, caveats, distributed_at,
      exists (select from {Acknowledgements.rows()} where acknowledgement.cable_id = cable.id)
      and exists (
        select from {Officers.rows()}
        where {officer_may_read} and officer.name = any(array(
          select acknowledgement.reader from {Acknowledgements.rows()}
          where acknowledgement.cable_id = cable.id
          intersect
          select delivery.reader from {current_deliveries()} where delivery.cable_id = cable.id))
      ) as is_acknowledged
    from {cables_in_reach(chief.clearance)} where distributed_at is not null
    """
}

pub data Recipient is Row {
  name: Text,
  delivered_at: Moment,
  acknowledged_at: Moment?,
  admitted_by: RuleVersion,
  can_read: Bool,
}

pub Recipient is Json { writes_null = true }

pub data TracedDelivery is Row { cable_id: Int, recipient: Recipient }

// Every delivery of those cables, even one that has been withdrawn.
pub fn traced_deliveries(chief: AnyChief) -> sql.Rows<TracedDelivery> {
  """
    select delivery.cable_id, delivery.reader as name, delivery.delivered_at, delivery.rule_id,
      delivery.version, (
        select acknowledgement.acknowledged_at from {Acknowledgements.rows()}
        where acknowledgement.cable_id = delivery.cable_id
          and acknowledgement.reader = delivery.reader
      ) as acknowledged_at,
      delivery.withdrawn_at is null and (
        select {officer_may_read} from {Officers.rows()} where officer.name = delivery.reader
      ) is true as can_read
    from {Deliveries.rows()} join {cables_in_reach(chief.clearance)} on cable.id = delivery.cable_id
    """
}

// ## For deciding who gets a cable
// These have no caller. package.stet says which modules may use each.

pub fn all_officers() -> sql.Rows<Officers> { Officers.rows().read_only() }

pub data SavedRule is Row {
  saved_as: RuleVersion,
  condition: Text,
  readers: List<Text>,
  roles: List<Text>,
}

// The current version of every section's rules.
pub fn all_rules() -> sql.Rows<SavedRule> {
  """
    select rule.id as rule_id, rule.version, saved.condition, saved.readers, saved.roles
    from {Rules.rows()}
    join {RuleVersions.rows()} saved on saved.rule_id = rule.id and saved.version = rule.version
    where rule.deleted_at is null
    """
}

pub fn current_deliveries() -> sql.Rows<Deliveries> {
  Deliveries.rows().where("withdrawn_at is null").read_only()
}

pub fn all_cables(_: Turn) -> sql.Writable<Cables, sql.Everyone> { Cables.rows() }
pub fn all_deliveries(_: Turn) -> sql.Writable<Deliveries, sql.Everyone> { Deliveries.rows() }

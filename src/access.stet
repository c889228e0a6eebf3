// Who is calling, and which rows they may reach. A statement takes each table from one of these
// functions, so a handler can't forget the condition.

import error
import sql { Row }
import server/db { Tx }
import server/http { SignedIn, Staff }
import server/row_ids
import server/tables
import server/verbs
import ./markings { Clearance }

// ## Callers

// The administrator manages sections and officers, and reads no cables.
pub type Admin = Staff<Text>
pub const admin_role = 1

// An officer's rights are read in the request's own transaction, so they're never out of date.
pub check Officer { pub readonly name: Text, pub readonly clearance: Clearance }

data Rights is Row { name: Text, clearance: Clearance, chief_of: List<Int>, is_communicator: Bool }

fn rights_of(caller: SignedIn<Text>, edit tx: Tx) -> Rights {
  tx.one<Rights>("select * from {Officers.rows()} where member_id = {caller.id} and is_active")
    else fail error.forbidden()
}

pub Officer is verbs.Caller<Text> {
  checks = ["officer"]
  fn admit(take by: SignedIn<Text>, _given: (), edit tx: Tx) -> Officer {
    rights = rights_of(by, edit tx)
    Officer { name: rights.name, clearance: rights.clearance }
  }
}

// ## Sections

pub type Sections {}
Sections is tables.Shared { name = "section" }

pub Sections is row_ids.Table {
  Key = Int
  fn column() -> row_ids.Column { Sections.whole().ids_in("id") }
}

pub fn sections_for_admin(_: Admin) -> sql.Writable<Sections, sql.Everyone> { Sections.rows() }
pub fn sections() -> sql.Rows<Sections> { Sections.rows().read_only() }

// ## Officers

pub type Officers {}

Officers is tables.Shared {
  name = "officer"
  fixed = ["name", "member_id"]
}

pub fn officers_for_admin(_: Admin) -> sql.Writable<Officers, sql.Everyone> { Officers.rows() }

pub fn own_record(me: Officer) -> sql.Rows<Officers> {
  Officers.rows().where("name = {me.name}").read_only()
}

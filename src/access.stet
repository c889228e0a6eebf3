// Who is calling, and which rows they may reach. A statement takes each table from one of these
// functions, so a handler can't forget the condition.

import sql
import server/http { Staff }
import server/row_ids
import server/tables

// ## Callers

// The administrator manages sections and officers, and reads no cables.
pub type Admin = Staff<Text>
pub const admin_role = 1

// ## Sections

pub type Sections {}
Sections is tables.Shared { name = "section" }

pub Sections is row_ids.Table {
  Key = Int
  fn column() -> row_ids.Column { Sections.whole().ids_in("id") }
}

pub fn sections_for_admin(_: Admin) -> sql.Writable<Sections, sql.Everyone> { Sections.rows() }

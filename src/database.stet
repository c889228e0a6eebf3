// The tables, and the accounts that are kept beside them.
import server/db
import server/idempotency_sql
import server/members
import server/members_sql
import server/session_sql

// A session lasts for one long shift.
pub const accounts = members_sql.Accounts { options: members.Options { lifetime: 12h } }

pub type Migrations {}

// At startup the server runs any of these that it hasn't run before. To change a table, add a step
// at the end, and never edit one that has run.
pub Migrations is db.Schema {
  steps = [
    db.app_id("a425ffa4815bba17"),
    idempotency_sql.create_table,
    members_sql.create_table,
    session_sql.create_table,
    db.step(
      "create_section",
      "create table section (id bigserial primary key, name text not null unique)",
    ),
  ]
}

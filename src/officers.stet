// The administrator invites officers, and says what each may see and do.
import error
import json { Json }
import sql { Row }
import server/auth
import server/db { Page, Tx }
import server/http { Response }
import server/members
import server/owned { Wanted }
import server/password_reset
import server/row
import server/verbs { Verbs }
import ./access { Admin, Officer }
import ./database { accounts }
import ./markings { Classification, Codes }

pub fn add_routes(edit router: http.Router<Text>) {
  // A code is never stored, so a retry can't be sent the same one. It gets a new one.
  router.change("POST /officers", invite_officer, key: :ignored)
  router.change("PUT /officers/:name", set_grants)
  router.query("GET /officers", list_officers)
  router.query("GET /me", show_me)
}

pub type OfficerName = Text
  where is_name(it), "must be a small letter, then up to 39 more, digits or -._"

fn is_name(text: Str) -> Bool {
  text.size <= 40
    and text.get(0) is some('a'..='z')
    and text.bytes.all(byte => byte is 'a'..='z' | '0'..='9' | '-' | '.' | '_')
}

data Invitation is Json { name: OfficerName }

// A new officer has no grants. Inviting one again, before they've joined, replaces their code.
fn invite_officer(admin: Admin, edit tx: Tx, new: Invitation) -> Response {
  code = auth.new_token()
  member = password_reset.invite_by_hand(edit tx, new.name, code, members.as_staff(admin), accounts)
  tx.execute("""
    insert into {access.officers_for_admin(admin)} (name, member_id)
    values ({new.name}, {member.id}) on conflict (name) do nothing
    """)

  http.json_with_token(201, "code", code)
}

type SectionIds = List<Int> where it.size <= 100

// Whatever is left out is taken away.
data Grants is Json {
  is_active: Bool,
  clearance: Classification,
  caveats: Codes = [],
  roles: Codes = [],
  chief_of: SectionIds = [],
  is_communicator: Bool = false,
}

fn set_grants(admin: Admin, edit tx: Tx, name: OfficerName, grants: Grants) {
  known = tx.all<Int>("select id from {access.sections()} where id = any({grants.chief_of})")
  if not grants.chief_of.all(id => known.has(id)) {
    fail error.bad_request("chief_of names a section that doesn't exist", code: "unknown_section")
  }

  member_id = error.found(tx.execute_one<Text>("""
    update {access.officers_for_admin(admin)}
    set is_active = {grants.is_active}, level = {grants.clearance},
      caveats = {grants.caveats}::text[], roles = {grants.roles}::text[],
      chief_of = {grants.chief_of}::bigint[], is_communicator = {grants.is_communicator}
    where name = {name} returning member_id
    """))

  if grants.is_active {
    members.enable(edit tx, member_id, members.as_staff(admin), accounts)
  } else {
    members.disable(edit tx, member_id, members.as_staff(admin), accounts)
  }
}

data Profile is Json {
  name: Text,
  is_active: Bool,
  clearance: Classification,
  caveats: List<Text>,
  roles: List<Text>,
  chief_of: List<Int>,
  is_communicator: Bool,
}

Profile is Row { clearance as "level" }

fn list_officers(admin: Admin, edit tx: Tx, wanted: Wanted<100>) -> Page<Profile> {
  tx.page<Profile>(access.officers_for_admin(admin), "name", wanted.page())
}

fn show_me(me: Officer, edit tx: Tx) -> Profile {
  row.required(tx.one<Profile>("select * from {access.own_record(me)}"))
}

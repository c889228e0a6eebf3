// The embassy's sections, each of which keeps its own rules.
import error
import json { Json }
import sql { Row }
import server/db { Page, Tx }
import server/http { Created, SignedIn }
import server/owned { Wanted }
import server/row_ids { Id }
import server/verbs { Verbs }
import ./access { Admin, Sections }
import ./texts { Prose }

pub fn add_routes(edit router: http.Router<Text>) {
  router.change("POST /sections", add_section)
  router.query("GET /sections", list_sections)
}

type SectionName = Prose where 1 <= it.char_count() <= 100

data NewSection is Json { name: SectionName }
data Section is Json, Row { id: Id<Sections>, name: Text }

fn add_section(admin: Admin, edit tx: Tx, new: NewSection) -> Created<Section> {
  added = tx.execute_one<Section>("""
    insert into {access.sections_for_admin(admin)} (name) values ({new.name})
    on conflict (name) do nothing returning *
    """)

  Created(added else fail error.conflict(code: "name_taken"))
}

fn list_sections(_: SignedIn<Text>, edit tx: Tx, wanted: Wanted<100>) -> Page<Section> {
  tx.page<Section>(access.sections(), "id", wanted.page())
}

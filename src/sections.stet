// The embassy's sections, each of which keeps its own rules.
import error
import json { Json }
import sql { Row }
import server/db { Tx }
import server/http { Created }
import server/row_ids { Id }
import server/verbs { Verbs }
import ./access { Admin, Sections }

pub fn add_routes(edit router: http.Router<Text>) { router.change("POST /sections", add_section) }

type SectionName = Text where 1 <= it.char_count() <= 100

data NewSection is Json { name: SectionName }
data Section is Json, Row { id: Id<Sections>, name: Text }

fn add_section(admin: Admin, edit tx: Tx, new: NewSection) -> Created<Section> {
  added = tx.execute_one<Section>("""
    insert into {access.sections_for_admin(admin)} (name) values ({new.name})
    on conflict (name) do nothing returning *
    """)

  Created(added else fail error.conflict(code: "name_taken"))
}

// Links an opened cable to others. One that isn't in the reader's queue looks as if it never came.
import json { Json }
import server/db { Tx }
import ./access { Link, Officer, QueuedCable }

// It has an id and a subject if the reader can open the cable.
pub data Citation { reference: Text, id: Int?, subject: Text? }
pub Citation is Json { writes_null = true }

pub fn cites(me: Officer, edit tx: Tx, cable: QueuedCable) -> List<Citation> {
  if cable.cites.is_empty() { return [] }
  queued = tx.all<Link>("select * from {access.links_to(me, cable.cites)} linked")
  link_all(cable.cites, queued)
}

fn link_all(references: [Text], queued: [Link]) -> List<Citation> {
  claim result.size == references.size
  claim every at in 0..references.size { result[at].reference == references[at] }

  // Every cable that the reader can open is linked.
  claim every entry in result {
    every link in queued { link.reference != entry.reference or entry.id is not none }
  }

  // Nothing is shown of any other cable, and no entry leads to the wrong one.
  claim every entry in result {
    (entry.id is none and entry.subject is none) or any link in queued {
      link.reference == entry.reference
        and entry.id == some(link.id)
        and entry.subject == some(link.subject)
    }
  }

  references.map(reference => {
    link = queued.first_where(found => found.reference == reference)
    Citation { reference, id: link?.id, subject: link?.subject }
  })
}

const max_cited_by = 100

pub fn cited_by(me: Officer, edit tx: Tx, cable: QueuedCable) -> List<Link> {
  tx.all<Link>("""
    select * from {access.links_citing(me, cable.item.heading.value.reference)} linked
    order by id desc limit {max_cited_by}
    """)
}

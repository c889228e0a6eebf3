// The cables that an opened one may be linked to.
part of access

pub data Link is Json, Row { reference: Text, id: Int, subject: Text }

// The cables in `queue` that have one of these references.
pub fn links_to(me: Officer, references: [Text]) -> sql.Rows<Link> {
  links(me, Cables.rows().where("reference = any({references})").read_only())
}

// The cables in `queue` that cite this reference.
pub fn links_citing(me: Officer, reference: Str) -> sql.Rows<Link> {
  links(me, Cables.rows().where("cites @> array[{reference}::text]").read_only())
}

// A link shows a cable's subject, so being cleared for it isn't enough.
fn links(me: Officer, cables: sql.Rows<Cables>) -> sql.Rows<Link> {
  // Finding the ids first keeps Postgres from going through the whole queue.
  """
    select reference, id, subject from {queue(me)} queued
    where id = any(array(select cable.id from {cables}))
    """
}

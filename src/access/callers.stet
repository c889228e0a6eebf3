// Who is calling. A handler's first parameter is one of these.
part of access

// The administrator manages sections and officers, and reads no cables.
pub type Admin = Staff<Text>
pub const admin_role = 1

// An officer's rights are read afresh for each request.
pub check Officer { pub readonly name: Text, pub readonly clearance: Clearance }

data Rights is Row { name: Text, clearance: Clearance, chief_of: List<Int>, is_communicator: Bool }

fn rights_of(caller: SignedIn<Text>, edit tx: Tx) -> Rights {
  tx.one<Rights>("select * from {Officers.rows()} where member_id = {caller.id} and is_active")
    else fail error.forbidden()
}

pub Officer is verbs.Caller<Text> {
  checks = ["officer"]
  fn admit(take by: SignedIn<Text>, _given: (), edit tx: Tx) -> Officer {
    rights = rights_of(by, edit tx)
    Officer { name: rights.name, clearance: rights.clearance }
  }
}

// A chief of the section in the path.
pub check Chief {
  pub readonly name: Text,
  pub readonly clearance: Clearance,
  pub readonly section_id: Int,
}

data InSection { section: Int }

pub Chief is verbs.Caller<Text> {
  checks = ["officer", "chief"]
  fn admit(take by: SignedIn<Text>, given: InSection, edit tx: Tx) -> Chief {
    rights_of(by, edit tx).as_chief(given.section)
  }
}

fn Rights.as_chief(self, section_id: Int) -> Chief {
  if not @chief_of.has(section_id) { fail error.forbidden() }
  Chief { name: @name, clearance: @clearance, section_id }
}

// A chief of any section.
pub check AnyChief { pub readonly clearance: Clearance }

pub AnyChief is verbs.Caller<Text> {
  checks = ["officer", "chief"]
  fn admit(take by: SignedIn<Text>, _given: (), edit tx: Tx) -> AnyChief {
    rights = rights_of(by, edit tx)
    if rights.chief_of.is_empty() { fail error.forbidden() }
    AnyChief { clearance: rights.clearance }
  }
}

// A member of the communications unit.
pub check Communicator { pub readonly name: Text }

pub Communicator is verbs.Caller<Text> {
  checks = ["officer", "communicator"]
  fn admit(take by: SignedIn<Text>, _given: (), edit tx: Tx) -> Communicator {
    rights = rights_of(by, edit tx)
    if not rights.is_communicator { fail error.forbidden() }
    Communicator { name: rights.name }
  }
}

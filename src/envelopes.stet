// What's known of a cable apart from its subject and its text.
import json { Json }
import sql { Row }
import ./markings { Classification, Markings }

// The database keeps a precedence's rank, so that it can compare two.
pub table Precedence | rank: Int {
  routine            | 0
  priority           | 1
  immediate          | 2
  flash              | 3
}

pub Precedence is Json

pub Precedence is Row {
  fn written_as(self) -> Int { @rank }
}

// All that a rule or a clearance goes by.
pub data Envelope is Row {
  originator: Text,
  tags: List<Text>,
  precedence: Precedence,
  markings: Markings,
}

pub const envelope_columns: Sql = "originator, tags, precedence, classification, caveats"

pub data CableEnvelope is Row { id: Int, envelope: Envelope }

// How a queue, a preview and the receipts each begin their entry for a cable.
pub data Heading is Json, Row {
  id: Int,
  reference: Text,
  originator: Text,
  tags: List<Text>,
  precedence: Precedence,
  classification: Classification,
  caveats: List<Text>,
}

pub fn Heading.envelope(self) -> Envelope {
  // The proofs about a change go by this, so nothing may be lost here.
  claim result.originator == @originator
    and result.tags == @tags
    and result.precedence == @precedence
  claim result.markings.classification == @classification and result.markings.caveats == @caveats

  markings = Markings { classification: @classification, caveats: @caveats }
  Envelope { originator: @originator, tags: @tags, precedence: @precedence, markings }
}

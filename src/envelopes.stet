// All that distribution knows of a cable. Its subject and its text are no part of that.
import json { Json }
import sql { Row }
import ./markings { Markings }

// The database keeps a precedence's rank, so that it can compare two.
pub table Precedence | rank: Int {
  routine            | 0
  priority           | 1
  immediate          | 2
  flash              | 3
}

pub Precedence is Json

pub Precedence is Row {
  fn written_as(self) -> Int { @rank }
}

pub data Envelope is Row {
  originator: Text,
  tags: List<Text>,
  precedence: Precedence,
  markings: Markings,
}

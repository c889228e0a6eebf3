// How a cable is marked, and who is cleared to see it.
import json { Json }
import sql { Row }

const max_code_size = 40

// A post, a subject tag, a caveat or a role, such as "NEW DELHI", "PGOV" or "NOFORN". Each has only
// one spelling, so two that look alike can't fail to match.
pub type Code = Text where is_code(it), "must be 1 to 40 capitals, digits, single spaces or -./,'"

fn is_code(text: Str) -> Bool {
  if not (1 <= text.size <= max_code_size) { return false }
  if text.starts_with(" ") or text.ends_with(" ") or text.contains("  ") { return false }
  text.bytes.all(byte => byte is 'A'..='Z' | '0'..='9' | ' ' | '-' | '.' | '/' | ',' | '\'')
}

pub type Codes = List<Code> where it.size <= 100

// The database keeps a classification's rank, so that it can compare two.
pub table Classification | rank: Int {
  unclassified           | 0
  confidential           | 1
  secret                 | 2
  top_secret             | 3
}

pub Classification is Json

pub Classification is Row {
  fn written_as(self) -> Int { @rank }
}

pub data Markings is Row { classification: Classification, caveats: List<Text> }
pub data Clearance is Row { level: Classification, caveats: List<Text> }

// The claims' own wording of who may see a cable. It doesn't use the ranks.
pub spec fn is_cleared(clearance: Clearance, markings: Markings) -> Bool {
  is_high_enough = match markings.classification {
    :unclassified => true
    :confidential => clearance.level is not :unclassified
    :secret => clearance.level is :secret | :top_secret
    :top_secret => clearance.level is :top_secret
  }

  is_high_enough and every caveat in markings.caveats { clearance.caveats.has(caveat) }
}

pub fn Clearance.allows(self, markings: Markings) -> Bool {
  claim result == is_cleared(self, markings)

  markings.classification.rank <= @level.rank
    and markings.caveats.all(caveat => @caveats.has(caveat))
}

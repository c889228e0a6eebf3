// A plain model of distribution, written from the spec's words. It calls none of the server's
// code. Each thing has only a few values, so that generated rules and cables often meet.
import ./embassy { Cable, Grants }
import ./envelopes { Precedence }
import ./markings { Classification }

// One word begins another, and one ends another, to catch a match on part of a code.
pub table Word | code: Str {
  short        | "NO"
  long         | "NO FORN"
  ending       | "FORN"
}

pub type Person = ann | bo | cy
pub data Holding { level: Classification, caveats: Few<Word>, roles: Few<Word> }

pub data Few<T> { first: T?, second: T? }

fn Few.has<T: Equal + Copy>(self, wanted: T) -> Bool {
  @first == some(wanted) or @second == some(wanted)
}

fn codes(words: Few<Word>) -> List<Text> {
  Word.all.filter(word => words.has(word)).map(word => copy word.code)
}

pub data Message {
  originator: Word,
  tags: Few<Word>,
  precedence: Precedence,
  level: Classification,
  caveat: Word?,
}

pub type Test =
  | anything
  | sent_by(Word)
  | tagged(Word)
  | not_tagged(Word)
  | tagged_either(Word, Word)
  | marked(Word)
  | at_least(Precedence)
  | below(Classification)

pub type Pick = one(Test) | both(Test, Test) | either(Test, Test) | neither(Test, Test)
pub data Policy { pick: Pick, person: Person, role: Word? }

// ## What the spec says

const levels: List<Classification> = [:unclassified, :confidential, :secret, :top_secret]
const precedences: List<Precedence> = [:routine, :priority, :immediate, :flash]

fn is_before<T: Equal>(order: [T], a: T, b: T) -> Bool {
  (order.find(a) else panic("unlisted")) < (order.find(b) else panic("unlisted"))
}

fn Test.passes(self, message: Message) -> Bool {
  match self {
    :anything => true
    :sent_by(word) => message.originator == word
    :tagged(word) => message.tags.has(word)
    :not_tagged(word) => not message.tags.has(word)
    :tagged_either(a, b) => message.tags.has(a) or message.tags.has(b)
    :marked(word) => message.caveat == some(word)
    :at_least(least) => not is_before(precedences, message.precedence, least)
    :below(level) => is_before(levels, message.level, level)
  }
}

pub fn Pick.picks(self, message: Message) -> Bool {
  match self {
    :one(a) => a.passes(message)
    :both(a, b) => a.passes(message) and b.passes(message)
    :either(a, b) => a.passes(message) or b.passes(message)
    :neither(a, b) => not a.passes(message) and not b.passes(message)
  }
}

pub fn Policy.admits(self, message: Message, person: Person, holding: Holding) -> Bool {
  @pick.picks(message) and (@person == person or (@role is some(role) and holding.roles.has(role)))
}

pub fn Holding.may_see(self, message: Message) -> Bool {
  if is_before(levels, @level, message.level) { return false }
  @caveats.has(message.caveat else return true)
}

// ## As the server is told it

fn Test.text(self) -> Text {
  match self {
    :anything => "true"
    :sent_by(word) => "originator = '{word.code}'"
    :tagged(word) => "tag = '{word.code}'"
    :not_tagged(word) => "tag != '{word.code}'"
    :tagged_either(a, b) => "tag in ('{a.code}', '{b.code}')"
    :marked(word) => "caveat = '{word.code}'"
    :at_least(least) => "precedence >= '{least.name}'"
    :below(level) => "classification < '{level.name}'"
  }
}

pub fn Pick.text(self) -> Text {
  match self {
    :one(a) => a.text()
    :both(a, b) => "{a.text()} and {b.text()}"
    :either(a, b) => "{a.text()} or {b.text()}"
    :neither(a, b) => "not ({a.text()} or {b.text()})"
  }
}

pub fn Policy.body(self) -> Text {
  embassy.rule(@pick.text(), [copy @person.name], codes(Few { first: @role, second: none }))
}

pub fn Holding.grants(self) -> Grants {
  Grants { clearance: @level, caveats: codes(@caveats), roles: codes(@roles) }
}

pub fn Message.cable(self, reference: Str) -> Cable {
  Cable {
    reference,
    originator: @originator.code,
    tags: codes(@tags),
    precedence: @precedence,
    classification: @level,
    caveats: codes(Few { first: @caveat, second: none }),
  }
}

// A plain model of distribution, written from the spec's words. It calls none of the server's
// code. Each thing has only a few values, so that generated rules and cables often meet.
import ./embassy { Cable, Grants }
import ./envelopes { Precedence }
import ./markings { Classification }

// One word begins another, and one ends another, to catch a match on part of a code. The long one
// has punctuation that means something in SQL.
pub table Word | code: Str {
  short        | "NO"
  long         | "NO, D'A FORN"
  ending       | "FORN"
}

pub type Person = ann | bo | cy
pub data Holding { level: Classification, caveats: Words, roles: Words }

pub data Words { flags: [Bool; 3] }

fn Words.has(self, word: Word) -> Bool { @flags[Int(word)] }
pub fn Words.toggle(edit self, word: Word) { @flags[Int(word)] = not @has(word) }

fn Words.codes(self) -> List<Text> {
  Word.all.filter(word => @has(word)).map(word => copy word.code)
}

pub data Few<T> { first: T?, second: T? }

fn Few.has<T: Equal + Copy>(self, wanted: T) -> Bool {
  @first == some(wanted) or @second == some(wanted)
}

fn codes(words: Few<Word>) -> List<Text> {
  Word.all.filter(word => words.has(word)).map(word => copy word.code)
}

pub data Message {
  originator: Word,
  tags: Few<Word>,
  precedence: Precedence,
  level: Classification,
  caveats: Few<Word>,
}

pub table Order | sign: Str {
  less          | "<"
  at_most       | "<="
  greater       | ">"
  at_least      | ">="
}

pub type Among<T> = equal(T) | unequal(T) | one_of(T, T) | none_of(T, T)

// Every test that README.md lists.
pub type Test =
  | constant(Bool)
  | originator(Among<Word>)
  | tag(Among<Word>)
  | caveat(Among<Word>)
  | precedence(Among<Precedence>)
  | level(Among<Classification>)
  | precedence_order(Order, Precedence)
  | level_order(Order, Classification)

pub type Formula = one(Test) | opposite(Formula) | both(Formula, Formula) | either(Formula, Formula)

// The server refuses a longer condition. This leaves room to put a `not` around one.
pub type Pick = Formula where it.text().size <= 1_990

pub data Policy { pick: Pick, person: Person, role: Word? }

// ## What the spec says

const levels: List<Classification> = [:unclassified, :confidential, :secret, :top_secret]
const precedences: List<Precedence> = [:routine, :priority, :immediate, :flash]

fn is_before<T: Equal>(order: [T], a: T, b: T) -> Bool {
  (order.find(a) else panic("unlisted")) < (order.find(b) else panic("unlisted"))
}

fn Order.holds<T: Equal>(self, order: [T], a: T, b: T) -> Bool {
  match self {
    :less => is_before(order, a, b)
    :at_most => a == b or is_before(order, a, b)
    :greater => is_before(order, b, a)
    :at_least => a == b or is_before(order, b, a)
  }
}

// `has` says whether the cable has a value.
fn Among.holds<T>(self, has: fn(T) -> Bool) -> Bool {
  match self {
    :equal(a) => has(a)
    :unequal(a) => not has(a)
    :one_of(a, b) => has(a) or has(b)
    :none_of(a, b) => not has(a) and not has(b)
  }
}

fn Test.passes(self, message: Message) -> Bool {
  match self {
    :constant(answer) => answer
    :originator(among) => among.holds(word => message.originator == word)
    :tag(among) => among.holds(word => message.tags.has(word))
    :caveat(among) => among.holds(word => message.caveats.has(word))
    :precedence(among) => among.holds(precedence => message.precedence == precedence)
    :level(among) => among.holds(level => message.level == level)
    :precedence_order(order, precedence) => order.holds(precedences, message.precedence, precedence)
    :level_order(order, level) => order.holds(levels, message.level, level)
  }
}

pub fn Formula.picks(self, message: Message) -> Bool {
  match self {
    :one(a) => a.passes(message)
    :opposite(a) => not a.picks(message)
    :both(a, b) => a.picks(message) and b.picks(message)
    :either(a, b) => a.picks(message) or b.picks(message)
  }
}

pub fn Policy.admits(self, message: Message, person: Person, holding: Holding) -> Bool {
  @pick.picks(message) and (@person == person or (@role is some(role) and holding.roles.has(role)))
}

pub fn Holding.may_see(self, message: Message) -> Bool {
  if is_before(levels, @level, message.level) { return false }
  Word.all.all(word => @caveats.has(word) or not message.caveats.has(word))
}

// ## As the server is told it

fn quoted(word: Str) -> Text {
  if word.contains("'") { "\"{word}\"" } else { "'{word}'" }
}

fn Among.text<T>(self, word: fn(T) -> Text) -> Text {
  match self {
    :equal(a) => "= {word(a)}"
    :unequal(a) => "!= {word(a)}"
    :one_of(a, b) => "in ({word(a)}, {word(b)})"
    :none_of(a, b) => "not in ({word(a)}, {word(b)})"
  }
}

fn Test.text(self) -> Text {
  match self {
    :constant(answer) => "{answer}"
    :originator(among) => "originator {among.text(word => quoted(word.code))}"
    :tag(among) => "tag {among.text(word => quoted(word.code))}"
    :caveat(among) => "caveat {among.text(word => quoted(word.code))}"
    :precedence(among) => "precedence {among.text(precedence => quoted(precedence.name))}"
    :level(among) => "classification {among.text(level => quoted(level.name))}"
    :precedence_order(order, precedence) => "precedence {order.sign} {quoted(precedence.name)}"
    :level_order(order, level) => "classification {order.sign} {quoted(level.name)}"
  }
}

// This has as few parentheses as it can, since `not` binds tightest and `or` loosest.
pub fn Formula.text(self) -> Text {
  match self {
    :one(a) => a.text()
    :opposite(a) => "not {a.text_in_parentheses_if(a is :both(_, _) | :either(_, _))}"
    :both(a, b) => {
      left = a.text_in_parentheses_if(a is :either(_, _))
      "{left} and {b.text_in_parentheses_if(b is :either(_, _))}"
    }
    :either(a, b) => "{a.text()} or {b.text()}"
  }
}

fn Formula.text_in_parentheses_if(self, is_needed: Bool) -> Text {
  if is_needed { "({@text()})" } else { @text() }
}

pub fn Policy.body(self) -> Text {
  embassy.rule(@pick.text(), [copy @person.name], codes(Few { first: @role, second: none }))
}

pub fn Holding.grants(self) -> Grants {
  Grants { clearance: @level, caveats: @caveats.codes(), roles: @roles.codes() }
}

pub fn Message.cable(self, reference: Str) -> Cable {
  Cable {
    reference,
    originator: @originator.code,
    tags: codes(@tags),
    precedence: @precedence,
    classification: @level,
    caveats: codes(@caveats),
  }
}

// ## Samples

fn every_among<T: Copy>(values: [T]) -> List<Among<T>> {
  var tests = List<Among<T>>()
  for at, value in values {
    next = values[(at + 1) % values.size]
    tests.extend([:equal(value), :unequal(value), :one_of(value, next), :none_of(value, next)])
  }

  tests
}

// Each field, with each of its comparisons and each value.
pub fn every_test() -> List<Test> {
  var tests: List<Test> = [:constant(false), :constant(true)]
  for among in every_among(Word.all) {
    tests.extend([:originator(among), :tag(among), :caveat(among)])
  }

  for among in every_among(precedences) { tests.push(:precedence(among)) }
  for among in every_among(levels) { tests.push(:level(among)) }
  for order in Order.all {
    for precedence in precedences { tests.push(:precedence_order(order, precedence)) }
    for level in levels { tests.push(:level_order(order, level)) }
  }

  tests
}

// These have each set of tags with each set of caveats, and each precedence at each level.
pub fn assorted_messages() -> List<Message> {
  var sets: List<Few<Word>> = [Few { first: none, second: none }]
  for at, word in Word.all {
    sets.push(Few { first: word, second: none })
    sets.push(Few { first: word, second: Word.all[(at + 1) % 3] })
  }

  List.filled_by(49, at => Message {
    originator: Word.all[at % 3],
    tags: sets[at % 7],
    precedence: precedences[at % 4],
    level: levels[at / 4 % 4],
    caveats: sets[at / 7],
  })
}

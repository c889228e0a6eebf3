// The part of a rule that picks cables, such as
//
//     originator in ("PARIS", "BERLIN") and tag = "PGOV" and precedence >= "immediate"
//
// A test that could never mean what its author hoped is refused, since under a `not`, a misspelled
// one would admit every cable.
import error
import filters { Comparison, Filter, Operand, Value }
import ./envelopes { Envelope, Precedence }
import ./markings { Classification, Code }

pub type ConditionText = Text where it.size <= 2_000

// The filter is about an envelope's columns, in which a precedence or a classification is its rank.
// Each tag or caveat is a column too, such as "tag_list|PGOV", which says whether the cable has it.
pub type Condition { filter: Filter }

// Fails with a 400 that says what's wrong.
pub fn parse(text: Str) -> Condition {
  filter = translate(filters.parse(text))
  if filter.paths() is none { fail refusal("the condition is nested too deeply") }
  Condition { filter }
}

pub fn Condition.matches(self, envelope: Envelope) -> Bool {
  @filter.evaluate(name => column(envelope, name.text), (_, _) => none)
    else panic("a parsed condition only compares an envelope's columns with values of their kinds")
}

fn column(envelope: Envelope, name: Str) -> Value? {
  match name.cut('|') {
    ("originator", none) => some(:text(envelope.originator))
    ("tag_list", some(code)) => some(:bool(envelope.tags.has(code)))
    ("caveat_list", some(code)) => some(:bool(envelope.markings.caveats.has(code)))
    ("precedence", none) => some(:int(envelope.precedence.rank))
    ("classification", none) => some(:int(envelope.markings.classification.rank))
    else => none
  }
}

// In SQL, a list of codes is one text, such as "|PGOV|PREL|". No code has a bar in it.
pub fn Condition.for_sql(self) -> Filter { with_lists_as_text(@filter) }

// The tags and caveats that the condition tests for.
pub fn Condition.codes(self) -> List<Text> {
  paths = @filter.paths() else panic("a parsed condition isn't nested too deeply")
  paths.filter_map(path => path[0].cut('|').1.map(code => copy code))
}

fn with_lists_as_text(filter: Filter) -> Filter {
  match filter {
    :all_of(parts) => :all_of(parts.map(part => with_lists_as_text(part)))
    :any_of(parts) => :any_of(parts.map(part => with_lists_as_text(part)))
    :none_of(parts) => :none_of(parts.map(part => with_lists_as_text(part)))
    :compare(:field(name), _, _) if name.text.cut('|') is (list, some(code)) => {
      filters.compare(list, :contains, :text("|{code}|"))
    }
    else => filter
  }
}

// What a chief may write on the left of a comparison.
type Field = originator | tag | caveat | precedence | classification

// The parser has already limited the depth.
fn translate(written: Filter) -> Filter fails error.Error {
  match written {
    :all_of(parts) => :all_of(parts.map(part => translate(part)))
    :any_of(parts) => :any_of(parts.map(part => translate(part)))
    :none_of(parts) => :none_of(parts.map(part => translate(part)))
    :compare(left, comparison, :value(value)) => term(field_in(left), comparison, value)
    :one_of(left, values) => {
      field = field_in(left)
      :any_of(values.map(value => term(field, :equal, value)))
    }
    else => fail refusal("each test has to be a field, a comparison and a value in quotes")
  }
}

fn field_in(operand: Operand) -> Field {
  if operand is :field(name) and name.levels_up == 0 and Field.from_name(name.text) is some(field) {
    return field
  }

  fail refusal("the fields are originator, tag, caveat, precedence and classification")
}

fn term(field: Field, comparison: Comparison, value: Value) -> Filter {
  :text(word) = value else fail refusal("a value has to be in quotes")
  match field {
    :originator => filters.compare("originator", :equal, :text(code_in(comparison, word)))
    :tag => has_code("tag_list", code_in(comparison, word))
    :caveat => has_code("caveat_list", code_in(comparison, word))
    :precedence => {
      precedence = Precedence.from_name(word)
        else fail refusal("a precedence is routine, priority, immediate or flash")
      compare_rank("precedence", comparison, precedence.rank)
    }
    :classification => {
      level = Classification.from_name(word)
        else fail refusal("a classification is unclassified, confidential, secret or top_secret")
      compare_rank("classification", comparison, level.rank)
    }
  }
}

fn code_in(comparison: Comparison, word: Str) -> Code {
  if comparison != :equal {
    fail refusal("test an originator, a tag or a caveat by =, != or in")
  }

  Code.of(word) else fail refusal("write an originator, a tag or a caveat in capitals")
}

fn has_code(list: Str, code: Code) -> Filter {
  filters.compare("{list}|{code}", :equal, :bool(true))
}

fn compare_rank(name: Str, comparison: Comparison, rank: Int) -> Filter {
  if comparison is :contains | :starts_with | :like {
    fail refusal("test a precedence or a classification by =, !=, <, <=, >, >= or in")
  }

  filters.compare(name, comparison, :int(rank))
}

fn refusal(reason: error.Sentence) -> error.Error {
  error.bad_request(reason, code: "bad_condition")
}

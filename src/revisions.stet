// What a change to one rule does to the deliveries of recent cables.
import codec
import error
import format { Flat }
import json { Json }
import sha256 { Sha256 }
import sql { Row }
import server/db { Tx }
import server/row
import ./access { Chief, Editor }
import ./changes { Change }
import ./deliveries { Admitted }
import ./envelopes { CableEnvelope, Envelope, Heading }
import ./routing { Holders, Rule, RuleVersion, Step, Terms }
import ./rulebook { Rulebook }
import ./searches

// ## Previewing

pub data CableChange is Json { heading: Flat<Heading>, added: List<Text>, removed: List<Text> }
pub data Preview is Json { summary: Summary, fingerprint: Text, cables: List<CableChange> }
pub data Summary is Json { added: Int = 0, removed: Int = 0 }

pub fn preview(chief: Chief, edit tx: Tx, change: Change) -> Preview {
  var cables = List<CableChange>(), tally = Tally(change)
  book = rulebook.load(edit tx)
  each_revision(chief, edit tx, book, change.rule_id(), change.terms, (_, cable, steps) => {
    listed = listing(cable, steps) else return
    tally.count(listed)
    cables.push(listed)
  })

  Preview { summary: tally.summary, fingerprint: tally.fingerprint(), cables }
}

// Sums up what was asked for and what that does to each cable, so that a save can tell whether it's
// doing what a preview showed.
type Tally { summary: Summary = Summary {}, hash: Sha256 }

fn Tally.new(change: Change) -> Tally {
  var hash = Sha256()
  hash.add(change.as_json())
  Tally { hash }
}

fn Tally.count(edit self, listed: CableChange) {
  @summary.added += listed.added.size
  @summary.removed += listed.removed.size
  @hash.add(json.encode(listed))
}

fn Tally.fingerprint(self) -> Text { codec.hex(@hash.digest()) }

// Returns none if nobody gains or loses the cable.
fn listing(cable: Heading, steps: Map<Text, Step>) -> CableChange? {
  claim if result is none {
    every _, step in steps { step is :pass_to(_) }
  }

  claim if result is some(listed) {
    listed.heading.value.id == cable.id and every name: Text {
      listed.added.has(name) == (steps.get(name) is some(:add))
        and listed.removed.has(name) == (steps.get(name) is some(:remove))
    }
  }

  (added, removed) = (readers_with(steps, :add), readers_with(steps, :remove))
  if added.is_empty() and removed.is_empty() { return none }
  CableChange { heading: Flat(cable), added, removed }
}

fn readers_with(steps: Map<Text, Step>, wanted: Step) -> List<Text> {
  claim every name: Text { result.has(name) == (steps.get(name) == some(wanted)) }

  var names = List<Text>()
  for name, step in steps {
    if step == wanted { names.push(name) }
  }

  names
}

// ## Saving

pub data Saved is Json { rule_id: Int, version: Int, summary: Summary }

// Writes the change, and takes its steps. Given a preview's fingerprint, it fails with 409 unless
// both are just what was previewed.
pub fn save(editor: Editor, edit tx: Tx, change: Change, previewed: Text?) -> Saved {
  RuleVersion { rule_id, version } = change.write(editor, edit tx)

  // This goes by the rule that's read back, and not by `change.terms`, so that a delivery records
  // just the version whose terms admitted it.
  book = rulebook.load(edit tx)
  saved: read Rule? = book.rules.first_where(rule => rule.saved_as.rule_id == rule_id)
  terms = copy saved?.terms

  // A save's deliveries have the same time as its rule's version, from before it waited for its
  // turn.
  began_at = row.required(tx.one<Moment>("select now()"))
  var tally = Tally(change), losers = Set<Text>()
  each_revision(editor.chief, edit tx, book, rule_id, terms, (same, cable, steps) => {
    if listing(cable, steps) is some(listed) { tally.count(listed) }

    target = CableEnvelope { id: cable.id, envelope: cable.envelope() }
    admitted = admitted_by(steps, saved, target.envelope, book)
    deliveries.add_or_renew(editor.turn, edit same, book, target, admitted, began_at)
    removed = readers_with(steps, :remove)
    deliveries.withdraw(editor.turn, edit same, cable.id, removed)
    losers.extend(removed)
  })

  if previewed is some(fingerprint) and fingerprint != tally.fingerprint() {
    fail error.conflict("saving would no longer do what the preview showed", code: "stale_preview")
  }

  access.confirm_grants(editor.turn, edit tx, losers.keys(), book.readers)
  Saved { rule_id, version, summary: tally.summary }
}

// The deliveries that the steps add or pass on. `saved` is none if the rule was deleted.
fn admitted_by(
  steps: Map<Text, Step>,
  saved: read Rule?,
  envelope: Envelope,
  book: Rulebook,
) -> Admitted {
  proved require routing.are_justified(steps, envelope, saved?.terms, book.rules, book.readers)
  proved require if saved is some(rule) {
    any same in book.rules { identical(same, rule) }
  }

  claim deliveries.are_due(result, envelope, book)
  claim every name: Text {
    result.get(name) == match steps.get(name) {
      some(:add) => saved?.saved_as
      some(:pass_to(other)) => some(other)
      some(:remove) | none => none
    }
  }

  var admitted = Map<Text, RuleVersion>()
  for name, step in steps {
    match step {
      :add => admitted[name] = saved?.saved_as else panic("deleting a rule adds no reader")
      :pass_to(other) => admitted[name] = other
      :remove => {}
    }
  }

  admitted
}

// ## Finding the steps

const cables_per_read = 50

// A request is stopped if it computes for 5 s without a wait, and its transaction if it's idle
// for 3.
const time_between_statements = 1s

data HeldCable is Row { cable: Heading, holders: Holders }

// Calls `visit` with each recent cable that the change may affect, in order, and its steps. A
// rule that isn't saved yet has no id, and one that's being deleted has no terms.
fn each_revision(
  chief: Chief,
  edit tx: Tx,
  book: Rulebook,
  rule_id: Int?,
  terms: Terms?,
  visit: fn(edit Tx, Heading, Map<Text, Step>) fails error.Error,
) {
  others = book.rules_except(rule_id)
  for ids in affected_ids(chief, edit tx, rule_id, terms).chunks(cables_per_read) {
    cables = tx.all<HeldCable>("""
      select cable.*,
        array(
          select delivery.reader from {access.current_deliveries()}
          where delivery.cable_id = cable.id and delivery.rule_id = {rule_id}
        ) as by_this_rule,
        array(
          select delivery.reader from {access.current_deliveries()}
          where delivery.cable_id = cable.id and delivery.rule_id is distinct from {rule_id}
        ) as by_other_rules
      from {access.recent_cables(chief)} cable where cable.id = any({ids}) order by cable.id
      """)

    var read_at = Clock.monotonic()
    for held in cables {
      visit(edit tx, held.cable, steps_for(held, rule_id, terms, others, book))
      if Clock.monotonic() - read_at > time_between_statements {
        _ = tx.one<Int>("select 1")
        read_at = Clock.monotonic()
      }
    }
  }
}

fn steps_for(
  held: HeldCable,
  rule_id: Int?,
  terms: Terms?,
  others: [Rule],
  book: Rulebook,
) -> Map<Text, Step> {
  proved require book.are_all_but(others, rule_id)

  claim routing.are_justified(result, held.cable.envelope(), terms, book.rules, book.readers)
  claim every name, reader in book.readers {
    routing.is_right_step(
      result.get(name),
      held.cable.envelope(),
      terms,
      others,
      held.holders,
      name,
      reader,
    )
  }

  routing.revise(held.cable.envelope(), terms, others, book.readers, held.holders)
}

// The recent cables that the terms match, and those that the rule has delivered.
fn affected_ids(chief: Chief, edit tx: Tx, rule_id: Int?, terms: Terms?) -> List<Int> {
  matching = searches.matching(access.recent_cables(chief), terms?.condition)
  tx.all<Int>("""
    select matching.id from {matching} matching
    union
    select cable.id from {access.recent_cables(chief)} cable
    where exists (
      select 1 from {access.current_deliveries()}
      where delivery.cable_id = cable.id and delivery.rule_id = {rule_id})
    order by 1
    """)
}

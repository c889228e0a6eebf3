import ./markings { Markings }
import ./model { Message, Pick }

fn from_paris() -> Envelope {
  Envelope {
    originator: "PARIS",
    tags: ["PGOV", "PREL"],
    precedence: :immediate,
    markings: Markings { classification: :secret, caveats: ["NOFORN"] },
  }
}

test "conditions that match" {
  text = each(
    `true`,
    `originator in ("BERLIN", "PARIS")`,
    `tag = "PGOV" and tag = "PREL"`,
    `tag != "ECON"`,
    `caveat = "NOFORN"`,
    `precedence > "priority" and precedence < "flash"`,
    `classification >= "confidential"`,
    `not (originator = "ROME" or classification = "top_secret")`,
  )
  expect parse(text).matches(from_paris())
}

test "conditions that don't match" {
  text = each(
    `false`,
    `originator = "PAR"`,
    `tag = "GOV"`,
    `tag != "PGOV"`,
    `tag not in ("ECON", "PREL")`,
    `caveat = "PGOV"`,
    `precedence >= "flash"`,
    `classification <= "confidential"`,
  )
  expect not parse(text).matches(from_paris())
}

test "a condition that's probably a slip is refused" {
  text = each(
    "",
    `tag =`,
    `tag`,
    `tag = null`,
    `not tag = "pgov"`,
    `tag = "PGOV|PREL"`,
    `tag contains "P"`,
    `tag = originator`,
    `"PGOV" = tag`,
    `tag.any()`,
    `subject = "VISIT"`,
    `tag_list = "PGOV"`,
    `precedence = "secret"`,
    `precedence = 2`,
    `classification like "secret"`,
  )
  expect parse(text) fails error.Error { status: 400, .. }
}

test "a condition of any depth is refused, or can be tested" {
  depth = each(0..150)
  text = `tag = "X" or not (`.repeat(depth) + `tag in ("X", "PGOV")` + ")".repeat(depth)
  condition = parse(text) catch error.Error { status: 400, .. } {
    expect depth > 10
    return
  }

  expect condition.matches(from_paris()) == (depth % 2 == 0)
}

test "a condition picks the cables that the model does" (pick: Pick, message: Message) {
  cable = message.cable("A")
  envelope = Envelope {
    originator: cable.originator,
    tags: cable.tags,
    precedence: cable.precedence,
    markings: Markings { classification: cable.classification, caveats: cable.caveats },
  }

  expect parse(pick.text()).matches(envelope) == pick.picks(message)
}

import keys
import server/scenarios
import ./embassy { open_with_politics_rule, with_server }

with scenarios, Keys, keys.KeyChecks = embassy.server_keys()

fn where_is(condition: Str) -> Text { "where={condition.percent_encode()}" }

fn bad_queries() -> List<Text> {
  [
    "state=unread",
    "state=",
    "state",
    "state=pending&state=acknowledged",
    "order=oldest",
    "order=",
    "where=",
    "where=%20",
    "where=%ff",
    "where=%00",
    where_is(`tag = "pgov"`),
    where_is(`subject = "X"`),
    where_is("true".pad_end(2_001)),
    where_is("not (tag!='X' and ".repeat(60) + "true" + ")".repeat(60)),
    "reference=r%201",
    "reference=",
  ]
}

test "a bad or empty option is refused" {
  with_server(() => {
    staff = open_with_politics_rule()
    longest = "tag in (" + "'X',".repeat(497) + "'Y')"
    for list in ["/queue", "/receipts"] {
      for query in bad_queries() { expect staff.ann.get("{list}?{query}").status() == 400 }
      expect staff.ann.get("{list}?{where_is(longest)}").status() == 200
    }
  })
}

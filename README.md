# Cable distribution rules

This is an HTTP service that sends an embassy's incoming cables to the right readers and nobody else. It keeps its data in Postgres.

The communications unit hands in cables in batches. Section chiefs keep rules, each of which picks cables and names the readers or roles who get them, and a background job delivers each cable by those rules. Officers read and acknowledge the cables in their queues, and chiefs see which have been neglected. A reader who lacks a cable's level or one of its caveats never gets it, whatever the rules say.

SPEC.md is the owner's brief. NOTES.md has the rules that must always hold, the limits and the finer points.

## Trying it
Run this tour in bash, from the project's folder. It needs `stet`, Postgres 14 or later, jq, and curl 7.82 or later. First build the server, and start it on a new development database.

    stet build
    export ADMIN_NAME=admin ADMIN_PASSWORD='choose a long password'
    DATA=$(mktemp -d) sh kit/bin/with-database tmp/main 2> tmp/server.log &
    curl -s --retry 30 --retry-delay 1 --retry-connrefused 127.0.0.1:8080/healthz > /dev/null

Next, the administrator adds a section and invites Ann. To keep the tour short, she's given every job.

    api() { curl -s -X "$2" "127.0.0.1:8080$3" ${1:+-H "Authorization: Bearer $1"} ${4:+--json "$4"}; echo; }
    log_in() { api "" POST /login "{\"name\": \"$1\", \"password\": \"$2\"}" | jq -r .token; }

    admin=$(log_in "$ADMIN_NAME" "$ADMIN_PASSWORD")
    api $admin POST /sections '{"name": "Political"}'
    code=$(api $admin POST /officers '{"name": "ann"}' | jq -r .code)
    api "" POST /join "{\"code\": \"$code\", \"password\": \"a password of her own\"}"
    api $admin PUT /officers/ann '{"is_active": true, "clearance": "secret", "caveats": ["NOFORN"],
      "roles": ["DESK"], "chief_of": [1], "is_communicator": true}'

Ann hands in a cable, previews a rule that matches it, and saves the rule. She holds the role that it names, so the cable is then in her queue.

    ann=$(log_in ann "a password of her own")
    api $ann POST /batches '{"cables": [{"reference": "27 PARIS 101", "originator": "PARIS",
      "tags": ["PGOV"], "precedence": "immediate", "classification": "secret", "caveats": ["NOFORN"],
      "subject": "A visit", "body": "The minister arrives on Tuesday."}]}'
    sleep 1

    rule='{"name": "Politics", "condition": "tag = \"PGOV\"", "roles": ["DESK"]}'
    api $ann POST /sections/1/rules/preview "$rule" | jq -c '.cables[] | {reference, added}'
    # {"reference":"27 PARIS 101","added":["ann"]}
    api $ann POST /sections/1/rules "$rule"
    # {"rule_id":1,"version":1,"summary":{"added":1,"removed":0}}
    api $ann GET /queue/1 | jq .body
    # "The minister arrives on Tuesday."

The later examples go on from here. When you've finished, stop the server with `kill $!`.

## Running it on your own database
Run `tmp/main` with DATABASE_URL set to a Postgres address, such as `postgres://cables@localhost/cables`. It creates its own tables, and takes its first administrator from ADMIN_NAME and ADMIN_PASSWORD. It listens on 127.0.0.1:8080, unless HOST and PORT say otherwise. Once it's deployed, set HOSTS to the names that it answers to. Keep SQL_POOL at its default of 16 or more, since slow work can hold thirteen connections.

## Routes
Send a login's `token` as a bearer token. A list takes `limit`, and the last page's `next` as `after`.

| Who | Route | What it does |
|-|-|-|
| Anyone | `POST /join`, `POST /login` | Sets a first `password` by an invitation's `code`, or signs in |
| Signed in | `POST /logout`, `POST /password`, `GET /sections` | A new `password` needs the `old_password` |
| Administrator | `POST /sections`, `POST /officers`, `GET /officers` | Adds a section, invites an officer, or lists them |
| | `PUT /officers/:name` | Replaces all of an officer's grants |
| Officer | `GET /me`, `GET /queue`, `GET /queue/:id` | Their grants, their queue with the newest first, or one cable. Each cable says which rule admitted it, and has its `acknowledged_at`. An opened one comes with `cites` and `cited_by` |
| | `POST /queue/acknowledge`, `GET /queue/counts` | Acknowledges 1 to 100 `cables` by id, or counts the pending ones by precedence |
| Communicator | `POST /batches`, `GET /batches/:id` | Hands in up to 1,000 cables, or shows how many are still `waiting`, and which are `undelivered` |
| Any section's chief | `GET /receipts` | The last seven days' cables that they're cleared for, each with its `readers` |
| Section's chief | `GET /sections/:section/readers` | The officers and their roles |
| | `GET /sections/:section/rules`, `GET …/rules/:id/versions` | The current rules, or every version of one |
| | `POST …/rules`, `PUT …/rules/:id`, `DELETE …/rules/:id` | Saves a change |
| | `POST …/rules/preview`, `POST …/rules/:id/preview`, `GET …/rules/:id/preview-delete` | Previews the same three changes |

Waiting cables are distributed highest precedence first, whichever batch brought them, apart from the few that have already been taken up. Distribution waits for a save that's under way.

A batch's `undelivered` has the references of its new cables that have been distributed, and that no active officer can read just now. That may be because no rule matches, or a caveat is mistyped, or their readers have since lost them.

## Working the queue
A cable is *pending* for you until you acknowledge it, and opening it doesn't do that. For a morning round, see how much is waiting, take the most urgent first, and acknowledge what you've dealt with.

    api $ann GET /queue/counts
    api $ann GET '/queue?state=pending&order=urgent&limit=20'
    api $ann GET /queue/1
    api $ann POST /queue/acknowledge '{"cables": [1]}'

The reply says how many were newly `acknowledged`, and which ids are `missing` from your queue. Go on with the page's `next`, since acknowledging one page doesn't make the next skip a cable. An acknowledgement is yours alone, and can't be undone.

`GET /queue` and `GET /receipts` take any of these together. A bad or empty value gets 400.

| Option | Gives |
|-|-|
| `state=pending`, `state=acknowledged` | The cables in that state |
| `where=` | Those that match a condition, which is written as a rule's is and then URL-encoded |
| `reference=` | The one with exactly that reference |
| `order=newest` | The latest delivery first, which is the default. Receipts go by the time of distribution |
| `order=urgent` | The highest precedence first, then the earliest, then the lowest id |

**Finding neglected cables.** In the receipts, a cable is pending unless someone who can read it now has acknowledged it. So it's pending if it reached nobody, and again if its only acknowledger loses it. A chief finds the most urgent of those first, and traces any one by its reference:

    api $ann GET '/receipts?state=pending&order=urgent'
    api $ann GET '/receipts?reference=27+PARIS+101'

A receipt has no subject or text. Its `readers` are everyone to whom the cable was ever delivered, in order of name. Each has their `delivered_at` and `acknowledged_at`, the rule last recorded as `admitted_by`, and `can_read`, which is true if they're active and it's in their queue now.

## Following citations
A cable may have `cites`, a list of up to 20 references, which needn't have arrived. One that's badly spelled, repeated or the cable's own gets 400 for the whole batch. A correction is a new cable that cites the old one.

    api $ann POST /batches '{"cables": [{"reference": "27 PARIS 102", "originator": "PARIS",
      "tags": ["PGOV"], "precedence": "immediate", "classification": "secret", "caveats": ["NOFORN"],
      "subject": "Correction: a visit", "body": "The minister arrives on Wednesday.",
      "cites": ["27 PARIS 101", "27 ROME 7"]}]}'
    sleep 1

    api $ann GET /queue/1 | jq -c .cited_by
    # [{"reference":"27 PARIS 102","id":2,"subject":"Correction: a visit"}]
    api $ann GET /queue/2 | jq -c .cites
    # [{"reference":"27 PARIS 101","id":1,"subject":"A visit"},{"reference":"27 ROME 7","id":null,"subject":null}]

`cites` is in the order sent. `cited_by` has the highest id first, and stops at 100. Both have only direct citations, as of the moment of opening, however old the cables are.

**Only the cables in your own queue are linked.** Any other has a null `id` and `subject` in `cites`, as if it never came, and is left out of `cited_by`. So you won't learn of a correction that isn't delivered to you. It's distributed by its own originator, tags, precedence and markings, whatever it cites.

## Rules
A rule has a `name`, a `condition`, and the `readers` (by name) or `roles` who get what it matches.

    originator in ("PARIS", "BERLIN") and tag = "PGOV" and not caveat = "NODIS" or precedence >= "immediate"

| Field | Values | Tests |
|-|-|-|
| `originator`, `tag`, `caveat` | Codes in capitals. `tag = "PGOV"` means that it's among the cable's tags | `=`, `!=`, `in`, `not in` |
| `precedence` | `routine`, `priority`, `immediate`, `flash` | Those, and `<`, `<=`, `>`, `>=` |
| `classification` | `unclassified`, `confidential`, `secret`, `top_secret` | The same |

Join tests with `and`, `or`, `not` and parentheses. `true` matches every cable.

A saved change applies to all later cables, whatever their markings. It also *reaches* the cables that were distributed in the last seven days, as far as the chief is cleared for them. It adds and removes deliveries of those, and that's what a preview lists. Every other cable's deliveries stay as they are.

**Checking a save.** Save with `?preview=` and the preview's `fingerprint`, which is good only for the change that you previewed. That's the same kind of change, section and rule, with the same name, condition, readers and roles, in the same order. The save gets 409 `stale_preview` if it's any other, if the rule has gained a version since, or if it would no longer add and remove just what was listed. Anything else in a save's query gets 400. Either way, nothing changes.

This only guards against edits made after the preview. If you read a rule, a colleague edits it, and you then preview and save your own copy, you undo their edit. So read the rule again after your preview.

**When to ask a colleague to repeat an edit or a deletion.** Your change doesn't reach a cable that's above your clearance, or that has a caveat that you lack. So if you take a reader off a rule, narrow its condition or delete it, they keep any such cable that it has sent them. Nothing tells you whether there is one. Give the rule's id to a better cleared chief of your section:
- After an edit, they save the rule just as it now is, which gives it a new version. That also adds any deliveries that your edit couldn't.
- After a deletion, they delete it again, by the same route.

They can preview either first. Each delivery that they reach, and that the rule no longer admits, is withdrawn or passed to the oldest rule that admits its reader. Ask at once, since no change reaches a cable more than seven days after its distribution. It does no harm if there's nothing to do.

## What's proved, and what's tested
The decisions about who gets a cable are proved. The SQL around them is only tested, though the database also checks some rules for itself. `stet prove` runs the proofs, and `stet test --scripts` runs the tests.

### Proved
Who gets a new cable is proved, for any cable, rules and officers. A rule *admits* an officer if it matches the cable, and names them or one of their roles. An officer is *cleared* if they have the cable's level and all of its caveats.
- A new cable goes to exactly the active, cleared officers whom some rule admits. Each delivery records the oldest rule that admits its reader, which is the one with the lowest id.

What a change to a rule does is proved for each cable that it reaches:
- It adds exactly the active, cleared officers whom the changed rule admits, and who don't have the cable yet.
- It leaves a delivery alone if that records another rule, or if its reader is cleared and the changed rule still admits them, even while they're inactive.
- Any other delivery passes to the oldest rule that admits its reader, if there is one and they're active and cleared. Otherwise it's removed.
- If the cable's deliveries were up to date with the old rules, its readers end up being just those whom the new rules would send it to.
- A preview's entry for the cable lists exactly the readers whom the change adds and removes.

These are proved too:
- Each delivery that distribution or a save adds, brings back or passes to another rule is for an active, cleared officer, and records a saved rule that admits them.
- Before distribution reads the rules, it asks for the lock that keeps saves out.
- If a save has anything in its query, that's either refused or taken as a preview's fingerprint.
- An acknowledgement's `missing` has exactly the ids that were sent and weren't found in the queue, ascending and once each.
- An opened cable's `cites` has an entry for each of its saved references, in order. An entry has the id and subject of the cable that was found in the queue under that reference, and neither if none was.

**No proof covers the SQL.** The proofs begin with the rows that were read, and end with the rows that are handed to the database. So the lock itself isn't proved, nor is finding the cables that a change reaches, nor what an officer can then list, open or acknowledge, nor any of `cited_by`. The proofs also take it on trust that a condition matches the right cables.

### Checked by the database
The database checks these on every write, whatever code makes it:
- When a delivery is added, brought back or passed to another rule, its reader is active and has the cable's level and every caveat, and it records the current version of a rule that names them. The database can't tell whether the rule's condition matches.
- The job's or a save's work isn't committed if any officer has lost a grant since its turn began. Code that wrote deliveries without `access.take_turn` would only be checked at the write.
- A reader has at most one delivery of a cable, and no delivery is ever deleted.
- When an acknowledgement is added, its reader is active and the cable is in their queue. It's never changed or deleted.
- Neither a rule's version nor a cable's originator, tags, precedence, markings or citations ever change.

### Only tested
The numbers are those of NOTES.md's rules that must always hold. A *generated run* puts the whole server through random events, and compares it with a plain model at each step. Those runs have two sections, grants that change, cables that grow old, a chief who isn't cleared for them all, and rules that are deleted again.

| Rules | What rests on tests | How it's tested |
|-|-|-|
| 1, 5 | A condition matches the right cables, and SQL finds the same ones. | Every comparison, and generated conditions that nest them, are tried in SQL, in memory and in the model. |
| 1 to 3, 5, 16 | The right rows are read, and every decision is written. A change reaches just the cables that it should, and withdraws no other delivery. | Generated runs check every delivery. |
| 1 to 3, 16 | A reader or a chief who loses a grant during a save or a distribution gets nothing by it. A reader who regains one during a save keeps the cable. | The work is held up early or late, while each kind of grant changes. |
| 6 | A save does what its preview listed. | Generated runs compare the two. |
| 7 | Everyone who's due a cable really gets it. | Generated runs check that. Other tests have crashes, lost replies, and saves or changes of grants that race the batch. |
| 7 | Nobody waits for a batch, a preview, a save or the receipts in order to read, acknowledge or change grants. | Crowds of slow requests are held up, as is a save that's withdrawing the same delivery. |
| 8 | A save with anything in its query makes just the change that was previewed, or none. | Each kind of save is tried with generated queries, and after each kind of change by a colleague. Each of 28 similar changes is tried with every other's fingerprint. |
| 9, 12 | A cable that's hidden from a chief makes no difference to their previews, saves, queue, citations, counts or receipts, apart from what NOTES.md says can be learned. | All of their replies are compared between two versions of one small batch. |
| 10 | `undelivered` has exactly the cables that no active officer can read, in order. | Generated runs check each batch. |
| 11 | An acknowledgement is for the caller alone, and one that was answered is never lost. | Generated runs check the first, and simulated crashes the second. |
| 12 | Each route is only for its own callers. A queue has only its officer's deliveries, and hides a cable once they lose its level or a caveat. | Routes are called by those who should be refused, and generated runs check the queues. |
| 13 | Each `state`, the counts and the receipts' readers are right, and so are searches. | Generated runs check the first three, and generated conditions check `where`. Paging, `reference` and the orders have examples. |
| 14 | Citations link just the cables in the reader's queue, whichever arrived first. | Generated runs check both lists. The limits, repeats, and opening a cable during a save or a distribution have examples. |
| 15 | Waiting cables go highest precedence first, and equals keep their order within a batch. | Generated batches are sent while distribution is held up. |

Accounts, limits and refusals, such as that of a NUL, are only tested by examples.

## How fast it is
These times were measured by the scripts that are named, on a development machine. The gate runs those in test/, with looser limits. The one in slow/ is run by hand.

| Script | Size | Time |
|-|-|-|
| test/busy_week.py | A week has 5,000 cables and 500,000 deliveries. | An acknowledgement, the counts, or opening a cable that all of the others cite took under 0.1 s. A page of a queue took under 0.2 s, and a page of receipts up to 0.8 s. |
| test/largest_requests.py | There are 500 officers and 200 rules. | A batch of 1,000 cables for 25 readers each was distributed in about 2 s, and no read took over 0.2 s meanwhile. |
| test/longest_conditions.py | There are 1,600 of the longest rules, and each cable has 100 of the longest tags. | Distribution, a preview or a save took about 0.1 s a cable. |
| test/many_roles.py | There are 3,000 officers with 100 roles each, and 1,585 matching rules that each name 100 roles. | Distribution, a preview or a save took under a second for one cable. |
| slow/flash_behind_backlog.py | There are 8,000 routine cables waiting, for 301 readers each. | A flash cable was delivered in under a second. |

A few larger cases were timed by hand. With those 3,000 officers, 1,000 cables took under 30 s. The `undelivered` of 1,000 cables with 500 readers each took under 0.2 s, or 1 s if they had all lost access.

The slowest cases are those in which every cable has 100 of the longest caveats. A page of the busy week's receipts then took up to 2 s, or 23 s once everyone had acknowledged them all and lost the last caveat. That `undelivered` took a minute once every reader had lost it.

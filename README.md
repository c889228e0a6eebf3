# Cable distribution rules

An HTTP service, on Postgres, that sends an embassy's incoming cables to the right readers and nobody else. Section chiefs keep rules that pick cables and name readers or roles. The communications unit hands in batches, a background job distributes them, officers read and acknowledge them, and chiefs see which have been neglected. A reader who lacks a cable's level or one of its caveats never gets it, whatever the rules say.

## Running it
Build it with `stet build`, and give it a database (Postgres 14 or later) and its first administrator:

    export ADMIN_NAME=admin ADMIN_PASSWORD='choose a long password'
    DATABASE_URL=postgres://cables@localhost/cables tmp/main

It listens on 127.0.0.1:8080, unless HOST and PORT say otherwise. Once it's deployed, set HOSTS to the names that it answers to. Keep SQL_POOL at its default of 16 or more, since slow work can hold thirteen connections. To try it on a development database, run `sh kit/bin/with-database tmp/main` instead.

In this tour one officer does every job. It needs curl and jq, and the same two settings.

    api() { curl -s -X "$2" "127.0.0.1:8080$3" ${1:+-H "Authorization: Bearer $1"} ${4:+--json "$4"}; echo; }
    log_in() { api "" POST /login "{\"name\": \"$1\", \"password\": \"$2\"}" | jq -r .token; }

    admin=$(log_in "$ADMIN_NAME" "$ADMIN_PASSWORD")
    api $admin POST /sections '{"name": "Political"}'
    code=$(api $admin POST /officers '{"name": "ann"}' | jq -r .code)
    api "" POST /join "{\"code\": \"$code\", \"password\": \"a password of her own\"}"
    api $admin PUT /officers/ann '{"is_active": true, "clearance": "secret", "caveats": ["NOFORN"],
      "roles": ["DESK"], "chief_of": [1], "is_communicator": true}'

    ann=$(log_in ann "a password of her own")
    api $ann POST /batches '{"cables": [{"reference": "27 PARIS 101", "originator": "PARIS",
      "tags": ["PGOV"], "precedence": "immediate", "classification": "secret", "caveats": ["NOFORN"],
      "subject": "A visit", "body": "The minister arrives on Tuesday."}]}'
    sleep 1

    rule='{"name": "Politics", "condition": "tag = \"PGOV\"", "roles": ["DESK"]}'
    api $ann POST /sections/1/rules/preview "$rule"
    api $ann POST /sections/1/rules "$rule"
    api $ann GET /queue/1

## Routes
Send a login's `token` as a bearer token. A list takes `limit`, and the last page's `next` as `after`.

| Who | Route | What it does |
|-|-|-|
| Anyone | `POST /join`, `POST /login` | Sets a first `password` by an invitation's `code`, or signs in |
| Signed in | `POST /logout`, `POST /password`, `GET /sections` | A new `password` needs the `old_password` |
| Administrator | `POST /sections`, `POST /officers`, `GET /officers` | Adds a section, invites an officer, or lists them |
| | `PUT /officers/:name` | Replaces all of an officer's grants |
| Officer | `GET /me`, `GET /queue`, `GET /queue/:id` | Their grants, their queue with the newest first, or one cable. Each cable says which rule admitted it, and has its `acknowledged_at`. An opened one comes with `cites` and `cited_by` |
| | `POST /queue/acknowledge`, `GET /queue/counts` | Acknowledges 1 to 100 `cables` by id, or counts the pending ones by precedence |
| Communicator | `POST /batches`, `GET /batches/:id` | Hands in up to 1,000 cables, or shows how many are still `waiting`, and which are `undelivered` |
| Any section's chief | `GET /receipts` | The last seven days' cables that they're cleared for, each with its `readers` |
| Section's chief | `GET /sections/:section/readers` | The officers and their roles |
| | `GET /sections/:section/rules`, `GET …/rules/:id/versions` | The current rules, or every version of one |
| | `POST …/rules`, `PUT …/rules/:id`, `DELETE …/rules/:id` | Saves a change |
| | `POST …/rules/preview`, `POST …/rules/:id/preview`, `GET …/rules/:id/preview-delete` | Previews the same three changes |

Waiting cables are distributed highest precedence first, whichever batch brought them, apart from the few that have already been taken up. Distribution waits for a save that's under way.

A batch's `undelivered` has the references of its new cables that have been distributed, and that no active officer can read just now. That may be because no rule matches, or a caveat is mistyped, or their readers have since lost them.

## Working the queue
A cable is *pending* for you until you acknowledge it, and opening it doesn't do that. For a morning round, see how much is waiting, take the most urgent first, and acknowledge what you've dealt with. This goes on from the tour above.

    api $ann GET /queue/counts
    api $ann GET '/queue?state=pending&order=urgent&limit=20'
    api $ann GET /queue/1
    api $ann POST /queue/acknowledge '{"cables": [1]}'

The reply says how many were newly `acknowledged`, and which ids are `missing` from your queue. Go on with the page's `next`, since acknowledging one page doesn't make the next skip a cable. An acknowledgement is yours alone, and can't be undone.

`GET /queue` and `GET /receipts` take any of these together. A bad or empty value gets 400.

| Option | Gives |
|-|-|
| `state=pending`, `state=acknowledged` | The cables in that state |
| `where=` | Those that match a condition, which is written as a rule's is and then URL-encoded |
| `reference=` | The one with exactly that reference |
| `order=newest` | The latest delivery first, which is the default. Receipts go by the time of distribution |
| `order=urgent` | The highest precedence first, then the earliest, then the lowest id |

**Finding neglected cables.** In the receipts, a cable is pending unless someone who can read it now has acknowledged it. So it's pending if it reached nobody, and again if its only acknowledger loses it. A chief finds the most urgent of those first, and traces any one by its reference:

    api $ann GET '/receipts?state=pending&order=urgent'
    api $ann GET '/receipts?reference=27+PARIS+101'

A receipt has no subject or text. Its `readers` are everyone to whom the cable was ever delivered, in order of name. Each has their `delivered_at` and `acknowledged_at`, the rule last recorded as `admitted_by`, and `can_read`, which is true if they're active and it's in their queue now.

## Following citations
A cable may have `cites`, a list of up to 20 references, which needn't have arrived. One that's badly spelled, repeated or the cable's own gets 400 for the whole batch. A correction is a new cable that cites the old one. This goes on from the tour too.

    api $ann POST /batches '{"cables": [{"reference": "27 PARIS 102", "originator": "PARIS",
      "tags": ["PGOV"], "precedence": "immediate", "classification": "secret", "caveats": ["NOFORN"],
      "subject": "Correction: a visit", "body": "The minister arrives on Wednesday.",
      "cites": ["27 PARIS 101", "27 ROME 7"]}]}'
    sleep 1

    api $ann GET /queue/1 | jq -c .cited_by
    # [{"reference":"27 PARIS 102","id":2,"subject":"Correction: a visit"}]
    api $ann GET /queue/2 | jq -c .cites
    # [{"reference":"27 PARIS 101","id":1,"subject":"A visit"},{"reference":"27 ROME 7","id":null,"subject":null}]

`cites` is in the order sent. `cited_by` has the highest id first, and stops at 100. Both have only direct citations, as of the moment of opening, however old the cables are.

**Only the cables in your own queue are linked.** Any other has a null `id` and `subject` in `cites`, as if it never came, and is left out of `cited_by`. So you won't learn of a correction that isn't delivered to you. It's distributed by its own originator, tags, precedence and markings, whatever it cites.

## Rules
A rule has a `name`, a `condition`, and the `readers` (by name) or `roles` who get what it matches.

    originator in ("PARIS", "BERLIN") and tag = "PGOV" and not caveat = "NODIS" or precedence >= "immediate"

| Field | Values | Tests |
|-|-|-|
| `originator`, `tag`, `caveat` | Codes in capitals. `tag = "PGOV"` means that it's among the cable's tags | `=`, `!=`, `in`, `not in` |
| `precedence` | `routine`, `priority`, `immediate`, `flash` | Those, and `<`, `<=`, `>`, `>=` |
| `classification` | `unclassified`, `confidential`, `secret`, `top_secret` | The same |

Join tests with `and`, `or`, `not` and parentheses. `true` matches every cable.

A saved change applies to all later cables. It also adds and removes deliveries of the last seven days' cables, as far as the chief is cleared for them, and that's what a preview lists.

**Checking a save.** Save with `?preview=` and the preview's `fingerprint`, which is good only for the change that you previewed. That's the same kind of change, section and rule, with the same name, condition, readers and roles, in the same order. The save gets 409 `stale_preview` if it's any other, if the rule has gained a version since, or if it would no longer add and remove just what was listed. Anything else in a save's query gets 400. Either way, nothing changes.

This only guards against edits made after the preview. If you read a rule, a colleague edits it, and you then preview and save your own copy, you undo their edit. So read the rule again after your preview.

**When to ask a colleague to repeat a deletion.** If you delete a rule that could have matched a cable above your clearance, or one with a caveat that you lack, its readers keep that cable. Nothing tells you whether there is one. So give the rule's id to a better cleared chief of your section, who can preview its deletion and delete it again by the same two routes. Each delivery that they reach is withdrawn, or passed to the oldest rule that admits its reader. Ask at once, since no change reaches a cable more than seven days after its distribution. It does no harm if there's nothing to do.

## What's proved, and what's tested
Who gets a new cable is **proved**, for any cable, rules and officers. A rule *admits* an officer if it matches the cable, and names them or one of their roles. An officer is *cleared* if they have the cable's level and all of its caveats.
- A new cable goes to exactly the active, cleared officers whom some rule admits. Each delivery records the oldest rule that admits its reader, which is the one with the lowest id.

What a change to a rule does is **proved** for each cable that it reaches:
- It adds exactly the active, cleared officers whom the changed rule admits, and who don't have the cable yet.
- It leaves a delivery alone if that records another rule, or if its reader is cleared and the changed rule still admits them, even while they're inactive.
- Any other delivery passes to the oldest rule that admits its reader, if there is one and they're active and cleared. Otherwise it's removed.
- If the cable's deliveries were up to date with the old rules, its readers end up being just those whom the new rules would send it to.
- A preview's entry for the cable lists exactly the readers whom the change adds and removes.

These are **proved** too:
- Each delivery that distribution or a save adds, brings back or passes to another rule is for an active, cleared officer, and records a saved rule that admits them.
- Before distribution reads the rules, it asks for the lock that keeps saves out.
- If a save has anything in its query, that's either refused or taken as a preview's fingerprint.
- An acknowledgement's `missing` has exactly the ids that were sent and weren't found in the queue, ascending and once each.
- An opened cable's `cites` has an entry for each of its saved references, in order. An entry has the id and subject of the cable that was found in the queue under that reference, and neither if none was.

**No proof covers the SQL.** The proofs begin with the rows that were read, and end with the rows that are handed to the database. So the lock itself isn't proved, nor is finding the cables that a change reaches, nor what an officer can then list, open or acknowledge, nor any of `cited_by`. The proofs also take it on trust that a condition matches the right cables.

These are **only tested**:
- What a condition means, and that SQL finds the same cables. Every comparison, and generated conditions that nest them, are tried in SQL, in memory and in a plain model.
- That the right rows are read, and every decision is written. So it's only tested that everyone who's due a cable really gets it, that a change reaches just the last seven days' cables that its chief is cleared for, that it withdraws no other delivery, and that it does what its preview listed. Generated runs of the whole server are compared with plain models. They have two sections, grants that change, cables that grow old, a chief who isn't cleared for them all, and rules that are deleted again.
- That a save with anything in its query is checked against its preview, or changes nothing. Each kind of save is tried with generated queries.
- That a fingerprint is good for just the change and the version that were previewed. Each of 28 similar changes is tried with every other's fingerprint, and each kind is tried after each kind of change by a colleague.
- That `undelivered` has exactly the cables that are in no active officer's queue, in order. It's compared with the model at each step of those generated runs. For 1,000 cables with 500 readers each, it takes under 0.2 s, or 1 s if they've all lost access. The slowest case found took a minute: each cable had 100 of the longest caveats, and every reader had lost the last.
- That acknowledging is for the caller alone, and that the counts, each `state` and the receipts' readers are right. They're compared with the model at each step of those runs too, and `where` is compared with it on generated conditions. Paging, `reference` and the orders have examples.
- That acknowledgements, counts, searches and receipts are answered while a save is withdrawing the same delivery, and that an acknowledgement that was answered outlasts a crash.
- That each of those takes under a second with 5,000 cables in the week and 500,000 deliveries. An acknowledgement or the counts took under 0.1 s, and a page of a queue under 0.2 s with the longest condition. A page of receipts took up to 0.8 s, when nearly every delivery was acknowledged. The second isn't met if every cable has 100 of the longest caveats. Receipts then took up to 2 s, or 23 s once everyone had acknowledged them all and lost the last caveat.
- That citations link just the cables in the reader's queue, whichever arrived first. Both lists are compared with the model at each step of the generated runs. What's refused in `cites`, repeats, the limit of 100, cables from before there were citations, and opening during a save or a distribution have examples. In that busiest week, opening a cable that all of the others cite took under 0.1 s.
- That a NUL in a cable, or in a rule's or a section's name, is refused by the name of its field.
- Who may call each route, that a queue has only its own officer's deliveries, and that it hides a cable once its reader loses the level or a caveat.
- That a chief's previews, fingerprints, summaries, queue, citations, counts, acknowledgements and receipts are the same whatever the cables hidden from them say, even when they delete a rule again. That's for two versions of one small batch. NOTES.md says what ids and delivery times can still reveal.
- That an accepted batch is delivered despite crashes, lost replies, and saves or changes of grants that race it.
- That waiting cables go highest precedence first, and that equals keep their order within a batch. That's tried on generated batches. Behind 8,000 routine cables for 301 readers each, a flash cable took under a second. That's slow/flash_behind_backlog.py, which is run by hand.
- That a reader or a chief who loses a grant, early or late in a save or a distribution, gets nothing by it, and that a reader who regains one late in a save keeps the cable.
- That reading and changes of grants go on however many batches, previews, saves and requests for a batch's progress or for receipts are waiting. With 500 officers and 200 rules, 1,000 cables for 25 readers each were distributed in about 2 s, and no read took over 0.2 s.
- That distribution, previews and saves finish under 1,600 of the longest rules, for cables with 100 of the longest tags. That takes about 0.1 s a cable.
- That they also finish for 3,000 officers with 100 roles each, under 1,585 matching rules that each name 100 roles. Each took under a second for one cable, and under 30 s for 1,000.

The database **checks on every write**, whatever code makes it:
- When a delivery is added, brought back or passed to another rule, its reader is active and has the cable's level and every caveat, and it records the current version of a rule that names them. The database can't tell whether the rule's condition matches.
- The job's or a save's work isn't committed if any officer has lost a grant since its turn began. Code that wrote deliveries without `access.take_turn` would only be checked at the write.
- A reader has at most one delivery of a cable, and no delivery is ever deleted.
- When an acknowledgement is added, its reader is active and the cable is in their queue. It's never changed or deleted.
- Neither a rule's version nor a cable's originator, tags, precedence, markings or citations ever change.

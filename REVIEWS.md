# Reviews

## 2027-01-07, at 82b369c
**No bug found.** These were tried on the built server, with Postgres 15:
- README.md's tour, and 500 random batches, grants, previews, saves, repeated deletions and acknowledgements against a model written for this review. Previews, recorded rules, paged queues, counts, searches, receipts and citations all agreed with it.
- Odd input: codes such as `NULL`, `A,B` and `O'X`, control characters, repeated or unknown fields, one reference twice in a batch, about 50 odd conditions, and bad options, ids and cursors. A NUL in a cable's text refuses its batch with a 400 that doesn't name the cable.
- Strangers, each kind of caller on others' routes, reused idempotency keys, and inviting an officer who has joined or is inactive.
- Twelve copies of a batch or an acknowledgement at once on two servers, and a chief dismissed during their save. After a `kill -9` and cut database connections in mid-distribution, no delivery was missing.
- Five shapes of 16 MiB batch (about 0.5 s at most), and a rule that adds 2,500,000 deliveries (1.4 s to preview, 95 s to save). test/busiest.py's slowest request took 0.8 s. The slow case with 100 of the longest caveats, which the owner has accepted, wasn't timed again.

### For the owner to decide
None of these breaks a written rule, and most are in NOTES.md. Each was seen, and could hurt a user. The worst is first.
1. **A cable that was marked too low can't be taken back by correcting it.** A 1 came as unclassified. Sent again as secret, it got 409. A secret A 2 that cites it was accepted, and a reader with only confidential could still open A 1.
2. **A wrong delivery can become permanent.** A chief with no clearance deleted a rule, and its reader kept a secret and a top secret cable, with no warning. Once those were eight days old, a cleared chief's deletion removed nothing. Taking away the role that brought a cable doesn't remove it either.
3. **A flash cable waits behind earlier routine batches.** Sent alone, just after eight batches of 1,000 routine cables for 301 readers each, it took 85 s to arrive. By then all but 125 of the 8,000 had been distributed. Precedence only counts within a batch.
4. **An officer doesn't learn of a correction that wasn't delivered to them.** Under `tag = "PGOV"`, an unclassified correction tagged ECON left the old cable's `cited_by` empty. This is NOTES.md's open question.
5. **A cable can go unread with nothing to flag it.** A flash cable whose only reader had never joined wasn't in `undelivered`, and its receipt said `can_read`. Eight days on, it had left the pending receipts. A cable with the mistyped caveat `NOFRON` was in `undelivered`, but not in the receipts of a chief with top secret, who lacked that caveat.
6. **Any save of a rule takes its recent cables from a reader who is inactive just then.** Only the rule's name was changed, and the reader lost all three of theirs, as the save's summary said. Making them active again brought none back, until the rule was saved once more.
7. **The administrator can read the cables of an officer who was granted rights before joining,** by inviting them again and using the code.
8. **A communicator with no clearance learns of classified cables.** `undelivered` gave a top secret cable's reference. A guess at a secret cable's text got 202 when it was right and 409 when it was wrong. NOTES.md allows both, though its rule 12 makes no exception.
9. **A run of changes to grants can stop every long save.** While an unrelated officer's role was replaced once a second, a save that takes 2 s got 503 after 22 s, and changed nothing.
10. **A queue's searches slow down as it grows, and it's never emptied.** With 260,000 cables, which is a year of the busiest week, the counts took 0.6 s and an urgent search 1.6 s. With 780,000 they took 1.7 s and 6.5 s, though nearly all were acknowledged.

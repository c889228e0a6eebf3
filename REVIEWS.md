# Reviews

## 2027-01-07, at 82b369c
**No bug found.** These were tried on the built server, with Postgres 15:
- README.md's tour, and 500 random batches, grants, previews, saves, repeated deletions and acknowledgements against a model written for this review. Previews, recorded rules, paged queues, counts, searches, receipts and citations all agreed with it.
- Odd input: codes such as `NULL`, `A,B` and `O'X`, control characters, repeated or unknown fields, one reference twice in a batch, about 50 odd conditions, and bad options, ids and cursors. A NUL in a cable's text refuses its batch with a 400 that doesn't name the cable.
- Strangers, each kind of caller on others' routes, reused idempotency keys, and inviting an officer who has joined or is inactive.
- Twelve copies of a batch or an acknowledgement at once on two servers, and a chief dismissed during their save. After a `kill -9` and cut database connections in mid-distribution, no delivery was missing.
- Five shapes of 16 MiB batch (about 0.5 s at most), and a rule that adds 2,500,000 deliveries (1.4 s to preview, 95 s to save). test/busiest.py's slowest request took 0.8 s. The slow case with 100 of the longest caveats, which the owner has accepted, wasn't timed again.

### For the owner to decide
None of these breaks a written rule, and most are in NOTES.md. Each was seen, and could hurt a user. The worst is first.
1. **A cable that was marked too low can't be taken back by correcting it.** A 1 came as unclassified. Sent again as secret, it got 409. A secret A 2 that cites it was accepted, and a reader with only confidential could still open A 1.
2. **A wrong delivery can become permanent.** A chief with no clearance deleted a rule, and its reader kept a secret and a top secret cable, with no warning. Once those were eight days old, a cleared chief's deletion removed nothing. Taking away the role that brought a cable doesn't remove it either.
3. **A flash cable waits behind earlier routine batches.** Sent alone, just after eight batches of 1,000 routine cables for 301 readers each, it took 85 s to arrive. By then all but 125 of the 8,000 had been distributed. Precedence only counts within a batch.
4. **An officer doesn't learn of a correction that wasn't delivered to them.** Under `tag = "PGOV"`, an unclassified correction tagged ECON left the old cable's `cited_by` empty. This is NOTES.md's open question.
5. **A cable can go unread with nothing to flag it.** A flash cable whose only reader had never joined wasn't in `undelivered`, and its receipt said `can_read`. Eight days on, it had left the pending receipts. A cable with the mistyped caveat `NOFRON` was in `undelivered`, but not in the receipts of a chief with top secret, who lacked that caveat.
6. **Any save of a rule takes its recent cables from a reader who is inactive just then.** Only the rule's name was changed, and the reader lost all three of theirs, as the save's summary said. Making them active again brought none back, until the rule was saved once more.
7. **The administrator can read the cables of an officer who was granted rights before joining,** by inviting them again and using the code.
8. **A communicator with no clearance learns of classified cables.** `undelivered` gave a top secret cable's reference. A guess at a secret cable's text got 202 when it was right and 409 when it was wrong. NOTES.md allows both, though its rule 12 makes no exception.
9. **A run of changes to grants can stop every long save.** While an unrelated officer's role was replaced once a second, a save that takes 2 s got 503 after 22 s, and changed nothing.
10. **A queue's searches slow down as it grows, and it's never emptied.** With 260,000 cables, which is a year of the busiest week, the counts took 0.6 s and an urgent search 1.6 s. With 780,000 they took 1.7 s and 6.5 s, though nearly all were acknowledged.

## 2027-01-07, at afef87f
**No bug found.** This one looked where the last didn't, on the built server with Postgres 15:
- Accounts: 21 odd or lookalike names, invitations that were replaced, expired or raced, old tokens after a new password or a spell of being inactive, and an officer's name as ADMIN_NAME.
- Codes such as `U.S.`, `..`, `007` and `1E5` in every search and in previews, odd subjects and texts read back and sent again, repeated options, extreme ids, and conditions nested up to and past the limit.
- An upgrade from da09746, which was killed with 800 cables waiting, and then a dump and restore. Nothing was lost.
- Saves: one idempotency key on two servers at once, six racing for a section's last place, a caller who hangs up, and a server that's frozen or stopped in mid-save. Each was done whole and once, or not at all.
- A minute of batches, checked saves, acknowledgements and changes of grants on two servers at once. No request failed, apart from any stale previews. The 2,900 cables ended in just the right queues, and all 13,884 acknowledgements were kept.
- Postgres's statistics, when taken from a nearly empty table, from a year of 13,000,000 deliveries, or before the week's cables came. Distribution, previews, saves and receipts kept their pace.
- A page of 100 of the longest cables, and a preview of 137 MB (2 s). With 600 saves and 100 of the largest batches sent during a long save, reading, acknowledging and changing grants took about 0.1 s at most.

A database whose collation isn't C wasn't tried, since the development role can't create one.

### For the owner to decide
These add to the last review's ten. Each was seen, and the worst is first.
1. **One chief's edit can undo another's with no warning, even with `?preview=`.** A rule named bob and dee, and had no recent cables. Ann previewed renaming it. Cy then took dee off it. Ann saved with her fingerprint and got 200, which put dee back, and dee got the next top secret cable. A fingerprint only covers the listed deliveries, so one from an empty preview also passed for a different rule.
2. **An edit strands deliveries just as a deletion does, but README.md only says to ask a colleague after a deletion.** A chief with secret took dee off a rule, and got 200 with 0 removed. Dee could still read the top secret cable that it had sent her.
3. **Distribution can stall within the written limits, though far beyond a real embassy.** There were 3,000 officers with 100 roles each, and 1,585 rules that all matched and each named 100 other roles. A batch of one cable was accepted, and was still waiting after two minutes and seven tries, each rolled back for being idle too long. That breaks NOTES.md's rule 7, and isn't counted as a bug only because of its size. With 2,000 such officers, five cables took 19 s and a retry. With 500, they took 4 s.
4. **A deletion that lists nothing can still be a long save.** One that only passed 500,000 deliveries to another rule took 13 s, with 0 added and 0 removed. NOTES.md gives distribution's wait by what a save adds or removes, so a chief can't foresee that.
5. **One officer's searches can hold up everyone.** While an officer with about 260,000 cables had 20 `where` searches under way, another's queue, a batch and a change of grants each took 2 s. Sixty searches did no worse.
6. **Making an invited officer inactive ends their invitation.** Once they were active again, their code still got 403. Inviting them again was accepted.

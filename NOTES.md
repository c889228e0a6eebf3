# Notes

## Open questions about the spec
None.

## Rules that must always hold
1. I get a cable only if a saved rule that matches it names me or one of my roles.
2. A cable with a caveat that I don't hold never reaches me, whatever the rules say.
3. A cable classified above my clearance never reaches me.
4. No cable is delivered to me twice.
5. The rule recorded for my delivery really matches that cable.
6. My preview lists exactly the deliveries that saving the rule would add or remove.
7. Once a batch is accepted, each cable in it reaches everyone who should get it, and nobody waits for that to read their queue.
8. If I put anything in a save's query, it makes just the change that I previewed, to the version that I previewed, and does just what the preview listed. Otherwise it changes nothing.
9. Deleting a rule again tells me nothing of a cable that I'm not cleared for, and leaves its deliveries alone.
10. A distributed cable is in its batch's `undelivered` exactly when no active officer can read it.
11. Only I can acknowledge for me, only a cable that's in my queue, and my acknowledgement is never changed or lost.
12. No list, count or receipt shows or counts a cable whose level or caveats I lack. This doesn't cover a communicator's `undelivered`.
13. A cable is pending in the receipts exactly when nobody who can read it now has acknowledged it.
14. A cable's citations never change once it's accepted, and two cables are linked in the same way whichever arrives first.
15. No cable's distribution begins while one of higher precedence is waiting, apart from the few already taken up.
16. A save never takes a cable from me while I'm cleared for it and its recorded rule still admits me.

## Other rules that a user would notice
These are the ones that neither SPEC.md nor README.md gives.

### Accounts
- The administrator has no queue, but grants every clearance and sees each invitation's code, so has to be trusted. Grant an officer nothing until they say that they've joined.
- An invitation lasts seven days, and inviting someone again before they've joined replaces it. Making an invited officer inactive ends their invitation, so invite them again once they're active.
- An officer is active from their invitation. So one who hasn't joined yet counts as able to read what's in their queue, for `undelivered` and for `can_read`.
- A session lasts twelve hours, and an inactive officer is signed out.
- There's no password reset. An officer who forgets theirs is made inactive, and invited under a new name.

### Grants
- Officers have no section of their own, only the ones that they're chief of. A rule may name any officer.
- Losing a level or a caveat hides the cables that need it at once, and regaining it shows them again.
- Gaining a clearance or a role brings no earlier cables, and losing a role takes none away. The next save of a rule brings that rule's recent deliveries up to date with those, and its preview lists them.
- A save withdraws an inactive officer's delivery if its rule no longer admits them or they aren't cleared for it, even if another rule admits them. So to keep their cables, send their clearance, caveats and roles again when making them inactive.

### Batches and cables
- A cable that comes again is skipped if it's identical, down to the order of its `cites`, and belongs to the batch that first brought it. If anything differs, its whole batch is refused with 409.
- A cable is distributed by the rules as they are when its turn comes, which may be after it was accepted. Up to 25 are taken up at a time. Those of equal precedence go in the order that they were accepted, and a lower one waits for as long as higher ones keep coming.
- Any communicator sees a batch's `undelivered`, which is in the order that the cables were sent.
- Two cables may cite each other. Only the cables in the reader's queue count toward the 100 in `cited_by`.
- A correction with higher markings doesn't hide the cable that it cites.
- Cables are kept for good.

### Rules and previews
- A preview shows a cable's reference, originator, tags, precedence and markings, and never its subject or text.
- A fingerprint isn't tied to a chief, and a new rule's passes again for as long as it lists the same. A deletion gives a rule no version, so it only spoils another deletion's fingerprint by changing what that lists.
- A deleted rule stays deleted, and keeps the record of who first deleted it and when. Its versions can still be read, but editing it, or previewing an edit, gets 404. Deleting it again gets 200 even if there's nothing to do.

### Deliveries
- A delivery that a save adds or brings back records the rule that was saved. A delivery keeps the version that admitted it for as long as its rule goes on admitting the reader.
- A delivery's time is when its save began, or when distribution took its cable up, so after a long save it's earlier than the reader could have seen it. One that's removed and brought back keeps its first time, and its place in the queue.

### Queues and receipts
- An acknowledgement keeps its first time. It lasts when its delivery is passed to another rule, withdrawn and brought back, or hidden and shown again.
- A repeated id counts once in an acknowledgement, toward its limit of 100 too. An id that isn't in the queue just now is `missing`, even if it was acknowledged before.
- Receipts are the same for the chiefs of every section, apart from their clearance. A cable leaves them seven days after its distribution even if it's pending, but stays in its readers' queues and counts.
- On any list, an empty `limit` or `after` counts as left out, and an unknown option is ignored.

### What can be learned of a hidden cable
- Officers may infer that hidden cables exist. A gap in the ids counts them, and when over 25 are waiting, the times and order of deliveries hint at how many were more urgent.
- The communications unit may learn of any cable, whatever their clearance. They see its reference in `undelivered`, and can send a reference to learn whether it's taken, or a whole cable to confirm a guess at its text.

### Waiting, and work that overlaps
- Acknowledgements, queues, counts, receipts and a batch's progress never wait for a save or for distribution. Until a save is done, they go by the deliveries as they were before it.
- Distribution and other saves wait while a rule is being saved, for about a second for each 30,000 deliveries that it adds or removes. A save that only passes deliveries to another rule can be slow too, though its preview lists nothing. A save that takes five minutes, counting its wait, is undone.
- Batches are accepted one at a time, and each copy of the server runs three previews at a time, or two for one chief. It works out two batches' progress at a time, or one for one communicator, and two pages of receipts, or one for one chief. The rest wait, and get 503 if their time runs out, which for a batch is 30 seconds.
- Searches slow down as a queue grows, and many at once can hold up other officers.
- A change of grants never waits for a save or for distribution. If it takes anything away from anyone, the work that's under way starts again with the new grants. A save also starts again if someone whose cable it's withdrawing is made active, or gains a level, a caveat or a role. A save that has to start ten times gets 503.
- A chief's save is refused with 403 if they lose their section or become inactive before it's done. Signing out or a new password doesn't stop a save that they've already sent.

### Spellings and limits
- An officer's name is up to 40 small letters, digits or `-._`, begins with a letter, and is never changed or used again.
- A reference, an originator, a tag, a caveat or a role is up to 40 capitals, digits, single spaces or `-./,'`. Any other spelling is refused, in a condition too. There's no list of known ones.
- A subject, a cable's text, or a rule's or a section's name may have any character but NUL. That gets a 400 that names the field in `error` and `field`, as in `cables[1].body`, in a preview too.
- A batch has up to 16 MiB, a subject 500 characters, and a cable's text 200,000 bytes. A list of tags, caveats or roles has up to 100. A `cites` of null gets 400.
- A section has up to 200 rules. A rule has a name of up to 100 characters, a condition of up to 2,000 bytes, and up to 500 readers, counting repeats. A condition may nest 20 deep, and one that's much deeper is refused with 400.

# Notes

## Open questions about the spec
- **Does saving a rule reach back?** The spec says that a preview shows what a change "would have sent", and also that it lists the deliveries that saving "would add or remove". We take both at their word: saving adds and withdraws deliveries of recent cables. The other reading is that a rule only ever applies to later cables.
- **How recent is recent?** We chose seven days from a cable's distribution.
- **What of a recent cable that the chief isn't cleared for?** Listing it would tell the chief about it, and changing it unlisted would make the preview inexact. So that chief's change leaves its deliveries as they are. The saved rule still applies to every later cable, whatever its markings.

## Rules that must always hold
1. I get a cable only if a saved rule that matches it names me or one of my roles.
2. A cable with a caveat that I don't hold never reaches me, whatever the rules say.
3. A cable classified above my clearance never reaches me.
4. No cable is delivered to me twice.
5. The rule recorded for my delivery really matches that cable.
6. My preview lists exactly the deliveries that saving the rule would add or remove.
7. Once a batch is accepted, each cable in it reaches everyone who should get it, and nobody waits for that to read their queue.

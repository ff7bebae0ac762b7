# Notes

## Open questions
- **May rule 17 have one exception?** It concerns a Greek iota subscript, as in ᾳ, that's followed by a space, a quotation mark or an invisible character and then by a loose accent. Such text matches the same text without that character. It can't also go on matching the spelling with a full ι, as it once could, unless "άι" and "αί" were one name. Today accents win.

## Rules that must always hold
A *line* is a plant and all of its copies: whatever is joined to it by cuttings and divisions alone.
1. A replacement is the same plant as the one I lost: only cuttings and divisions lie between them. That goes for one that I'm offered, and for one that's shown as `replaced_by`.
2. If somebody can spare a piece of a living copy, I'm told, even if every plant between ours has died. I'm never sent after a dead plant, or one that can't be spared.
3. An expert's identification reaches every copy, and never crosses a sowing in either direction.
4. Copies that go by different names are flagged, and no name wins silently.
5. A line's safety is counted in households. Ten pots on one balcony are one keeper.
6. A suggested keeper has room, and neither keeps the line already nor is rescuing it.
7. While my household is in the exchange, nobody else changes its plants or its details, not even the organizer. Only an expert identifies a plant. The one exception is for a household that's away: the organizer may correct its plants' origins, and change its name, neighborhood and contact.
8. A household that has left keeps nothing alive or rooting, has no open request on either side and has no room, whatever the organizer corrects. It makes no line safe, and nobody is sent to it.
9. Once a member's token is revoked or replaced, or their household has left, no write of theirs begins. One that the database is already working on may finish.
10. While my household is away, no member is shown its contact.
11. Each received request has made exactly one plant, and only after the giver promised it, however calls race or repeat. No other request has made any.
12. A rooting piece never makes a line safe, and is never offered or shown as a replacement, until its household says that it has rooted. That goes for one that's put back to rooting too.
13. A closed request never reopens.
14. Only a dead plant shows a replacement, and that's always a living plant of its own household.
15. Naming a lost plant in a request changes no plant's parent, and no line's safety, rescuers or names.
16. A list never ignores an unknown filter.
17. Names or neighborhoods that differ only in case, spacing, quotation marks or invisible characters are the same, and two that have been the same stay so.

## Other rules
- A line is at risk when exactly one household keeps it alive. Two or more make it safe, and with none it's lost.
- Only names within one line clash. The same name on two lines doesn't, since two plants from a nursery may well be one variety.
- Experts who disagree leave the line unnamed and flagged, until they agree.
- The organizer admits members and appoints experts. Members see every plant, and the contact of every household that hasn't left. The organizer sees every contact.
- A link needs only the word of the household that records it. So one member's cutting can make a line safe, and a correction moves every copy below the plant, whoever keeps it.
- Reports aren't paged, and reads aren't limited. The exchange is far smaller than the sizes in README.md.
- A plant is never deleted, and never moves to another household. A death can be undone, and an origin corrected.
- Anyone may record a cutting from any plant, without its household's approval. The parent may be dead or not marked as spare, since cuttings are often recorded late.
- Dates are optional and from memory, so a plant's aren't compared with its parent's. None may be after today in Milan, and a plant can't die before it starts.
- A death, a departure or going back to rooting clears `can_spare`, and a departure clears `has_room`. Undoing it doesn't set them again.
- A rooting plant counts as living nowhere: not in `living_plants`, nor among a suggested keeper's plants, and its variety can't clash. Undoing its death or its household's departure makes it `rooting` again.
- Any living cutting or division can be put back to rooting, even one that was recorded as living or has offspring. No request and no other plant changes, so its giver can still promise a piece of it.
- A rooting plant stays `rooting` when its origin is corrected, even to a sowing. A household whose piece died before it rooted has lost that line before, when keepers are suggested.
- A request is open while it's `asked` or `promised`. It lapses when either household leaves. A plant's death lapses only its `asked` requests, since a promised piece may already be cut. Clearing `can_spare` changes none, so the giver can still promise.
- Nothing expires. A rescuer stays one however long its request or its rooting plant has stalled, since the lists of those show whom to remind.
- A different plant can't make good a loss. A `replaces_id` from another line than the plant that's asked for gets 400, and `replaced_by` passes over a piece while a correction has it in another line than the lost plant.
- A request's `replaces_id` is checked only when it's made, and never changes. The request is answered, received and lapsed as any other, even if the lost plant's death is undone or a correction parts the two lines. Several requests may name one lost plant.
- A write that's repeated with its `Idempotency-Key` gets its first reply. So for a day after the upgrade, one that was first sent before it shows its request without `replaces_id`.
- A replacement's own replacement isn't passed back to the first plant. A cutting that's recorded without a request replaces nothing.
- A request follows its plant into another line. Receiving copies the variety that the plant has then, unless that's blank. Correcting the new plant later doesn't change the request.
- A list's unknown query parameter is reported ahead of a bad value of a known one. One with no name, as in `?=1`, gets 400 with no `field`. A known filter that's empty filters nothing.
- A bad body gets 400 before a request or its plant is looked up, so before a 404 or the wrong household's 403. That includes a `replaces_id` that isn't an integer.
- Replacements can be asked for while the plant is still alive. The household's own other pots are offered like anyone's, if they're marked as spare.
- Two names are the same if they differ only in case, spacing, quotation marks (including `` ` `` and `´`) or invisible characters, so "TuscanBlue" is "Tuscan Blue". A hybrid's × counts as the letter x, and I, i, İ and ı are one letter, with or without a further dot above (U+0307). Names are shown as they were typed. Other accents count, and synonyms aren't known, so "Arp" clashes with "Salvia rosmarinus 'Arp'".
- A label, a contact, a neighborhood or a name of any kind is blank, and is refused, if it has nothing but spaces and invisible characters. Those include control characters and the empty Braille cell, both here and when names are compared.
- Stored text is compared by today's rules, and is never rewritten. If it's blank it's still shown as it is, even after an edit of another field. A blank variety or identification that's stored counts as one more name.
- A variety or an identification that has nothing but spaces, quotation marks and invisible characters is blank, and is refused.
- Only living plants' varieties can clash. An identification counts even after its plant has died, or its author has left or stopped being an expert.
- A household's variety never overrides an identification. It only flags the line.
- An expert has one identification for each plant, and may identify their own. If they give two copies different names, that's a disagreement too.
- New keepers are suggested even if no copy is marked as spare, and `spare_plant_ids` is then empty.
- Two households are neighbors if their neighborhoods would be the same as names of plants. Those are shown as typed too. Of two equally likely keepers, the one that joined first is suggested first.
- A household can record 5,000 plants, counting the dead and the rooting, and make 5,000 requests, counting the closed. An expert can have identifications of 5,000. A name, a label or a contact has at most 200 characters, and a note 2,000.
- A member can send 20,000 writes with an `Idempotency-Key` in 24 hours, counting repeats, and then those get 429. Each copy of the server counts for itself, from when it started.
- When a household returns, its members' tokens work again, unless they were revoked.
- A member who changes another household's plant or details, or another expert's identification, gets 404.
- The organizer's change to a household's details or a plant's origin gets 404 for an unknown id, and 403 unless the household is away. Giving it room gets 409, and changes nothing. A return waits for such a change that's under way.
- The organizer erases someone's details by overwriting their household's and its members' names. Plants' and requests' labels and experts' notes stay, though a whole identification can be withdrawn. The saved reply to a write with an `Idempotency-Key` keeps the old details for a day, for the caller who sent it.

# Notes

## Rules that must always hold
A *line* is a plant and all of its copies: whatever is joined to it by cuttings and divisions alone.
1. A replacement is the same plant as the one I lost: only cuttings and divisions lie between them. That goes for one that I'm offered, and for one that's shown as `replaced_by`.
2. If somebody can spare a piece of a living copy, I'm told, even if every plant between ours has died. I'm never sent after a dead plant, or one that can't be spared.
3. An expert's identification reaches every copy, and never crosses a sowing in either direction.
4. Copies that go by different names are flagged, and no name wins silently.
5. A line's safety is counted in households. Ten pots on one balcony are one keeper.
6. A suggested keeper has room, and neither keeps the line already nor is rescuing it.
7. While my household is in the exchange, nobody else changes its plants or its details, not even the organizer. Only an expert identifies a plant. The one exception is for a household that's away: the organizer may correct its plants' origins, and change its name, neighborhood and contact.
8. A household that has left keeps nothing alive or rooting, has no open request on either side and has no room, whatever the organizer corrects. It makes no line safe, and nobody is sent to it.
9. Once a member's token is revoked or replaced, or their household has left, no write of theirs begins. One that the database is already working on may finish.
10. While my household is away, no member is shown its contact.
11. Each received request has made exactly one plant, and only after the giver promised it, however calls race or repeat. No other request has made any.
12. A rooting piece never makes a line safe, and is never offered or shown as a replacement, until its household says that it has rooted. That goes for one that's put back to rooting too.
13. A closed request never reopens.
14. Only a dead plant shows a `replaced_by`, and that's always a living plant of its own household.
15. Naming a lost plant in a request changes no plant's parent, and no line's safety, rescuers or names.
16. A list never ignores an unknown filter.
17. Names or neighborhoods that differ only in case, spacing, quotation marks or invisible characters are the same, and two that have been the same stay so. The one exception is that accents win: a Greek iota subscript (ᾳ) that's followed by a space, a quotation mark or an invisible character and then by a loose accent doesn't match the spelling with a full ι, or "άι" and "αί" would be one name.

## Other rules
These are the ones that neither SPEC.md nor README.md gives.

### Households and members
- A departure clears the household's `has_room` and its plants' `can_spare`, and its return doesn't set them again. Its members' tokens then work again, unless they were revoked or replaced.
- The organizer's change to a household's details or a plant's origin gets 404 for an unknown id, and 403 unless the household is away. Giving it room gets 409, and changes nothing. A return waits for such a change that's under way.
- The organizer erases someone's details by overwriting their household's and its members' names. Plants' and requests' labels and experts' notes stay, though a whole identification can be withdrawn. The saved reply to a write with an `Idempotency-Key` keeps the old details for a day, for the caller who sent it.
- A member who changes another household's plant or details, or another expert's identification, gets 404.

### Plants
- A plant is never deleted, and never moves to another household.
- A link needs only the word of the household that records it, and the parent may be dead or not marked as spare, since cuttings are often recorded late. So one member's cutting can make a line safe, and a correction moves every copy below the plant, whoever keeps it.
- Dates are optional and from memory, so a plant's aren't compared with its parent's. None may be after today in Milan, and a plant can't die before it starts.
- A plant that dies or goes back to rooting loses its `can_spare`, and undoing that doesn't set it again.
- A piece stays `rooting` through a correction of its origin, even to a sowing, and is `rooting` again when its death or its household's departure is undone. Any living cutting or division can be put back to rooting, even one that was recorded as living or has offspring.

### Names
- When names or neighborhoods are compared, "TuscanBlue" is "Tuscan Blue", `` ` `` and `´` are quotation marks, and a hybrid's × is the letter x. A name doesn't tell its language, so I, i, İ and ı are one letter, with or without a further dot above (U+0307). Other accents count, and so do marks that only look alike, such as the kinds of hyphen. Synonyms aren't known, so "Arp" clashes with "Salvia rosmarinus 'Arp'".
- A label, a contact, a neighborhood or a name of any kind is blank, and is refused, if it has nothing but spaces and invisible characters. In a variety or an identification, quotation marks don't count either. Here and when names are compared, control characters and the empty Braille cell are invisible.
- Text is shown as it was typed, and is never rewritten, even if it was stored before today's rules made it blank. Such a variety or identification counts as one more name, but a received piece doesn't inherit such a variety.
- Names only clash within one line, since two plants from a nursery may well be one variety. A household's variety can flag its line, but never overrides an identification.
- An expert has one identification for each plant, and may identify their own. Giving two copies different names is a disagreement too. An identification counts even after its plant has died, or its author has left or stopped being an expert.

### Requests and replacements
- Replacements can be looked up while the plant is still alive. The household's own other pots are offered like anyone's, if they're marked as spare.
- A giver can still promise a piece of a plant that's no longer marked as spare, or has gone back to rooting.
- A request follows its plant into another line, and the piece gets the variety that the plant has when it's received.
- A request's `replaces_id` is checked only when it's made, and never changes, even if the death is undone or a correction parts the two lines. Several requests may name one lost plant, and a piece's own `replaced_by` isn't passed back to that plant.
- A bad body gets 400 before a request or its plant is looked up, so before a 404 or the wrong household's 403. That includes a `replaces_id` that isn't an integer.
- Nothing expires. A rescuer stays one however long its request or its rooting plant has stalled, since the lists of those show whom to remind.

### New keepers
- They're suggested even if no copy is marked as spare, and `spare_plant_ids` is then empty.
- A household has lost a line before even if its piece died without rooting. Of two equally likely keepers, the one that joined first is suggested first.

### Lists and limits
- A list's unknown query parameter is reported ahead of a bad value of a known one. One with no name, as in `?=1`, gets 400 with no `field`. A known filter that's empty filters nothing.
- A household can record 5,000 plants, counting the dead and the rooting, and make 5,000 requests, counting the closed. An expert can have identifications of 5,000. A name, a label or a contact has at most 200 characters, and a note 2,000.
- A member can send 20,000 writes with an `Idempotency-Key` in 24 hours, counting repeats, and then those get 429. Each copy of the server counts for itself, from when it started.
- A line's report isn't paged, since the exchange is far smaller than the sizes in README.md.

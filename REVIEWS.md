# Reviews

## 2027-01-09, of c2f63c9
One small bug, in comparing names. I saw no lost data, no 500, and nobody changing what isn't theirs.

### What I tried
All of it on the built program with Postgres, and much of it on two copies that shared the database.
- README.md's walk-through, strangers' tokens, and odd dates, ids, text, bodies and query strings.
- 40 random histories of 600 steps against a model of my own, comparing lines and their filters, pages, replacements, new keepers, requests and `replaced_by`.
- Ten races, 120 times each. They included asking twice, receiving against declining, asking against a death or a departure, two corrections that would make a cycle, and one `Idempotency-Key` sent three times.
- Killing the server four times while it made 1,200 requests and received their pieces, with retries. That made exactly 1,200 plants.
- Four callers at once at the limit of 5,000 plants, and lines of 100,000 in four shapes other than a chain. Reads took under a second, and a correction 8 to 11.
- Upgrading data from the first build, and running beside the build from before `replaces_id`.

### Bugs
**1. Some invisible characters make two names of one, or a name of nothing.** It's rare, and an expert can mend it by retyping, but nothing on the screen shows what's wrong.
- *Input:* B is a cutting of A. One expert sends `PUT /plants/A/identification` with `{"name":"Arp"}`, and another sends `{"name":"Arp\u2800"}` for B. That's the empty Braille cell. The control characters `\u001a`, `\u001f`, `\u007f` and `\u0092` do the same.
- *Right answer:* the line is identified as "Arp" and isn't flagged, as with `"Arp\u200b"`. NOTES.md says that two names are the same if they differ only in invisible characters.
- *What it did:* `GET /lines/A` gave `identified_as` `null` and `has_clash` `true`.
- *Second input:* `{"name":"'\u2800'"}` or `{"name":"'\u0007'"}` as an identification, or `"'\u2800'"` as a plant's `variety`.
- *Right answer:* 400, since NOTES.md refuses one that has nothing but spaces, quotation marks and invisible characters. `"''"` and `"\u2800"` each get 400 as blank.
- *What it did:* saved it. The identification became the line's `identified_as`.

NOTES.md lists these characters as invisible only in its rule on blank text, with the word "Here", so the difference may have been known. I count it because the program itself refuses `"\u2800"` as a blank identification.

### For the owner to decide
I saw each of these. Most are as NOTES.md or README.md says.
1. **A loss that another plant has filled can't be marked.** A `replaces_id` from another line gets 400, though the ticket allows any dead plant of the asker's. That's the open question in NOTES.md.
2. **Nor can a loss that's made good from the household's own pot.** `GET /plants/:id/replacements` offers that pot, but asking for it gets `own_plant`, and a cutting that's recorded directly replaces nothing. So `replaced_by` stays `null`, and the loss looks as if it still needs a request.
3. **A departure that's recorded by mistake can't be fully undone.** After the return, no plant can be spared, the household has no room, and its promises are still `lapsed`. Someone who already holds a promised piece gets `wrong_status` on `received`.
4. **Only its own household can correct a false cutting,** unless that household is marked as having left. Until then it makes a line with one real keeper `safe`. The parent's household gets 404, and the organizer 403.
5. **Blank names from the first build still count.** A stored variety of `''` flags a line whose other copy is "Arp", and a stored identification of U+200B names its line. This only matters if that build was used.
6. **Marks that look alike make different names.** "Miss Jessopp's" clashes with "Miss Jessoppʼs" (U+02BC), "Arp" with "″Arp″" (U+2033), and "Menta Pepè" with "Menta Pepe'". So do a plain hyphen and a non-breaking one.
7. **README.md's limits on size are real,** though you've said that the exchange is far smaller. With 25,000 of the largest identifications in one line, `GET /lines?limit=1` and a page of `GET /plants` that had one of its plants got 507. A correction of 100,000 plants, while three cuttings a second were added, got 503 after 89 seconds and changed nothing.

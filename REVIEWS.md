# Reviews

## 2027-01-09, of c2f63c9
One small bug, in comparing names. I saw no lost data, no 500, and nobody changing what isn't theirs.

### What I tried
All of it on the built program with Postgres, and much of it on two copies that shared the database.
- README.md's walk-through, strangers' tokens, and odd dates, ids, text, bodies and query strings.
- 40 random histories of 600 steps against a model of my own, comparing lines and their filters, pages, replacements, new keepers, requests and `replaced_by`.
- Ten races, 120 times each. They included asking twice, receiving against declining, asking against a death or a departure, two corrections that would make a cycle, and one `Idempotency-Key` sent three times.
- Killing the server four times while it made 1,200 requests and received their pieces, with retries. That made exactly 1,200 plants.
- Four callers at once at the limit of 5,000 plants, and lines of 100,000 in four shapes other than a chain. Reads took under a second, and a correction 8 to 11.
- Upgrading data from the first build, and running beside the build from before `replaces_id`.

### Bugs
**1. Some invisible characters make two names of one, or a name of nothing.** It's rare, and an expert can mend it by retyping, but nothing on the screen shows what's wrong.
- *Input:* B is a cutting of A. One expert sends `PUT /plants/A/identification` with `{"name":"Arp"}`, and another sends `{"name":"Arp\u2800"}` for B. That's the empty Braille cell. The control characters `\u001a`, `\u001f`, `\u007f` and `\u0092` do the same.
- *Right answer:* the line is identified as "Arp" and isn't flagged, as with `"Arp\u200b"`. NOTES.md says that two names are the same if they differ only in invisible characters.
- *What it did:* `GET /lines/A` gave `identified_as` `null` and `has_clash` `true`.
- *Second input:* `{"name":"'\u2800'"}` or `{"name":"'\u0007'"}` as an identification, or `"'\u2800'"` as a plant's `variety`.
- *Right answer:* 400, since NOTES.md refuses one that has nothing but spaces, quotation marks and invisible characters. `"''"` and `"\u2800"` each get 400 as blank.
- *What it did:* saved it. The identification became the line's `identified_as`.

NOTES.md lists these characters as invisible only in its rule on blank text, with the word "Here", so the difference may have been known. I count it because the program itself refuses `"\u2800"` as a blank identification.

### For the owner to decide
I saw each of these. Most are as NOTES.md or README.md says.
1. **A loss that another plant has filled can't be marked.** A `replaces_id` from another line gets 400, though the ticket allows any dead plant of the asker's. That's the open question in NOTES.md.
2. **Nor can a loss that's made good from the household's own pot.** `GET /plants/:id/replacements` offers that pot, but asking for it gets `own_plant`, and a cutting that's recorded directly replaces nothing. So `replaced_by` stays `null`, and the loss looks as if it still needs a request.
3. **A departure that's recorded by mistake can't be fully undone.** After the return, no plant can be spared, the household has no room, and its promises are still `lapsed`. Someone who already holds a promised piece gets `wrong_status` on `received`.
4. **Only its own household can correct a false cutting,** unless that household is marked as having left. Until then it makes a line with one real keeper `safe`. The parent's household gets 404, and the organizer 403.
5. **Blank names from the first build still count.** A stored variety of `''` flags a line whose other copy is "Arp", and a stored identification of U+200B names its line. This only matters if that build was used.
6. **Marks that look alike make different names.** "Miss Jessopp's" clashes with "Miss Jessoppʼs" (U+02BC), "Arp" with "″Arp″" (U+2033), and "Menta Pepè" with "Menta Pepe'". So do a plain hyphen and a non-breaking one.
7. **README.md's limits on size are real,** though you've said that the exchange is far smaller. With 25,000 of the largest identifications in one line, `GET /lines?limit=1` and a page of `GET /plants` that had one of its plants got 507. A correction of 100,000 plants, while three cuttings a second were added, got 503 after 89 seconds and changed nothing.

## 2027-01-09, second review, of e36ffbe
The code is the same as above, so that bug is still there. I found one more, a very small one, also in comparing names. I saw no lost or doubled write, and no broken rule about lines or requests.

### What I tried
All of it on the built program with Postgres, looking where the first review didn't.
- A failing database. I cut its connections at random, commits included, during 300 losses that were each made good, and retried with the same `Idempotency-Key`. After about 1,200 failed calls there were exactly 300 requests and 300 pieces. I also took it away, held a row's lock for 40 seconds, and started on a restored dump.
- Twelve callers on two copies, mixing corrections, departures, deaths, requests and identifications in 72,000 random steps. Each of 7,264 lists of plants agreed with itself on lines and safety, and showed only a valid `replaced_by`. Eight writes got 503.
- Forty households writing at once, 40 bodies that stall, 1,500 false tokens, and a new organizer's token.
- Keys that are shared by two members, very long, or repeated after a withdrawal, a demotion or a return.
- Every Unicode letter against its other cases (3,016 pairs), spellings of neighborhoods, and misspelled fields and filters.
- Corrections in chains of 300 to 30,000 plants, with and without fresh statistics in Postgres, which took at most 4 seconds. With 50,000 lines that only seem to clash, `GET /lines?has_clash=true` took 14 seconds just after loading them, and under 2 with statistics.

### Bugs
**1. A Turkish name clashes with itself in capitals.** It's rare, and an expert can mend it by retyping. Of the 3,016 pairs, only the dotless ı and its capital I do this.
- *Input:* B is a cutting of A. One expert sends `PUT /plants/A/identification` with `{"name":"Kırmızı reyhan"}`, and another sends `{"name":"KIRMIZI REYHAN"}` for B.
- *Right answer:* the line is identified and isn't flagged, as with "Basilico Rosso" and "BASILICO ROSSO". NOTES.md says that two names are the same if they differ only in case, and gives no exception.
- *What it did:* `GET /lines/A` gave `identified_as` `null`, `has_clash` `true` and two `names`. So did "İzmir kekiği" against "izmir kekiği", though that dot could be called an accent.

### For the owner to decide
I saw each of these. None goes against SPEC.md, README.md or NOTES.md.
1. **A request has no date.** Nothing expires, because the lists "show whom to remind". But a request from last year looks like one from today, apart from its lower id, and it keeps its line out of `GET /lines?has_rescuers=false` all that time.
2. **A phone's apostrophe makes another neighborhood.** With the keeper in "Sant'Ambrogio" and twelve households with room elsewhere, the one in "Sant’Ambrogio" wasn't among the ten suggested. Retyped with the plain mark, it came first. A doubled, non-breaking or zero-width space also parts two neighbors. Names of plants forgive all of these.
3. **Saying "rooted" by mistake can't be undone.** The line is then `safe` on a piece with no roots, and has no rescuer. The way out is to record a death that didn't happen, after which the household `has_lost_it_before`.
4. **An unknown filter is ignored without a word,** while an unknown field in a body gets 400. `GET /plants?safety=lost`, `/requests?replaces_id=2` and `/members?household_id=1` each give 200 and the unfiltered list.
5. **A lost line loses its name, unless an expert identified it.** When the only "Gorizia" dies, its line has no `names`, and the report shows just the founder's label.
6. **`GET /healthz` says `ok` while the database is away,** when reads get 503. A monitor that watches only that route won't notice. The server recovered by itself once the database was back.

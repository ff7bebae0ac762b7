# Balcony Cutting Exchange

An HTTP service on Postgres that follows herb cuttings from balcony to balcony. Members record cuttings, divisions, sowings and deaths. It finds a living copy of a lost plant, follows a request for a piece until that has rooted, shows which losses have been made good, carries an expert's identification across all the copies, flags clashing names, and suggests new keepers for lines that are down to one household.

A *line* is a plant and everything that's joined to it by cuttings and divisions. A seedling founds a new one. A line's id is its founder's, and every plant shows it as `line_id`.

Two names of plants, or two neighborhoods, are the same if they differ only in case, spacing, quotation marks or invisible characters. A name doesn't tell its language, so I, i, İ and ı count as one letter, even where Turkish would tell two words apart by them. Other accents still count, and other marks that only look alike, such as the kinds of hyphen, still differ.

## Running it
It needs Postgres 14 or later. `stet run` builds it and serves it at http://127.0.0.1:8080, on a development database.

    export ORGANIZER_TOKEN=$(openssl rand -hex 16)
    stet run

`stet release` builds it into out/ for production. That takes the same token, DATABASE_URL, and optionally HOST, PORT and HOSTS (the names that it answers to). A build from before requests and rooting can't read a rooting plant. So stop its copies before you upgrade, after which it won't start.

With the same ORGANIZER_TOKEN in another shell, and an empty database:

    api() { token=$1 method=$2 route=$3; shift 3; curl -s "127.0.0.1:8080$route" -X "$method" -H "Authorization: Bearer $token" "$@"; }

    api $ORGANIZER_TOKEN POST /households --json '{"name":"Rossi","neighborhood":"Isola","contact":"anna@example.org"}'
    api $ORGANIZER_TOKEN POST /households --json '{"name":"Conti","neighborhood":"Navigli","contact":"bruno@example.org"}'
    api $ORGANIZER_TOKEN POST /members --json '{"household_id":1,"name":"Anna"}'
    api $ORGANIZER_TOKEN POST /members --json '{"household_id":2,"name":"Bruno","is_expert":true}'
    anna=$(api $ORGANIZER_TOKEN POST /members/1/token | jq -r .token)
    bruno=$(api $ORGANIZER_TOKEN POST /members/2/token | jq -r .token)

    api $anna POST /plants --json '{"label":"Kitchen rosemary","origin":"acquired"}'
    api $bruno POST /plants --json '{"label":"From Anna","origin":"cutting","parent_id":1,"can_spare":true}'
    api $bruno PUT /plants/2/identification --json '{"name":"Tuscan Blue"}'
    api $anna PUT /plants/1/death --json '{}'
    api $anna GET /plants/1/replacements     # Bruno's plant, and how to reach him
    api $anna GET '/lines?safety=at_risk'    # Tuscan Blue, which is down to one keeper
    api $anna PATCH /households/1 --json '{"has_room":true}'
    api $anna GET /lines/1/new-keepers       # the Rossi household

    api $anna POST /plants/2/requests --json '{"label":"Second try","replaces_id":1}'
    api $bruno PUT /requests/1/status --json '{"status":"promised"}'
    api $anna PUT /requests/1/status --json '{"status":"received"}'
    api $anna GET /lines/1                   # Still at risk, with Rossi as its rescuer
    api $anna PUT /plants/3/rooted           # Now it's safe
    api $anna GET '/plants?status=dead'      # Her rosemary is `replaced_by` plant 3

## Routes
Every route but `GET /healthz` takes a bearer token, and whoever has one may read everything, except that a member gets `null` as the `contact` of a household that has left. Bodies are JSON, and `?` marks an optional field. A PATCH takes just the fields to change. An error is `{"error": …}`, sometimes with a `code` or a `field`. A write that's repeated with the same `Idempotency-Key` header is done once, except for issuing a token. NOTES.md has the limits on what one member can store.

| Route | Who | What |
|-|-|-|
| `POST /households` | organizer | `name`, `neighborhood`, `contact`, `has_room?` (it would take in a line at risk) |
| `PATCH /households/:id` | its members, or the organizer while it's away | The same fields, though a household that's away can't have room |
| `PUT`, `DELETE /households/:id/departure` | organizer | It leaves, or returns. While it's away, its members are signed out and its living and rooting plants are `departed`: they still link their relatives, but don't count as living. Open requests to it or from it lapse |
| `POST /members` | organizer | `household_id`, `name`, `is_expert?` |
| `PATCH /members/:id` | organizer | `name`, `is_expert` |
| `POST`, `DELETE /members/:id/token` | organizer | Replaces the member's token, or revokes it |
| `GET /households`, `/households/:id`, `/members` | all | The directory |
| `GET /me` | member | The caller |
| `POST /plants` | member | `label`, `origin`, `parent_id?`, `variety?`, `started_on?`, `can_spare?`, `is_rooting?`. A `cutting` or a `division` needs a parent, a `sowing` may have one, and a plant that's `acquired` from outside has none. Only a cutting or a division can start out `rooting`, and it can't be spared or count as living until it has rooted |
| `PATCH /plants/:id` | its household | `label`, `variety`, `started_on`, `can_spare` |
| `PUT`, `DELETE /plants/:id/rooted` | its household | Makes a `rooting` plant `alive`, or puts an `alive` cutting or division back to `rooting` and clears its `can_spare`. Neither takes a body, and a repeat changes nothing. A dead plant gets `not_alive`, and putting back an `alive` one of another origin gets `not_a_piece` |
| `PUT`, `DELETE /plants/:id/death` | its household | Records a death, with `died_on?` (today), or undoes it. A death lapses the plant's `asked` requests |
| `PUT /plants/:id/origin` | its household, or the organizer while that's away | Corrects `origin` and `parent_id?`, which may split a line or join two |
| `GET /plants`, `/plants/:id` | all | Each with its line's `safety`, `identified_as` and `has_clash`, and with `replaced_by`. For a dead plant, that's the lowest id among the living plants of its line whose requests named it. Otherwise, or with no such plant, it's `null`. Filters: `household_id`, `line_id`, `parent_id`, `status` (`rooting`, `alive`, `dead`, `departed`), `can_spare` |
| `GET /plants/:id/replacements` | all | The nearest copy that each household can spare, for the 20 with the fewest links between. `via` lists the plants from that one back to this |
| `POST /plants/:id/requests` | member | Asks for a piece: `label` for the new pot, `origin?` (`cutting`, or `division`), `replaces_id?` (the lost plant that it's to replace). It's refused with the first of `own_plant`, `not_spare`, `already_asked` and `too_many_requests` that applies. After those, `replaces_id` gets 400 unless it's a dead plant of the asker's household, in the same line |
| `PUT /requests/:id/status` | its giver or asker | `status`. The giver sends `promised` while it's `asked`, or `declined` while it's open (`asked` or `promised`). The asker sends `cancelled` while it's open, or `received` once it's `promised`, which records a `rooting` plant and sets `new_plant_id`. A repeat changes nothing, and any other move gets `wrong_status` |
| `GET /requests`, `/requests/:id` | all | Each with its `replaces_id`, or `null`. Filters: `giver_id`, `asker_id`, `plant_id`, `status` (those five, or `lapsed`) |
| `PUT /plants/:id/identification` | expert | `name`, `note?` |
| `DELETE /identifications/:id` | its author, organizer | Withdraws it |
| `GET /lines`, `/lines/:id` | all | Its keepers, its `rescuers` (other households that have a rooting plant in it, or an open request for one of its plants), its identifications, and who uses which of its `names`. Filters: `safety` (`safe`, `at_risk`, `lost`), `has_clash`, `has_rescuers` |
| `GET /lines/:id/new-keepers` | all | For a line at risk, up to 10 households with room that aren't rescuing it. First come those that haven't lost it before, then the keeper's neighbors, then those with the fewest plants |

The lists of households, members, plants, requests and lines come as `items`, up to `limit` (100) at a time. Pass a page's `next` as `after` to get the following one. Any query parameter but those two and the list's own filters gets 400, even if it's empty, with its name as `field`.

## How sure it is
The numbers are those of the rules in NOTES.md.

**Proved.** Each answer is worked out from rows of the database, and the proofs are about that step alone. Finding the right rows, handing each line its own, saving changes and sending the reply are only tested.

*Lines*
- A line has just the plants that cuttings and divisions join, each once. It never has a seedling together with its parent, another seedling or an acquired plant.
- Its keepers are the households that have a living copy, each counted once. It's safe with two or more, at risk with one, and lost with none (5).
- Its rescuers are the other households that have a rooting plant in it, or are asking for one of its plants. Each is listed once, in order of id.
- A `rooting` plant makes no keeper and no clash, and is never a replacement (12). Putting a plant back to `rooting`, and that it stays so until its household says otherwise, are only tested.
- Each plant is shown with its line's safety, name and flag.

*Names*
- An identification reaches every copy, and never passes between a seedling and its parent. A line has a name exactly when it has identifications and they all agree (3).
- `names` lists each name once, with just the experts and the living plants that use it. A line is flagged exactly when it has two or more (4).

*Replacements*
- A plant that's offered is alive and can be spared. Only cuttings and divisions lie between it and the lost plant, and `via` lists those steps (1, 2).
- Each household is offered once, with its nearest such copy, and the nearest come first. The list stops at 20. Until it's full no such household is left out, however many dead plants lie between, and one that's left out is never nearer than one that's listed (2).
- Only a dead plant shows a `replaced_by`. That's the lowest id among the pieces that were requested to replace it and are alive, in its household and with its `line_id`. It's `null` only if there's no such piece (14). That the same `line_id` means a copy (1) is checked by the database.

*New keepers*
- They're suggested only for a line at risk. Each has room, and is neither keeping the line nor rescuing it (6).
- Each is listed once, in the order that Routes gives. The list stops at 10. Until it's full nobody who qualifies is left out, and one who's left out never ranks above one who's listed.
- `spare_plant_ids` has just the living copies that can be spared (2).

*Requests*
- The rule for answering accepts a status just from the household, and at the stages, that Routes gives. So it never reopens a closed request (13). That the route obeys the rule is only tested.
- One answer records at most one plant, and only when the asker sends `received` for a promised request. The rest of rule 11, that each received request has exactly one however calls race or repeat, is left to the database and the tests.

**Where the proofs stop.**
- They don't say which spellings are one name, though they do show that neighborhoods go by the same rule as names.
- They go by a plant's stored status, and never ask whether its household has left. They also suppose that ids are unique and that no plant is its own ancestor. The database checks all three.
- They leave out which household's contact is sent with a replacement, each household's count of living plants, and how ties between suggestions are broken. They allow a report to repeat an identification, or a list of plant ids to repeat one.
- They say nothing of a call that panics or runs out of time.

**Checked by the database on every write,** and not proved:
- A cutting or a division is in its parent's line, and any other plant founds its own. So the rows with one `line_id` are all that a walk needs.
- No plant is its own ancestor, whether it's new or corrected.
- A plant is rooting, alive, dead or departed, and only a living one can be spared. One that's stored as not having rooted can't be alive (12).
- A household that has left has no living or rooting plant, no open request and no room, and only such a household has departed plants (8).
- A request names a new plant exactly if it's received, and no two name the same one. It's only received after being promised, and never changes once it's closed (11, 13).
- A household has at most one open request for a plant.

**Only tested:** loading the rows and sending the replies, which spellings are one name (17), what each write saves, when asking is refused, that a request keeps its `replaces_id`, that naming a lost plant changes no parent and no line (15), what a death lapses, the lists' filters and their refusal of any other (16), who may change what (7) and until when (9), who sees a contact (10), which texts are blank, the limits on what one member can store, that no reply depends on another member's token, and calls that race or repeat.
- src/model/ compares the whole server with a plain model, on fixed and generated histories of plants, requests, rooting and its undoing, losses made good, identifications, experts, departures and the organizer's corrections. They have up to 25 households, which overflow the lists of 20 and 10. A plain `stet test` generates only a few, so run it with `--thorough` after a change to the SQL.
- src/access.tests tries every route, including new ones, as each kind of caller and as people who have left, or who lose access while their request is arriving.
- src/lists.tests sends stray query parameters to every route that reads, including new ones.
- src/spelling.tests checks which characters a name ignores, and each letter's other cases, against the whole of Unicode. src/spelling_routes.tests tries spellings and blank text on the routes.
- test/large_exchange.py runs the built program on 100,000 plants. With all of them in one line, a read takes about a second, even once an expert has stored all that they can, and a correction that moves them all takes 8 to 15 seconds.
- test/departures.py has the organizer make that correction, and shows that a household's return waits for one that's under way.
- test/rescues.py runs it on 100,000 open requests. Reads take under a second, and a departure that lapses them all about 3 seconds.
- test/losses.py runs it on a page of 100 dead plants that have 99,899 replacements, all in one line. Reading that takes about a second.

**Where size tells,** as measured by hand:
- A read gets 507 if its lines have more text than fits in its memory. That takes 25,000 identifications with the largest notes, or 100,000 plants with different names of the largest kind. `GET /lines` loads 100 lines at a time whatever its `limit`, so one such line can fail the pages around it.
- A correction that moves 100,000 plants can get 503, and change nothing, if the line gets a few cuttings each second meanwhile. One that moves 20,000 gets through.
- Nothing limits a member's reads. 64 at once of a line of 100,000 took 4 GB, and held up others for 3 seconds.

NOTES.md has the rules, and the questions that the brief leaves open.

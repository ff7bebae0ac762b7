# Balcony Cutting Exchange

This is an HTTP service for a herb exchange in Milan, which keeps its data in Postgres. Members record their cuttings, divisions, sowings and deaths. When someone's favorite rosemary dies, the service finds a living copy on another balcony, and follows the request for a piece until that has rooted. It also carries an expert's identification across all the copies, flags clashing names, and suggests new keepers for a plant that only one household still has.

A cutting or a division is the same plant as its parent, while a seedling is something new. So the service groups plants into *lines*. A line is a plant and all of its copies, and its id is that of the plant that founded it.

## A first run
You need Stet, an installed Postgres 14 or later, and a shell with `openssl`, `jq` and `curl` 7.82 or later. In the project's folder, choose a token for the exchange's organizer and start the server:

    export ORGANIZER_TOKEN=$(openssl rand -hex 16)
    echo $ORGANIZER_TOKEN
    stet run

That builds the program, starts a development database, and serves http://127.0.0.1:8080. Open a second shell, and set `ORGANIZER_TOKEN` there to the token that was printed. The ids below suppose that the database is empty, as it is the first time.

The organizer admits two households, with a member each, and gives each member a token. The first four replies show the new records, whose ids are 1 and 2.

    api() { token=$1 method=$2 route=$3; shift 3; curl -s "127.0.0.1:8080$route" -X "$method" -H "Authorization: Bearer $token" "$@" | jq .; }

    api $ORGANIZER_TOKEN POST /households --json '{"name":"Rossi","neighborhood":"Isola","contact":"anna@example.org"}'
    api $ORGANIZER_TOKEN POST /households --json '{"name":"Conti","neighborhood":"Navigli","contact":"bruno@example.org"}'
    api $ORGANIZER_TOKEN POST /members --json '{"household_id":1,"name":"Anna"}'
    api $ORGANIZER_TOKEN POST /members --json '{"household_id":2,"name":"Bruno","is_expert":true}'
    anna=$(api $ORGANIZER_TOKEN POST /members/1/token | jq -r .token)
    bruno=$(api $ORGANIZER_TOKEN POST /members/2/token | jq -r .token)

Anna has a rosemary, and Bruno has a cutting of it, which he identifies. Then hers dies, and she looks for a replacement.

    api $anna POST /plants --json '{"label":"Kitchen rosemary","origin":"acquired"}'
    api $bruno POST /plants --json '{"label":"From Anna","origin":"cutting","parent_id":1,"can_spare":true}'
    api $bruno PUT /plants/2/identification --json '{"name":"Tuscan Blue"}'
    api $anna PUT /plants/1/death --json '{}'
    api $anna GET /plants/1/replacements

The last reply has one item. Its `plant` is Bruno's, its `household` has his `contact`, and its `via` is `[2, 1]`, the way from his plant back to hers.

The line is now down to one keeper, so Anna says that she has room for it.

    api $anna GET '/lines?safety=at_risk'
    api $anna PATCH /households/1 --json '{"has_room":true}'
    api $anna GET /lines/1/new-keepers

The first reply lists line 1, which is `identified_as` "Tuscan Blue". The last suggests the Rossi household as a new keeper.

Anna asks for a piece, Bruno promises it, and she receives it.

    api $anna POST /plants/2/requests --json '{"label":"Second try","replaces_id":1}'
    api $bruno PUT /requests/1/status --json '{"status":"promised"}'
    api $anna PUT /requests/1/status --json '{"status":"received"}'
    api $anna GET /lines/1

The request's `new_plant_id` is now 3. That piece has no roots yet, so the line's `safety` is still `at_risk`, and its `rescuers` are `[1]`, the Rossi household. Some weeks later it roots.

    api $anna PUT /plants/3/rooted
    api $anna GET /plants/1

Her dead rosemary now has a `replaced_by` of 3, and its line is `safe`.

## In production
`stet release` builds the server into out/. It needs ORGANIZER_TOKEN and DATABASE_URL, and also reads HOST, PORT and HOSTS (the names that it answers to). A build from before requests and rooting can't read a rooting plant. So stop its copies before you upgrade, after which it won't start.

## Using it
Every route but `GET /healthz` takes a bearer token, and whoever has one may read everything except the contact of a household that has left. Bodies are JSON, and a PATCH takes just the fields to change. In the tables, `?` marks an optional field. An error is `{"error": …}`, sometimes with a `code` or a `field`. A write that's repeated with the same `Idempotency-Key` header is done once, and gets its first reply, except for issuing a token.

NOTES.md has the finer rules, and the limits on what one member can store.

### Lists
The lists of households, members, plants, requests and lines come as `items`, up to `limit` at a time. The default is 100, which is also the largest `limit`. Pass a page's `next` as `after` to get the following one. Any query parameter but those two and the list's own filters gets 400, even if it's empty, with its name as `field`.

| List | Filters |
|-|-|
| `/households`, `/members` | None |
| `/plants` | `household_id`, `line_id`, `parent_id`, `status`, `can_spare` |
| `/requests` | `giver_id`, `asker_id`, `plant_id`, `status` |
| `/lines` | `safety`, `has_clash`, `has_rescuers` |

### Households and members
| Route | Who | What it does | Body |
|-|-|-|-|
| `POST /households` | organizer | Admits a household | `name`, `neighborhood`, `contact`, `has_room?` |
| `PATCH /households/:id` | its members | Edits it | The same fields |
| `PUT`, `DELETE /households/:id/departure` | organizer | Records that it left, or returned | |
| `POST /members` | organizer | Admits a member | `household_id`, `name`, `is_expert?` |
| `PATCH /members/:id` | organizer | Edits a member | `name`, `is_expert` |
| `POST`, `DELETE /members/:id/token` | organizer | Replaces a token, or revokes it | |
| `GET /households`, `/households/:id`, `/members` | all | Reads the directory | |
| `GET /me` | member | Shows the caller | |

A household is one balcony, however many members share it. It sets `has_room` if it would take in a line at risk.

While a household is away, its members are signed out, and it can't have room. Its living and rooting plants are `departed`, which means that they still link their relatives but don't count as living. Only the organizer sees its `contact`, and members get `null`. The organizer may then edit its details and correct its plants' origins.

### Plants
| Route | Who | What it does | Body |
|-|-|-|-|
| `POST /plants` | member | Records a plant | `label`, `origin`, `parent_id?`, `variety?`, `started_on?`, `can_spare?`, `is_rooting?` |
| `PATCH /plants/:id` | its household | Edits it | `label`, `variety`, `started_on`, `can_spare` |
| `PUT`, `DELETE /plants/:id/rooted` | its household | Says that it has rooted, or hasn't | |
| `PUT /plants/:id/death` | its household | Records its death | `died_on?` |
| `DELETE /plants/:id/death` | its household | Undoes that | |
| `PUT /plants/:id/origin` | its household | Corrects its origin | `origin`, `parent_id?` |
| `GET /plants`, `/plants/:id` | all | Reads plants | |
| `GET /plants/:id/replacements` | all | Finds copies on offer | |

A plant's `origin` is `cutting`, `division`, `sowing` or `acquired`. A cutting or a division needs a parent, a sowing may have one, and a plant that's acquired from outside has none. Correcting an origin may split a line or join two.

Its `status` is `rooting`, `alive`, `dead` or `departed`. Only a plant that's `alive` counts as living anywhere, or can be spared. A death is dated today, unless it's given a date or already has one.

Only a cutting or a division can start out `rooting`, and it becomes `alive` when its household says that it has rooted. Taking that back makes it `rooting` again. Repeating either changes nothing. A dead plant gets `not_alive` from both, and putting back a living plant of another origin gets `not_a_piece`.

The list of replacements has the nearest copy that each household can spare, for the 20 households with the fewest links between. Each item's `via` lists the plants from that copy back to the lost one.

A read shows each plant with its `line_id`, and with its line's `safety`, `identified_as` and `has_clash`. It also shows `replaced_by`. For a dead plant, that's the lowest id among the living plants of its line whose requests named it. For any other plant, or if there's no such piece, it's `null`.

### Requests
| Route | Who | What it does | Body |
|-|-|-|-|
| `POST /plants/:id/requests` | member | Asks for a piece | `label`, `origin?`, `replaces_id?` |
| `PUT /requests/:id/status` | its giver or asker | Answers a request | `status` |
| `GET /requests`, `/requests/:id` | all | Reads requests | |

The `label` is for the new pot, and the `origin` is `cutting` unless it's given as `division`. `replaces_id` names the lost plant that the piece is to replace, and is shown as `null` if there's none.

Asking is refused with the first of `own_plant`, `not_spare`, `already_asked` and `too_many_requests` that applies. After those, `replaces_id` gets 400 unless it's a dead plant of the asker's household, in the same line.

A request starts as `asked`, and is open while it's `asked` or `promised`. The giver may send `promised` while it's `asked`, or `declined` while it's open. The asker may send `cancelled` while it's open, or `received` once it's `promised`. Receiving records a `rooting` plant, and sets `new_plant_id`. A repeat changes nothing, and any other move gets `wrong_status`.

An open request becomes `lapsed` when either household leaves. A plant's death lapses only its `asked` requests, since a promised piece may already be cut.

### Lines and their names
| Route | Who | What it does | Body |
|-|-|-|-|
| `PUT /plants/:id/identification` | expert | Identifies a plant | `name`, `note?` |
| `DELETE /identifications/:id` | its author, organizer | Withdraws that | |
| `GET /lines`, `/lines/:id` | all | Reports on lines | |
| `GET /lines/:id/new-keepers` | all | Suggests new keepers | |

A line's `keepers` are the households that have a living copy. Its `safety` is `safe` with two or more, `at_risk` with one, and `lost` with none. Its `rescuers` are the other households that have a rooting plant in it, or an open request for one of its plants.

A report also has the line's identifications, and the line is `identified_as` their name if they all agree. Its `names` say which experts and which living plants use each name, and it `has_clash` if there are two or more. Two names, or two neighborhoods, are the same if they differ only in case, spacing, quotation marks or invisible characters.

For a line at risk, the service suggests up to 10 households that have room and aren't keeping or rescuing it. First come those that haven't lost it before, then those in the keeper's neighborhood, and then those with the fewest living plants.

## How sure it is
`stet prove --thorough` checks the proofs, and `stet test --thorough --scripts` runs all the tests. The numbers in parentheses are those of the rules in NOTES.md.

### Proved
Each answer is worked out from rows of the database, and the proofs are about that step alone. Finding the right rows, handing each line its own, saving changes and sending the reply are only tested.

**Lines**
- A line has just the plants that cuttings and divisions join, each once. It never has a seedling together with its parent, another seedling or an acquired plant.
- Its keepers are the households that have a living copy, each counted once. It's safe with two or more, at risk with one, and lost with none (5).
- Its rescuers are the other households that have a rooting plant in it, or are asking for one of its plants. Each is listed once, in order of id.
- A `rooting` plant makes no keeper and no clash, and is never offered or shown as `replaced_by` (12). Putting a plant back to `rooting`, and that it stays so until its household says otherwise, are only tested.
- Each plant is shown with its line's safety, name and flag.

**Names**
- An identification reaches every copy, and never passes between a seedling and its parent. A line has a name exactly when it has identifications and they all agree (3).
- `names` lists each name once, with just the experts and the living plants that use it. A line is flagged exactly when it has two or more (4).

**Replacements**
- A plant that's offered is alive and can be spared. Only cuttings and divisions lie between it and the lost plant, and `via` lists those steps (1, 2).
- Each household is offered once, with its nearest such copy, and the nearest come first. The list stops at 20. Until it's full no such household is left out, however many dead plants lie between, and one that's left out is never nearer than one that's listed (2).
- Only a dead plant shows a `replaced_by`. That's the lowest id among the pieces that were requested to replace it and are alive, in its household and with its `line_id`. It's `null` only if there's no such piece (14). That the same `line_id` means a copy (1) is checked by the database.

**New keepers**
- New keepers are suggested only for a line at risk. Each has room, and is neither keeping the line nor rescuing it (6).
- Each is listed once, in the order given above. The list stops at 10. Until it's full nobody who qualifies is left out, and one who's left out never ranks above one who's listed.
- `spare_plant_ids` has just the living copies that can be spared (2).

**Requests**
- The rule for answering accepts a status just from the household, and at the stages, given above. So it never reopens a closed request (13). That the route obeys the rule is only tested.
- One answer records at most one plant, and only when the asker sends `received` for a promised request. The rest of rule 11, that each received request has exactly one however calls race or repeat, is left to the database and the tests.

### Where the proofs stop
- The proofs don't say which spellings are one name, though they do show that neighborhoods go by the same rule as names.
- They go by a plant's stored status, and never ask whether its household has left. They also suppose that ids are unique and that no plant is its own ancestor. The database checks all three.
- They leave out which household's contact is sent with a replacement, each household's count of living plants, and how ties between suggestions are broken. They allow a report to repeat an identification, or a list of plant ids to repeat one.
- They say nothing of a call that panics or runs out of time.

### Checked by the database
These aren't proved, but Postgres checks them on every write.
- A cutting or a division is in its parent's line, and any other plant founds its own. So the rows with one `line_id` are all that a walk needs.
- No plant is its own ancestor, whether it's new or corrected.
- A plant is rooting, alive, dead or departed, and only a living one can be spared. One that's stored as not having rooted can't be alive (12).
- A household that has left has no living or rooting plant, no open request and no room, and only such a household has departed plants (8).
- A request names a new plant exactly if it's received, and no two name the same one. It's only received after being promised, and never changes once it's closed (11, 13).
- A household has at most one open request for a plant.

### Only tested
- Loading the rows, saving each write and sending the replies are only tested. So are calls that race or repeat.
- Tests check which spellings are one name (17), and which texts are blank.
- They check when asking is refused, and which requests a death lapses.
- They check that a request keeps its `replaces_id`, and that naming a lost plant changes no parent and no line (15).
- They check the lists' filters, and that a list refuses any other (16).
- They check who may change what (7) and until when (9), and who sees a contact (10).
- They check the limits on what one member can store, and that no reply depends on another member's token.

Most tests run the real server on a real database. These ones go further than single examples:
- The tests in src/model/ compare the whole server with a plain model, on fixed and generated histories. Those cover plants, requests, rooting and its undoing, losses made good, identifications, experts, departures and the organizer's corrections. They have up to 25 households, which overflow the lists of 20 and 10. A plain `stet test` generates only a few, so run it with `--thorough` after a change to the SQL.
- src/access.tests tries every route, including new ones, as each kind of caller. That includes people who have left, or who lose access while their request is arriving.
- src/lists.tests sends stray query parameters to every route that reads, including new ones.
- src/spelling.tests checks which characters a name ignores, and each letter's other cases, against the whole of Unicode.

## Large exchanges
The scripts in test/ run the built program at full size.
- test/large_exchange.py runs it on 100,000 plants. With all of them in one line, a read takes about a second, even once an expert has stored all that they can. A correction that moves them all takes 8 to 15 seconds.
- test/departures.py has the organizer make that correction, and shows that a household's return waits for one that's under way.
- test/rescues.py runs it on 100,000 open requests. Reads take under a second, and a departure that lapses them all about 3 seconds.
- test/losses.py runs it on a page of 100 dead plants that have 99,899 replacements, all in one line. Reading that takes about a second.

These limits were measured by hand.
- A read gets 507 if its lines have more text than fits in its memory. That takes 25,000 identifications with the largest notes, or 100,000 plants with different names of the largest kind. `GET /lines` loads 100 lines at a time whatever its `limit`, so one such line can fail the pages around it.
- A correction that moves 100,000 plants can get 503, and change nothing, if the line gets a few cuttings each second meanwhile. One that moves 20,000 gets through.
- Nothing limits a member's reads. 64 at once of a line of 100,000 took 4 GB, and held up others for 3 seconds.

## Finding your way in the code
The top of src/main.stet has a map of the modules, and AGENTS.md has the habits that the code follows.

# Balcony Cutting Exchange

An HTTP service on Postgres that follows herb cuttings from balcony to balcony. Members record cuttings, divisions, sowings and deaths. It finds a living copy of a lost plant, carries an expert's identification across all the copies, flags clashing names, and suggests new keepers for lines that are down to one household.

A *line* is a plant and everything that's joined to it by cuttings and divisions. A seedling founds a new one. A line's id is its founder's, and every plant shows it as `line_id`.

## Running it
It needs Postgres 14 or later. `stet run` builds it and serves it at http://127.0.0.1:8080, on a development database.

    export ORGANIZER_TOKEN=$(openssl rand -hex 16)
    stet run

`stet release` builds it into out/ for production. That takes the same token, DATABASE_URL, and optionally HOST, PORT and HOSTS (the names that it answers to).

With the same ORGANIZER_TOKEN in another shell, and an empty database:

    api() { token=$1 method=$2 route=$3; shift 3; curl -s "127.0.0.1:8080$route" -X "$method" -H "Authorization: Bearer $token" "$@"; }

    api $ORGANIZER_TOKEN POST /households --json '{"name":"Rossi","neighborhood":"Isola","contact":"anna@example.org"}'
    api $ORGANIZER_TOKEN POST /households --json '{"name":"Conti","neighborhood":"Navigli","contact":"bruno@example.org"}'
    api $ORGANIZER_TOKEN POST /members --json '{"household_id":1,"name":"Anna"}'
    api $ORGANIZER_TOKEN POST /members --json '{"household_id":2,"name":"Bruno","is_expert":true}'
    anna=$(api $ORGANIZER_TOKEN POST /members/1/token | jq -r .token)
    bruno=$(api $ORGANIZER_TOKEN POST /members/2/token | jq -r .token)

    api $anna POST /plants --json '{"label":"Kitchen rosemary","origin":"acquired"}'
    api $bruno POST /plants --json '{"label":"From Anna","origin":"cutting","parent_id":1,"can_spare":true}'
    api $bruno PUT /plants/2/identification --json '{"name":"Tuscan Blue"}'
    api $anna PUT /plants/1/death --json '{}'
    api $anna GET /plants/1/replacements     # Bruno's plant, and how to reach him
    api $anna GET '/lines?safety=at_risk'    # Tuscan Blue, which is down to one keeper
    api $anna PATCH /households/1 --json '{"has_room":true}'
    api $anna GET /lines/1/new-keepers       # the Rossi household

## Routes
Every route but `GET /healthz` takes a bearer token, and whoever has one may read everything. Bodies are JSON, and `?` marks an optional field. A PATCH takes just the fields to change. An error is `{"error": …}`, sometimes with a `code` or a `field`. A write that's repeated with the same `Idempotency-Key` header is done once, except for issuing a token.

| Route | Who | What |
|-|-|-|
| `POST /households` | organizer | `name`, `neighborhood`, `contact`, `has_room?` (it would take in a line at risk) |
| `PATCH /households/:id` | its members | The same fields |
| `PUT`, `DELETE /households/:id/departure` | organizer | It leaves, or returns. While it's away, its members are signed out and its living plants are `departed`: they still link their relatives, but don't count as living |
| `POST /members` | organizer | `household_id`, `name`, `is_expert?` |
| `PATCH /members/:id` | organizer | `name`, `is_expert` |
| `POST`, `DELETE /members/:id/token` | organizer | Replaces the member's token, or revokes it |
| `GET /households`, `/households/:id`, `/members` | all | The directory |
| `GET /me` | member | The caller |
| `POST /plants` | member | `label`, `origin`, `parent_id?`, `variety?`, `started_on?`, `can_spare?`. A `cutting` or a `division` needs a parent, a `sowing` may have one, and a plant that's `acquired` from outside has none |
| `PATCH /plants/:id` | its household | `label`, `variety`, `started_on`, `can_spare` |
| `PUT`, `DELETE /plants/:id/death` | its household | Records a death, with `died_on?` (today), or undoes it |
| `PUT /plants/:id/origin` | its household | Corrects `origin` and `parent_id?`, which may split a line or join two |
| `GET /plants`, `/plants/:id` | all | Each with its line's `safety`, `identified_as` and `has_clash`. Filters: `household_id`, `line_id`, `parent_id`, `status` (`alive`, `dead`, `departed`), `can_spare` |
| `GET /plants/:id/replacements` | all | The nearest copy that each household can spare, for the 20 with the fewest links between. `via` lists the plants from that one back to this |
| `PUT /plants/:id/identification` | expert | `name`, `note?` |
| `DELETE /identifications/:id` | its author, organizer | Withdraws it |
| `GET /lines`, `/lines/:id` | all | Its keepers, its identifications, and who uses which of its `names`. Filters: `safety` (`safe`, `at_risk`, `lost`), `has_clash` |
| `GET /lines/:id/new-keepers` | all | For a line at risk, up to 10 households with room. First come those that haven't lost it before, then the keeper's neighbors, then those with the fewest plants |

The lists of households, members, plants and lines come as `items`, up to `limit` (100) at a time. Pass a page's `next` as `after` to get the following one.

## How sure it is
**Proved,** of the functions that work out each answer from the rows that they're given:
- A replacement is alive, can be spared, and is joined to the lost plant by a chain of cuttings and divisions alone. If fewer than 20 are offered, no household with such a copy is missing, however many dead plants lie between.
- A line has just the plants that such chains reach. As long as no plant is its own ancestor, no chain leads from a seedling to its parent or to another seedling.
- A line has just the identifications that were made of its own plants, and has a name exactly when it has some and they all agree.
- A line is flagged exactly when two of its names differ. Which spellings count as the same name is only tested.
- A line is safe exactly when two different households have a living copy, and lost exactly when none has.
- Keepers are suggested only for a line at risk. Each has room and no living copy, and if fewer than 10 are suggested, no such household is missing.

**Checked by the database on every write:** a cutting or a division is in its parent's line, any other plant founds its own, and no correction makes a plant its own ancestor.

**Only tested:** loading the rows and building the replies, the lists' filters, the order of replacements and suggestions, who may change what, and requests that race or repeat. One test compares the whole server with a plain model on generated histories. Another runs the built program on 100,000 plants. With all of them in one line, a read takes under a second, and a correction that moves them all takes about 15 seconds.

NOTES.md has the rules, and the questions that the brief leaves open.

// The routes by which a household keeps the record of its plants.
import error
import format { Flat }
import json { Json }
import time { Date }
import tzdata
import server/db { Page, Tx }
import server/http { Created }
import server/owned
import server/row
import server/verbs { Verbs }
import ./access { HouseholdId, Member, MemberOrOrganizer, PlantId, Reader }
import ./lines
import ./lists { Only }
import ./spelling { Name, Variety }
import ./plant { Origin, Plant, Status, growing_status }
import ./reports { Report }
import ./request { Request }
import ./safety { Safety }
import ./successors { Successor, successor_of }

pub fn add_routes(edit router: http.Router<access.Bearer>) {
  router.change("POST /plants", add_plant)
  router.query("GET /plants", list_plants)
  router.query("GET /plants/:id", show_plant)
  router.change("PATCH /plants/:id", edit_plant)
  router.change("PUT /plants/:id/rooted", record_rooted)
  router.change("DELETE /plants/:id/rooted", undo_rooted)
  router.change("PUT /plants/:id/death", record_death)
  router.change("DELETE /plants/:id/death", undo_death)

  // A correction rewrites every copy below the plant, at some thousands a second.
  router.with(http.Options { time_limit: 2m }, group => {
    group.change("PUT /plants/:id/origin", correct_origin)
  })
}

// This includes the dead ones. It's only there to keep one caller from filling the database.
const max_plants_per_household = 5000

const milan = tzdata.load("Europe/Rome") else panic("tzdata has Italy")

fn today() -> Date { milan.to_local(Clock.now()).date }

fn check_not_future(field: Str, day: Date?) {
  if day is some(given) and given > today() {
    fail error.with_field(error.bad_request("can't be in the future"), field)
  }
}

// Checks that a plant of this origin may have this parent. Returns the line that it inherits, or
// none if it founds its own. The parent may be dead, since a cutting is often recorded late.
fn inherited_line(edit tx: Tx, origin: Origin, parent_id: PlantId?) -> PlantId? {
  if parent_id is none and not origin.makes_a_copy { return none }
  id = error.check_field("parent_id", parent_id, "is needed for a cutting or a division")
  if origin is :acquired {
    fail error.with_field(error.bad_request("can't be given for an acquired plant"), "parent_id")
  }

  parent = error.check_field("parent_id", tx.find<Plant>(access.plants(), id), "isn't a plant")
  if origin.makes_a_copy { parent.line_id } else { none }
}

fn check_is_alive_if_spared(status: Status, can_spare: Bool) {
  if can_spare and status is not :alive {
    fail error.conflict("Only a living plant can spare a piece.", code: "not_alive")
  }
}

fn check_is_under_limit(member: Member, edit tx: Tx) {
  own = access.own_plants(member)
  if row.required(tx.one<Int>("select count(*) from {own}")) >= max_plants_per_household {
    fail error.conflict(
      "A household can record {max_plants_per_household} plants.",
      code: "too_many_plants",
    )
  }
}

// A plant that's about to be recorded. Its label isn't a `Name`, since a piece gets the one that's
// stored in its request.
data Planting {
  label: Text,
  variety: Text?,
  origin: Origin,
  parent_id: PlantId?,
  inherited_line_id: PlantId?,
  started_on: Date?,
  can_spare: Bool,
  has_rooted: Bool,
}

fn record(member: Member, edit tx: Tx, new: Planting) -> Plant {
  status = growing_status(new.has_rooted)
  check_is_alive_if_spared(status, new.can_spare)
  check_is_under_limit(member, edit tx)
  row.required(tx.execute_one<Plant>("""
    insert into {access.own_plants(member)}
      (household_id, label, variety, origin, parent_id, inherited_line_id, started_on, can_spare,
        status, has_rooted)
    values ({member.household_id}, {new.label}, {new.variety}, {new.origin}, {new.parent_id},
      {new.inherited_line_id}, {new.started_on}, {new.can_spare}, {status}, {new.has_rooted})
    returning *
    """))
}

data NewPlant is Json {
  label: Name,
  variety: Variety? = none,
  origin: Origin,
  parent_id: PlantId? = none,
  started_on: Date? = none,
  can_spare: Bool = false,
  is_rooting: Bool = false,
}

fn add_plant(member: Member, edit tx: Tx, new: NewPlant) -> Created<Plant> {
  NewPlant { label, variety, origin, parent_id, started_on, can_spare, is_rooting } = new
  check_not_future("started_on", started_on)
  if is_rooting and not origin.makes_a_copy {
    fail error.with_field(error.bad_request("is only for a cutting or a division"), "is_rooting")
  }

  inherited_line_id = inherited_line(edit tx, origin, parent_id)
  Created(record(member, edit tx, Planting {
    label,
    variety,
    origin,
    parent_id,
    inherited_line_id,
    started_on,
    can_spare,
    has_rooted: not is_rooting,
  }))
}

// Records the piece that the member's household has received.
pub fn add_piece(member: Member, edit tx: Tx, request: Request) -> PlantId {
  parent = row.required(tx.find<Plant>(access.plants(), request.plant_id))

  // Earlier versions saved some varieties that are now refused as blank, such as "«»". If the
  // parent has one of those, `Variety.of` gives none, so that it isn't copied to a new plant.
  variety = Variety.of(parent.variety else "")
  piece = Planting {
    label: request.label,
    variety,
    origin: request.origin,
    parent_id: parent.id,
    inherited_line_id: parent.line_id,
    started_on: today(),
    can_spare: false,
    has_rooted: false,
  }

  record(member, edit tx, piece).id
}

// What's true of all of a line's plants. Only reads show it, so that a write needn't load the line.
data LineSummary { safety: Safety, identified_as: Text?, has_clash: Bool }
LineSummary is Json { writes_null = true }

data PlantView { plant: Flat<Plant>, line: LineSummary, replaced_by: PlantId? }
PlantView is Json { writes_null = true }

spec fn LineSummary.repeats(self, report: Report) -> Bool {
  @safety == report.safety
    and @identified_as == report.identified_as
    and @has_clash == report.has_clash
}

// `reports` has the line of each plant.
fn views_from(plants: [Plant], reports: [Report], successors: [Successor]) -> List<PlantView> {
  claim result.size == plants.size
  claim every at, view in result {
    view.plant == Flat(plants[at]) and any report in reports {
      report.id == plants[at].line_id and view.line.repeats(report)
    }
  }

  claim every at, view in result { view.replaced_by == successor_of(plants[at], successors) }

  summaries = Map.of(reports, report => {
    Report { id, safety, identified_as, has_clash, .. } = report
    (id, LineSummary { safety, identified_as, has_clash })
  })

  plants.map(plant => PlantView {
    plant: Flat(plant),
    line: summaries[plant.line_id],
    replaced_by: successor_of(plant, successors),
  })
}

fn load_successors(edit tx: Tx, ids: [PlantId]) -> List<Successor> {
  tx.all<Successor>("""
    select plant.id, household_id, line_id, plant.status, replaces_id
    from {access.requests()} join {access.plants()} on plant.id = request.new_plant_id
    where replaces_id = any({ids})
    """)
}

fn views_of(edit tx: Tx, plants: [Plant]) -> List<PlantView> {
  line_ids = Set.of(plants.map(plant => plant.line_id)).keys()
  reports = lines.reports_on(edit tx, line_ids)
  views_from(plants, reports, load_successors(edit tx, plants.map(plant => plant.id)))
}

data Filter is http.Query {
  household_id: HouseholdId? = none,
  line_id: PlantId? = none,
  parent_id: PlantId? = none,
  status: Status? = none,
  can_spare: Bool? = none,
}

fn list_plants(
  _: Reader,
  edit tx: Tx,
  _query: Only<Filter, owned.Wanted<100>>,
  filter: Filter,
  paging: owned.Wanted<100>,
) -> Page<PlantView> {
  var rows = access.plants()
  if filter.household_id is some(id) { rows = rows.where("household_id = {id}") }
  if filter.line_id is some(id) { rows = rows.where("line_id = {id}") }
  if filter.parent_id is some(id) { rows = rows.where("parent_id = {id}") }
  if filter.status is some(status) { rows = rows.where("status = {status}") }
  if filter.can_spare is some(can_spare) { rows = rows.where("can_spare = {can_spare}") }
  page = tx.page<Plant>(rows, "id", paging.page())
  Page { items: views_of(edit tx, page.items), next: page.next }
}

fn show_plant(_: Reader, edit tx: Tx, id: PlantId) -> PlantView {
  plant = error.found(tx.find<Plant>(access.plants(), id))
  views_of(edit tx, [plant])[0]
}

// Saves what `change` makes of one of the member's own plants. Another household's gets 404.
fn change_plant(
  member: Member,
  edit tx: Tx,
  id: PlantId,
  change: fn(edit Plant) fails error.Error,
) -> Plant {
  own = access.own_plants(member)
  before = error.found(tx.find<Plant>(own, id))
  var after = copy before
  change(edit after)

  check_is_alive_if_spared(after.status, after.can_spare)
  if after.started_on is some(start) and after.died_on is some(death) and death < start {
    fail error.conflict("A plant can't die before it has started.", code: "dates_out_of_order")
  }

  tx.save(own, before, after)
  after
}

// A null clears the variety or the date.
data Changes {
  label: Name? = none,
  variety: Variety?? = none,
  started_on: Date?? = none,
  can_spare: Bool? = none,
}

Changes is Json { null_is_none = false }

fn edit_plant(member: Member, edit tx: Tx, id: PlantId, body: http.Later<Changes>) -> Plant {
  change_plant(member, edit tx, id, plant => {
    changes = body.read()
    plant = Plant {
      ..plant,
      label: changes.label else plant.label,
      variety: changes.variety else plant.variety,
      started_on: changes.started_on else plant.started_on,
      can_spare: changes.can_spare else plant.can_spare,
    }

    check_not_future("started_on", plant.started_on)
  })
}

fn record_rooted(member: Member, edit tx: Tx, id: PlantId) -> Plant {
  change_plant(member, edit tx, id, plant => {
    if plant.status is :dead {
      fail error.conflict("A dead plant can't root.", code: "not_alive")
    }

    plant.set_has_rooted(true)
  })
}

// For a mistake. Requests for the plant stand, as they do whenever `can_spare` is cleared.
fn undo_rooted(member: Member, edit tx: Tx, id: PlantId) -> Plant {
  change_plant(member, edit tx, id, plant => {
    if plant.status is :dead {
      fail error.conflict("A dead plant can't go back to rooting.", code: "not_alive")
    }

    if plant.status is :alive and not plant.origin.makes_a_copy {
      fail error.conflict(
        "Only a cutting or a division can go back to rooting.",
        code: "not_a_piece",
      )
    }

    plant.set_has_rooted(false)
  })
}

data Death is Json { died_on: Date? = none }

fn record_death(member: Member, edit tx: Tx, id: PlantId, death: Death) -> Plant {
  check_not_future("died_on", death.died_on)
  dead = change_plant(member, edit tx, id, plant => {
    plant.set_died_on(death.died_on else plant.died_on else today())
  })

  // Promises stand, since the piece may already be cut.
  tx.execute("""
    update {access.requests_involving(member)} set status = 'lapsed'
    where plant_id = {id} and status = 'asked'
    """)

  dead
}

// For a mistake, or a plant that comes back from its roots.
fn undo_death(member: Member, edit tx: Tx, id: PlantId) -> Plant {
  change_plant(member, edit tx, id, plant => plant.set_died_on(none))
}

// Whether `id` is `ancestor_id` or comes from it, by links of any kind.
fn descends_from(edit tx: Tx, id: PlantId, ancestor_id: PlantId) -> Bool {
  row.required(tx.one<Bool>("""
    with recursive ancestor (id) as (
      select {id}::bigint
      union
      select plant.parent_id from {access.plants()} join ancestor on plant.id = ancestor.id)
    select exists (select from ancestor where id = {ancestor_id})
    """))
}

data Source is Json { origin: Origin, parent_id: PlantId? = none }

// For a mistake, or for a parent that was recorded after its offspring. This can split a line or
// join two, and each identification stays with the plant that was examined.
fn correct_origin(
  caller: MemberOrOrganizer,
  edit tx: Tx,
  id: PlantId,
  body: http.Later<Source>,
) -> Plant {
  rows = access.correctable_plants(caller, edit tx, id)
  source = body.read()
  _ = error.found(tx.find<Plant>(rows, id))
  line_id = inherited_line(edit tx, source.origin, source.parent_id)
  if source.parent_id is some(parent_id) and descends_from(edit tx, parent_id, id) {
    fail error.conflict("A plant can't be its own ancestor.", code: "own_ancestor")
  }

  row.required(tx.execute_one<Plant>("""
    update {rows}
    set origin = {source.origin}, parent_id = {source.parent_id}, inherited_line_id = {line_id}
    where id = {id} returning *
    """))
}

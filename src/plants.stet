// The routes by which a household keeps the record of its plants.
import error
import json { Json }
import time { Date }
import tzdata
import server/db { Page, Tx }
import server/http { Created }
import server/owned
import server/row
import server/verbs { Verbs }
import ./access { HouseholdId, Member, PlantId, Reader }
import ./names { Name }
import ./plant { Origin, Plant }

pub fn add_routes(edit router: http.Router<Text>) {
  router.change("POST /plants", add_plant)
  router.query("GET /plants", list_plants)
  router.query("GET /plants/:id", show_plant)
}

// This includes the dead ones. It's only there to keep one caller from filling the database.
const max_plants_per_household = 5000

const milan = tzdata.load("Europe/Rome") else panic("tzdata has Italy")

fn check_not_future(field: Str, day: Date?) {
  if day is some(given) and given > milan.to_local(Clock.now()).date {
    fail error.with_field(error.bad_request("can't be in the future"), field)
  }
}

// Checks that a plant of this origin may have this parent. Returns the line that it inherits, or
// none if it founds its own. The parent may be dead, since a cutting is often recorded late.
fn inherited_line(edit tx: Tx, origin: Origin, parent_id: PlantId?) -> PlantId? {
  if parent_id is none and not origin.makes_a_copy { return none }
  id = error.check_field("parent_id", parent_id, "is needed for a cutting or a division")
  if origin is :acquired {
    fail error.with_field(error.bad_request("can't be given for an acquired plant"), "parent_id")
  }

  parent = error.check_field("parent_id", tx.find<Plant>(access.plants(), id), "isn't a plant")
  if origin.makes_a_copy { parent.line_id } else { none }
}

data NewPlant is Json {
  label: Name,
  variety: Name? = none,
  origin: Origin,
  parent_id: PlantId? = none,
  started_on: Date? = none,
  can_spare: Bool = false,
}

fn add_plant(member: Member, edit tx: Tx, new: NewPlant) -> Created<Plant> {
  check_not_future("started_on", new.started_on)
  line_id = inherited_line(edit tx, new.origin, new.parent_id)
  own = access.own_plants(member)
  if row.required(tx.one<Int>("select count(*) from {own}")) >= max_plants_per_household {
    fail error.conflict(
      "A household can record {max_plants_per_household} plants.",
      code: "too_many_plants",
    )
  }

  Created(row.required(tx.execute_one<Plant>("""
    insert into {own}
      (household_id, label, variety, origin, parent_id, inherited_line_id, started_on, can_spare)
    values ({member.household_id}, {new.label}, {new.variety}, {new.origin}, {new.parent_id},
      {line_id}, {new.started_on}, {new.can_spare})
    returning *
    """)))
}

data Filter is http.Query {
  household_id: HouseholdId? = none,
  line_id: PlantId? = none,
  parent_id: PlantId? = none,
}

fn list_plants(_: Reader, edit tx: Tx, filter: Filter, paging: owned.Wanted<100>) -> Page<Plant> {
  var rows = access.plants()
  if filter.household_id is some(id) { rows = rows.where("household_id = {id}") }
  if filter.line_id is some(id) { rows = rows.where("line_id = {id}") }
  if filter.parent_id is some(id) { rows = rows.where("parent_id = {id}") }
  tx.page<Plant>(rows, "id", paging.page())
}

fn show_plant(_: Reader, edit tx: Tx, id: PlantId) -> Plant {
  error.found(tx.find<Plant>(access.plants(), id))
}

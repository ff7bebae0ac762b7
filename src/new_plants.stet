// How a plant gets into the record: its household adds it, or receives a piece that it asked for.
import error
import json { Json }
import time { Date }
import server/db { Tx }
import server/http { Created }
import server/row
import server/verbs { Verbs }
import ./access { Member, PlantId }
import ./plant { Origin, Plant, growing_status }
import ./plant_checks { check_is_alive_if_spared, check_not_future, inherited_line, today }
import ./request { Request }
import ./spelling { Name, Variety }

pub fn add_routes(edit router: http.Router<access.Bearer>) {
  router.change("POST /plants", add_plant)
}

// This includes the dead ones. It's only there to keep one caller from filling the database.
const max_plants_per_household = 5000

fn check_is_under_limit(member: Member, edit tx: Tx) {
  own = access.own_plants(member)
  if row.required(tx.one<Int>("select count(*) from {own}")) >= max_plants_per_household {
    fail error.conflict(
      "A household can record {max_plants_per_household} plants.",
      code: "too_many_plants",
    )
  }
}

// A plant that's about to be recorded. Its label isn't a `Name`, since a piece gets the one that's
// stored in its request.
data Planting {
  label: Text,
  variety: Text?,
  origin: Origin,
  parent_id: PlantId?,
  inherited_line_id: PlantId?,
  started_on: Date?,
  can_spare: Bool,
  has_rooted: Bool,
}

fn record(member: Member, edit tx: Tx, new: Planting) -> Plant {
  status = growing_status(new.has_rooted)
  check_is_alive_if_spared(status, new.can_spare)
  check_is_under_limit(member, edit tx)
  row.required(tx.execute_one<Plant>("""
    insert into {access.own_plants(member)}
      (household_id, label, variety, origin, parent_id, inherited_line_id, started_on, can_spare,
        status, has_rooted)
    values ({member.household_id}, {new.label}, {new.variety}, {new.origin}, {new.parent_id},
      {new.inherited_line_id}, {new.started_on}, {new.can_spare}, {status}, {new.has_rooted})
    returning *
    """))
}

data NewPlant is Json {
  label: Name,
  variety: Variety? = none,
  origin: Origin,
  parent_id: PlantId? = none,
  started_on: Date? = none,
  can_spare: Bool = false,
  is_rooting: Bool = false,
}

fn add_plant(member: Member, edit tx: Tx, new: NewPlant) -> Created<Plant> {
  NewPlant { label, variety, origin, parent_id, started_on, can_spare, is_rooting } = new
  check_not_future("started_on", started_on)
  if is_rooting and not origin.makes_a_copy {
    fail error.with_field(error.bad_request("is only for a cutting or a division"), "is_rooting")
  }

  inherited_line_id = inherited_line(edit tx, origin, parent_id)
  Created(record(member, edit tx, Planting {
    label,
    variety,
    origin,
    parent_id,
    inherited_line_id,
    started_on,
    can_spare,
    has_rooted: not is_rooting,
  }))
}

// Records the piece that the member's household has received.
pub fn add_piece(member: Member, edit tx: Tx, request: Request) -> PlantId {
  parent = row.required(tx.find<Plant>(access.plants(), request.plant_id))

  // Earlier versions saved some varieties that are now refused as blank, such as "«»". If the
  // parent has one of those, `Variety.of` gives none, so that it isn't copied to a new plant.
  variety = Variety.of(parent.variety else "")
  piece = Planting {
    label: request.label,
    variety,
    origin: request.origin,
    parent_id: parent.id,
    inherited_line_id: parent.line_id,
    started_on: today(),
    can_spare: false,
    has_rooted: false,
  }

  record(member, edit tx, piece).id
}

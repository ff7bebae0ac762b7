// The routes by which a household edits a plant, and says that it has rooted or died.
import error
import json { Json }
import time { Date }
import server/db { Tx }
import server/http
import server/verbs { Verbs }
import ./access { Member, PlantId }
import ./plant { Plant }
import ./plant_checks { check_is_alive_if_spared, check_not_future, today }
import ./spelling { Name, Variety }

pub fn add_routes(edit router: http.Router<access.Bearer>) {
  router.change("PATCH /plants/:id", edit_plant)
  router.change("PUT /plants/:id/rooted", record_rooted)
  router.change("DELETE /plants/:id/rooted", undo_rooted)
  router.change("PUT /plants/:id/death", record_death)
  router.change("DELETE /plants/:id/death", undo_death)
}

// Saves what `change` makes of one of the member's own plants. Another household's gets 404.
fn change_plant(
  member: Member,
  edit tx: Tx,
  id: PlantId,
  change: fn(edit Plant) fails error.Error,
) -> Plant {
  own = access.own_plants(member)
  before = error.found(tx.find<Plant>(own, id))
  var after = copy before
  change(edit after)

  check_is_alive_if_spared(after.status, after.can_spare)
  if after.started_on is some(start) and after.died_on is some(death) and death < start {
    fail error.conflict("A plant can't die before it has started.", code: "dates_out_of_order")
  }

  tx.save(own, before, after)
  after
}

// A null clears the variety or the date.
data Changes {
  label: Name? = none,
  variety: Variety?? = none,
  started_on: Date?? = none,
  can_spare: Bool? = none,
}

Changes is Json { null_is_none = false }

fn edit_plant(member: Member, edit tx: Tx, id: PlantId, body: http.Later<Changes>) -> Plant {
  change_plant(member, edit tx, id, plant => {
    changes = body.read()
    plant = Plant {
      ..plant,
      label: changes.label else plant.label,
      variety: changes.variety else plant.variety,
      started_on: changes.started_on else plant.started_on,
      can_spare: changes.can_spare else plant.can_spare,
    }

    check_not_future("started_on", plant.started_on)
  })
}

fn record_rooted(member: Member, edit tx: Tx, id: PlantId) -> Plant {
  change_plant(member, edit tx, id, plant => {
    if plant.status is :dead {
      fail error.conflict("A dead plant can't root.", code: "not_alive")
    }

    plant.set_has_rooted(true)
  })
}

// For a mistake. Requests for the plant stand, as they do whenever `can_spare` is cleared.
fn undo_rooted(member: Member, edit tx: Tx, id: PlantId) -> Plant {
  change_plant(member, edit tx, id, plant => {
    if plant.status is :dead {
      fail error.conflict("A dead plant can't go back to rooting.", code: "not_alive")
    }

    if plant.status is :alive and not plant.origin.makes_a_copy {
      fail error.conflict(
        "Only a cutting or a division can go back to rooting.",
        code: "not_a_piece",
      )
    }

    plant.set_has_rooted(false)
  })
}

data Death is Json { died_on: Date? = none }

fn record_death(member: Member, edit tx: Tx, id: PlantId, death: Death) -> Plant {
  check_not_future("died_on", death.died_on)
  dead = change_plant(member, edit tx, id, plant => {
    plant.set_died_on(death.died_on else plant.died_on else today())
  })

  // Promises stand, since the piece may already be cut.
  tx.execute("""
    update {access.requests_involving(member)} set status = 'lapsed'
    where plant_id = {id} and status = 'asked'
    """)

  dead
}

// For a mistake, or a plant that comes back from its roots.
fn undo_death(member: Member, edit tx: Tx, id: PlantId) -> Plant {
  change_plant(member, edit tx, id, plant => plant.set_died_on(none))
}

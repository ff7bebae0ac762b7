// The route that corrects a plant's origin.
import error
import json { Json }
import server/db { Tx }
import server/http
import server/row
import server/verbs { Verbs }
import ./access { MemberOrOrganizer, PlantId }
import ./plant { Origin, Plant }
import ./plant_checks { inherited_line }

pub fn add_routes(edit router: http.Router<access.Bearer>) {
  // A correction rewrites every copy below the plant, at some thousands a second.
  router.with(http.Options { time_limit: 2m }, group => {
    group.change("PUT /plants/:id/origin", correct_origin)
  })
}

// Whether `id` is `ancestor_id` or comes from it, by links of any kind.
fn descends_from(edit tx: Tx, id: PlantId, ancestor_id: PlantId) -> Bool {
  row.required(tx.one<Bool>("""
    with recursive ancestor (id) as (
      select {id}::bigint
      union
      select plant.parent_id from {access.plants()} join ancestor on plant.id = ancestor.id)
    select exists (select from ancestor where id = {ancestor_id})
    """))
}

data Source is Json { origin: Origin, parent_id: PlantId? = none }

// For a mistake, or for a parent that was recorded after its offspring. This can split a line or
// join two, and each identification stays with the plant that was examined.
fn correct_origin(
  caller: MemberOrOrganizer,
  edit tx: Tx,
  id: PlantId,
  body: http.Later<Source>,
) -> Plant {
  rows = access.correctable_plants(caller, edit tx, id)
  source = body.read()
  _ = error.found(tx.find<Plant>(rows, id))
  line_id = inherited_line(edit tx, source.origin, source.parent_id)
  if source.parent_id is some(parent_id) and descends_from(edit tx, parent_id, id) {
    fail error.conflict("A plant can't be its own ancestor.", code: "own_ancestor")
  }

  row.required(tx.execute_one<Plant>("""
    update {rows}
    set origin = {source.origin}, parent_id = {source.parent_id}, inherited_line_id = {line_id}
    where id = {id} returning *
    """))
}

// The route that suggests new keepers for a line that's at risk.
import error
import json { Json }
import server/db { Tx }
import server/http
import server/verbs { Verbs }
import ./access { HouseholdId, PlantId, Reader }
import ./plant { Plant }
import ./safety { Safety, safety_of }
import ./stored_lines
import ./suggestions { Balcony, Suggestion, suggestions_for }

pub fn add_routes(edit router: http.Router<access.Bearer>) {
  router.query("GET /lines/:id/new-keepers", list_new_keepers)
}

data NewKeepers is Json {
  safety: Safety,
  spare_plant_ids: List<PlantId>,  // The copies that a piece could come from.
  items: List<Suggestion>,
}

fn new_keepers_for(copies: [Plant], askers: [HouseholdId], balconies: [Balcony]) -> NewKeepers {
  claim result.safety == safety_of(copies)
    and result.items == suggestions_for(copies, askers, balconies)
  claim every id: PlantId {
    result.spare_plant_ids.has(id)
      == any pot in copies { pot.id == id and pot.status is :alive and pot.can_spare }
  }

  NewKeepers {
    safety: safety_of(copies),
    spare_plant_ids: copies.filter(pot => pot.is_on_offer()).map(pot => pot.id),
    items: suggestions_for(copies, askers, balconies),
  }
}

fn list_new_keepers(reader: Reader, edit tx: Tx, id: PlantId) -> NewKeepers {
  [line] = stored_lines.load(edit tx, [id]) else fail error.not_found()
  balconies = tx.all<Balcony>("""
    select household.*, (
      select count(*) from {access.plants()}
      where plant.household_id = household.id and plant.status = 'alive') as living_plants
    from {access.households(reader)}
    """)

  askers = stored_lines.askers_by_line(edit tx, [id])
  new_keepers_for(line.copies, askers.get(id) else [], balconies)
}

// Plants for the tests that need no server.
import ./access { HouseholdId, PlantId }
import ./plant { Origin, Plant }

// A living plant that can spare a piece, in a household of its own.
pub fn pot(id: Int, origin: Origin = :acquired, parent_id: Int? = none) -> Plant {
  Plant {
    id: PlantId(id),
    household_id: HouseholdId(id),
    label: "rosemary",
    variety: none,
    origin,
    parent_id: parent_id.map(parent => PlantId(parent)),
    line_id: PlantId(0),  // The walk goes by the links alone.
    started_on: none,
    status: :alive,
    died_on: none,
    can_spare: true,
  }
}

pub fn ids_of(plants: [Plant]) -> List<Int> { plants.map(plant => plant.id.value) }

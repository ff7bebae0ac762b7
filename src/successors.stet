// Which piece has made a loss good, which the API shows as `replaced_by`. It isn't stored, so it
// follows every death, departure and correction.
import sql { Row }
import ./access { HouseholdId, PlantId }
import ./plant { Plant, Status }

// A plant that was made by a request that named a lost one.
pub data Successor is Row {
  id: PlantId,
  household_id: HouseholdId,
  line_id: PlantId,
  status: Status,
  replaces_id: PlantId,
}

spec fn makes_good(one: Successor, lost: Plant) -> Bool {
  one.replaces_id == lost.id
    and one.status is :alive
    and one.household_id == lost.household_id
    and one.line_id == lost.line_id
}

// The one that makes the loss good today. `successors` may have those of any plants, in any order.
pub fn successor_of(lost: Plant, successors: [Successor]) -> PlantId? {
  claim (result is not none)
    == (lost.status is :dead and any one in successors { makes_good(one, lost) })
  claim if result is some(id) {
    (any one in successors { one.id == id and makes_good(one, lost) }) and every one in successors {
      if makes_good(one, lost) { id.value <= one.id.value }
    }
  }

  // Nobody is told that a loss is made good by a piece that's gone or has no roots, by a
  // neighbor's pot or by a different plant.
  claim if result is some(id) and successors.all_distinct(one => one.id) {
    every one in successors {
      if one.status is :rooting | :dead | :departed
          or one.household_id != lost.household_id
          or one.line_id != lost.line_id {
        one.id != id
      }
    }
  }

  if lost.status is not :dead { return none }

  // They were in one line when the piece was asked for, but a correction may have parted them.
  fitting = successors.filter(one => {
    one.replaces_id == lost.id
      and one.status is :alive
      and one.household_id == lost.household_id
      and one.line_id == lost.line_id
  })

  fitting.min_by(one => one.id.value)?.id
}

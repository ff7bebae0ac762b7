// One household's request for a piece of another's plant.
import json { Json }
import sql { Row }
import ./access { HouseholdId, PlantId, RequestId }
import ./plant { Origin }

pub type Status = asked | promised | declined | cancelled | received | lapsed
pub Status is Json
pub Status is Row

pub data Request is Row {
  id: RequestId,
  plant_id: PlantId,
  giver_id: HouseholdId,
  asker_id: HouseholdId,
  label: Text,  // For the new pot.
  origin: Origin,
  status: Status,
  new_plant_id: PlantId?,
}

pub Request is Json { writes_null = true }

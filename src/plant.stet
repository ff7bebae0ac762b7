// One pot, and how it came to be.
import json { Json }
import sql { Row }
import time { Date }
import ./access { HouseholdId, PlantId }

// A cutting or a division is the same plant as its parent, while a seedling is something new.
// `acquired` is anything else from outside the exchange.
pub table Origin | makes_a_copy: Bool {
  acquired       | false
  cutting        | true
  division       | true
  sowing         | false
}

pub Origin is Json
pub Origin is Row

// A departed plant was alive when its household left the exchange. Like a dead one, it still links
// its relatives, but nobody can get a piece of it.
pub type Status = alive | dead | departed
pub Status is Json
pub Status is Row

pub data Plant is Row {
  id: PlantId,
  household_id: HouseholdId,
  label: Text,     // What the household calls this pot, such as "Nonna's rosemary".
  variety: Text?,  // What the household believes it is.
  origin: Origin,
  parent_id: PlantId?,
  line_id: PlantId,  // The plant that founded its line, which may be itself.
  started_on: Date?,
  status: Status,
  died_on: Date?,
  can_spare: Bool,
}

pub Plant is Json { writes_null = true }

pub fn Plant.is_on_offer(self) -> Bool { @status is :alive and @can_spare }

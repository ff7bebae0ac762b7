// One pot, and how it came to be.
import json { Json }
import sql { Row }
import time { Date }
import server/row_ids
import ./access { HouseholdId, PlantId }

// A cutting or a division is the same plant as its parent, while a seedling is something new.
// `acquired` is anything else from outside the exchange.
pub table Origin | makes_a_copy: Bool {
  acquired       | false
  cutting        | true
  division       | true
  sowing         | false
}

pub Origin is Json
pub Origin is Row

// A rooting plant is a piece that has no roots yet. A departed one was alive or rooting when its
// household left the exchange. Like a dead plant, each links its relatives but doesn't count as
// living, and nobody can get a piece of it.
pub type Status = rooting | alive | dead | departed
pub Status is Json
pub Status is Row

pub data Plant is Row {
  id: PlantId,
  household_id: HouseholdId,
  label: Text,     // What the household calls this pot, such as "Nonna's rosemary".
  variety: Text?,  // What the household believes it is.
  origin: Origin,
  parent_id: PlantId?,
  line_id: PlantId,  // The plant that founded its line, which may be itself.
  started_on: Date?,
  status: Status,
  died_on: Date?,
  can_spare: Bool,
  has_rooted: Bool = true,  // It says which status a dead or departed plant goes back to.
}

pub Plant is Json {
  writes_null = true
  skip has_rooted
}

pub Plant is row_ids.Searchable { skip has_rooted }

// The status of a plant that's neither dead nor departed.
pub fn growing_status(has_rooted: Bool) -> Status {
  if has_rooted { :alive } else { :rooting }
}

pub fn Plant.is_on_offer(self) -> Bool { @status is :alive and @can_spare }

// These two keep `status` and `can_spare` in step with what a household says of its plant. It has
// to be in the exchange to say anything, so the plant is never a departed one.

pub fn Plant.set_has_rooted(edit self, has_rooted: Bool) {
  @has_rooted = has_rooted
  @update_status()
}

// With none, it isn't dead.
pub fn Plant.set_died_on(edit self, day: Date?) {
  @died_on = day
  @update_status()
}

fn Plant.update_status(edit self) {
  @status = if @died_on is none { growing_status(@has_rooted) } else { :dead }
  if @status is not :alive { @can_spare = false }
}

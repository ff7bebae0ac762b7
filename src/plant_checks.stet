// The checks that apply both to a new plant and to a change of one.
import error
import time { Date }
import tzdata
import server/db { Tx }
import ./access { PlantId }
import ./plant { Origin, Plant, Status }

const milan = tzdata.load("Europe/Rome") else panic("tzdata has Italy")

pub fn today() -> Date { milan.to_local(Clock.now()).date }

pub fn check_not_future(field: Str, day: Date?) {
  if day is some(given) and given > today() {
    fail error.with_field(error.bad_request("can't be in the future"), field)
  }
}

// Checks that a plant of this origin may have this parent. Returns the line that it inherits, or
// none if it founds its own. The parent may be dead, since a cutting is often recorded late.
pub fn inherited_line(edit tx: Tx, origin: Origin, parent_id: PlantId?) -> PlantId? {
  if parent_id is none and not origin.makes_a_copy { return none }
  id = error.check_field("parent_id", parent_id, "is needed for a cutting or a division")
  if origin is :acquired {
    fail error.with_field(error.bad_request("can't be given for an acquired plant"), "parent_id")
  }

  parent = error.check_field("parent_id", tx.find<Plant>(access.plants(), id), "isn't a plant")
  if origin.makes_a_copy { parent.line_id } else { none }
}

pub fn check_is_alive_if_spared(status: Status, can_spare: Bool) {
  if can_spare and status is not :alive {
    fail error.conflict("Only a living plant can spare a piece.", code: "not_alive")
  }
}

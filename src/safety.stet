// How near a line is to being lost, and who is saving it.
import json { Json }
import ./access { HouseholdId }
import ./plant { Plant }

pub type Safety = lost | at_risk | safe
pub Safety is Json

// The households that have a living copy.
pub fn keepers_of(copies: [Plant]) -> Set<HouseholdId> {
  claim every id: HouseholdId {
    result.has(id) == any pot in copies { pot.status is :alive and pot.household_id == id }
  }

  Set.of(copies.filter_map(pot => if pot.status is :alive { pot.household_id } else { none }))
}

pub fn safety_of(copies: [Plant]) -> Safety {
  claim (result is :lost) == every pot in copies { pot.status is not :alive }

  // It's safe just when no one balcony could take the whole line with it.
  claim (result is :safe) == any a in copies {
    any b in copies {
      a.status is :alive and b.status is :alive and a.household_id != b.household_id
    }
  }

  match keepers_of(copies).size {
    0 => :lost
    1 => :at_risk
    else => :safe
  }
}

pub spec fn is_rescuer(id: HouseholdId, copies: [Plant], askers: [HouseholdId]) -> Bool {
  (askers.has(id) or any pot in copies { pot.status is :rooting and pot.household_id == id })
    and every pot in copies { pot.status is not :alive or pot.household_id != id }
}

// The households that may become keepers. `askers` have an open request for one of the copies.
pub fn rescuers_of(copies: [Plant], askers: [HouseholdId]) -> Set<HouseholdId> {
  claim every id: HouseholdId { result.has(id) == is_rescuer(id, copies, askers) }

  rooting = copies.filter_map(pot => if pot.status is :rooting { pot.household_id } else { none })
  keepers = keepers_of(copies)
  Set.of((rooting + askers).filter(id => not keepers.has(id)))
}

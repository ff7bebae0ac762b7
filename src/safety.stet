// How near a line is to being lost.
import json { Json }
import ./access { HouseholdId }
import ./plant { Plant }

pub type Safety = lost | at_risk | safe
pub Safety is Json

// The households that have a living copy.
pub fn keepers_of(copies: [Plant]) -> Set<HouseholdId> {
  claim every id: HouseholdId {
    result.has(id) == any pot in copies { pot.status is :alive and pot.household_id == id }
  }

  Set.of(copies.filter_map(pot => if pot.status is :alive { pot.household_id } else { none }))
}

pub fn safety_of(copies: [Plant]) -> Safety {
  claim (result is :lost) == every pot in copies { pot.status is not :alive }

  // It's safe just when no one balcony could take the whole line with it.
  claim (result is :safe) == any a in copies {
    any b in copies {
      a.status is :alive and b.status is :alive and a.household_id != b.household_id
    }
  }

  match keepers_of(copies).size {
    0 => :lost
    1 => :at_risk
    else => :safe
  }
}

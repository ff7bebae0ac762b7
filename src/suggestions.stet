// Chooses who should be asked to take a piece of a line that's at risk.
import json { Json }
import sql { Row }
import ./access { Household, HouseholdId }
import ./plant { Plant }
import ./safety { keepers_of, rescuers_of, safety_of }
import ./spelling { key_of }

const max_suggestions = 10

// A household, and how many living plants it has of any line.
pub data Balcony is Row { household: Household, living_plants: Int }

pub data Suggestion is Json {
  household: Household,
  has_lost_it_before: Bool,
  is_near_keeper: Bool,
  living_plants: Int,
}

// It has room, and has no living copy, no rooting piece and no request for one.
spec fn could_take(household: Household, copies: [Plant], askers: [HouseholdId]) -> Bool {
  household.has_room and not askers.has(household.id) and every pot in copies {
    pot.status is :dead | :departed or pot.household_id != household.id
  }
}

// Two neighborhoods are the same just when they would be as names of plants.
spec fn is_near_keeper(household: Household, copies: [Plant], balconies: [Balcony]) -> Bool {
  any keeper in balconies {
    (any pot in copies {
      pot.status is :alive and pot.household_id == keeper.household.id
    }) and key_of(keeper.household.neighborhood) == key_of(household.neighborhood)
  }
}

// It's about one of these balconies, and what it says of that one is so.
spec fn is_accurate(suggestion: Suggestion, copies: [Plant], balconies: [Balcony]) -> Bool {
  household = suggestion.household
  (any balcony in balconies {
    balcony.household == household and balcony.living_plants == suggestion.living_plants
  })
    and suggestion.has_lost_it_before == (any pot in copies { pot.household_id == household.id })
    and if has_no_repeats(balconies) {
      suggestion.is_near_keeper == is_near_keeper(household, copies, balconies)
    }
}

spec fn has_no_repeats(balconies: [Balcony]) -> Bool {
  balconies.all_distinct(balcony => balcony.household.id)
}

spec fn is_likelier(a: Suggestion, b: Suggestion) -> Bool {
  if a.has_lost_it_before != b.has_lost_it_before { return b.has_lost_it_before }
  if a.is_near_keeper != b.is_near_keeper { return a.is_near_keeper }
  a.living_plants < b.living_plants
}

// The best are those where it hasn't died before, then the keeper's neighbors, who can easily fetch
// a piece, and then those with the fewest plants to look after.
fn Suggestion.rank(self) -> (Bool, Bool, Int, Int) {
  (@has_lost_it_before, not @is_near_keeper, @living_plants, @household.id.value)
}

// `balconies` includes the keeper's, and `askers` have an open request for one of the copies. There
// are no suggestions unless the line is at risk.
pub fn suggestions_for(
  copies: [Plant],
  askers: [HouseholdId],
  balconies: [Balcony],
) -> List<Suggestion> {
  claim if safety_of(copies) is not :at_risk { result.is_empty() }
  claim every suggestion in result { could_take(suggestion.household, copies, askers) }

  claim every suggestion in result { is_accurate(suggestion, copies, balconies) }

  // A full list is ten different households.
  claim result.size <= 10
  claim if has_no_repeats(balconies) { result.all_distinct(suggestion => suggestion.household.id) }

  // Unless the list is full, nobody who could help is left out.
  claim if safety_of(copies) is :at_risk and result.size < 10 {
    every balcony in balconies {
      if could_take(balcony.household, copies, askers) {
        any suggestion in result { suggestion.household == balcony.household }
      }
    }
  }

  // The likeliest come first, and nobody who was left out is likelier than someone who is listed.
  claim every later in 0..result.size {
    every earlier in 0..later { not is_likelier(result[later], result[earlier]) }
  }

  claim every other: Suggestion {
    if has_no_repeats(balconies)
        and is_accurate(other, copies, balconies)
        and could_take(other.household, copies, askers)
        and not result.has(other) {
      every listed in result { not is_likelier(other, listed) }
    }
  }

  if safety_of(copies) is not :at_risk { return [] }
  keepers = keepers_of(copies)
  keeper = balconies.first_where(balcony => keepers.has(balcony.household.id))
    else panic("the keeper is one of the households")

  neighborhood = key_of(keeper.household.neighborhood)
  rescuers = rescuers_of(copies, askers)
  have_had_it = Set.of(copies.map(pot => pot.household_id))
  var suggestions = balconies
    .filter(balcony => {
      Household { id, has_room, .. } = balcony.household
      has_room and not keepers.has(id) and not rescuers.has(id)
    })
    .map(balcony => Suggestion {
      household: balcony.household,
      has_lost_it_before: have_had_it.has(balcony.household.id),
      is_near_keeper: key_of(balcony.household.neighborhood) == neighborhood,
      living_plants: balcony.living_plants,
    })

  prove if has_no_repeats(balconies) {
    suggestions.all_distinct(suggestion => suggestion.household.id)
  }

  prove every other: Suggestion {
    if has_no_repeats(balconies)
        and is_accurate(other, copies, balconies)
        and could_take(other.household, copies, askers) {
      suggestions.has(other)
    }
  } by {
    prove any one in suggestions {
      one.household == other.household and one.living_plants == other.living_plants
    }

    prove every one in suggestions { is_accurate(one, copies, balconies) }
  }

  suggestions.sort_by(suggestion => suggestion.rank())
  suggestions.truncate(max_suggestions)
  suggestions
}

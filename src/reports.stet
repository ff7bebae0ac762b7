// All that's said of a line: how safe it is, what it's called, and whether its names clash.
import json { Json }
import ./access { HouseholdId, PlantId }
import ./line_names {
  Identification, Usage, agreed_name, carried_across, lists_the_names, names_differ, usages_of,
}
import ./lineage { Line, crosses_no_sowing, has_unique_ids, is_chain, is_family_tree, is_sown_from }
import ./plant { Plant }
import ./safety { Safety, is_rescuer, keepers_of, rescuers_of, safety_of }
import ./spelling { key_of }

pub data Report {
  id: PlantId,
  label: Text,  // The founder's.
  safety: Safety,
  keepers: List<HouseholdId>,
  rescuers: List<HouseholdId>,
  living_plants: Int,
  identified_as: Text?,
  identifications: List<Identification>,
  has_clash: Bool,
  names: List<Usage>,
}

pub Report is Json { writes_null = true }

spec fn are_agreed(identifications: [Identification]) -> Bool {
  every a in identifications {
    every b in identifications { key_of(a.name) == key_of(b.name) }
  }
}

// That plant was sown from one of the line's, or one of the line's was sown from it.
spec fn is_across_a_sowing(id: PlantId, line: Line, plants: [Plant]) -> Bool {
  any other in plants {
    other.id == id
      and any pot in line.copies { is_sown_from(other, pot) or is_sown_from(pot, other) }
  }
}

// `made` may have any identifications, of this line or of others. `askers` have an open request for
// one of its plants.
pub fn report_on(line: Line, made: [Identification], askers: [HouseholdId]) -> Report {
  claim result.id == line.copies[0].id and result.label == line.copies[0].label
  claim result.living_plants == line.copies.count(pot => pot.status is :alive)

  // Safety is counted in households, each of them once.
  claim result.keepers.all_distinct(id => id)
  claim every id: HouseholdId {
    result.keepers.has(id)
      == any pot in line.copies { pot.status is :alive and pot.household_id == id }
  }

  claim (result.safety is :lost) == (result.keepers.size == 0)
  claim (result.safety is :safe) == (result.keepers.size >= 2)

  // Its rescuers are listed once each, in ascending order.
  claim every id: HouseholdId {
    result.rescuers.has(id) == is_rescuer(id, line.copies, askers)
  }

  claim every at in 1..result.rescuers.size {
    result.rescuers[at - 1].value < result.rescuers[at].value
  }

  // However many are rescuing it, it isn't safe while one household has all its rooted, living
  // pots.
  claim every id: HouseholdId {
    if every pot in line.copies {
      pot.household_id == id or pot.status is :rooting | :dead | :departed
    } {
      result.safety is not :safe
    }
  }

  // It has just the identifications of its own plants, and has their name if they all agree.
  claim every one: Identification {
    result.identifications.has(one)
      == (made.has(one) and any pot in line.copies { pot.id == one.plant_id })
  }

  claim (result.identified_as is not none)
    == (result.identifications.size > 0 and are_agreed(result.identifications))
  claim if result.identified_as is some(name) {
    any one in result.identifications { one.name == name }
  }

  // What an expert said of a seedling never names its parent's line, nor the other way around.
  claim every plants: List<Plant> {
    if is_family_tree(plants) and every pot in line.copies { plants.has(pot) } {
      every one in result.identifications { not is_across_a_sowing(one.plant_id, line, plants) }
    }
  }

  // It's flagged just when it has two names, so neither the experts' nor a household's wins
  // silently.
  claim lists_the_names(result.names, line.copies, result.identifications)
  claim result.has_clash == (result.names.size >= 2)
  claim result.has_clash == names_differ(line.copies, result.identifications)
  claim result.has_clash or are_agreed(result.identifications)
  claim if result.identified_as is some(name) and not result.has_clash {
    every pot in line.copies {
      if pot.status is :alive and pot.variety is some(variety) { key_of(variety) == key_of(name) }
    }
  }

  prove every plants: List<Plant> {
    if is_family_tree(plants) and every pot in line.copies { plants.has(pot) } {
      crosses_no_sowing(line.copies)
    }
  } by {
    lineage.no_sowing_is_crossed(line, plants)
  }

  founder = line.copies[0]
  identifications = carried_across(line.copies, made)
  names = usages_of(line.copies, identifications)
  proof line_names.two_names_clash(names, line.copies, identifications)
  Report {
    id: founder.id,
    label: founder.label,
    safety: safety_of(line.copies),
    keepers: keepers_of(line.copies).keys().sorted_by(id => id.value),
    rescuers: rescuers_of(line.copies, askers).keys().sorted_by(id => id.value),
    living_plants: line.copies.count(plant => plant.status is :alive),
    identified_as: agreed_name(identifications),
    identifications,
    has_clash: names.size >= 2,
    names,
  }
}

// An identification reaches every copy, whatever chain leads there and whoever on it has died.
pub proof fn no_copy_goes_unnamed(
  plants: [Plant],
  made: [Identification],
  askers: [HouseholdId],
  chain: [Plant],
) {
  require has_unique_ids(plants) and is_chain(chain), every link in chain { plants.has(link) }
  require chain.size > 0
  claim every one in made {
    if one.plant_id == chain[chain.size - 1].id {
      report_on(Line.around(chain[0], plants), made, askers).identifications.has(one)
    }
  }

  lineage.no_copy_is_missed(Line.around(chain[0], plants).copies, plants, chain)
}

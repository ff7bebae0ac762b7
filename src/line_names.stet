// What a line is called by its experts and its keepers.
import json { Json }
import sql { Row }
import ./access { IdentificationId, MemberId, PlantId }
import ./spelling as names { key_of }
import ./plant { Plant }

// An expert's word on the one plant that they examined.
pub data Identification is Row {
  id: IdentificationId,
  plant_id: PlantId,
  expert_id: MemberId,
  name: Text,
  note: Text?,
  made_at: Moment,
}

pub Identification is Json { writes_null = true }

// The identifications that hold for all of these copies, in the order given.
pub fn carried_across(copies: [Plant], made: [Identification]) -> List<Identification> {
  claim every one: Identification {
    result.has(one) == (made.has(one) and any pot in copies { pot.id == one.plant_id })
  }

  ids = Set.of(copies.map(pot => pot.id))
  made.filter(identification => ids.has(identification.plant_id))
}

// The name that all of these give, as the first spells it. It's none if any two differ.
pub fn agreed_name(identifications: [Identification]) -> Text? {
  claim if result is some(name) {
    (any one in identifications { one.name == name })
      and every one in identifications { key_of(one.name) == key_of(name) }
  }

  claim if result is none and identifications.size > 0 {
    any one in identifications { key_of(one.name) != key_of(identifications[0].name) }
  }

  first = try identifications.first()
  key = key_of(first.name)
  if identifications.all(one => key_of(one.name) == key) { first.name } else { none }
}

// ## The names in use

// A dead plant's variety doesn't count, but what an expert said of it does.
spec fn goes_by(copies: [Plant], identifications: [Identification], name: Text) -> Bool {
  (any pot in copies { pot.status is :alive and pot.variety == name })
    or any one in identifications { one.name == name }
}

// One use of a name for a plant, by an expert or else by the plant's own household.
data Mention { name: Text, plant_id: PlantId, expert_id: MemberId? = none }

fn mentions_in(copies: [Plant], identifications: [Identification]) -> List<Mention> {
  claim every mention in result { goes_by(copies, identifications, mention.name) }
  claim every name: Text {
    if goes_by(copies, identifications, name) {
      any mention in result { mention.name == name }
    }
  }

  claim every id: MemberId {
    every name: Text {
      is_given_by(id, name, identifications) == any mention in result {
        mention.expert_id == some(id) and key_of(mention.name) == key_of(name)
      }
    }
  }

  claim every id: PlantId {
    every name: Text {
      is_used_for(id, name, copies) == any mention in result {
        mention.expert_id is none
          and mention.plant_id == id
          and key_of(mention.name) == key_of(name)
      }
    }
  }

  by_experts = identifications.map(one => {
    Mention { name: one.name, plant_id: one.plant_id, expert_id: one.expert_id }
  })

  by_keepers = copies.filter_map(pot => {
    if pot.status is :alive { Mention { name: try pot.variety, plant_id: pot.id } } else { none }
  })

  by_experts + by_keepers
}

// A name, with the experts who gave it and the living plants whose households use it.
pub data Usage is Json { name: Text, expert_ids: List<MemberId>, plant_ids: List<PlantId> }

spec fn is_given_by(expert_id: MemberId, name: Text, identifications: [Identification]) -> Bool {
  any one in identifications {
    one.expert_id == expert_id and key_of(one.name) == key_of(name)
  }
}

spec fn is_used_for(plant_id: PlantId, name: Text, copies: [Plant]) -> Bool {
  any pot in copies {
    pot.id == plant_id
      and pot.status is :alive
      and pot.variety is some(variety)
      and key_of(variety) == key_of(name)
  }
}

// Every name that the copies go by is listed once, as somebody spells it, with just those who use
// it.
pub spec fn lists_the_names(
  usages: [Usage],
  copies: [Plant],
  identifications: [Identification],
) -> Bool {
  usages.all_distinct(usage => key_of(usage.name))
    and (every usage in usages { goes_by(copies, identifications, usage.name) })
    and (every name: Text {
      if goes_by(copies, identifications, name) {
        any usage in usages { key_of(usage.name) == key_of(name) }
      }
    })
    and (every usage in usages {
      every id: MemberId {
        usage.expert_ids.has(id) == is_given_by(id, usage.name, identifications)
      }
    })
    and (every usage in usages {
      every id: PlantId {
        usage.plant_ids.has(id) == is_used_for(id, usage.name, copies)
      }
    })
}

// `same` is all the mentions of one name.
spec fn is_group(same: [Mention], mentions: [Mention]) -> Bool {
  same.size > 0
    and (every mention in same {
      mentions.has(mention) and key_of(mention.name) == key_of(same[0].name)
    })
    and every mention in mentions {
      if key_of(mention.name) == key_of(same[0].name) { same.has(mention) }
    }
}

fn group_by_name(mentions: [Mention]) -> List<List<Mention>> {
  claim every same in result { is_group(same, mentions) }
  claim every mention in mentions {
    any same in result { same.has(mention) }
  }

  claim every later in 0..result.size {
    every earlier in 0..later {
      key_of(result[earlier][0].name) != key_of(result[later][0].name)
    }
  }

  // A key is slow to work out, and most mentions share a spelling.
  spellings = Set.of(mentions.map(mention => mention.name)).keys()
  keys = Map.of(spellings, spelling => (spelling, key_of(spelling)))
  prove every mention in mentions { keys.get(mention.name) == some(key_of(mention.name)) }
  groups = mentions.group_by(mention => keys[mention.name])
  prove every _, same in groups {
    every mention in same { mentions.has(mention) }
  }

  prove every key, same in groups {
    every mention in same { key_of(mention.name) == key }
  }

  prove every key, same in groups { same.size > 0 and key_of(same[0].name) == key }
  prove every key, same in groups {
    every mention in mentions {
      if key_of(mention.name) == key { same.has(mention) }
    }
  }

  groups.values()
}

// It has just those who use its name, in any spelling.
spec fn sums_up(usage: Usage, mentions: [Mention]) -> Bool {
  (every id: MemberId {
    usage.expert_ids.has(id) == any mention in mentions {
      mention.expert_id == some(id) and key_of(mention.name) == key_of(usage.name)
    }
  })
    and every id: PlantId {
      usage.plant_ids.has(id) == any mention in mentions {
        mention.expert_id is none
          and mention.plant_id == id
          and key_of(mention.name) == key_of(usage.name)
      }
    }
}

fn usage_in(same: [Mention]) -> Usage {
  require same.size > 0
  claim result.name == same[0].name
  claim every mentions: List<Mention> {
    if is_group(same, mentions) { sums_up(result, mentions) }
  }

  expert_ids = Set.of(same.filter_map(mention => mention.expert_id)).keys()
  plant_ids = same.filter(mention => mention.expert_id is none).map(mention => mention.plant_id)
  prove every id: MemberId {
    expert_ids.has(id) == any mention in same { mention.expert_id == some(id) }
  }

  prove every id: PlantId {
    plant_ids.has(id)
      == any mention in same { mention.expert_id is none and mention.plant_id == id }
  }

  Usage { name: same[0].name, expert_ids, plant_ids }
}

pub fn usages_of(copies: [Plant], identifications: [Identification]) -> List<Usage> {
  claim lists_the_names(result, copies, identifications)

  mentions = mentions_in(copies, identifications)
  usages = group_by_name(mentions).map(same => usage_in(same))
  prove every usage in usages { goes_by(copies, identifications, usage.name) }
  prove every usage in usages { sums_up(usage, mentions) }
  usages
}

// ## Clashes

pub spec fn names_differ(copies: [Plant], identifications: [Identification]) -> Bool {
  any a: Text {
    any b: Text {
      goes_by(copies, identifications, a)
        and goes_by(copies, identifications, b)
        and key_of(a) != key_of(b)
    }
  }
}

pub proof fn two_names_clash(usages: [Usage], copies: [Plant], identifications: [Identification]) {
  require lists_the_names(usages, copies, identifications)
  claim (usages.size >= 2) == names_differ(copies, identifications)
}

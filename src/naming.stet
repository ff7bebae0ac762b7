// What a line is called.
import json { Json }
import sql { Row }
import ./access { IdentificationId, MemberId, PlantId }
import ./names { key_of }
import ./plant { Plant }

// An expert's word on the one plant that they examined.
pub data Identification is Row {
  id: IdentificationId,
  plant_id: PlantId,
  expert_id: MemberId,
  name: Text,
  note: Text?,
  made_at: Moment,
}

pub Identification is Json { writes_null = true }

// The identifications that hold for all of these copies, in the order given.
pub fn carried_across(copies: [Plant], made: [Identification]) -> List<Identification> {
  claim every one: Identification {
    result.has(one) == (made.has(one) and any pot in copies { pot.id == one.plant_id })
  }

  ids = Set.of(copies.map(pot => pot.id))
  made.filter(identification => ids.has(identification.plant_id))
}

// The name that all of these give, as the first spells it. It's none if any two differ.
pub fn agreed_name(identifications: [Identification]) -> Text? {
  claim if result is some(name) {
    (any one in identifications { one.name == name })
      and every one in identifications { key_of(one.name) == key_of(name) }
  }

  claim if result is none and identifications.size > 0 {
    any one in identifications { key_of(one.name) != key_of(identifications[0].name) }
  }

  first = try identifications.first()
  key = key_of(first.name)
  if identifications.all(one => key_of(one.name) == key) { first.name } else { none }
}

// ## Clashes

// A dead plant's variety doesn't count, but what an expert said of it does.
spec fn goes_by(copies: [Plant], identifications: [Identification], name: Text) -> Bool {
  (any pot in copies { pot.status is :alive and pot.variety == name })
    or any one in identifications { one.name == name }
}

// One use of a name for a plant, by an expert or else by the plant's own household.
data Mention { name: Text, plant_id: PlantId, expert_id: MemberId? = none }

fn mentions_in(copies: [Plant], identifications: [Identification]) -> List<Mention> {
  claim every mention in result { goes_by(copies, identifications, mention.name) }
  claim every name: Text {
    if goes_by(copies, identifications, name) {
      any mention in result { mention.name == name }
    }
  }

  by_experts = identifications.map(one => {
    Mention { name: one.name, plant_id: one.plant_id, expert_id: one.expert_id }
  })

  by_keepers = copies.filter_map(pot => {
    if pot.status is :alive { Mention { name: try pot.variety, plant_id: pot.id } } else { none }
  })

  by_experts + by_keepers
}

pub fn has_clash(copies: [Plant], identifications: [Identification]) -> Bool {
  claim result == any a: Text {
    any b: Text {
      goes_by(copies, identifications, a)
        and goes_by(copies, identifications, b)
        and key_of(a) != key_of(b)
    }
  }

  spellings = Set.of(mentions_in(copies, identifications).map(mention => mention.name)).keys()
  key = key_of(spellings.first() else return false)
  spellings.any(spelling => key_of(spelling) != key)
}

// A name, with the experts who gave it and the living plants whose households use it.
pub data Usage is Json { name: Text, expert_ids: List<MemberId>, plant_ids: List<PlantId> }

pub fn usages_of(copies: [Plant], identifications: [Identification]) -> List<Usage> {
  var keys = Map<Text, Text>()  // A key is slow to work out, and most mentions share a spelling.
  by_key = mentions_in(copies, identifications).group_by(mention => {
    copy keys.get_or_insert_by(mention.name, () => key_of(mention.name))
  })

  by_key.map((_, same) => Usage {
    name: same[0].name,
    expert_ids: Set.of(same.filter_map(mention => mention.expert_id)).keys(),
    plant_ids: same.filter(mention => mention.expert_id is none).map(mention => mention.plant_id),
  })
}

// What a line is called.
import json { Json }
import sql { Row }
import ./access { IdentificationId, MemberId, PlantId }
import ./names { key_of }
import ./plant { Plant }

// An expert's word on the one plant that they examined.
pub data Identification is Row {
  id: IdentificationId,
  plant_id: PlantId,
  expert_id: MemberId,
  name: Text,
  note: Text?,
  made_at: Moment,
}

pub Identification is Json { writes_null = true }

// The identifications that hold for all of these copies, in the order given.
pub fn carried_across(copies: [Plant], made: [Identification]) -> List<Identification> {
  claim every one: Identification {
    result.has(one) == (made.has(one) and any pot in copies { pot.id == one.plant_id })
  }

  ids = Set.of(copies.map(pot => pot.id))
  made.filter(identification => ids.has(identification.plant_id))
}

// The name that all of these give, as the first spells it. It's none if any two differ.
pub fn agreed_name(identifications: [Identification]) -> Text? {
  claim if result is some(name) {
    (any one in identifications { one.name == name })
      and every one in identifications { key_of(one.name) == key_of(name) }
  }

  claim if result is none and identifications.size > 0 {
    any one in identifications { key_of(one.name) != key_of(identifications[0].name) }
  }

  first = try identifications.first()
  key = key_of(first.name)
  if identifications.all(one => key_of(one.name) == key) { first.name } else { none }
}

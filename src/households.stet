// A household is one balcony, however many members share it.
import json { Json }
import sql { Row }
import server/db { Tx }
import server/http { Created }
import server/row
import server/verbs { Verbs }
import ./access { HouseholdId, Organizer }
import ./names { Name }

pub fn add_routes(edit router: http.Router<Text>) {
  router.change("POST /households", add_household)
}

pub data Household is Json, Row {
  id: HouseholdId,
  name: Text,
  neighborhood: Text,
  contact: Text,
  has_room: Bool,  // It's willing to take in a line that's at risk.
}

data Details is Json { name: Name, neighborhood: Name, contact: Name, has_room: Bool = false }

fn add_household(organizer: Organizer, edit tx: Tx, new: Details) -> Created<Household> {
  Created(row.required(tx.execute_one<Household>("""
    insert into {access.managed_households(organizer)} (name, neighborhood, contact, has_room)
    values ({new.name}, {new.neighborhood}, {new.contact}, {new.has_room})
    returning *
    """)))
}

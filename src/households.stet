// A household is one balcony, however many members share it.
import error
import json { Json }
import server/db { Page, Tx }
import server/http { Created }
import server/row
import server/verbs { Verbs }
import ./access { Household, HouseholdId, MemberOrOrganizer, Organizer, Reader }
import ./lists
import ./spelling { Name }

pub fn add_routes(edit router: http.Router<access.Bearer>) {
  router.change("POST /households", add_household)
  lists.add_read(edit router, "GET /households", list_households)
  router.query("GET /households/:id", show_household)
  router.change("PATCH /households/:id", edit_household)
  router.change("PUT /households/:id/departure", record_departure)
  router.change("DELETE /households/:id/departure", undo_departure)
}

data Details is Json { name: Name, neighborhood: Name, contact: Name, has_room: Bool = false }

fn add_household(organizer: Organizer, edit tx: Tx, new: Details) -> Created<Household> {
  Created(row.required(tx.execute_one<Household>("""
    insert into {access.managed_households(organizer)} (name, neighborhood, contact, has_room)
    values ({new.name}, {new.neighborhood}, {new.contact}, {new.has_room})
    returning *
    """)))
}

fn list_households(reader: Reader, query: lists.Query) -> Page<Household> {
  db.page<Household>(access.households(reader), "id", query.paging.page())
}

fn show_household(reader: Reader, edit tx: Tx, id: HouseholdId) -> Household {
  error.found(tx.find<Household>(access.households(reader), id))
}

data Changes {
  name: Name? = none,
  neighborhood: Name? = none,
  contact: Name? = none,
  has_room: Bool? = none,
}

Changes is Json { null_is_none = false }

fn edit_household(
  caller: MemberOrOrganizer,
  edit tx: Tx,
  id: HouseholdId,
  body: http.Later<Changes>,
) -> Household {
  rows = access.editable_household(caller, edit tx, id)
  before = error.found(tx.find<Household>(rows, id))
  changes = body.read()
  after = Household {
    ..before,
    name: changes.name else before.name,
    neighborhood: changes.neighborhood else before.neighborhood,
    contact: changes.contact else before.contact,
    has_room: changes.has_room else before.has_room,
  }

  if after.has_left and after.has_room {
    fail error.conflict("A household that has left has no room.", code: "has_left")
  }

  tx.save(rows, before, after)
  after
}

// Without this, a line would still look safe after one of its two keepers had moved away.
fn record_departure(organizer: Organizer, edit tx: Tx, id: HouseholdId) {
  households = access.managed_households(organizer)
  tx.must_change("update {households} set has_left = true, has_room = false where id = {id}")
  tx.execute("""
    update {access.managed_plants(organizer)} set status = 'departed', can_spare = false
    where household_id = {id} and status in ('rooting', 'alive')
    """)

  tx.execute("""
    update {access.managed_requests(organizer)} set status = 'lapsed'
    where is_open and (giver_id = {id} or asker_id = {id})
    """)
}

fn undo_departure(organizer: Organizer, edit tx: Tx, id: HouseholdId) {
  households = access.managed_households(organizer)
  tx.must_change("update {households} set has_left = false where id = {id}")
  tx.execute("""
    update {access.managed_plants(organizer)}
    set status = case when has_rooted then 'alive' else 'rooting' end
    where household_id = {id} and status = 'departed'
    """)
}

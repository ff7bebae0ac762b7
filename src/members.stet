// The organizer adds members, says who is an expert, and hands out tokens.
import error
import json { Json }
import server/auth
import server/db { Page, Tx }
import server/http { Created }
import server/row
import server/verbs { Verbs }
import ./access { Household, HouseholdId, Member, MemberId, Organizer, Profile, Reader }
import ./lists
import ./spelling { Name }

pub fn add_routes(edit router: http.Router<access.Bearer>) {
  router.change("POST /members", add_member)
  lists.add_read(edit router, "GET /members", list_members)
  router.query("GET /me", show_caller)
  router.change("PATCH /members/:id", edit_member)
  router.change("DELETE /members/:id/token", revoke_token)

  // A token is never stored, so a retry can't be sent the same one. It gets a new one.
  router.change("POST /members/:id/token", replace_token, key: :ignored)
}

data NewMember is Json { household_id: HouseholdId, name: Name, is_expert: Bool = false }

fn add_member(organizer: Organizer, edit tx: Tx, new: NewMember) -> Created<Profile> {
  household = error.check_field(
    "household_id",
    tx.find<Household>(access.managed_households(organizer), new.household_id),
    "isn't a household",
  )

  Created(row.required(tx.execute_one<Profile>("""
    insert into {access.managed_members(organizer)} (household_id, name, is_expert)
    values ({household.id}, {new.name}, {new.is_expert})
    returning id, household_id, name, is_expert
    """)))
}

fn list_members(_: Reader, query: lists.Query) -> Page<Profile> {
  db.page<Profile>(access.profiles(), "id", query.paging.page())
}

fn show_caller(member: Member, edit tx: Tx) -> Profile {
  row.required(tx.find<Profile>(access.profiles(), member.id))
}

data Changes { name: Name? = none, is_expert: Bool? = none }
Changes is Json { null_is_none = false }

fn edit_member(
  organizer: Organizer,
  edit tx: Tx,
  id: MemberId,
  body: http.Later<Changes>,
) -> Profile {
  before = error.found(tx.find<Profile>(access.profiles(), id))
  changes = body.read()
  after = Profile {
    ..before,
    name: changes.name else before.name,
    is_expert: changes.is_expert else before.is_expert,
  }

  tx.save(access.managed_members(organizer), before, after)
  after
}

// The member's last token stops working.
fn replace_token(organizer: Organizer, edit tx: Tx, id: MemberId) -> http.Response {
  token = auth.new_token()
  tx.must_change(
    "update {access.managed_members(organizer)} set token_hash = {token.hash} where id = {id}"
  )
  http.json_with_token(201, "token", token)
}

fn revoke_token(organizer: Organizer, edit tx: Tx, id: MemberId) {
  tx.must_change("update {access.managed_members(organizer)} set token_hash = null where id = {id}")
}

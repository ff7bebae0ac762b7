// Who is calling, and which rows they may reach. A statement takes each table from one of these
// functions. Whoever is signed in may read everything, so the rules here are about writing.

import error
import json { Json }
import keys
import sql { Row }
import server/auth
import server/db { Tx }
import server/http { MaybeStaff, SignedIn, Staff }
import server/row
import server/row_ids { Id }
import server/tables
import server/verbs

// ## Callers

// The organizer looks after the list of households and members, and keeps no plants.
pub type Organizer = Staff<Text>

// The organizer, or any member.
pub type Reader = SignedIn<Text>

const member_role = 0
pub const organizer_role = 1
const organizer_id: Str = "organizer"

data Membership is Row { id: MemberId, household_id: HouseholdId, is_expert: Bool }

fn has_left(member: Membership) -> sql.Statement<Bool> {
  "select has_left from {households()} where id = {member.household_id}"
}

// The organizer's token is a setting. A member's is stored, as its hash.
pub fn sign_in(request: http.SignInRequest, organizer_token: keys.Key) -> auth.SignIn<Text> {
  proof = auth.verify_key("ORGANIZER_TOKEN", request.bearer(), organizer_token) catch e {
    return auth.key_unavailable(e)
  }

  if proof is not none {
    return auth.by_proof_lookup(proof, _ => :found(copy organizer_id, organizer_role))
  }

  auth.by_hash(request.bearer(), hash => {
    member = Members.whole().find_by_token<Membership>("token_hash", hash) else return :unknown
    if row.required(db.one<Bool>(has_left(member))) { return :unknown }
    :found("{member.id}", member_role)
  })
}

// A caller who belongs to a household.
pub check Member {
  pub readonly id: MemberId,
  pub readonly household_id: HouseholdId,
  is_expert: Bool,
}

pub Member is verbs.Caller<Text> {
  checks = ["member"]

  fn admit(take by: SignedIn<Text>, _: (), edit tx: Tx) -> Member {
    id = by.id.to_int() else fail error.forbidden("Only a member can do this.")
    found = tx.find<Membership>(Members.rows(), id) else panic("a member is never deleted")

    // Asking again in the transaction keeps a household from adding a plant just as it leaves.
    if row.required(tx.one<Bool>(has_left(found))) {
      fail error.new(401, "Your household has left the exchange.")
    }

    Member { id: found.id, household_id: found.household_id, is_expert: found.is_expert }
  }
}

// ## Households

pub type Households {}
pub type HouseholdId = Id<Households>
Households is tables.Shared { name = "household" }

pub Households is row_ids.Table {
  Key = Int
  fn column() -> row_ids.Column { Households.whole().ids_in("id") }
}

pub fn households() -> sql.Rows<Households> { Households.rows().read_only() }

pub fn own_household(member: Member) -> sql.Writable<Households, sql.Everyone> {
  Households.rows().restrict_to("id = {member.household_id}")
}

pub fn managed_households(_: Organizer) -> sql.Writable<Households, sql.Everyone> {
  Households.rows()
}

// ## Members

pub type Members {}
pub type MemberId = Id<Members>

Members is tables.Shared {
  name = "member"
  fixed = ["household_id"]
}

pub Members is row_ids.Table {
  Key = Int
  fn column() -> row_ids.Column { Members.whole().ids_in("id") }
}

// What anyone may know of a member, which leaves out their token's hash.
pub data Profile is Json, Row {
  id: MemberId,
  household_id: HouseholdId,
  name: Text,
  is_expert: Bool,
}

pub fn profiles() -> sql.Rows<Profile> {
  "select id, household_id, name, is_expert from {Members.rows()}"
}

pub fn managed_members(_: Organizer) -> sql.Writable<Members, sql.Everyone> { Members.rows() }

// ## Plants
// A plant is never deleted, since a dead one still links its relatives.

pub type Plants {}
pub type PlantId = Id<Plants>

Plants is tables.Shared {
  name = "plant"
  fixed = ["household_id"]
}

pub Plants is row_ids.Table {
  Key = Int
  fn column() -> row_ids.Column { Plants.whole().ids_in("id") }
}

pub fn plants() -> sql.Rows<Plants> { Plants.rows().read_only() }

pub fn own_plants(member: Member) -> sql.Writable<Plants, sql.Everyone> {
  Plants.rows().restrict_to("household_id = {member.household_id}")
}

pub fn managed_plants(_: Organizer) -> sql.Writable<Plants, sql.Everyone> { Plants.rows() }

// ## Identifications

pub type Identifications {}
pub type IdentificationId = Id<Identifications>

Identifications is tables.Shared {
  name = "identification"
  fixed = ["plant_id", "expert_id"]
}

pub Identifications is row_ids.Table {
  Key = Int
  fn column() -> row_ids.Column { Identifications.whole().ids_in("id") }
}

pub fn identifications() -> sql.Rows<Identifications> { Identifications.rows().read_only() }

pub fn own_identifications(member: Member) -> sql.Writable<Identifications, sql.Everyone> {
  if not member.is_expert { fail error.forbidden("Only an expert can identify a plant.") }
  Identifications.rows().restrict_to("expert_id = {member.id}")
}

// The organizer may withdraw anyone's. Its author may too, even if they're no longer an expert.
pub fn withdrawal(user: MaybeStaff<Text>, id: IdentificationId) -> sql.Statement {
  var rows = Identifications.rows()
  if user.staff is none { rows = rows.where("expert_id::text = {user.caller.id}") }
  "delete from {rows} where id = {id}"
}

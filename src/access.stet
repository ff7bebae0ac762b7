// Who is calling, and which rows they may reach. A statement takes each table from one of these
// functions. Whoever is signed in may read nearly everything, so most rules here are about writing.

import error
import json { Json }
import keys
import sql { Row }
import server/auth
import server/db { Tx }
import server/http { SignedIn, Staff }
import server/rate
import server/row_ids { Id }
import server/tables
import server/verbs

// ## Callers

// Whose token a request came with.
pub type Bearer = organizer | member(MemberToken)
pub type MemberToken { member_id: MemberId, hash: [u8; 32] }

fn Bearer.account(self) -> Text {
  match self {
    :organizer => "organizer"
    :member(token) => "{token.member_id}"
  }
}

// The organizer looks after the list of households and members, and keeps no plants.
pub type Organizer = Staff<Bearer>

// The organizer, or any member.
pub type Reader = SignedIn<Bearer>

const member_role = 0
pub const organizer_role = 1

data Membership is Row { id: MemberId, household_id: HouseholdId, is_expert: Bool }

// The member whose token has this hash, unless their household has left.
fn holder_of(hash: [u8; 32]) -> sql.Statement<Membership> {
  """
    select member.id, household_id, is_expert
    from {Members.rows()} join {Households.rows()} on household.id = member.household_id
    where token_hash = {hash} and not has_left
    """
}

// The organizer's token is a setting. A member's is stored, as its hash.
pub fn sign_in(request: http.SignInRequest, organizer_token: keys.Key) -> auth.SignIn<Bearer> {
  proof = auth.verify_key("ORGANIZER_TOKEN", request.bearer(), organizer_token) catch e {
    return auth.key_unavailable(e)
  }

  if proof is not none {
    return auth.by_proof_lookup_with_id<Bearer>(
      proof,
      _ => :found(:organizer, organizer_role),
      bearer => bearer.account(),
    )
  }

  auth.by_hash_with_id<Bearer>(
    request.bearer(),
    hash => {
      member = db.one<Membership>(holder_of(hash)) else return :unknown
      :found(:member(MemberToken { member_id: member.id, hash }), member_role)
    },
    bearer => bearer.account(),
  )
}

// A caller who belongs to a household.
pub check Member {
  pub readonly id: MemberId,
  pub readonly household_id: HouseholdId,
  is_expert: Bool,
}

// A transaction may begin well after its sign-in, so it asks again whether the token works.
fn MemberToken.admit(self, edit tx: Tx) -> Member {
  found =
    tx.one<Membership>(holder_of(@hash)) else fail error.new(401, "This token no longer works.")

  Member { id: found.id, household_id: found.household_id, is_expert: found.is_expert }
}

// The reply to a write that has an idempotency key is stored for a day. Without a limit, one member
// could fill the database with those.
const idempotency_keys = rate.Rate { name: "idempotency_keys", n: 20_000, per: 24h }

fn count_idempotency_key(bearer: Bearer, request: http.Request) {
  if bearer is :member(_) and request.header("idempotency-key") is not none {
    rate.enforce(idempotency_keys, bearer.account())
  }
}

pub Member is verbs.Caller<Bearer> {
  checks = ["member"]

  fn enter(by: SignedIn<Bearer>, request: http.Request) { count_idempotency_key(by.id, request) }

  fn admit(take by: SignedIn<Bearer>, _: (), edit tx: Tx) -> Member {
    :member(token) = by.id else fail error.forbidden("Only a member can do this.")
    token.admit(edit tx)
  }
}

// For a write that either may make. It's the organizer if `member` is none.
pub check MemberOrOrganizer { member: Member? }

pub MemberOrOrganizer is verbs.Caller<Bearer> {
  checks = ["member or organizer"]

  fn enter(by: SignedIn<Bearer>, request: http.Request) { count_idempotency_key(by.id, request) }

  fn admit(take by: SignedIn<Bearer>, _: (), edit tx: Tx) -> MemberOrOrganizer {
    match by.id {
      :organizer => MemberOrOrganizer { member: none }
      :member(token) => MemberOrOrganizer { member: token.admit(edit tx) }
    }
  }
}

// ## Households

pub type Households {}
pub type HouseholdId = Id<Households>
Households is tables.Shared { name = "household" }

pub Households is row_ids.Table {
  Key = Int
  fn column() -> row_ids.Column { Households.whole().ids_in("id") }
}

pub data Household is Row {
  id: HouseholdId,
  name: Text,
  neighborhood: Text,
  contact: Text?,  // It's none if the reader may not see it.
  has_room: Bool,  // It's willing to take in a line that's at risk.
  has_left: Bool,
}

pub Household is Json { writes_null = true }

// Only the organizer sees the contact of a household that has left.
pub fn households(reader: Reader) -> sql.Rows<Household> {
  is_organizer = reader.id is :organizer
  """
    select id, name, neighborhood, has_room, has_left,
      case when {is_organizer} or not has_left then contact end as contact
    from {Households.rows()}
    """
}

// The lock makes the household's return wait, so that no change is saved once it's back.
fn check_is_away(edit tx: Tx, id: HouseholdId) {
  has_left = tx.one<Bool>("select has_left from {Households.rows()} where id = {id} for share")
  if not error.found(has_left) {
    fail error.forbidden("Only its members can do this, unless the household has left.")
  }
}

// A member may edit their own household, and the organizer one that's away.
pub fn editable_household(
  caller: MemberOrOrganizer,
  edit tx: Tx,
  id: HouseholdId,
) -> sql.Writable<Households, sql.Everyone> {
  if caller.member is some(member) {
    return Households.rows().restrict_to("id = {member.household_id}")
  }

  check_is_away(edit tx, id)
  Households.rows().restrict_to("id = {id}")
}

pub fn managed_households(_: Organizer) -> sql.Writable<Households, sql.Everyone> {
  Households.rows()
}

// ## Members

pub type Members {}
pub type MemberId = Id<Members>

Members is tables.Shared {
  name = "member"
  fixed = ["household_id"]
}

pub Members is row_ids.Table {
  Key = Int
  fn column() -> row_ids.Column { Members.whole().ids_in("id") }
}

// What anyone may know of a member, which leaves out their token's hash.
pub data Profile is Json, Row {
  id: MemberId,
  household_id: HouseholdId,
  name: Text,
  is_expert: Bool,
}

pub fn profiles() -> sql.Rows<Profile> {
  "select id, household_id, name, is_expert from {Members.rows()}"
}

pub fn managed_members(_: Organizer) -> sql.Writable<Members, sql.Everyone> { Members.rows() }

// ## Plants
// A plant is never deleted, since a dead one still links its relatives.

pub type Plants {}
pub type PlantId = Id<Plants>

Plants is tables.Shared {
  name = "plant"
  fixed = ["household_id"]
}

pub Plants is row_ids.Table {
  Key = Int
  fn column() -> row_ids.Column { Plants.whole().ids_in("id") }
}

pub fn plants() -> sql.Rows<Plants> { Plants.rows().read_only() }

pub fn own_plants(member: Member) -> sql.Writable<Plants, sql.Everyone> {
  Plants.rows().restrict_to("household_id = {member.household_id}")
}

// A member may correct the origins of their own plants, and the organizer those of a household
// that's away.
pub fn correctable_plants(
  caller: MemberOrOrganizer,
  edit tx: Tx,
  id: PlantId,
) -> sql.Writable<Plants, sql.Everyone> {
  if caller.member is some(member) { return own_plants(member) }
  household_id =
    error.found(tx.one<HouseholdId>("select household_id from {plants()} where id = {id}"))

  check_is_away(edit tx, household_id)
  Plants.rows().restrict_to("household_id = {household_id}")
}

pub fn managed_plants(_: Organizer) -> sql.Writable<Plants, sql.Everyone> { Plants.rows() }

// ## Identifications

pub type Identifications {}
pub type IdentificationId = Id<Identifications>

Identifications is tables.Shared {
  name = "identification"
  fixed = ["plant_id", "expert_id"]
}

pub Identifications is row_ids.Table {
  Key = Int
  fn column() -> row_ids.Column { Identifications.whole().ids_in("id") }
}

pub fn identifications() -> sql.Rows<Identifications> { Identifications.rows().read_only() }

pub fn own_identifications(member: Member) -> sql.Writable<Identifications, sql.Everyone> {
  if not member.is_expert { fail error.forbidden("Only an expert can identify a plant.") }
  Identifications.rows().restrict_to("expert_id = {member.id}")
}

// The organizer may withdraw anyone's. Its author may too, even if they're no longer an expert.
pub fn withdrawal(caller: MemberOrOrganizer, id: IdentificationId) -> sql.Statement {
  var rows = Identifications.rows()
  if caller.member is some(member) { rows = rows.where("expert_id = {member.id}") }
  "delete from {rows} where id = {id}"
}

// ## Requests

pub type Requests {}
pub type RequestId = Id<Requests>

Requests is tables.Shared {
  name = "request"
  fixed = ["plant_id", "giver_id", "asker_id", "label", "origin", "replaces_id"]
}

pub Requests is row_ids.Table {
  Key = Int
  fn column() -> row_ids.Column { Requests.whole().ids_in("id") }
}

pub fn requests() -> sql.Rows<Requests> { Requests.rows().read_only() }

pub fn requests_made_by(member: Member) -> sql.Writable<Requests, sql.Everyone> {
  Requests.rows().restrict_to("asker_id = {member.household_id}")
}

// Those in which the member's household is the giver or the asker.
pub fn requests_involving(member: Member) -> sql.Writable<Requests, sql.Everyone> {
  Requests.rows().where("giver_id = {member.household_id} or asker_id = {member.household_id}")
}

pub fn managed_requests(_: Organizer) -> sql.Writable<Requests, sql.Everyone> { Requests.rows() }

// Who is calling, and which rows they may reach. A statement takes each table from one of these
// functions. Whoever is signed in may read everything, so the rules here are about writing.

import keys
import sql
import server/auth
import server/http { Staff }
import server/row_ids { Id }
import server/tables

// ## Callers

// The organizer looks after the list of households and members, and keeps no plants.
pub type Organizer = Staff<Text>

pub const organizer_role = 1
const organizer_id: Str = "organizer"

pub fn sign_in(request: http.SignInRequest, organizer_token: keys.Key) -> auth.SignIn<Text> {
  proof = auth.verify_key("ORGANIZER_TOKEN", request.bearer(), organizer_token) catch e {
    return auth.key_unavailable(e)
  }

  auth.by_proof_lookup(proof, _ => :found(copy organizer_id, organizer_role))
}

// ## Households

pub type Households {}
pub type HouseholdId = Id<Households>
Households is tables.Shared { name = "household" }

pub Households is row_ids.Table {
  Key = Int
  fn column() -> row_ids.Column { Households.whole().ids_in("id") }
}

pub fn managed_households(_: Organizer) -> sql.Writable<Households, sql.Everyone> {
  Households.rows()
}

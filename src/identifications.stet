// The routes by which an expert names a plant, and takes that back.
import error
import json { Json }
import server/db { Tx }
import server/http
import server/row
import server/verbs { Verbs }
import ./access { IdentificationId, Member, MemberOrOrganizer, PlantId }
import ./line_names { Identification }
import ./plant { Plant }
import ./spelling { Variety }

pub fn add_routes(edit router: http.Router<access.Bearer>) {
  router.change("PUT /plants/:id/identification", identify)
  router.change("DELETE /identifications/:id", withdraw)
}

// Each read of a line loads its identifications, so this keeps one expert from making those fail.
const max_identifications_per_expert = 5000

type Note = Text where it.char_count() <= 2000, "must have at most 2000 characters"
data Opinion is Json { name: Variety, note: Note? = none }

// It's stored for this plant alone, and carried across the line whenever that's read. So it also
// reaches the copies that are recorded later. It replaces the expert's last one of this plant.
fn identify(member: Member, edit tx: Tx, id: PlantId, opinion: Opinion) -> Identification {
  own = access.own_identifications(member)
  plant = error.found(tx.find<Plant>(access.plants(), id))
  is_new = tx.one<IdentificationId>("select id from {own} where plant_id = {plant.id}") is none
  made = row.required(tx.one<Int>("select count(*) from {own}"))
  if is_new and made >= max_identifications_per_expert {
    fail error.conflict(
      "An expert can identify {max_identifications_per_expert} plants.",
      code: "too_many_identifications",
    )
  }

  row.required(tx.execute_one<Identification>("""
    insert into {own} (plant_id, expert_id, name, note, made_at)
    values ({plant.id}, {member.id}, {opinion.name}, {opinion.note}, now())
    on conflict (plant_id, expert_id) do update
      set name = excluded.name, note = excluded.note, made_at = excluded.made_at
    returning *
    """))
}

fn withdraw(caller: MemberOrOrganizer, edit tx: Tx, id: IdentificationId) {
  tx.must_change(access.withdrawal(caller, id))
}

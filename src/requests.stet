// The routes by which a household asks for a piece of a plant, and both households follow it up.
import error
import json { Json }
import server/db { Page, Tx }
import server/http { Created }
import server/row
import server/verbs { Verbs }
import ./access { HouseholdId, Member, PlantId, Reader, RequestId }
import ./lists
import ./new_plants
import ./plant { Origin, Plant }
import ./request { Answer, Request, Status }
import ./spelling { Name }

pub fn add_routes(edit router: http.Router<access.Bearer>) {
  router.change("POST /plants/:id/requests", ask)
  router.change("PUT /requests/:id/status", answer_request)
  lists.add_read(edit router, "GET /requests", list_requests)
  router.query("GET /requests/:id", show_request)
}

// This includes the closed ones.
const max_requests_per_household = 5000

type Piece = Origin where it.makes_a_copy, "must be cutting or division"
data NewRequest is Json { label: Name, origin: Piece = :cutting, replaces_id: PlantId? = none }

// A successor is the same plant as the one that was lost, so the piece has to come from its line.
fn check_can_replace(member: Member, edit tx: Tx, lost_id: PlantId, source: Plant) {
  lost = error.check_field(
    "replaces_id",
    tx.find<Plant>(access.own_plants(member), lost_id),
    "isn't a plant of your household's",
  )

  if lost.status is not :dead {
    fail error.with_field(error.bad_request("isn't dead"), "replaces_id")
  }

  if lost.line_id != source.line_id {
    fail error.with_field(error.bad_request("isn't a copy of the plant asked for"), "replaces_id")
  }
}

fn ask(member: Member, edit tx: Tx, id: PlantId, new: NewRequest) -> Created<Request> {
  plant = error.found(tx.find<Plant>(access.plants(), id))
  if plant.household_id == member.household_id {
    fail error.conflict("That plant is your own household's.", code: "own_plant")
  }

  if not plant.is_on_offer() {
    fail error.conflict("That plant can't spare a piece.", code: "not_spare")
  }

  made = access.requests_made_by(member)
  if tx.one<RequestId>("select id from {made} where plant_id = {id} and is_open") is not none {
    fail error.conflict("Your household has an open request for it.", code: "already_asked")
  }

  if row.required(tx.one<Int>("select count(*) from {made}")) >= max_requests_per_household {
    fail error.conflict(
      "A household can make {max_requests_per_household} requests.",
      code: "too_many_requests",
    )
  }

  if new.replaces_id is some(lost_id) { check_can_replace(member, edit tx, lost_id, plant) }
  Created(row.required(tx.execute_one<Request>("""
    insert into {made} (plant_id, giver_id, asker_id, label, origin, replaces_id)
    values ({id}, {plant.household_id}, {member.household_id}, {new.label}, {new.origin},
      {new.replaces_id})
    returning *
    """)))
}

data AnswerBody { answer: Answer }
AnswerBody is Json { answer as "status" }

fn answer_request(member: Member, edit tx: Tx, id: RequestId, body: AnswerBody) -> Request {
  // A call makes at most one plant, for the asker of a request that it found promised.
  claim new_plants.add_piece.calls.size <= 1
  claim before new_plants.add_piece(by, _, found) {
    body.answer is :received and found.status is :promised and found.asker_id == by.household_id
  }

  claim if succeeds {
    result.status == body.answer.status
      and every new_plants.add_piece(_, _, _) returned piece { result.new_plant_id == some(piece) }
  }

  rows = access.requests_involving(member)
  before = error.found(tx.find<Request>(rows, id))
  match before.verdict_on(body.answer, member.household_id) {
    :wrong_household => fail error.forbidden("Only the other household can send that status.")
    :wrong_status => fail error.conflict("That can't follow its status.", code: "wrong_status")
    :repeated => return before
    :accepted => {}
  }

  var after = Request { ..before, status: body.answer.status }
  if after.status is :received {
    after.new_plant_id = new_plants.add_piece(member, edit tx, before)
  }

  tx.save(rows, before, after)
  after
}

data Filter is http.Query {
  giver_id: HouseholdId? = none,
  asker_id: HouseholdId? = none,
  plant_id: PlantId? = none,
  status: Status? = none,
}

fn list_requests(_: Reader, query: lists.Query<Filter>) -> Page<Request> {
  filter = query.filter
  var rows = access.requests()
  if filter.giver_id is some(id) { rows = rows.where("giver_id = {id}") }
  if filter.asker_id is some(id) { rows = rows.where("asker_id = {id}") }
  if filter.plant_id is some(id) { rows = rows.where("plant_id = {id}") }
  if filter.status is some(status) { rows = rows.where("status = {status}") }
  db.page<Request>(rows, "id", query.paging.page())
}

fn show_request(_: Reader, edit tx: Tx, id: RequestId) -> Request {
  error.found(tx.find<Request>(access.requests(), id))
}

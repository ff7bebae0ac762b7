// The routes that read plants.
import error
import server/db { Page, Tx }
import server/http
import server/verbs { Verbs }
import ./access { HouseholdId, PlantId, Reader }
import ./lists
import ./plant { Plant, Status }
import ./plant_views { PlantView, views_from }
import ./stored_lines
import ./successors { Successor }

pub fn add_routes(edit router: http.Router<access.Bearer>) {
  lists.add_query(edit router, "GET /plants", list_plants)
  router.query("GET /plants/:id", show_plant)
}

fn load_successors(edit tx: Tx, ids: [PlantId]) -> List<Successor> {
  tx.all<Successor>("""
    select plant.id, household_id, line_id, plant.status, replaces_id
    from {access.requests()} join {access.plants()} on plant.id = request.new_plant_id
    where replaces_id = any({ids})
    """)
}

fn views_of(edit tx: Tx, plants: [Plant]) -> List<PlantView> {
  line_ids = Set.of(plants.map(plant => plant.line_id)).keys()
  reports = stored_lines.reports_on(edit tx, line_ids)
  views_from(plants, reports, load_successors(edit tx, plants.map(plant => plant.id)))
}

data Filter is http.Query {
  household_id: HouseholdId? = none,
  line_id: PlantId? = none,
  parent_id: PlantId? = none,
  status: Status? = none,
  can_spare: Bool? = none,
}

fn list_plants(_: Reader, edit tx: Tx, query: lists.Query<Filter>) -> Page<PlantView> {
  filter = query.filter
  var rows = access.plants()
  if filter.household_id is some(id) { rows = rows.where("household_id = {id}") }
  if filter.line_id is some(id) { rows = rows.where("line_id = {id}") }
  if filter.parent_id is some(id) { rows = rows.where("parent_id = {id}") }
  if filter.status is some(status) { rows = rows.where("status = {status}") }
  if filter.can_spare is some(can_spare) { rows = rows.where("can_spare = {can_spare}") }
  page = tx.page<Plant>(rows, "id", query.paging.page())
  Page { items: views_of(edit tx, page.items), next: page.next }
}

fn show_plant(_: Reader, edit tx: Tx, id: PlantId) -> PlantView {
  plant = error.found(tx.find<Plant>(access.plants(), id))
  views_of(edit tx, [plant])[0]
}

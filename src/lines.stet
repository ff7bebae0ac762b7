// The routes about whole lines. A line goes by the id of the plant that founded it.
import error
import json { Json }
import sql { Row }
import server/db { Page, Tx }
import server/http
import server/owned
import server/verbs { Verbs }
import ./access { HouseholdId, PlantId, Reader }
import ./lineage { Line }
import ./naming { Identification, agreed_name, carried_across }
import ./plant { Plant }
import ./safety { Safety, keepers_of, safety_of }

pub fn add_routes(edit router: http.Router<Text>) {
  router.query("GET /lines", list_lines)
  router.query("GET /lines/:id", show_line)
}

pub data Report {
  id: PlantId,
  label: Text,  // The founder's.
  safety: Safety,
  keepers: List<HouseholdId>,
  living_plants: Int,
  identified_as: Text?,
  identifications: List<Identification>,
}

Report is Json { writes_null = true }

fn report_on(line: Line, made: [Identification]) -> Report {
  founder = line.copies[0]
  identifications = carried_across(line.copies, made)
  Report {
    id: founder.id,
    label: founder.label,
    safety: safety_of(line.copies),
    keepers: keepers_of(line.copies).keys().sorted_by(id => id.value),
    living_plants: line.copies.count(plant => plant.status is :alive),
    identified_as: agreed_name(identifications),
    identifications,
  }
}

data InLine is Row { line_id: PlantId, identification: Identification }

// Reports on these lines, and leaves out any id that isn't a founder's. The stored `line_id` says
// which rows to read, and the walk then decides which of them are copies.
pub fn reports_on(edit tx: Tx, ids: [PlantId]) -> List<Report> {
  wanted = access.plants().where("line_id = any({ids})")
  by_line = tx.all<Plant>("select * from {wanted} order by id").group_by(plant => plant.line_id)
  made = tx.all<InLine>("""
    select plant.line_id, identification.*
    from {access.identifications()} join {wanted} on plant.id = identification.plant_id
    order by identification.id
    """)
    .group_by(found => found.line_id)

  ids.filter_map(id => {
    plants = try by_line.get(id)
    founder = plants.first_where(plant => plant.id == id) else panic("a line has its founder")
    identifications = (made.get(id) else []).map(found => found.identification)
    report_on(Line.around(founder, plants), identifications)
  })
}

fn show_line(_: Reader, edit tx: Tx, id: PlantId) -> Report {
  [report] = reports_on(edit tx, [id]) else fail error.not_found()
  report
}

data Filter is http.Query { safety: Safety? = none }
data Tally is Row { id: PlantId, keepers: Int }

// The database picks out the page, so that only its lines are loaded. So these conditions have to
// agree with what `report_on` says.
fn list_lines(_: Reader, edit tx: Tx, filter: Filter, paging: owned.Wanted<100>) -> Page<Report> {
  var rows: sql.Rows<Tally> = """
    select line_id as id, count(distinct household_id) filter (where status = 'alive') as keepers
    from {access.plants()} group by line_id
    """

  if filter.safety is some(wanted) {
    rows = rows.where(match wanted {
      :lost => "keepers = 0"
      :at_risk => "keepers = 1"
      :safe => "keepers > 1"
    })
  }

  page = tx.page<Tally>(rows, "id", paging.page())
  Page { items: reports_on(edit tx, page.items.map(tally => tally.id)), next: page.next }
}

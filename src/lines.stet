// The routes about whole lines. A line goes by the id of the plant that founded it.
import error
import json { Json }
import sql { Row }
import server/db { Page, Tx }
import server/http
import server/owned
import server/verbs { Verbs }
import ./access { HouseholdId, PlantId, Reader }
import ./lineage { Line }
import ./plant { Plant }
import ./safety { Safety, keepers_of, safety_of }

pub fn add_routes(edit router: http.Router<Text>) {
  router.query("GET /lines", list_lines)
  router.query("GET /lines/:id", show_line)
}

// Loads these lines, and leaves out any id that isn't a founder's. The stored `line_id` says which
// rows to read, and the walk then decides which of them are copies.
fn load(edit tx: Tx, ids: [PlantId]) -> List<Line> {
  by_line = tx.all<Plant>("select * from {access.plants()} where line_id = any({ids}) order by id")
    .group_by(plant => plant.line_id)

  ids.filter_map(id => {
    plants = try by_line.get(id)
    founder = plants.first_where(plant => plant.id == id) else panic("a line has its founder")
    Line.around(founder, plants)
  })
}

data Report is Json {
  id: PlantId,
  label: Text,  // The founder's.
  safety: Safety,
  keepers: List<HouseholdId>,
  living_plants: Int,
}

fn report_on(line: Line) -> Report {
  founder = line.copies[0]
  Report {
    id: founder.id,
    label: founder.label,
    safety: safety_of(line.copies),
    keepers: keepers_of(line.copies).keys().sorted_by(id => id.value),
    living_plants: line.copies.count(plant => plant.status is :alive),
  }
}

fn show_line(_: Reader, edit tx: Tx, id: PlantId) -> Report {
  [line] = load(edit tx, [id]) else fail error.not_found()
  report_on(line)
}

data Filter is http.Query { safety: Safety? = none }
data Tally is Row { id: PlantId, keepers: Int }

// The database picks out the page, so that only its lines are loaded. So these conditions have to
// agree with what `report_on` says.
fn list_lines(_: Reader, edit tx: Tx, filter: Filter, paging: owned.Wanted<100>) -> Page<Report> {
  var rows: sql.Rows<Tally> = """
    select line_id as id, count(distinct household_id) filter (where status = 'alive') as keepers
    from {access.plants()} group by line_id
    """

  if filter.safety is some(wanted) {
    rows = rows.where(match wanted {
      :lost => "keepers = 0"
      :at_risk => "keepers = 1"
      :safe => "keepers > 1"
    })
  }

  page = tx.page<Tally>(rows, "id", paging.page())
  lines = load(edit tx, page.items.map(tally => tally.id))
  Page { items: lines.map(line => report_on(line)), next: page.next }
}

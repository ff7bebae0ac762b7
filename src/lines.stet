// The routes about whole lines. A line goes by the id of the plant that founded it.
import error
import sql { Row }
import server/db { Page, Tx }
import server/http
import server/verbs { Verbs }
import ./access { PlantId, Reader }
import ./lineage { Line }
import ./naming { Identification }
import ./plant { Plant }
import ./reports { Report, report_on }
import ./safety { Safety }

pub fn add_routes(edit router: http.Router<access.Bearer>) {
  router.query("GET /lines", list_lines)
  router.query("GET /lines/:id", show_line)
}

// Loads these lines in order of id, and leaves out any id that isn't a founder's. The stored
// `line_id` says which rows to read, and the walk then decides which of them are copies.
pub fn load(edit tx: Tx, ids: [PlantId]) -> List<Line> {
  rows =
    tx.all<Plant>("select * from {access.plants()} where line_id = any({ids}) order by line_id, id")

  rows.chunks_by(plant => plant.line_id).map(plants => {
    founder =
      plants.first_where(plant => plant.id == plant.line_id) else panic("a line has its founder")
    Line.around(founder, plants)
  })
}

data InLine is Row { line_id: PlantId, identification: Identification }

pub fn reports_on(edit tx: Tx, ids: [PlantId]) -> List<Report> {
  by_line = tx.all<InLine>("""
    select plant.line_id, identification.*
    from {access.identifications()} join {access.plants()} on plant.id = identification.plant_id
    where plant.line_id = any({ids}) order by identification.id
    """)
    .group_by(found => found.line_id)

  load(edit tx, ids).map(line => {
    made = by_line.get(line.copies[0].id) else []
    report_on(line, made.map(found => found.identification))
  })
}

fn show_line(_: Reader, edit tx: Tx, id: PlantId) -> Report {
  [report] = reports_on(edit tx, [id]) else fail error.not_found()
  report
}

data Filter is http.Query { safety: Safety? = none, has_clash: Bool? = none }

fn Filter.admits(self, report: Report) -> Bool {
  (@safety is none or @safety == report.safety)
    and (@has_clash is none or @has_clash == report.has_clash)
}

data Candidate is Row { id: PlantId }

// The lines that the filter may admit, so that the rest needn't be loaded. It has some that only
// seem to clash, since the database doesn't know which spellings are one name.
fn Filter.candidates(self) -> sql.Rows<Candidate> {
  keepers: sql.Fragment<Candidate> = match @safety {
    none => ">= 0"
    some(:lost) => "= 0"
    some(:at_risk) => "= 1"
    some(:safe) => "> 1"
  }

  rows: sql.Rows<Candidate> = """
    select line_id as id from {access.plants()} group by line_id
    having count(distinct household_id) filter (where status = 'alive') {keepers}
    """

  if @has_clash != true { return rows }
  rows.where("""
    id in (
      select line_id from (
        select line_id, variety as name from {access.plants()} where status = 'alive'
        union all
        select line_id, name from {access.identifications()}
          join {access.plants()} on plant.id = identification.plant_id) mention
      group by line_id having count(distinct name) > 1)
    """)
}

type PageSize = Int where 1 <= it <= 100
data Paging is http.Query { after: Int? = none, limit: PageSize = 100 }

// This pages by hand, since it can't tell how many of the candidates it will take to fill a page.
fn list_lines(_: Reader, edit tx: Tx, filter: Filter, paging: Paging) -> Page<Report> {
  after = paging.after else 0
  ids = tx.all<PlantId>("select id from {filter.candidates()} where id > {after} order by id")
  var items = List<Report>()
  for batch in ids.chunks(100) {
    for report in reports_on(edit tx, batch) {
      if not filter.admits(report) { continue }
      if items.size == paging.limit { return Page { next: "{items[items.size - 1].id}", items } }
      items.push(report)
    }
  }

  Page { items, next: none }
}

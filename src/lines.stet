// The routes about whole lines. A line goes by the id of the plant that founded it.
import error
import sql { Row }
import server/db { Page, Tx }
import server/http
import server/verbs { Verbs }
import ./access { PlantId, Reader }
import ./lists { page_size }
import ./reports { Report }
import ./safety { Safety }
import ./stored_lines { open_requests, reports_on }

pub fn add_routes(edit router: http.Router<access.Bearer>) {
  lists.add_query(edit router, "GET /lines", list_lines)
  router.query("GET /lines/:id", show_line)
}

fn show_line(_: Reader, edit tx: Tx, id: PlantId) -> Report {
  [report] = reports_on(edit tx, [id]) else fail error.not_found()
  report
}

data Filter is http.Query {
  safety: Safety? = none,
  has_clash: Bool? = none,
  has_rescuers: Bool? = none,
}

fn Filter.admits(self, report: Report) -> Bool {
  (@safety is none or @safety == report.safety)
    and (@has_clash is none or @has_clash == report.has_clash)
    and (@has_rescuers is none or @has_rescuers == (report.rescuers.size > 0))
}

data Candidate is Row { id: PlantId }

fn lines_with_rescuers() -> sql.Rows<Candidate> {
  """
    select line_id as id from (
      select line_id, asker_id from {open_requests()}
      union select line_id, household_id from {access.plants()} where status = 'rooting'
      except select line_id, household_id from {access.plants()} where status = 'alive') rescuer
    """
}

// The lines that the filter may admit, so that the rest needn't be loaded. It has some that only
// seem to clash, since the database doesn't know which spellings are one name.
fn Filter.candidates(self) -> sql.Rows<Candidate> {
  keepers: sql.Fragment<Candidate> = match @safety {
    none => ">= 0"
    some(:lost) => "= 0"
    some(:at_risk) => "= 1"
    some(:safe) => "> 1"
  }

  var rows: sql.Rows<Candidate> = """
    select line_id as id from {access.plants()} group by line_id
    having count(distinct household_id) filter (where status = 'alive') {keepers}
    """

  if @has_rescuers == true {
    rows = "select id from {rows} intersect select id from {lines_with_rescuers()}"
  }

  if @has_rescuers == false {
    rows = "select id from {rows} except select id from {lines_with_rescuers()}"
  }

  if @has_clash != true { return rows }
  rows.where("""
    id in (
      select line_id from (
        select line_id, variety as name from {access.plants()} where status = 'alive'
        union all
        select line_id, name from {access.identifications()}
          join {access.plants()} on plant.id = identification.plant_id) mention
      group by line_id having count(distinct name) > 1)
    """)
}

type Limit = Int where 1 <= it <= page_size
data Paging is http.Query { after: Int? = none, limit: Limit = page_size }

// This pages by hand, since it can't tell how many of the candidates it will take to fill a page.
fn list_lines(_: Reader, edit tx: Tx, query: lists.Query<Filter, Paging>) -> Page<Report> {
  lists.Query { filter, paging, .. } = query
  after = paging.after else 0
  ids = tx.all<PlantId>("select id from {filter.candidates()} where id > {after} order by id")
  var items = List<Report>()
  for batch in ids.chunks(page_size) {
    for report in reports_on(edit tx, batch) {
      if not filter.admits(report) { continue }
      if items.size == paging.limit { return Page { next: "{items[items.size - 1].id}", items } }
      items.push(report)
    }
  }

  Page { items, next: none }
}

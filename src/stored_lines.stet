// Loads whole lines from the database, and reports on them.
import sql { Row }
import server/db { Tx }
import ./access { HouseholdId, PlantId }
import ./line_names { Identification }
import ./lineage { Line }
import ./plant { Plant }
import ./reports { Report, report_on }

// Loads these lines in order of id, and leaves out any id that isn't a founder's. The stored
// `line_id` says which rows to read, and the walk then decides which of them are copies.
pub fn load(edit tx: Tx, ids: [PlantId]) -> List<Line> {
  rows =
    tx.all<Plant>("select * from {access.plants()} where line_id = any({ids}) order by line_id, id")

  rows.chunks_by(plant => plant.line_id).map(plants => {
    founder =
      plants.first_where(plant => plant.id == plant.line_id) else panic("a line has its founder")
    Line.around(founder, plants)
  })
}

pub data Asking is Row { line_id: PlantId, asker_id: HouseholdId }

// Each open request, under the line that its plant is in now.
pub fn open_requests() -> sql.Rows<Asking> {
  """
    select line_id, asker_id
    from {access.requests()} join {access.plants()} on plant.id = request.plant_id
    where is_open
    """
}

// For each of these lines that has open requests, the households that made them.
pub fn askers_by_line(edit tx: Tx, ids: [PlantId]) -> Map<PlantId, List<HouseholdId>> {
  var askers = Map<PlantId, List<HouseholdId>>()
  for found in tx.all<Asking>(
    "select distinct * from {open_requests()} where line_id = any({ids})"
  ) {
    askers.get_or_insert(found.line_id, []).push(found.asker_id)
  }

  askers
}

data InLine is Row { line_id: PlantId, identification: Identification }

pub fn reports_on(edit tx: Tx, ids: [PlantId]) -> List<Report> {
  by_line = tx.all<InLine>("""
    select plant.line_id, identification.*
    from {access.identifications()} join {access.plants()} on plant.id = identification.plant_id
    where plant.line_id = any({ids}) order by identification.id
    """)
    .group_by(found => found.line_id)

  askers = askers_by_line(edit tx, ids)
  load(edit tx, ids).map(line => {
    id = line.copies[0].id
    made = by_line.get(id) else []
    report_on(line, made.map(found => found.identification), askers.get(id) else [])
  })
}

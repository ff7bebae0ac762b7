// A plant as a read shows it, with what's true of its line and with its successor.
import format { Flat }
import json { Json }
import ./access { PlantId }
import ./plant { Plant }
import ./reports { Report }
import ./safety { Safety }
import ./successors { Successor, successor_of }

// What's true of all of a line's plants. Only reads show it, so that a write needn't load the line.
pub data LineSummary { safety: Safety, identified_as: Text?, has_clash: Bool }
pub LineSummary is Json { writes_null = true }

pub data PlantView { plant: Flat<Plant>, line: LineSummary, replaced_by: PlantId? }
pub PlantView is Json { writes_null = true }

spec fn LineSummary.repeats(self, report: Report) -> Bool {
  @safety == report.safety
    and @identified_as == report.identified_as
    and @has_clash == report.has_clash
}

// `reports` has the line of each plant.
pub fn views_from(plants: [Plant], reports: [Report], successors: [Successor]) -> List<PlantView> {
  claim result.size == plants.size
  claim every at, view in result {
    view.plant == Flat(plants[at]) and any report in reports {
      report.id == plants[at].line_id and view.line.repeats(report)
    }
  }

  claim every at, view in result { view.replaced_by == successor_of(plants[at], successors) }

  summaries = Map.of(reports, report => {
    Report { id, safety, identified_as, has_clash, .. } = report
    (id, LineSummary { safety, identified_as, has_clash })
  })

  plants.map(plant => PlantView {
    plant: Flat(plant),
    line: summaries[plant.line_id],
    replaced_by: successor_of(plant, successors),
  })
}

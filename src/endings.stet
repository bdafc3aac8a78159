// What has become of the plantings and approvals on one plot, indexed so that each of its events
// needn't search all of its fields.
import ./history { Event, Harvest, History }
import ./lineage { Trails }

// `harvested` has the day of each planting's earliest harvest, and `sown` the approvals whose
// place a planting has taken.
pub data Endings { harvested: Map<Int, Int>, sown: Set<Int> }

pub fn Endings.end_of(self, event: Event, past: History) -> Int {
  if event.kind == :treatment { return event.day }
  @harvested.get(event.id) else (event.day + past.season_of(event.subject_id))
}

pub fn on_plot(past: History, trails: Trails, plot_id: Int) -> Endings {
  proved require trails.stands_for(past.fields)

  trail = trails.of(plot_id)
  sowings = trail.flat_map(at => past.fields[at].sowings)
  Endings {
    harvested: earliest_days(trail.flat_map(at => past.fields[at].harvests)),
    sown: Set.of(sowings.map(sowing => sowing.approval_id)),
  }
}

fn earliest_days(harvests: [Harvest]) -> Map<Int, Int> {
  var days = Map<Int, Int>()
  for harvest in harvests {
    if days.get(harvest.planting_id) is some(day) and day <= harvest.day { continue }
    days[harvest.planting_id] = harvest.day
  }

  days
}

// Works out which events count on one plot, and when each one's crop ends there.
import ./history { Event, Field, History, end_of, is_harvested_on }
import ./lineage { Trails }

pub data Stay { event: Event, end: Int }

pub fn on_plot(past: History, trails: Trails, plot_id: Int) -> List<Stay> {
  proved require trails.stands_for(past.fields)

  trail = trails.of(plot_id)
  harvested = earliest_days(trail.flat_map(at => past.fields[at].harvests))
  sown = Set.of(trail.flat_map(at => past.fields[at].sowings).map(sowing => sowing.approval_id))
  trail.flat_map(at => past.fields[at].events).filter_map(event => {
    if sown.has(event.id) { return none }
    end = harvested.get(event.id) else (event.day + past.season_of(event.subject_id))
    Stay { event, end }
  })
}

// The day of each planting's earliest harvest, by the planting's id.
fn earliest_days(harvests: [history.Harvest]) -> Map<Int, Int> {
  var days = Map<Int, Int>()
  for harvest in harvests {
    if days.get(harvest.planting_id) is some(day) and day <= harvest.day { continue }
    days[harvest.planting_id] = harvest.day
  }

  days
}

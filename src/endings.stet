// What has become of the plantings and approvals on one plot, indexed so that each of its events
// needn't search all of its fields.
import ./history { Event, Harvest, History }
import ./lineage { Trails }

// `harvested` has the day of each planting's earliest harvest, and `sown` the approvals whose
// place a planting has taken.
pub data Endings { plot_id: Int, harvested: Map<Int, Int>, sown: Set<Int> }

pub spec fn Endings.stands_for(self, past: History) -> Bool {
  every id: Int {
    @harvested.get(id) == history.first_harvest(past, id, @plot_id)
      and @sown.has(id) == history.is_sown(past, id, @plot_id)
  }
}

pub fn Endings.counts(self, event: Event) -> Bool {
  not (event.is_approval and @sown.has(event.id))
}

// A treatment doesn't stand on the ground, so it ends on its own day.
pub fn Endings.end_of(self, event: Event, past: History) -> Int {
  if event.kind == :treatment { return event.day }
  @harvested.get(event.id) else (event.day + past.season_of(event.subject_id))
}

pub fn on_plot(past: History, trails: Trails, plot_id: Int) -> Endings {
  proved require trails.stands_for(past.fields)
  claim result.stands_for(past)

  trail = trails.of(plot_id)
  harvests = trail.flat_map(at => past.fields[at].harvests)
  links = trail.flat_map(at => past.fields[at].approval_links)
  prove every field in past.fields {
    every harvest in field.harvests {
      if field.plot_ids.has(plot_id) { harvests.has(harvest) }
    }
  }

  prove every field in past.fields {
    every link in field.approval_links {
      if field.plot_ids.has(plot_id) { links.has(link) }
    }
  }

  prove every harvest in harvests {
    history.is_harvested_on(past, harvest.planting_id, plot_id, harvest.day)
  }

  sown = Set.of(links.map(link => link.approval_id))
  Endings { plot_id, harvested: earliest_days(harvests), sown }
}

fn earliest_days(harvests: [Harvest]) -> Map<Int, Int> {
  claim every harvest in harvests {
    result.get(harvest.planting_id) is some(day) and day <= harvest.day
  }

  claim every id: Int {
    if result.get(id) is some(day) {
      any harvest in harvests { harvest.planting_id == id and harvest.day == day }
    }
  }

  var days = Map<Int, Int>()
  for harvest in harvests {
    if days.get(harvest.planting_id) is some(day) and day <= harvest.day { continue }
    days[harvest.planting_id] = harvest.day
  }

  days
}

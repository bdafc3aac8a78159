// The fields that each plot has been in, indexed so that each plot needn't search them all.
import ./history { Field }

// For each plot, the positions of its fields in the history.
pub type Trails { by_plot: Map<Int, List<Size>> }

pub fn Trails.of(self, plot_id: Int) -> List<Size> { @by_plot.get(plot_id) else [] }

pub spec fn Trails.stands_for(self, fields: [Field]) -> Bool {
  every plot_id: Int {
    every at: Size {
      @of(plot_id).has(at) == (at < fields.size and fields[at].plot_ids.has(plot_id))
    }
  }
}

pub fn trace_plots(fields: [Field]) -> Trails {
  claim result.stands_for(fields)

  var trails = Trails { by_plot: Map() }
  for at, field in fields {
    for plot_id in field.plot_ids {
      invariant every id: Int {
        every other: Size {
          trails.of(id).has(other)
            == (other <= at
              and fields[other].plot_ids.has(id)
              and not (other == at and _rest.has(id)))
        }
      }

      trails.by_plot.get_or_insert(plot_id, []).push(at)
    }
  }

  trails
}

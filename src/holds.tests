const wheat = 1
const lentils = 2
const herbicide = 3

const periods: List<Period> = [
  Period { after_id: herbicide, before_id: lentils, days: 500 },
  Period { after_id: herbicide, before_id: none, days: 30 },
]

const spraying = Event { id: 7, subject_id: herbicide, kind: :treatment, day: 100 }

fn holds_on_first_plot(fields: [Field], advice: [Period], crop_id: Int) -> List<Hold> {
  past = History { fields, periods: advice, treatment_ids: [herbicide] }
  on_plot(past, waits_before(past, crop_id), lineage.trace_plots(fields), 1)
}

test "the longest period that protects the crop is the one that counts" {
  field = Field { plot_ids: Set.of([1]), life: within_memory, events: [spraying] }
  expect holds_on_first_plot([field], periods, lentils)
    == [Hold { cause: :waiting(7), span: Span { from: 100, until: 600 } }]
  expect holds_on_first_plot([field], periods, wheat)
    == [Hold { cause: :waiting(7), span: Span { from: 100, until: 130 } }]
}

test "with no advice, a treatment holds for ever and a crop doesn't hold at all" {
  sowing = Event { id: 8, subject_id: wheat, kind: :crop, day: 90 }
  field = Field { plot_ids: Set.of([1]), life: within_memory, events: [sowing, spraying] }
  expect holds_on_first_plot([field], [], wheat)
    == [Hold { cause: :no_advice(7), span: Span { from: 100, until: calendar.until } }]
}

test "a gap between a plot's fields holds for the longest wait, whatever its neighbor had" {
  fields = [
    Field { plot_ids: Set.of([1]), life: Span { ..within_memory, from: 20 }, events: [] },
    Field { plot_ids: Set.of([2]), life: within_memory, events: [spraying] },
    Field { plot_ids: Set.of([1]), life: Span { ..within_memory, until: 10 }, events: [] },
  ]
  gap = Span { from: 10, until: 20 }
  expect holds_on_first_plot(fields, periods, wheat)
    == [Hold { cause: :no_records(gap), span: Span { from: 10, until: 49 } }]

  is_safe = Period { after_id: herbicide, before_id: wheat, days: 0 }
  expect holds_on_first_plot(fields, [is_safe], wheat)
    == [Hold { cause: :no_records(gap), span: gap }]
  expect holds_on_first_plot(fields, [], wheat)
    == [Hold { cause: :no_records(gap), span: Span { from: 10, until: 749 } }]
}

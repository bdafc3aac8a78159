// Runs of days, and the gaps between them. A day is a date's `day_number`.

// From the day `from` up to, but not including, the day `until`.
pub data Span { from: Int, until: Int }

// Every day that has a date: the years 0 to 9999.
pub const calendar = Span { from: -719_528, until: 2_932_897 }

pub fn Span.has(self, day: Int) -> Bool { @from <= day < @until }

pub spec fn covers(spans: [Span], day: Int) -> Bool {
  any span in spans { span.from <= day < span.until }
}

// The days of `range` that are in none of the spans, which may overlap and be in any order.
pub fn gaps(spans: [Span], range: Span) -> List<Span> {
  claim every gap in result { range.from <= gap.from < gap.until <= range.until }
  claim every day: Int {
    covers(result, day) == (range.from <= day < range.until and not covers(spans, day))
  }

  // Each gap is whole: it runs right up to a span, or to the end of the range, on both sides.
  claim every gap in result {
    (gap.from == range.from or covers(spans, gap.from - 1))
      and (gap.until == range.until or covers(spans, gap.until))
  }

  ordered = spans.filter(span => span.from < span.until).sorted_by(span => span.from)
  var found = List<Span>(), next = range.from
  for at, span in ordered {
    invariant range.from <= next
    invariant next == range.from or covers(ordered, next - 1)
    invariant every passed in ordered[..at] { passed.until <= next }
    invariant every day: Int {
      covers(found, day)
        == (range.from <= day < min(next, range.until) and not covers(ordered, day))
    }

    until = min(span.from, range.until)
    if next < until { found.push(Span { from: next, until }) }
    next = max(next, span.until)
  }

  if next < range.until { found.push(Span { from: next, until: range.until }) }
  found
}

// The first day of `range` that is in none of the spans.
pub fn first_free_day(spans: [Span], range: Span) -> Int? {
  claim if result is some(day) { range.has(day) and not covers(spans, day) }
  claim every day in range.from..(result else range.until) { covers(spans, day) }

  gaps(spans, range).map(gap => gap.from).min()
}

import time { Date }

expect "{Date.from_day_number(calendar.from)}" == "0000-01-01"
expect "{Date.from_day_number(calendar.until - 1)}" == "9999-12-31"

test "spans that touch leave no gap" {
  spans = [Span { from: 7, until: 9 }, Span { from: 3, until: 5 }, Span { from: 0, until: 3 }]
  expect gaps(spans, Span { from: 1, until: 10 })
    == [Span { from: 5, until: 7 }, Span { from: 9, until: 10 }]
  expect first_free_day(spans, Span { from: 1, until: 10 }) == 5
  expect first_free_day(spans, Span { from: 1, until: 5 }) is none
  expect first_free_day([], Span { from: 1, until: 5 }) == 1
}

test "a span with no days doesn't cut a gap in two" {
  range = Span { from: 1, until: 10 }
  expect gaps([Span { from: 5, until: 5 }], range) == [range]
}

import ./race_time { march }

pub fn span_of(from: Str, until: Str) -> Span { Span { from: march(from), until: march(until) } }

test "a short span inside a long one doesn't cut it short" {
  long = span_of("01 01:00", "01 09:00")
  expect combined([span_of("01 02:00", "01 03:00"), long]) == [long]
}

type Small = Int where 0 <= it <= 30

test "combined spans cover the same minutes, with a gap after each" (drawn: List<(Small, Small)>) {
  spans = drawn.map(((from, length)) => Span {
    from: RaceTime { minute: from * 3 },
    until: RaceTime { minute: from * 3 + length },
  })

  joined = combined(spans)
  for minute in 0..=121 {
    at = RaceTime { minute }
    expect joined.any(span => span.covers(at)) == spans.any(span => span.covers(at))
  }

  for i in 1..joined.size {
    expect joined[i - 1].until.minute + 1 < joined[i].from.minute
  }
}

// Spans of time on a race's clock.
import ./race_time { RaceTime }

// A span includes its first minute and its last.
pub data Span { from: RaceTime, until: RaceTime }
  where from.minute <= until.minute, "A stretch can't end before it begins."

pub fn Span.covers(self, at: RaceTime) -> Bool { @from.minute <= at.minute <= @until.minute }

// Joins the spans that overlap or touch, and puts them in order.
pub fn combined(spans: [Span]) -> List<Span> {
  var joined = List<Span>()
  for next in spans.sorted_by(span => span.from.minute) {
    if joined.last() is some(last) and next.from.minute <= last.until.minute + 1 {
      joined[joined.size - 1] = Span { from: last.from, until: max(last.until, next.until) }
    } else {
      joined.push(next)
    }
  }

  joined
}

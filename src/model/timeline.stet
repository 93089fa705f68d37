// Makes one story out of times that were typed by tired people, and may disagree.
part proofs/timeline

import /share/course { Marker }
import /share/race_time { RaceTime }

pub data Passing { marker: Marker, at: RaceTime }

pub fn is_after(later: Passing, earlier: Passing) -> Bool {
  later.marker.km > earlier.marker.km and later.at.minute > earlier.at.minute
}

pub spec fn moves_forward(series: [Passing]) -> Bool {
  every i in 1..series.size { is_after(series[i], series[i - 1]) }
}

// A longer series is better. Between two as long, look back from the end for the first passings
// that differ: the earlier is better, or in the same minute, the farther.
pub spec fn is_as_good(series: [Passing], other: [Passing]) -> Bool {
  if series.size != other.size or series.size == 0 { return series.size >= other.size }

  last = series.size - 1
  (ours, theirs) = (series[last], other[last])
  if ours.at.minute != theirs.at.minute { return ours.at.minute < theirs.at.minute }
  if ours.marker.km != theirs.marker.km { return ours.marker.km > theirs.marker.km }
  is_as_good(series[..last], other[..last])
}

pub spec fn is_series_of(series: [Passing], passings: [Passing]) -> Bool {
  moves_forward(series) and every passing in series { passings.has(passing) }
}

// The longest series in which each passing is both farther and later than the one before. So one
// wrong time is left out, and not all the right ones that it contradicts.
pub fn longest_forward_series(passings: [Passing]) -> List<Passing> {
  claim moves_forward(result)
  claim every passing in result { passings.has(passing) }
  claim result.is_empty() == passings.is_empty()
  claim every other: List<Passing> {
    if is_series_of(other, passings) { is_as_good(result, other) }
  }

  // `best[n]` is the series of n passings that ends soonest, which leaves the most room to go on.
  var best: List<List<Passing>> = [[]]

  // A marker's latest time comes first, so that an earlier one which does as well replaces it.
  sorted = passings.sorted_by(passing => (passing.marker.km.units, -passing.at.minute))
  for done, next in sorted {
    // No series of the passings so far is better than the one of its size in `best`.
    invariant is_ladder(best, sorted[..done]) and beats_all(best, sorted[..done])

    size = best.find_last_where(series => can_follow(series, next))
      else panic("anything can follow the empty series")
    var longer = copy best[size]
    longer.push(next)
    spec before = best
    if size + 1 < best.size { best[size + 1] = longer } else { best.push(longer) }
    proof step_keeps_the_best(before, best, size, sorted[..done], next)
  }

  proof top_is_best(best, sorted, passings)
  best[best.size - 1]
}

fn can_follow(series: [Passing], next: Passing) -> Bool {
  series.is_empty() or is_after(next, series[series.size - 1])
}

// Makes one story out of times that were typed by tired people, and may disagree.
import /share/course { Marker }
import /share/race_time { RaceTime }

pub data Passing { marker: Marker, at: RaceTime }

pub fn is_after(later: Passing, earlier: Passing) -> Bool {
  later.marker.km > earlier.marker.km and later.at.minute > earlier.at.minute
}

pub spec fn moves_forward(series: [Passing]) -> Bool {
  every i in 1..series.size { is_after(series[i], series[i - 1]) }
}

// The longest series in which each passing is both farther and later than the one before. So one
// wrong time is left out, and not all the right ones that it contradicts.
pub fn longest_forward_series(passings: [Passing]) -> List<Passing> {
  claim moves_forward(result)
  claim every passing in result { passings.has(passing) }

  // `best[n]` is the series of n passings that ends soonest, which leaves the most room to go on.
  var best: List<List<Passing>> = [[]]

  // A marker's latest time comes first, so that an earlier one which fits as well replaces it.
  for next in passings.sorted_by(passing => (passing.marker.km.units, -passing.at.minute)) {
    size = best.find_last_where(series => can_follow(series, next))
      else panic("anything can follow the empty series")
    var longer = copy best[size]
    longer.push(next)
    if size + 1 < best.size { best[size + 1] = longer } else { best.push(longer) }
  }

  best[best.size - 1]
}

fn can_follow(series: [Passing], next: Passing) -> Bool {
  series.is_empty() or is_after(next, series[series.size - 1])
}

// Why `longest_forward_series` finds the best series. `seen` is the passings that its loop has
// done.
part of timeline

spec fn end_of(series: [Passing]) -> Int {
  if series.size == 0 { -1 } else { series[series.size - 1].at.minute }
}

// `best[n]` is a series of n passings, and a longer one ends later.
spec fn is_ladder(best: [List<Passing>], seen: [Passing]) -> Bool {
  best.size > 0
    and (every n in 0..best.size { best[n].size == n and is_series_of(best[n], seen) })
    and every n in 0..best.size {
      every m in 0..n { end_of(best[m]) < end_of(best[n]) }
    }
}

spec fn beats(best: [List<Passing>], other: [Passing]) -> Bool {
  other.size < best.size and is_as_good(best[other.size], other)
}

spec fn beats_all(best: [List<Passing>], seen: [Passing]) -> Bool {
  every other: List<Passing> {
    if is_series_of(other, seen) { beats(best, other) }
  }
}

spec fn is_next_in_order(seen: [Passing], next: Passing) -> Bool {
  every it in seen {
    it.marker.km < next.marker.km
      or (it.marker.km == next.marker.km and it.at.minute >= next.at.minute)
  }
}

// One pass of the loop adds `next` to the longest series that it can follow.
spec fn is_step(before: [List<Passing>], after: [List<Passing>], size: Int, next: Passing) -> Bool {
  0 <= size < before.size
    and can_follow(before[size], next)
    and (every n in size + 1..before.size { not can_follow(before[n], next) })
    and after.size == max(before.size, size + 2)
    and identical(after[size + 1][..], before[size] + [next])
    and every n in 0..before.size { n == size + 1 or identical(after[n], before[n]) }
}

proof fn step_keeps_the_best(
  before: [List<Passing>],
  after: [List<Passing>],
  size: Int,
  seen: [Passing],
  next: Passing,
) {
  require is_ladder(before, seen) and beats_all(before, seen)
  require is_next_in_order(seen, next) and is_step(before, after, size, next)
  claim is_ladder(after, seen + [next]) and beats_all(after, seen + [next])

  prove every n in size + 1..before.size { end_of(before[n]) >= next.at.minute }
  prove every other: List<Passing> {
    if is_series_of(other, seen + [next]) { beats(after, other) }
  } by {
    step_beats(before, after, size, seen, next, other)
  }
}

proof fn step_beats(
  before: [List<Passing>],
  after: [List<Passing>],
  size: Int,
  seen: [Passing],
  next: Passing,
  other: List<Passing>,
) {
  require is_ladder(before, seen) and beats_all(before, seen)
  require is_next_in_order(seen, next) and is_step(before, after, size, next)
  require every n in size + 1..before.size { end_of(before[n]) >= next.at.minute }
  require is_series_of(other, seen + [next])
  claim beats(after, other)

  if other.size > 0 {
    last = other.size - 1

    // Nothing is farther than `next`, so it can only come last.
    prove every i in 0..last {
      other[i].marker.km < other[i + 1].marker.km <= next.marker.km
    }

    prove is_series_of(other[..last], seen)
    prove beats(before, other[..last])
  }
}

proof fn top_is_best(best: [List<Passing>], sorted: [Passing], passings: [Passing]) {
  require is_ladder(best, sorted) and beats_all(best, sorted) and is_permutation(sorted, passings)
  claim is_series_of(best[best.size - 1], passings)
  claim every other: List<Passing> {
    if is_series_of(other, passings) { is_as_good(best[best.size - 1], other) }
  }
}

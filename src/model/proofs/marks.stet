// What follows from the marks meaning what `is_mark` says.
part of marks

// The same times get the same marks, whatever order they were typed in.
pub proof fn order_makes_no_difference(
  race: Race,
  typed: [Sighting],
  retyped: [Sighting],
  time: Sighting,
  first: Mark,
  second: Mark,
) {
  require is_permutation(typed, retyped)
  require is_mark(race, typed, time, first) and is_mark(race, retyped, time, second)
  claim first == second

  progress.order_makes_no_difference(race, typed, retyped)
  splits_are_in_order(race, typed)
}

// Nobody is told that two times both count if they'd have her running backward, or in two places.
pub proof fn counted_times_agree(race: Race, known: [Sighting], one: Sighting, other: Sighting) {
  require is_mark(race, known, one, :counted) and is_mark(race, known, other, :counted)
  claim do_agree(race, one, other)

  splits_are_in_order(race, known)
}

// Nobody is told that a time doesn't fit unless there's another that it disagrees with.
pub proof fn no_false_alarm(race: Race, known: [Sighting], time: Sighting) {
  require known.has(time) and is_mark(race, known, time, :out_of_line)
  claim any other in known {
    other.marker_id != time.marker_id
      and race.marker(other.marker_id) is not none
      and not do_agree(race, time, other)
  }

  // If every split agreed with it, adding it would give a longer series than the longest.
  splits_are_in_order(race, known)
  splits = progress.measure(race, known).splits
  if race.marker(time.marker_id) is some(marker) {
    (series, added) = (splits.map(it => legs.passing_of(it)), Passing { marker, at: time.at })
    if every it in series { timeline.is_after(it, added) or timeline.is_after(added, it) } {
      spec longer = with_added(series, added)
      prove every it in longer { progress.was_logged(race, known, it) }
      prove timeline.is_as_good(series, longer)
    }

    prove every it in splits {
      any given in known { given.marker_id == it.marker.id and given.at == it.at }
    }

    prove any it in splits {
      it.marker.id != marker.id
        and not timeline.is_after(legs.passing_of(it), added)
        and not timeline.is_after(added, legs.passing_of(it))
    }

    prove every it in splits { it.marker.id == marker.id or it.marker.km != marker.km }
  }
}

// The farther of the two is the later, and at one marker they're in the same minute.
spec fn do_agree(race: Race, one: Sighting, other: Sighting) -> Bool {
  race.marker(one.marker_id) is some(here)
    and race.marker(other.marker_id) is some(there)
    and (here.km < there.km) == (one.at.minute < other.at.minute)
    and (here.km > there.km) == (one.at.minute > other.at.minute)
}

spec fn with_added(series: [Passing], added: Passing) -> [Passing] {
  require timeline.moves_forward(series)
  require every it in series { timeline.is_after(it, added) or timeline.is_after(added, it) }
  claim timeline.moves_forward(result) and result.size == series.size + 1
  claim every it in result { it == added or series.has(it) }
  claim result[series.size] == added
    or (series.size > 0 and result[series.size] == series[series.size - 1])

  last = series.last() else return [added]
  if timeline.is_after(added, last) {
    series + [added]
  } else {
    with_added(series[..series.size - 1], added) + [last]
  }
}

proof fn splits_are_in_order(race: Race, known: [Sighting]) {
  require progress.measure(race, known) returns _

  spec splits = progress.measure(race, known).splits
  claim every it in splits { race.marker(it.marker.id) == it.marker }
  claim every i in 0..splits.size {
    every j in 0..i {
      splits[j].marker.km < splits[i].marker.km and splits[j].at.minute < splits[i].at.minute
    }
  }
}

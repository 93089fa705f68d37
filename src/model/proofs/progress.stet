// Why the last stage gives the finish, and why the order of typing doesn't matter.
part of progress

proof fn last_stage_ends_the_race(race: Race, splits: [Split], all: [Stage], finish: Finish) {
  require legs.is_series_in_stages(race, splits)
    and every split in splits { legs.is_timed_truly(race, splits, split) }
  require arrivals.are_true_stages(race, splits, all) and all.size > 0
  require is_finish_at(all[all.size - 1], finish) or all[all.size - 1].arrival is :no_time
  claim is_finish_at(all[all.size - 1], finish)
  claim if splits.is_empty() { finish is :unknown }
  claim if finish is :reached(at) { is_at_farthest_marker(race, splits, at) }
  claim if splits.last() is some(latest) and (every it in race.markers { it.camp is none }) {
    is_true_finish(race, passing_of(latest), finish)
  }

  // With no camps, that's the only stage.
  if splits.last() is some(latest) and (every it in race.markers { it.camp is none }) {
    prove all.size == 1
    prove latest.timed == latest.marker.km
      and latest.running == latest.at.minute - race.details.start.minute
    prove race.markers.has(all[0].end) and every it in race.markers { it.km <= all[0].end.km }
  }
}

pub proof fn order_makes_no_difference(race: Race, typed: [Sighting], retyped: [Sighting]) {
  require is_permutation(typed, retyped)
  claim if measure(race, typed) returns figures { measure(race, retyped) == figures }

  // Two different sightings never tie, so they have only one sorted order.
  permutation_sorted(typed.sorted(), retyped.sorted(), (a, b) => a < b)
}

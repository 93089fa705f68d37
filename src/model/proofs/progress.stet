// What follows from each leg being timed as `has_true_paces` says.
part of progress

spec fn is_series_in_stages(race: Race, splits: [Split]) -> Bool {
  (every split in splits {
    race.markers.has(split.marker) and is_in_its_stage(race, split.marker, split.at)
  })
    and every i in 0..splits.size {
      every j in 0..i {
        splits[j].marker.km < splits[i].marker.km and splits[j].at.minute < splits[i].at.minute
      }
    }
}

proof fn legs_add_up(race: Race, splits: [Split]) {
  require is_series_in_stages(race, splits) and has_true_paces(race, splits)
  claim every split in splits { is_timed_truly(race, splits, split) }
  claim if stages.are_camps_sound(race.details.start, race.markers) {
    has_no_time_in_camp(race, splits)
  }

  prove every i in 0..splits.size { is_timed_truly(race, splits, splits[i]) } by {
    timed_through(race, splits, i)
  }
}

proof fn timed_through(race: Race, splits: [Split], i: Int) {
  require is_series_in_stages(race, splits)
    and has_true_paces(race, splits)
    and 0 <= i < splits.size
  claim is_timed_truly(race, splits, splits[i])

  if i > 0 { timed_through(race, splits, i - 1) }
}

proof fn last_stage_ends_the_race(race: Race, splits: [Split], all: [Stage], finish: Finish) {
  require is_series_in_stages(race, splits)
    and every split in splits { is_timed_truly(race, splits, split) }
  require arrivals.are_true_stages(race, splits, all) and all.size > 0
  require is_finish_at(all[all.size - 1], finish) or all[all.size - 1].arrival is :no_time
  claim is_finish_at(all[all.size - 1], finish)
  claim if splits.is_empty() { finish is :unknown }
  claim if finish is :reached(at) {
    any split in splits {
      split.at == at and every marker in race.markers { marker.km <= split.marker.km }
    }
  }

  claim if splits.last() is some(latest) and (every it in race.markers { it.camp is none }) {
    is_true_finish(race, passing_of(latest), finish)
  }

  // With no camps, that's the only stage.
  if splits.last() is some(latest) and (every it in race.markers { it.camp is none }) {
    prove all.size == 1
    prove latest.timed == latest.marker.km
      and latest.running == latest.at.minute - race.details.start.minute
    prove race.markers.has(all[0].end) and every it in race.markers { it.km <= all[0].end.km }
  }
}

// What follows from each leg being timed as `has_true_paces` says.
part of legs

pub spec fn is_series_in_stages(race: Race, splits: [Split]) -> Bool {
  (every split in splits {
    race.markers.has(split.marker) and is_in_its_stage(race, split.marker, split.at)
  })
    and every i in 0..splits.size {
      every j in 0..i {
        splits[j].marker.km < splits[i].marker.km and splits[j].at.minute < splits[i].at.minute
      }
    }
}

pub proof fn legs_add_up(race: Race, splits: [Split]) {
  require is_series_in_stages(race, splits) and has_true_paces(race, splits)
  claim every split in splits { is_timed_truly(race, splits, split) }
  claim if stages.are_camps_sound(race.details.start, race.markers) {
    has_no_time_in_camp(race, splits)
  }

  prove every i in 0..splits.size { is_timed_truly(race, splits, splits[i]) } by {
    timed_through(race, splits, i)
  }
}

proof fn timed_through(race: Race, splits: [Split], i: Int) {
  require is_series_in_stages(race, splits)
    and has_true_paces(race, splits)
    and 0 <= i < splits.size
  claim is_timed_truly(race, splits, splits[i])

  if i > 0 { timed_through(race, splits, i - 1) }
}

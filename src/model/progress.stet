// Puts together a race's figures, from the sightings that someone may see. timeline.stet chooses
// the times that count, legs.stet times them, and arrivals.stet works out the stages.
part proofs/progress

import time
import /share/course { Marker }
import /share/race_time { RaceTime }
import /share/stages { Point }
import ./arrivals { Stage }
import ./entry { Sighting }
import ./legs { Split, is_in_its_stage, passing_of }
import ./paces
import ./race { Race }
import ./timeline { Passing }

pub type Finish = unknown | estimated(RaceTime) | reached(RaceTime)

pub data Progress { splits: List<Split>, stages: List<Stage>, finish: Finish }

pub fn measure(race: Race, sightings: [Sighting]) -> Progress {
  // The splits are the best series of the times that were given, so the chart never goes backward.
  claim every split in result.splits { was_logged(race, sightings, passing_of(split)) }
  claim never_goes_backward(result.splits)
  claim is_best_series(race, sightings, result.splits)
  claim result.splits.is_empty() == has_no_usable_time(race, sightings)

  // Each has its own notes, paces and running time, and no night in camp counts as running.
  claim every split in result.splits { legs.are_notes_at(split.marker, sightings, split.notes) }
  claim legs.has_true_paces(race, result.splits)
  claim every split in result.splits { legs.is_timed_truly(race, result.splits, split) }
  claim if stages.are_camps_sound(race.details.start, race.markers) {
    legs.has_no_time_in_camp(race, result.splits)
  }

  // Each stage has its arrival, and no estimate has her leave a camp before its restart.
  claim arrivals.are_true_stages(race, result.splits, result.stages)
  claim arrivals.waits_for_restarts(race, result.splits, result.stages)

  // The finish is the last stage's arrival. With no camps, that keeps her average pace.
  claim result.stages.last() is some(last) and is_finish_at(last, result.finish)
  claim if result.splits.last() is some(latest) {
    (any marker in race.markers { marker.camp is not none })
      or is_true_finish(race, passing_of(latest), result.finish)
  } else {
    result.finish is :unknown
  }

  // Nobody is told that she has finished, or will have, at a time when she's still on the course.
  claim if result.finish is :reached(at) { is_at_farthest_marker(race, result.splits, at) }
  claim if result.finish is :estimated(expected) {
    result.splits.last() is some(latest) and expected.minute >= latest.at.minute
  }

  measure_sorted(race, sightings.sorted())
}

fn measure_sorted(race: Race, sightings: [Sighting]) -> Progress {
  series = timeline.longest_forward_series(passings_in(race, sightings))
  splits = legs.splits_of(race, series, sightings)
  proof legs.legs_add_up(race, splits)
  by_stage = arrivals.stage_by_stage(race, splits)
  finish: Finish = match by_stage[by_stage.size - 1].arrival {
    :reached(at, _, _) => :reached(at)
    :estimated(at, _) => :estimated(at)
    :no_time | :unknown => :unknown
  }

  proof last_stage_ends_the_race(race, splits, by_stage, finish)
  Progress { splits, stages: by_stage, finish }
}

fn passings_in(race: Race, sightings: [Sighting]) -> List<Passing> {
  claim every it in result { was_logged(race, sightings, it) }
  claim every it: Passing {
    if was_logged(race, sightings, it) { result.has(it) }
  }

  camps = stages.camps_of(race.markers)
  sightings.filter_map(it => on_course(race, camps, it))
}

fn on_course(race: Race, camps: [Marker], sighting: Sighting) -> Passing? {
  (marker, at) = (try race.marker(sighting.marker_id), sighting.at)
  if not stages.is_inside_stage(race.details.start, camps, Point { at, km: marker.km }) {
    return none
  }

  Passing { marker, at }
}

// ## What the figures mean, written without the helpers that work them out

// It's one of the sightings, at a marker of the race and inside its stage.
pub spec fn was_logged(race: Race, sightings: [Sighting], passing: Passing) -> Bool {
  race.markers.has(passing.marker)
    and is_in_its_stage(race, passing.marker, passing.at)
    and any given in sightings {
      given.marker_id == passing.marker.id and given.at == passing.at
    }
}

spec fn never_goes_backward(splits: [Split]) -> Bool {
  every i in 1..splits.size {
    splits[i].marker.km > splits[i - 1].marker.km and splits[i].at.minute > splits[i - 1].at.minute
  }
}

spec fn is_best_series(race: Race, sightings: [Sighting], splits: [Split]) -> Bool {
  every other: List<Passing> {
    if timeline.moves_forward(other) and (every it in other { was_logged(race, sightings, it) }) {
      timeline.is_as_good(splits.map(it => passing_of(it)), other)
    }
  }
}

// None is both at a marker and inside its stage.
spec fn has_no_usable_time(race: Race, sightings: [Sighting]) -> Bool {
  every given in sightings {
    every marker in race.markers {
      marker.id != given.marker_id or not is_in_its_stage(race, marker, given.at)
    }
  }
}

spec fn is_at_farthest_marker(race: Race, splits: [Split], at: RaceTime) -> Bool {
  any split in splits {
    split.at == at and every marker in race.markers { marker.km <= split.marker.km }
  }
}

spec fn is_finish_at(last: Stage, finish: Finish) -> Bool {
  match finish {
    :reached(at) => last.arrival is :reached(arrived, _, _) and arrived == at
    :estimated(at) => last.arrival is :estimated(expected, _) and expected == at
    :unknown => last.arrival is :unknown
  }
}

// With no camps, an estimate keeps her average pace over the whole course. It's only left out
// if it would come after the last minute that a clock can show.
spec fn is_true_finish(race: Race, latest: Passing, finish: Finish) -> Bool {
  opaque

  (start, covered) = (race.details.start.minute, latest.marker.km.units)
  elapsed = latest.at.minute - start
  any farthest in race.markers {
    whole = farthest.km.units
    (every marker in race.markers { marker.km <= farthest.km }) and match finish {
      :reached(at) => covered == whole and at == latest.at
      :estimated(at) =>
        covered < whole and paces.is_rounded(at.minute - start, elapsed * whole, covered)
      :unknown => elapsed * whole > (time.max_millis / 60_000 - start) * covered
    }
  }
}

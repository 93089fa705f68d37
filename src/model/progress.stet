// Works out every figure that anyone is shown, from a race and the sightings that they may see.
part proofs/progress

import time
import /share/course { Distance, Km, Marker }
import /share/race_time { RaceTime }
import /share/stages { Point }
import ./arrivals { Stage }
import ./entry { Sighting }
import ./race { Race }
import ./timeline { Passing }

// A marker that she has passed. Each pace is in seconds a kilometer.
pub data Split {
  marker: Marker,
  at: RaceTime,
  running: Int,  // her running time so far, in minutes
  timed: Km,     // the distance that's for, which is short of the marker's if a camp has no split
  pace: Int,     // since the split before, or else since her stage's start
  average_pace: Int,
  notes: List<Text>,
}

pub type Finish = unknown | estimated(RaceTime) | reached(RaceTime)

pub data Progress { splits: List<Split>, stages: List<Stage>, finish: Finish }

pub fn measure(race: Race, sightings: [Sighting]) -> Progress {
  // Every split is a time that was given, and the chart never goes backward.
  claim every split in result.splits {
    any given in sightings { given.marker_id == split.marker.id and given.at == split.at }
  }

  claim every i in 1..result.splits.size {
    result.splits[i].marker.km > result.splits[i - 1].marker.km
      and result.splits[i].at.minute > result.splits[i - 1].at.minute
  }

  // She's never expected to finish before a time when she was still on the course.
  claim if result.finish is :estimated(expected) {
    result.splits.last() is some(latest) and expected.minute >= latest.at.minute
  }

  // There's a split as soon as any time is inside its stage, and no series of those times is
  // better.
  claim result.splits.is_empty() == every given in sightings {
    every marker in race.markers {
      marker.id != given.marker_id or not is_in_its_stage(race, marker, given.at)
    }
  }

  claim every split in result.splits { was_logged(race, sightings, passing_of(split)) }
  claim every other: List<Passing> {
    if timeline.moves_forward(other) and (every it in other { was_logged(race, sightings, it) }) {
      timeline.is_as_good(result.splits.map(it => passing_of(it)), other)
    }
  }

  claim has_true_paces(race, result.splits)
  claim every split in result.splits { is_timed_truly(race, result.splits, split) }
  claim if stages.are_camps_sound(race.details.start, race.markers) {
    has_no_time_in_camp(race, result.splits)
  }

  claim arrivals.are_true_stages(race, result.splits, result.stages)
  claim arrivals.waits_for_restarts(race, result.splits, result.stages)
  claim result.stages.last() is some(last) and is_finish_at(last, result.finish)
  claim every split in result.splits { are_notes_at(split.marker, sightings, split.notes) }
  claim if result.splits.last() is some(latest) {
    (any marker in race.markers { marker.camp is not none })
      or is_true_finish(race, passing_of(latest), result.finish)
  } else {
    result.finish is :unknown
  }

  // Nobody is told that she has finished while a marker is still ahead of her.
  claim if result.finish is :reached(at) {
    any split in result.splits {
      split.at == at and every marker in race.markers { marker.km <= split.marker.km }
    }
  }

  measure_sorted(race, sightings.sorted())
}

pub proof fn order_makes_no_difference(race: Race, typed: [Sighting], retyped: [Sighting]) {
  require is_permutation(typed, retyped)
  claim if measure(race, typed) returns figures { measure(race, retyped) == figures }

  // Two different sightings never tie, so they have only one sorted order.
  permutation_sorted(typed.sorted(), retyped.sorted(), (a, b) => a < b)
}

fn measure_sorted(race: Race, sightings: [Sighting]) -> Progress {
  series = timeline.longest_forward_series(passings_in(race, sightings))
  splits = splits_of(race, series, sightings)
  proof legs_add_up(race, splits)
  by_stage = arrivals.stage_by_stage(race, splits)
  finish: Finish = match by_stage[by_stage.size - 1].arrival {
    :reached(at, _, _) => :reached(at)
    :estimated(at, _) => :estimated(at)
    :no_time | :unknown => :unknown
  }

  proof last_stage_ends_the_race(race, splits, by_stage, finish)
  Progress { splits, stages: by_stage, finish }
}

fn passings_in(race: Race, sightings: [Sighting]) -> List<Passing> {
  claim every it in result { was_logged(race, sightings, it) }
  claim every it: Passing {
    if was_logged(race, sightings, it) { result.has(it) }
  }

  camps = stages.camps_of(race.markers)
  sightings.filter_map(it => on_course(race, camps, it))
}

fn on_course(race: Race, camps: [Marker], sighting: Sighting) -> Passing? {
  (marker, at) = (try race.marker(sighting.marker_id), sighting.at)
  if not stages.is_inside_stage(race.details.start, camps, Point { at, km: marker.km }) {
    return none
  }

  Passing { marker, at }
}

fn splits_of(race: Race, series: [Passing], sightings: [Sighting]) -> List<Split> {
  proved require timeline.moves_forward(series)
  proved require every it in series { is_in_its_stage(race, it.marker, it.at) }
  claim result.map(it => passing_of(it)) == series
  claim every split in result { are_notes_at(split.marker, sightings, split.notes) }
  claim has_true_paces(race, result)
  claim every split in result { split.running > 0 and split.timed > 0.0 }

  var splits = List<Split>()
  for i, passing in series {
    invariant splits.size == i and every j in 0..i { passing_of(splits[j]) == series[j] }
    invariant has_true_paces(race, splits)
    invariant every split in splits { split.running > 0 and split.timed > 0.0 }

    splits.push(split_after(race, splits.last(), passing, notes_at(passing.marker, sightings)))
  }

  splits
}

// No leg reaches back past a restart, so a stage's legs add up to the time from its start.
fn split_after(race: Race, previous: Split?, passing: Passing, take notes: List<Text>) -> Split {
  proved require is_in_its_stage(race, passing.marker, passing.at)
  proved require if previous is some(it) {
    timeline.is_after(passing, passing_of(it)) and it.running > 0 and it.timed > 0.0
  }

  claim passing_of(result) == passing and result.notes == old notes
  claim is_true_leg(race, previous, result) and result.running > 0 and result.timed > 0.0

  Passing { marker, at } = passing
  stage = stages.stage_start(race.details.start, race.markers, marker.km)
  from = if previous is some(it) and it.marker.km > stage.km {
    Point { at: it.at, km: it.marker.km }
  } else {
    stage
  }

  (minutes, distance) = (at.minute - from.at.minute, marker.km - from.km)
  (running, timed) = ((previous?.running else 0) + minutes, (previous?.timed else 0.0) + distance)
  Split {
    marker,
    at,
    running,
    timed,
    pace: pace_over(distance, minutes),
    average_pace: pace_over(timed, running),
    notes,
  }
}

fn notes_at(marker: Marker, sightings: [Sighting]) -> List<Text> {
  claim are_notes_at(marker, sightings, result)

  var notes = List<Text>(), seen = Set<Text>()
  for sighting in sightings {
    invariant every it: Text { seen.has(it) == notes.has(it) }

    if sighting.marker_id != marker.id { continue }
    note = sighting.note.trim()
    if note != "" and not seen.has(note) {
      seen.add(note)
      notes.push(note)
    }
  }

  notes
}

// A Distance's units are tenths of a kilometer.
pub fn pace_over(distance: Distance, minutes: Int) -> Int { nearest(minutes * 600, distance.units) }

pub fn nearest(dividend: Int, divisor: Int) -> Int { (2 * dividend + divisor) / (2 * divisor) }

// ## What the figures mean, written without the helpers that work them out

pub spec fn passing_of(split: Split) -> Passing { Passing { marker: split.marker, at: split.at } }

pub spec fn was_logged(race: Race, sightings: [Sighting], passing: Passing) -> Bool {
  race.markers.has(passing.marker)
    and is_in_its_stage(race, passing.marker, passing.at)
    and any given in sightings {
      given.marker_id == passing.marker.id and given.at == passing.at
    }
}

// Its own stage and those before it had started, and no later one had been under way for a minute.
pub spec fn is_in_its_stage(race: Race, passed: Marker, at: RaceTime) -> Bool {
  at.minute > race.details.start.minute and every marker in race.markers {
    if marker.camp is some(camp) { (camp.restart.minute < at.minute) == (marker.km < passed.km) }
  }
}

// `value` is the nearest whole number to `dividend / divisor`, with a half rounded up.
pub spec fn is_rounded(value: Int, dividend: Int, divisor: Int) -> Bool {
  -divisor < 2 * (value * divisor - dividend) <= divisor
}

pub spec fn is_pace(seconds_a_km: Int, minutes: Int, tenths_of_a_km: Int) -> Bool {
  is_rounded(seconds_a_km, minutes * 60 * 10, tenths_of_a_km)
}

// Each leg is timed from the split before if that's in the same stage, and else from the stage's
// start. Her running time is the sum of the legs so far, and her average pace is that over theirs.
spec fn has_true_paces(race: Race, splits: [Split]) -> Bool {
  opaque

  every i in 0..splits.size {
    is_true_leg(race, if i == 0 { none } else { splits[i - 1] }, splits[i])
  }
}

spec fn is_true_leg(race: Race, previous: Split?, split: Split) -> Bool {
  minutes = split.running - (previous?.running else 0)
  tenths = split.timed.units - (previous?.timed.units else 0)
  is_pace(split.pace, minutes, tenths)
    and is_pace(split.average_pace, split.running, split.timed.units)
    and any stage: Point {
      stages.is_stage_start(race.details.start, race.markers, split.marker.km, stage)
        and (split.at.minute - minutes, split.marker.km.units - tenths)
          == if previous is some(it) and it.marker.km > stage.km {
            (it.at.minute, it.marker.km.units)
          } else {
            (stage.at.minute, stage.km.units)
          }
    }
}

// The timed distance is short exactly when an earlier camp has no split. In the first stage, which
// is all of a race with no camps, her running time is simply the time since the start.
spec fn is_timed_truly(race: Race, splits: [Split], split: Split) -> Bool {
  opaque

  is_in_first_stage = every it in race.markers { it.camp is none or it.km >= split.marker.km }
  0.0 < split.timed <= split.marker.km
    and (split.timed == split.marker.km) == (every it in race.markers {
      if it.camp is not none and it.km < split.marker.km {
        any arrival in splits { arrival.marker.km == it.km }
      }
    })
    and if is_in_first_stage { split.running == split.at.minute - race.details.start.minute }
}

// Whether or not her arrival is among the splits, a leg that ends beyond a camp counts no minute
// from before its restart.
spec fn has_no_time_in_camp(race: Race, splits: [Split]) -> Bool {
  opaque

  every i in 0..splits.size {
    counted = splits[i].running - if i == 0 { 0 } else { splits[i - 1].running }
    counted > 0 and every marker in race.markers {
      if marker.camp is some(camp) and marker.km < splits[i].marker.km {
        splits[i].at.minute - counted >= camp.restart.minute
      }
    }
  }
}

// They're just the notes that were given for this marker, once each and with no blank one.
spec fn are_notes_at(marker: Marker, sightings: [Sighting], notes: [Text]) -> Bool {
  (every note in notes {
    note != ""
      and any given in sightings { given.marker_id == marker.id and given.note.trim() == note }
  })
    and (every given in sightings {
      if given.marker_id == marker.id and given.note.trim() != "" { notes.has(given.note.trim()) }
    })
    and every i in 0..notes.size {
      every j in 0..i { notes[j] != notes[i] }
    }
}

spec fn is_finish_at(last: Stage, finish: Finish) -> Bool {
  match finish {
    :reached(at) => last.arrival is :reached(arrived, _, _) and arrived == at
    :estimated(at) => last.arrival is :estimated(expected, _) and expected == at
    :unknown => last.arrival is :unknown
  }
}

// With no camps, an estimate keeps her average pace over the whole course. It's only left out
// if it would come after the last minute that a clock can show.
spec fn is_true_finish(race: Race, latest: Passing, finish: Finish) -> Bool {
  opaque

  (start, covered) = (race.details.start.minute, latest.marker.km.units)
  elapsed = latest.at.minute - start
  any farthest in race.markers {
    whole = farthest.km.units
    (every marker in race.markers { marker.km <= farthest.km }) and match finish {
      :reached(at) => covered == whole and at == latest.at
      :estimated(at) => covered < whole and is_rounded(at.minute - start, elapsed * whole, covered)
      :unknown => elapsed * whole > (time.max_millis / 60_000 - start) * covered
    }
  }
}

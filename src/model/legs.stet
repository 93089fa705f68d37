// Times each leg of a series, which gives its splits. A leg is the run that ends at a split.
part proofs/legs

import /share/course { Km, Marker }
import /share/race_time { RaceTime }
import /share/stages { Point }
import ./entry { Sighting }
import ./paces { is_pace, pace_over }
import ./race { Race }
import ./timeline { Passing }

// A marker that she has passed. Each pace is in seconds a kilometer.
pub data Split {
  marker: Marker,
  at: RaceTime,
  running: Int,  // her running time so far, in minutes
  timed: Km,     // the distance that's for, which is short of the marker's if a camp has no split
  pace: Int,     // since the split before, or else since her stage's start
  average_pace: Int,
  notes: List<Text>,
}

pub fn splits_of(race: Race, series: [Passing], sightings: [Sighting]) -> List<Split> {
  proved require timeline.moves_forward(series)
  proved require every it in series { is_in_its_stage(race, it.marker, it.at) }
  claim result.map(it => passing_of(it)) == series
  claim every split in result { are_notes_at(split.marker, sightings, split.notes) }
  claim has_true_paces(race, result)
  claim every split in result { split.running > 0 and split.timed > 0.0 }

  var splits = List<Split>()
  for i, passing in series {
    invariant splits.size == i and every j in 0..i { passing_of(splits[j]) == series[j] }
    invariant has_true_paces(race, splits)
    invariant every split in splits { split.running > 0 and split.timed > 0.0 }

    splits.push(split_after(race, splits.last(), passing, notes_at(passing.marker, sightings)))
  }

  splits
}

// No leg reaches back past a restart, so a stage's legs add up to the time from its start.
fn split_after(race: Race, previous: Split?, passing: Passing, take notes: List<Text>) -> Split {
  proved require is_in_its_stage(race, passing.marker, passing.at)
  proved require if previous is some(it) {
    timeline.is_after(passing, passing_of(it)) and it.running > 0 and it.timed > 0.0
  }

  claim passing_of(result) == passing and result.notes == old notes
  claim is_true_leg(race, previous, result) and result.running > 0 and result.timed > 0.0

  Passing { marker, at } = passing
  stage = stages.stage_start(race.details.start, race.markers, marker.km)
  from = if previous is some(it) and it.marker.km > stage.km {
    Point { at: it.at, km: it.marker.km }
  } else {
    stage
  }

  (minutes, distance) = (at.minute - from.at.minute, marker.km - from.km)
  (running, timed) = ((previous?.running else 0) + minutes, (previous?.timed else 0.0) + distance)
  Split {
    marker,
    at,
    running,
    timed,
    pace: pace_over(distance, minutes),
    average_pace: pace_over(timed, running),
    notes,
  }
}

fn notes_at(marker: Marker, sightings: [Sighting]) -> List<Text> {
  claim are_notes_at(marker, sightings, result)

  var notes = List<Text>(), seen = Set<Text>()
  for sighting in sightings {
    invariant every it: Text { seen.has(it) == notes.has(it) }

    if sighting.marker_id != marker.id { continue }
    note = sighting.note.trim()
    if note != "" and not seen.has(note) {
      seen.add(note)
      notes.push(note)
    }
  }

  notes
}

// ## What the splits mean, written without the helpers that work them out

pub spec fn passing_of(split: Split) -> Passing { Passing { marker: split.marker, at: split.at } }

// Its own stage and those before it had started, and no later one had been under way for a minute.
pub spec fn is_in_its_stage(race: Race, passed: Marker, at: RaceTime) -> Bool {
  at.minute > race.details.start.minute and every marker in race.markers {
    if marker.camp is some(camp) { (camp.restart.minute < at.minute) == (marker.km < passed.km) }
  }
}

// Each leg is timed from the split before if that's in the same stage, and else from the stage's
// start. Her running time is the sum of the legs so far, and her average pace is that over theirs.
pub spec fn has_true_paces(race: Race, splits: [Split]) -> Bool {
  opaque

  every i in 0..splits.size {
    is_true_leg(race, if i == 0 { none } else { splits[i - 1] }, splits[i])
  }
}

spec fn is_true_leg(race: Race, previous: Split?, split: Split) -> Bool {
  minutes = split.running - (previous?.running else 0)
  tenths = split.timed.units - (previous?.timed.units else 0)
  is_pace(split.pace, minutes, tenths)
    and is_pace(split.average_pace, split.running, split.timed.units)
    and any stage: Point {
      stages.is_stage_start(race.details.start, race.markers, split.marker.km, stage)
        and (split.at.minute - minutes, split.marker.km.units - tenths)
          == if previous is some(it) and it.marker.km > stage.km {
            (it.at.minute, it.marker.km.units)
          } else {
            (stage.at.minute, stage.km.units)
          }
    }
}

// The timed distance is short exactly when an earlier camp has no split. In the first stage, which
// is all of a race with no camps, her running time is simply the time since the start.
pub spec fn is_timed_truly(race: Race, splits: [Split], split: Split) -> Bool {
  opaque

  is_in_first_stage = every it in race.markers { it.camp is none or it.km >= split.marker.km }
  0.0 < split.timed <= split.marker.km
    and (split.timed == split.marker.km) == (every it in race.markers {
      if it.camp is not none and it.km < split.marker.km {
        any arrival in splits { arrival.marker.km == it.km }
      }
    })
    and if is_in_first_stage { split.running == split.at.minute - race.details.start.minute }
}

// Whether or not her arrival is among the splits, a leg that ends beyond a camp counts no minute
// from before its restart.
pub spec fn has_no_time_in_camp(race: Race, splits: [Split]) -> Bool {
  opaque

  every i in 0..splits.size {
    counted = splits[i].running - if i == 0 { 0 } else { splits[i - 1].running }
    counted > 0 and every marker in race.markers {
      if marker.camp is some(camp) and marker.km < splits[i].marker.km {
        splits[i].at.minute - counted >= camp.restart.minute
      }
    }
  }
}

// They're just the notes that were given for this marker, once each and with no blank one.
pub spec fn are_notes_at(marker: Marker, sightings: [Sighting], notes: [Text]) -> Bool {
  (every note in notes {
    note != ""
      and any given in sightings { given.marker_id == marker.id and given.note.trim() == note }
  })
    and (every given in sightings {
      if given.marker_id == marker.id and given.note.trim() != "" { notes.has(given.note.trim()) }
    })
    and every i in 0..notes.size {
      every j in 0..i { notes[j] != notes[i] }
    }
}

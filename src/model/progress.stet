// Works out every figure that anyone is shown, from a race and the sightings that they may see.
import /share/course { Distance, Marker }
import /share/race_time { RaceTime }
import ./entry { Sighting }
import ./race { Race }
import ./timeline { Passing }

// A marker that she has passed. Each pace is in seconds a kilometer: `pace` since the split before,
// and `average_pace` since the start.
pub data Split { marker: Marker, at: RaceTime, pace: Int, average_pace: Int, notes: List<Text> }

pub type Finish = unknown | estimated(RaceTime) | reached(RaceTime)

pub data Progress { splits: List<Split>, finish: Finish }

pub fn measure(race: Race, sightings: [Sighting]) -> Progress {
  // Every split is a time that was given, and the chart never goes backward.
  claim every split in result.splits {
    any given in sightings { given.marker_id == split.marker.id and given.at == split.at }
  }

  claim every i in 1..result.splits.size {
    result.splits[i].marker.km > result.splits[i - 1].marker.km
      and result.splits[i].at.minute > result.splits[i - 1].at.minute
  }

  // She's never expected to finish before a time when she was still on the course.
  claim if result.finish is :estimated(expected) {
    result.splits.last() is some(latest) and expected.minute >= latest.at.minute
  }

  measure_sorted(race, sightings.sorted())
}

pub proof fn order_makes_no_difference(race: Race, typed: [Sighting], retyped: [Sighting]) {
  require is_permutation(typed, retyped)
  claim if measure(race, typed) returns figures { measure(race, retyped) == figures }

  // Two different sightings never tie, so they have only one sorted order.
  permutation_sorted(typed.sorted(), retyped.sorted(), (a, b) => a < b)
}

fn measure_sorted(race: Race, sightings: [Sighting]) -> Progress {
  series = timeline.longest_forward_series(sightings.filter_map(it => on_course(race, it)))
  Progress {
    splits: splits_of(race.details.start, series, sightings),
    finish: if series.last() is some(latest) { finish_from(race, latest) } else { :unknown },
  }
}

fn on_course(race: Race, sighting: Sighting) -> Passing? {
  if sighting.at.minute <= race.details.start.minute { return none }
  Passing { marker: try race.marker(sighting.marker_id), at: sighting.at }
}

fn splits_of(start: RaceTime, series: [Passing], sightings: [Sighting]) -> List<Split> {
  List.filled_by(series.size, i => {
    Passing { marker, at } = series[i]
    average_pace = pace_over(marker.km, at.minute - start.minute)
    pace = if i == 0 {
      average_pace
    } else {
      pace_over(marker.km - series[i - 1].marker.km, at.minute - series[i - 1].at.minute)
    }

    Split { marker, at, pace, average_pace, notes: notes_at(marker, sightings) }
  })
}

fn notes_at(marker: Marker, sightings: [Sighting]) -> List<Text> {
  var notes = List<Text>()
  for sighting in sightings {
    note = sighting.note.trim()
    if sighting.marker_id == marker.id and note != "" and not notes.has(note) { notes.push(note) }
  }

  notes
}

// A Distance's units are tenths of a kilometer.
fn pace_over(distance: Distance, minutes: Int) -> Int { nearest(minutes * 600, distance.units) }

// Her average takes in the rests that she has had so far, so the estimate allows for more of them.
fn finish_from(race: Race, latest: Passing) -> Finish {
  left = course.length(race.markers) - latest.marker.km
  if left <= 0.0 { return :reached(latest.at) }

  elapsed = latest.at.minute - race.details.start.minute
  minutes_left = nearest(elapsed * left.units, latest.marker.km.units)
  :estimated(RaceTime.at_minute(latest.at.minute + minutes_left) else return :unknown)
}

fn nearest(dividend: Int, divisor: Int) -> Int { (2 * dividend + divisor) / (2 * divisor) }

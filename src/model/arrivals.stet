// When she reached the end of each stage, or is expected to.
import time
import /share/course { Marker, Markers }
import /share/race_time { RaceTime }
import /share/stages { Point }
import ./legs { Split }
import ./paces
import ./race { Race }

pub type Arrival =
  | reached(at: RaceTime, minutes: Int, pace: Int)  // the time and pace of this stage alone
  | no_time  // She's beyond it, but it has no split.
  | estimated(at: RaceTime, running: Int)  // her whole running time by then
  | unknown  // There's no split yet, or it's past the year 9999.

// `end` is its camp, or the finish. So a race with no camps has one stage.
pub data Stage { start: Point, end: Marker, arrival: Arrival }

pub fn stage_by_stage(race: Race, splits: [Split]) -> List<Stage> {
  proved require every split in splits { legs.is_in_its_stage(race, split.marker, split.at) }
  proved require every split in splits { split.running > 0 and split.timed > 0.0 }
  claim are_true_stages(race, splits, result)
  claim waits_for_restarts(race, splits, result)
  claim every stage in result { is_after_latest(splits, stage.arrival) }

  ends = stage_ends(race.markers)
  var found = List<Stage>()
  for i, end in ends {
    invariant found.size == i and every j in 0..i { found[j].end == ends[j] }
    invariant every j in 0..i {
      is_true_stage(race, splits, if j == 0 { none } else { found[j - 1] }, found[j])
    }

    invariant every stage in found { is_after_latest(splits, stage.arrival) }
    invariant waits_for_restarts(race, splits, found)

    start = stages.stage_start(race.details.start, race.markers, end.km)
    prove if i == 0 {
      start.at == race.details.start and start.km == 0.0
    } else {
      ends[i - 1].camp?.restart == start.at and start.km == ends[i - 1].km
    }

    found.push(Stage { start, end, arrival: arrival_at(end, start, splits, found.last()?.arrival) })
  }

  found
}

// The camps and then the finish.
fn stage_ends(markers: Markers) -> List<Marker> {
  claim every i in 0..result.size {
    every j in 0..i { result[j].km < result[i].km and result[j].camp is not none }
  }

  claim every end in result { markers.has(end) }
  claim result.size > 0 and every marker in markers {
    marker.km <= result[result.size - 1].km and if marker.camp is not none { result.has(marker) }
  }

  length = course.length(markers)
  markers.filter(it => it.camp is not none or it.km == length).sorted_by(it => it.km.units)
}

fn arrival_at(end: Marker, start: Point, splits: [Split], previous: Arrival?) -> Arrival {
  proved require start.km < end.km
  proved require every split in splits {
    split.running > 0
      and split.timed > 0.0
      and (start.at.minute < split.at.minute) == (start.km < split.marker.km)
  }

  claim is_true_arrival(start, end, splits, previous, result)

  latest = splits.last() else return :unknown
  if end.km <= latest.marker.km {
    at = splits.first_where(it => it.marker.km == end.km)?.at else return :no_time
    minutes = at.minute - start.at.minute
    return :reached(at, minutes, paces.pace_over(end.km - start.km, minutes))
  }

  (arrived, running) = if start.km <= latest.marker.km {
    (latest.at, latest.running)
  } else if previous is some(:estimated(at, so_far)) {
    (at, so_far)
  } else {
    return :unknown
  }

  // Her average takes in the rests that she has had on the way, so this allows for more of them.
  left = end.km - max(start.km, latest.marker.km)
  minutes = paces.nearest(latest.running * left.units, latest.timed.units)
  leaves = max(arrived.minute, start.at.minute)
  :estimated(RaceTime.at_minute(leaves + minutes) else return :unknown, running + minutes)
}

// ## What the stages mean, written without the helpers that work them out

// There's a stage for each camp and for the finish, in order, and each starts where the last ended.
pub spec fn are_true_stages(race: Race, splits: [Split], all: [Stage]) -> Bool {
  opaque

  all.size > 0
    and (every marker in race.markers {
      marker.km <= all[all.size - 1].end.km
        and if marker.camp is not none {
          any stage in all { stage.end == marker }
        }
    })
    and every i in 0..all.size {
      is_true_stage(race, splits, if i == 0 { none } else { all[i - 1] }, all[i])
    }
}

spec fn is_true_stage(race: Race, splits: [Split], previous: Stage?, stage: Stage) -> Bool {
  Stage { start, end, arrival } = stage
  race.markers.has(end)
    and start.km < end.km
    and (if previous is some(it) {
      it.end.camp?.restart == start.at and start.km == it.end.km
    } else {
      start.at == race.details.start and start.km == 0.0
    })
    and is_true_arrival(start, end, splits, previous?.arrival, arrival)
}

spec fn is_true_arrival(
  start: Point,
  end: Marker,
  splits: [Split],
  previous: Arrival?,
  arrival: Arrival,
) -> Bool {
  latest = splits.last() else return arrival is :unknown
  if end.km <= latest.marker.km {
    return match arrival {
      :reached(at, minutes, pace) => (any split in splits {
        split.marker.km == end.km and split.at == at
      })
        and minutes == at.minute - start.at.minute
        and paces.is_pace(pace, minutes, end.km.units - start.km.units)
      :no_time => every split in splits { split.marker.km != end.km }
      else => false
    }
  }

  if start.km < latest.marker.km {
    is_true_estimate(
      latest,
      latest.at.minute,
      end.km.units - latest.marker.km.units,
      latest.running,
      arrival,
    )
  } else if start.km == latest.marker.km {
    is_true_estimate(
      latest,
      start.at.minute,
      end.km.units - start.km.units,
      latest.running,
      arrival,
    )
  } else if previous is some(:estimated(at, running)) {
    is_true_estimate(
      latest,
      max(at.minute, start.at.minute),
      end.km.units - start.km.units,
      running,
      arrival,
    )
  } else {
    arrival is :unknown
  }
}

// She sets off at `leaves`, having run for `so_far` minutes, and keeps her unrounded average pace.
// It's only unknown if it would come after the last minute that a clock can show.
spec fn is_true_estimate(
  latest: Split,
  leaves: Int,
  tenths: Int,
  so_far: Int,
  arrival: Arrival,
) -> Bool {
  match arrival {
    :estimated(at, running) => at.minute >= leaves
      and paces.is_rounded(at.minute - leaves, latest.running * tenths, latest.timed.units)
      and running == so_far + at.minute - leaves
    :unknown => latest.running * tenths > (time.max_millis / 60_000 - leaves) * latest.timed.units
    else => false
  }
}

// She's never expected beyond a camp before its restart, or sooner after the restart than she could
// run the stage that follows it, give or take half a minute.
pub spec fn waits_for_restarts(race: Race, splits: [Split], all: [Stage]) -> Bool {
  opaque

  every stage in all {
    every marker in race.markers {
      if stage.arrival is :estimated(at, _)
          and splits.last() is some(latest)
          and marker.camp is some(camp)
          and latest.marker.km <= marker.km < stage.end.km {
        at.minute >= camp.restart.minute
          and if marker.km == stage.start.km {
            (2 * (at.minute - camp.restart.minute) + 1) * latest.timed.units
              > 2 * latest.running * (stage.end.km.units - marker.km.units)
          }
      }
    }
  }
}

spec fn is_after_latest(splits: [Split], arrival: Arrival) -> Bool {
  if arrival is :estimated(at, _) {
    splits.last() is some(latest) and at.minute >= latest.at.minute
  }
}

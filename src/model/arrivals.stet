// When she reached the end of each stage, or is expected to.
import /share/course { Marker }
import /share/race_time { RaceTime }
import /share/stages { Point }
import ./progress { Split }
import ./race { Race }

pub type Arrival =
  | reached(at: RaceTime, minutes: Int, pace: Int)  // the time and pace of this stage alone
  | no_time  // She's beyond it, but it has no split.
  | estimated(at: RaceTime, running: Int)  // her whole running time by then
  | unknown  // There's no split yet, or it's past the year 9999.

// `end` is its camp, or the finish. So a race with no camps has one stage.
pub data Stage { start: Point, end: Marker, arrival: Arrival }

pub fn stage_by_stage(race: Race, splits: [Split]) -> List<Stage> {
  length = course.length(race.markers)
  ends = race.markers.filter(it => it.camp is not none or it.km == length)

  var found = List<Stage>()
  for end in ends.sorted_by(it => it.km.units) {
    start = stages.stage_start(race.details.start, race.markers, end.km)
    found.push(Stage { start, end, arrival: arrival_at(end, start, splits, found.last()?.arrival) })
  }

  found
}

fn arrival_at(end: Marker, start: Point, splits: [Split], previous: Arrival?) -> Arrival {
  latest = splits.last() else return :unknown
  if end.km <= latest.marker.km {
    at = splits.first_where(it => it.marker.km == end.km)?.at else return :no_time
    minutes = at.minute - start.at.minute
    return :reached(at, minutes, progress.pace_over(end.km - start.km, minutes))
  }

  (arrived, running) = if start.km <= latest.marker.km {
    (latest.at, latest.running)
  } else if previous is some(:estimated(at, so_far)) {
    (at, so_far)
  } else {
    return :unknown
  }

  // Her average takes in the rests that she has had on the way, so this allows for more of them.
  left = end.km - max(start.km, latest.marker.km)
  minutes = progress.nearest(latest.running * left.units, latest.timed.units)
  leaves = max(arrived.minute, start.at.minute)
  :estimated(RaceTime.at_minute(leaves + minutes) else return :unknown, running + minutes)
}

// The points that the chart's lines go through.
import /share/stages { Point }
import /src/model/progress { Progress }

// From the start to her latest split, by way of each restart before that.
pub fn so_far(progress: Progress) -> List<Point> {
  passed = progress.splits.map(split => Point { at: split.at, km: split.marker.km })
  var points: List<Point> = [progress.stages[0].start]
  for stage in progress.stages {
    if not passed.any(it => it.km > stage.start.km) { break }
    add_restart(edit points, stage.start)
    points.extend(passed.filter(it => stage.start.km < it.km <= stage.end.km))
  }

  points
}

// From her latest split, through each estimated arrival.
pub fn to_come(latest: Point, progress: Progress) -> List<Point> {
  var points: List<Point> = [latest]
  for stage in progress.stages {
    :estimated(at, _) = stage.arrival else continue
    add_restart(edit points, stage.start)
    points.push(Point { at, km: stage.end.km })
  }

  points
}

// She may be expected after the restart. Or she may have been short of the camp in that very
// minute, when a line to it would have her in two places at once.
fn add_restart(edit points: List<Point>, restart: Point) {
  if restart.at > points[points.size - 1].at { points.push(restart) }
}

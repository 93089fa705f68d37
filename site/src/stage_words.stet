// How the figures that camps affect are written.
import /share/words
import /src/model/arrivals { Stage }
import /src/model/legs { Split }

// `minutes` goes as far as `split`, or on from it. If an earlier camp has no split, part of the way
// there wasn't timed.
pub fn running_time(minutes: Int, split: Split) -> Text {
  duration = words.duration(minutes)
  if split.timed < split.marker.km { "at least {duration}" } else { duration }
}

// What follows an estimated arrival.
pub fn lateness(stage: Stage) -> Str {
  is_late =
    stage.arrival is :estimated(at, _) and stage.end.camp is some(camp) and at > camp.restart
  if is_late { ", after the restart" } else { "" }
}

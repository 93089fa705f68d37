// How a running time is written.
import /share/words
import /src/model/progress { Split }

// `minutes` goes as far as `split`, or on from it. If an earlier camp has no split, part of the way
// there wasn't timed.
pub fn text(minutes: Int, split: Split) -> Text {
  duration = words.duration(minutes)
  if split.timed < split.marker.km { "at least {duration}" } else { duration }
}

// Says of each logged time whether it counts, for the runner's log and the crew's own lists.
part proofs/marks

import /share/course { Marker }
import /share/stages { Point }
import ./entry { Sighting }
import ./legs { Split }
import ./progress { Progress }
import ./race { Race }
import ./timeline { Passing }

// The server sends a mark by its case's name, in a field that's called `standing`. So those names
// have to stay, though NOTES.md and the page use the words on the right.
pub type Mark =
  | counted        // "Counted": its marker's split is in this minute.
  | spare          // "Another time counts": that split is in another minute.
  | out_of_line    // "Doesn't fit": its marker has no split.
  | outside_stage  // "Outside its stage": the series can't use it at all.

// The mark of each `listed` time. `known` is all that the reader may see, including those.
pub fn of_times(race: Race, known: [Sighting], listed: [Sighting]) -> List<Mark> {
  claim result.size == listed.size
  claim every i in 0..listed.size { is_mark(race, known, listed[i], result[i]) }

  (camps, measured) = (stages.camps_of(race.markers), progress.measure(race, known))
  listed.map(it => mark_of(it, race, camps, measured))
}

fn mark_of(sighting: Sighting, race: Race, camps: [Marker], measured: Progress) -> Mark {
  proved require camps == stages.camps_of(race.markers)
  claim is_mark_by(race, measured.splits, sighting, result)

  km = race.marker(sighting.marker_id)?.km else panic("every entry is at a marker")
  if not stages.is_inside_stage(race.details.start, camps, Point { at: sighting.at, km }) {
    return :outside_stage
  }

  split =
    measured.splits.first_where(it => it.marker.id == sighting.marker_id) else return :out_of_line
  if split.at == sighting.at { :counted } else { :spare }
}

// ## What the marks mean, written without the helpers that work them out

// The time that counts for a marker is its split, in the figures that `known` would give.
pub spec fn is_mark(race: Race, known: [Sighting], time: Sighting, mark: Mark) -> Bool {
  opaque

  progress.measure(race, known) returns _
    and is_mark_by(race, progress.measure(race, known).splits, time, mark)
}

spec fn is_mark_by(race: Race, splits: [Split], time: Sighting, mark: Mark) -> Bool {
  marker = race.marker(time.marker_id) else return false
  is_inside = legs.is_in_its_stage(race, marker, time.at)
  match mark {
    :counted => is_inside and any it in splits { it.marker.id == marker.id and it.at == time.at }
    :spare => is_inside and any it in splits { it.marker.id == marker.id and it.at != time.at }
    :out_of_line => is_inside and every it in splits { it.marker.id != marker.id }
    :outside_stage => not is_inside
  }
}

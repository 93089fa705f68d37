// Says of each logged time whether it counts, for the runner's log and the crew's own lists.
import /share/course { Marker }
import /share/stages { Point }
import ./entry { Sighting }
import ./progress { Progress }
import ./race { Race }

// Whether the series uses a time, or another for its marker, or none for its marker. One that's
// outside its stage isn't considered at all.
pub type Standing = counted | spare | out_of_line | outside_stage

// The standing of each `listed` time. `known` is all that the reader may see, including those.
pub fn standings(race: Race, known: [Sighting], listed: [Sighting]) -> List<Standing> {
  (camps, measured) = (stages.camps_of(race.markers), progress.measure(race, known))
  listed.map(it => standing_of(it, race, camps, measured))
}

fn standing_of(sighting: Sighting, race: Race, camps: [Marker], measured: Progress) -> Standing {
  km = race.marker(sighting.marker_id)?.km else panic("every entry is at a marker")
  if not stages.fits(race.details.start, camps, Point { at: sighting.at, km }) {
    return :outside_stage
  }

  split =
    measured.splits.first_where(it => it.marker.id == sighting.marker_id) else return :out_of_line
  if split.at == sighting.at { :counted } else { :spare }
}

// ## What the marks mean, written without the helpers that work them out

// The time that counts for a marker is its split, in the figures that `known` would give.
pub spec fn is_standing(race: Race, known: [Sighting], time: Sighting, standing: Standing) -> Bool {
  progress.measure(race, known) returns _ and any marker in race.markers {
    splits = progress.measure(race, known).splits
    fits = progress.is_in_its_stage(race, marker, time.at)
    marker.id == time.marker_id and match standing {
      :counted => fits and any it in splits { it.marker == marker and it.at == time.at }
      :spare => fits and any it in splits { it.marker == marker and it.at != time.at }
      :out_of_line => fits and every it in splits { it.marker != marker }
      :outside_stage => not fits
    }
  }
}

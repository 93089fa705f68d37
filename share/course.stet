// A race's distance markers.
import ./race_time { RaceTime }

pub type Km = Decimal(1)

// How far along the course something is.
pub type Distance = Km where 0.1 <= it <= 10_000.0, "Enter a distance from 0.1 to 10,000 km."

pub type Name = Text
  where not it.is_blank() and it.char_count() <= 80, "Enter a name of up to 80 characters."

// She sleeps here, and the next stage starts at `restart`.
pub data Camp { restart: RaceTime }

pub data Marker { key id: Int, name: Name, km: Distance, camp: Camp? = none }

pub const max_markers = 200

pub type Markers = List<Marker>
  where 1 <= it.size <= max_markers and are_distinct(it),
    "A course needs 1 to 200 markers, each at a different distance."

pub fn are_distinct(markers: [Marker]) -> Bool {
  Set.of(markers.map(marker => marker.id)).size == markers.size
    and Set.of(markers.map(marker => marker.km.units)).size == markers.size
}

// The finish is the farthest marker.
pub fn length(markers: Markers) -> Distance {
  claim any marker in markers { marker.km == result }
  claim every marker in markers { marker.km <= result }

  markers.map(marker => marker.km).max() else panic("a course has a marker")
}

// A checkpoint every `spacing`, and then the finish. Returns none if that's too many markers.
pub fn evenly_marked(distance: Distance, spacing: Distance) -> Markers? {
  count = distance.units.ceil_div(spacing.units)
  if count > max_markers { return none }

  var markers = List<Marker>()
  for number in 1..count {
    markers.push(Marker { id: number, name: "Checkpoint {number}", km: spacing * number })
  }

  markers.push(Marker { id: count, name: "Finish", km: distance })
  Markers.of(markers)
}

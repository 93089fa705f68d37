// How camps divide a course into stages.
import ./course { Km, Marker, Markers }
import ./race_time { RaceTime }

// A place on the course, and a time.
pub data Point { at: RaceTime, km: Km }

// In order along the course.
pub fn camps_of(markers: Markers) -> List<Marker> {
  claim every i in 0..result.size {
    every j in 0..i { result[j].km < result[i].km }
  }

  claim every it in result { markers.has(it) and it.camp is not none }
  claim every it in markers {
    if it.camp is not none { result.has(it) }
  }

  markers.filter(it => it.camp is not none).sorted_by(it => it.km.units)
}

// Where and when the stage starts that `km` is in. A camp belongs to the stage that it ends.
pub fn stage_start(start: RaceTime, markers: [Marker], km: Km) -> Point {
  claim is_stage_start(start, markers, km, result)

  var found = Point { at: start, km: 0.0 }
  for marker in markers {
    if marker.camp is some(camp) and found.km < marker.km < km {
      found = Point { at: camp.restart, km: marker.km }
    }
  }

  found
}

// Whether a time is after its stage's start, and no later than the next stage's. Restarts are in
// order, so it's then on the right side of all of them. Only the camps among `markers` matter.
pub fn is_inside_stage(start: RaceTime, markers: [Marker], passed: Point) -> Bool {
  passed.at > start and markers.all(marker => {
    camp = marker.camp else return true
    if marker.km < passed.km { passed.at > camp.restart } else { passed.at <= camp.restart }
  })
}

// What's wrong with a camp.
pub type Flaw = is_finish | not_after_start | not_after(earlier: Marker)

// The first camp along the course that can't be saved, and why.
pub fn first_flaw(start: RaceTime, markers: Markers) -> (Marker, Flaw)? {
  claim (result is none) == are_camps_sound(start, markers)

  (camps, length) = (camps_of(markers), course.length(markers))
  for i, marker in camps {
    invariant every j in 0..i {
      camps[j].km < length and camps[j].camp is some(camp) and camp.restart.minute > start.minute
    }

    invariant every j in 0..i {
      every k in 0..j { restarts_before(camps[k], camps[j]) }
    }

    if marker.km == length { return (marker, :is_finish) }
    if restart_of(marker) <= start { return (marker, :not_after_start) }
    if i > 0 and restart_of(marker) <= restart_of(camps[i - 1]) {
      return (marker, :not_after(camps[i - 1]))
    }
  }

  prove every one in camps {
    every other in camps {
      if other.km < one.km { restarts_before(other, one) }
    }
  }

  none
}

fn restart_of(marker: Marker) -> RaceTime { marker.camp?.restart else panic("it's a camp") }

// No camp is the finish, and each restart is after the start and those of the camps before it.
pub spec fn are_camps_sound(start: RaceTime, markers: [Marker]) -> Bool {
  every marker in markers {
    if marker.camp is some(camp) {
      camp.restart.minute > start.minute
        and (any farther in markers { farther.km > marker.km })
        and every other in markers {
          if other.km < marker.km and other.camp is not none { restarts_before(other, marker) }
        }
    }
  }
}

spec fn restarts_before(one: Marker, other: Marker) -> Bool {
  one.camp is some(first)
    and other.camp is some(second)
    and first.restart.minute < second.restart.minute
}

// `from` is the start or a restart that's short of `km`, and there's no camp between them.
pub spec fn is_stage_start(start: RaceTime, markers: [Marker], km: Km, from: Point) -> Bool {
  ((from.at == start and from.km == 0.0) or any marker in markers {
    marker.camp?.restart == from.at and marker.km == from.km and marker.km < km
  }) and every marker in markers { marker.camp is none or not (from.km < marker.km < km) }
}

// Compares the figures of generated stage races with a slow model, written from NOTES.md's words.
// It goes a stage at a time, where the code goes a leg at a time.
import random
import /share/course { Camp, Km, Marker }
import /share/race_time { RaceTime, march }
import /share/stages { Point }
import ./arrivals { Arrival }
import ./entry { Sighting }
import ./legs { Split }
import ./progress
import ./race { Race, RaceDetails }
import ./timeline { Passing }

// Six markers at uneven distances, in no order. Restarts are so close together that many times and
// estimates fall on one, or beyond it.
fn generated_race(edit rng: random.Rng) -> Race {
  start = march("01 08:00")
  var markers = List<Marker>(), tenths = 0, restart = start.minute
  for id in 1..=6 {
    tenths += 1 + rng.below(8)
    var marker = Marker { id, name: "Marker {id}", km: Km.units(tenths) }
    if id < 6 and rng.below(3) == 0 {
      restart += 1 + rng.below(20)
      marker.camp = Camp { restart: RaceTime { minute: restart } }
    }

    markers.push(marker)
  }

  rng.shuffle(edit markers)
  Race { runner_id: "ann", details: RaceDetails { name: "Dunes", start, utc_offset: 0 }, markers }
}

data PlainStage { start: Point, end: Marker, passed: List<Passing> = [] }

fn plain_stages(race: Race, typed: [Sighting]) -> List<PlainStage> {
  var found = List<PlainStage>(), start = Point { at: race.details.start, km: 0.0 }
  for i, marker in race.markers.sorted_by(it => it.km.units) {
    if marker.camp is some(camp) {
      found.push(PlainStage { start, end: marker })
      start = Point { at: camp.restart, km: marker.km }
    } else if i == race.markers.size - 1 {
      found.push(PlainStage { start, end: marker })
    }
  }

  inside = typed.filter_map(it => {
    marker = try race.markers.first_where(marker => marker.id == it.marker_id)
    number = try found.find_where(stage => marker.km <= stage.end.km)
    is_late = found.get(number + 1) is some(next) and it.at > next.start.at
    if it.at > found[number].start.at and not is_late {
      Passing { marker, at: it.at }
    } else {
      none
    }
  })

  series = timeline.longest_forward_series(inside)
  for edit stage in found {
    stage.passed = series.filter(it => stage.start.km < it.marker.km <= stage.end.km)
  }

  found
}

// The nearest whole number, with a half rounded up.
fn rounded(dividend: Int, divisor: Int) -> Int {
  dividend / divisor + if 2 * (dividend % divisor) >= divisor { 1 } else { 0 }
}

fn pace_between(from: Point, to: Passing) -> Int {
  rounded((to.at.minute - from.at.minute) * 600, (to.marker.km - from.km).units)
}

fn plain_splits(plain: [PlainStage]) -> List<Split> {
  var splits = List<Split>()
  for stage in plain {
    (minutes_before, km_before) = (splits.last()?.running else 0, splits.last()?.timed else 0.0)
    var from = stage.start
    for it in stage.passed {
      running = minutes_before + it.at.minute - stage.start.at.minute
      timed = km_before + it.marker.km - stage.start.km
      (pace, average_pace) = (pace_between(from, it), rounded(running * 600, timed.units))
      splits.push(Split {
        marker: it.marker,
        at: it.at,
        running,
        timed,
        pace,
        average_pace,
        notes: [],
      })

      from = Point { at: it.at, km: it.marker.km }
    }
  }

  splits
}

fn plain_arrivals(plain: [PlainStage], latest: Split) -> List<Arrival> {
  var found = List<Arrival>()
  var clock = latest.at.minute, km: Km = latest.marker.km, running = latest.running
  for stage in plain {
    if stage.end.km > km {
      minutes = rounded(latest.running * (stage.end.km - km).units, latest.timed.units)
      (clock, km, running) = (clock + minutes, stage.end.km, running + minutes)
      found.push(:estimated(RaceTime { minute: clock }, running))
    } else if stage.passed.last() is some(it) and it.marker == stage.end {
      found.push(
        :reached(it.at, it.at.minute - stage.start.at.minute, pace_between(stage.start, it))
      )
    } else {
      found.push(:no_time)
    }

    if stage.end.km == km and stage.end.camp is some(camp) and clock < camp.restart.minute {
      clock = camp.restart.minute
    }
  }

  found
}

test "a stage race's figures are the plain model's, in any order" (seed: u32) {
  var rng = random.new(seed)
  for _ in 0..20 {
    race = generated_race(edit rng)
    var typed = List<Sighting>()
    for _ in 0..rng.below(12) {
      at = RaceTime { minute: race.details.start.minute + rng.below(40) }
      typed.push(Sighting { marker_id: 1 + rng.below(6), at })
    }

    plain = plain_stages(race, typed)
    splits = plain_splits(plain)
    expected = if splits.last() is some(latest) {
      plain_arrivals(plain, latest)
    } else {
      plain.map(_ => Arrival.unknown)
    }

    rng.shuffle(edit typed)
    measured = progress.measure(race, typed)
    expect measured.splits == splits
    expect measured.stages.map(it => (it.start, it.end)) == plain.map(it => (it.start, it.end))
    expect measured.stages.map(it => it.arrival) == expected

    // The page says "at least" where the timed distance is short.
    for split in measured.splits {
      expect (split.timed < split.marker.km) == race.markers.any(camp => {
        camp.camp is not none
          and camp.km < split.marker.km
          and not splits.any(it => it.marker == camp)
      })
    }
  }
}

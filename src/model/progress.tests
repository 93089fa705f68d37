import random
import /share/course { Camp }
import /share/race_time { march }
import ./race { RaceDetails }

// 45 km from 06:00, with markers 1 to 4 at every 10 km, and then the finish.
fn dune_dash() -> Race {
  Race {
    runner_id: "ann",
    details: RaceDetails { name: "Dune Dash", start: march("01 06:00"), utc_offset: 0 },
    markers: course.evenly_marked(45.0, 10.0) else never,
  }
}

fn seen(marker_id: Int, at: Str, note: Str = "") -> Sighting {
  Sighting { marker_id, at: march(at), note }
}

test "with no times there's no pace and no estimate" {
  race = dune_dash()
  whole = Stage {
    start: Point { at: march("01 06:00"), km: 0.0 },
    end: race.markers[4],
    arrival: :unknown,
  }

  expect measure(race, []) == Progress { splits: [], stages: [whole], finish: :unknown }
}

test "each leg has its own pace, and the estimate goes by the average" {
  measured = measure(dune_dash(), [seen(3, "01 11:00"), seen(1, "01 07:00")])
  expect measured.splits.map(split => (split.pace, split.average_pace)) == [(360, 360), (720, 600)]
  expect measured.finish == :estimated(march("01 13:30"))
}

test "an estimate is rounded to the nearest minute" {
  expect measure(dune_dash(), [seen(4, "01 10:03")]).finish == :estimated(march("01 10:33"))
  expect measure(dune_dash(), [seen(4, "01 10:05")]).finish == :estimated(march("01 10:36"))
}

test "a time at the farthest marker is the finish" {
  expect measure(dune_dash(), [seen(5, "01 12:00")]).finish == :reached(march("01 12:00"))
}

test "a time that isn't after the start, or isn't at a marker, is left out" {
  expect measure(dune_dash(), [seen(1, "01 06:00"), seen(9, "01 08:00")]).splits.is_empty()
}

test "a marker has everyone's notes, once each" {
  typed = [seen(1, "01 07:02", "Ate"), seen(1, "01 07:00", "Hot "), seen(1, "01 07:01", "Hot")]
  expect measure(dune_dash(), typed).splits.map(split => split.notes.join("/")) == ["Hot/Ate"]
}

test "an estimate past the year 9999 is unknown" {
  far_off = Sighting { marker_id: 1, at: RaceTime.read("9000-01-01T00:00") else never }
  expect measure(dune_dash(), [far_off]).finish is :unknown
}

test "once a camp's estimate is past the year 9999, so is each after it" {
  var race = dune_dash()
  for (index, year) in [(1, 6000), (2, 7000), (3, 8000)] {
    race.markers[index].camp = Camp { restart: RaceTime.read("{year}-01-01T00:00") else never }
  }

  far_off = Sighting { marker_id: 1, at: RaceTime.read("5000-01-01T00:00") else never }
  measured = measure(race, [far_off])
  expect measured.stages.map(it => it.arrival is :unknown) == [false, true, true, true]
  expect measured.finish is :unknown
}

type Small = Int where 0 <= it <= 5

test "times that tie and disagree give the same figures in any order" (
  drawn: List<(Small, Small, Small)>,
  seed: u32,
) {
  typed = drawn.map(((marker_id, hour, note)) => seen(marker_id, "01 1{hour}:00", "{note}"))
  var retyped = copy typed, rng = random.new(seed)
  rng.shuffle(edit retyped)
  expect measure(dune_dash(), retyped) == measure(dune_dash(), typed)
}

import /share/race_time { march }

fn scale(start: Str, end: Str, length: Distance = 50.0) -> Scale {
  Scale { start: march(start), end: march(end), length }
}

test "time ticks fall on round hours, or on midnights in a long race" {
  expect scale("01 06:10", "01 19:00").time_ticks().map(at => at.clock_face())
    == ["08:00", "10:00", "12:00", "14:00", "16:00", "18:00"]
  expect scale("01 06:10", "06 19:00").time_ticks().map(at => at.date().day) == [2, 3, 4, 5, 6]
}

test "distance ticks end at the finish, and don't crowd it" {
  expect scale("01 06:00", "01 19:00", 252.0).distance_ticks().map(km => km.units / 10)
    == [0, 50, 100, 150, 200, 252]
}

test "nights run from 19:00 to 06:00" {
  expect scale("01 06:00", "02 18:00").nights()
    == [(march("01 19:00").minute, march("02 06:00").minute)]
}

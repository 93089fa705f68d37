import ./race_time { march }

expect km(250.0) == "250 km" and km(0.5) == "0.5 km"
expect day_and_time(march("01 06:05")) == "Mon 1 Mar, 06:05"
expect day_and_year(march("07 23:59").date()) == "Sun 7 Mar 2027"
expect utc_offset(0) == "UTC" and utc_offset(60) == "UTC+1" and utc_offset(-210) == "UTC−3:30"
expect duration(59) == "59 min" and duration(120) == "2 h" and duration(1505) == "25 h 5 min"
expect pace(365) == "6:05 /km"

type Year = Int where 1970 <= it <= 9999

fn noon_in_march(year: Year, day: Int) -> RaceTime {
  RaceTime.read("{year}-03-0{day}T12:00") else panic("every year has that day")
}

test "a stretch shows the year of each end, so no slip in one can look right" (
  one: Year,
  other: Year,
) {
  (first, last) = (min(one, other), max(one, other))
  shown = from_until(Span { from: noon_in_march(first, 1), until: noon_in_march(last, each(1, 2)) })
  expect shown.contains("Mar {first},") and shown.contains("Mar {last},")
}

// A time in March 2027, written as "01 09:30". Scenes start on the 1st, just after 09:00 UTC.
pub fn march(day_and_time: Str) -> RaceTime {
  RaceTime.read("2027-03-{day_and_time.replace(" ", "T")}") else panic("that isn't a time")
}

test "a time reads back from its text" (at: RaceTime) { expect RaceTime.read("{at}") == at }

test "text that isn't a time is refused" {
  expect RaceTime.read(each("", "2027-03-01", "2027-02-30T10:00", "0027-03-01T10:00")) is none
}

test "a race's clock is ahead of UTC by its offset, and drops the seconds" {
  now = time.parse("2027-03-01T23:30:59Z") else never
  expect read_clock(0, now) == march("01 23:30")
  expect read_clock(60, now) == march("02 00:30")
  expect read_clock(-210, now) == march("01 20:00")
}

// A time in March 2027, written as "01 09:30". Scenes start on the 1st, just after 09:00 UTC.
pub fn march(day_and_time: Str) -> RaceTime {
  RaceTime.read("2027-03-{day_and_time.replace(" ", "T")}") else panic("that isn't a time")
}

test "a time reads back from its text" (at: RaceTime) { expect RaceTime.read("{at}") == at }

test "text that isn't a time is refused" {
  expect RaceTime.read(each("", "2027-03-01", "2027-02-30T10:00", "0027-03-01T10:00")) is none
}

type Year = Int where 1 <= it <= 275_760

test "a time is read exactly when its year is from 1970 to 9999" (drawn: Year) {
  (year, rest) = (each(drawn, 1969, 1970, 9999, 10_000, 30_151), each("01-01T00:00", "12-31T23:59"))
  expect (RaceTime.read("{year.zero_pad(4)}-{rest}") is not none) == (1970 <= year <= 9999)
}

test "a race's clock is ahead of UTC by its offset, and drops the seconds" {
  now = time.parse("2027-03-01T23:30:59Z") else never
  expect read_clock(0, now) == march("01 23:30")
  expect read_clock(60, now) == march("02 00:30")
  expect read_clock(-210, now) == march("01 20:00")
}

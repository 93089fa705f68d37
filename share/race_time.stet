// Times on a race's own clock, which is what the crew read and type. They're saved as they read, so
// they mean the same in the desert as on a phone at home.
import time

pub const minutes_a_day = 24 * 60

const last_minute = time.max_millis / 60_000

// A count of minutes since the clock read midnight on 1 January 1970.
pub type Minute = Int where 0 <= it <= last_minute

pub data RaceTime { minute: Minute }

RaceTime is Ordered

// Its text is what a `datetime-local` field holds, as in 2027-03-01T09:30.
pub RaceTime is Shown {
  fn text(self) -> Text { "{@date()}T{@clock_face()}" }
}

pub RaceTime is FromText {
  // A form puts "This" before it, and a full stop after.
  misfit = "needs a date and a time, and the year has to be from 1970 to 9999"

  fn read(text: Str) -> RaceTime? {
    (day, rest) = text.cut('T')
    date = try time.Date.parse(day)
    of_day = try time.TimeOfDay.parse(try rest)
    RaceTime.at_minute(date.day_number() * minutes_a_day + of_day.hour * 60 + of_day.minute)
  }
}

pub fn RaceTime.at_minute(minute: Int) -> RaceTime? { RaceTime { minute: try Minute.of(minute) } }

pub fn RaceTime.date(self) -> time.Date { time.Date.from_day_number(@minute / minutes_a_day) }

// The hours and minutes, as in 09:30.
pub fn RaceTime.clock_face(self) -> Text {
  "{(@minute % minutes_a_day / 60).zero_pad(2)}:{(@minute % 60).zero_pad(2)}"
}

// How many minutes a race's clock is ahead of UTC.
pub type UtcOffset = Int where -12 * 60 <= it <= 14 * 60, "Choose one of the clocks in the list."

// What such a clock reads at `now`.
pub fn read_clock(offset: UtcOffset, now: Moment) -> RaceTime {
  RaceTime { minute: (now.ms() / 60_000 + offset).clamp(0, last_minute) }
}

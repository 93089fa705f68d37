// How distances and times are written for people.
import time
import ./course { Km }
import ./race_time { RaceTime, UtcOffset }
import ./span { Span }

const weekdays: [Str] = ["Mon", "Tue", "Wed", "Thu", "Fri", "Sat", "Sun"]

pub fn km(distance: Km) -> Text {
  if distance.units % 10 == 0 { "{distance.units / 10} km" } else { "{distance} km" }
}

pub fn weekday(date: time.Date) -> Text { weekdays[date.weekday() - 1] }

pub fn day(date: time.Date) -> Text {
  "{weekday(date)} {date.day} {time.month_names[date.month - 1].first_bytes(3)}"
}

pub fn day_and_year(date: time.Date) -> Text { "{day(date)} {date.year}" }

pub fn day_and_time(at: RaceTime) -> Text { "{day(at.date())}, {at.clock_face()}" }

pub fn day_year_and_time(at: RaceTime) -> Text { "{day_and_year(at.date())}, {at.clock_face()}" }

pub fn weekday_and_time(at: RaceTime) -> Text { "{weekday(at.date())} {at.clock_face()}" }

pub fn utc_offset(offset: UtcOffset) -> Text {
  if offset == 0 { return "UTC" }
  sign = if offset < 0 { "−" } else { "+" }
  (hours, minutes) = (offset.abs() / 60, offset.abs() % 60)
  if minutes == 0 { "UTC{sign}{hours}" } else { "UTC{sign}{hours}:{minutes.zero_pad(2)}" }
}

// Runners count a long race in hours, and not in days.
pub fn duration(minutes: Int) -> Text {
  match (minutes / 60, minutes % 60) {
    (0, rest) => "{rest} min"
    (hours, 0) => "{hours} h"
    (hours, rest) => "{hours} h {rest} min"
  }
}

pub fn delay(minutes: Int) -> Text {
  if minutes == 0 { "None" } else { duration(minutes) }
}

pub fn pace(seconds_a_km: Int) -> Text {
  "{seconds_a_km / 60}:{(seconds_a_km % 60).zero_pad(2)} /km"
}

pub fn from_until(stretch: Span) -> Text {
  Span { from, until } = stretch
  end = if from.date() == until.date() { until.clock_face() } else { day_year_and_time(until) }
  "{day_year_and_time(from)} to {end}"
}

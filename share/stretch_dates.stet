// Catching a slip in a private stretch's dates, which would leave its times in plain sight.
import ./course { Markers }
import ./race_time { RaceTime, minutes_a_day }
import ./span { Span }
import ./stages

// Whether a private stretch is so far from the race that its dates are probably a slip. A race has
// no end, so this allows 21 days for its last stage.
pub fn looks_outside_race(start: RaceTime, markers: Markers, stretch: Span) -> Bool {
  spec three_weeks_before = stretch.from.minute - 21 * 24 * 60
  spec is_long_after = start.minute < three_weeks_before and every marker in markers {
    if marker.camp is some(camp) { camp.restart.minute < three_weeks_before }
  }

  claim if stages.are_camps_sound(start, markers) {
    result == (stretch.until.minute <= start.minute or is_long_after)
  }

  last_start = stages.stage_start(start, markers, course.length(markers)).at
  stretch.until <= start or stretch.from.minute > last_start.minute + 21 * minutes_a_day
}

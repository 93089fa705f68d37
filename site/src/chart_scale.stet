// Where things go on the chart, in percent of its width and height.
import /share/course { Distance, Km }
import /share/race_time { RaceTime, minutes_a_day }

// Time runs across, from the start to the finish, and distance runs up.
pub data Scale { start: RaceTime, end: RaceTime, length: Distance }

pub fn Scale.x(self, minute: Int) -> F64 {
  percent(minute - @start.minute, @end.minute - @start.minute)
}

pub fn Scale.y(self, km: Km) -> F64 { percent(@length.units - km.units, @length.units) }

// A band may begin or end outside the chart, so this stops at the edges.
fn percent(part: Int, whole: Int) -> F64 {
  ((F64(part) / F64(max(whole, 1))).clamp(0.0, 1.0) * 10_000.0).round() / 100.0
}

const most_steps = 8
const minute_steps: [Int] = [5, 15, 30, 60, 120, 180, 360, 720]
const km_steps: [Int] = [1, 2, 5, 10, 20, 25, 50, 100, 200, 500, 1000]

pub fn Scale.time_ticks(self) -> List<RaceTime> {
  width = @end.minute - @start.minute
  step = minute_steps.first_where(it => it * most_steps >= width)
    else (width.ceil_div(most_steps * minutes_a_day) * minutes_a_day)

  var ticks = List<RaceTime>()
  for count in @start.minute.ceil_div(step)..=@end.minute / step {
    ticks.push(RaceTime { minute: count * step })
  }

  ticks
}

// Round distances, and then the finish. One that would crowd the finish's label is left out.
pub fn Scale.distance_ticks(self) -> List<Km> {
  step = 10 * (km_steps.first_where(it => it * 10 * most_steps >= @length.units) else 2000)
  count = max(1, (@length.units + step / 2) / step)
  var ticks = List.filled_by(count, i => Km.units(i * step))
  ticks.push(@length)
  ticks
}

// The first and last minute of each night. In a race of many weeks they'd be too thin to draw.
pub fn Scale.nights(self) -> List<(Int, Int)> {
  (first_day, last_day) = (@start.minute / minutes_a_day, @end.minute / minutes_a_day + 1)
  if last_day - first_day > 30 { return [] }

  midnights = List.filled_by(last_day - first_day + 1, i => (first_day + i) * minutes_a_day)
  midnights
    .map(midnight => (midnight - 5 * 60, midnight + 6 * 60))
    .filter(((dusk, dawn)) => dawn > @start.minute and dusk < @end.minute)
}

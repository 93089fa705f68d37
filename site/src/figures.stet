// The four figures at the top of a dashboard.
import /share/course
import /share/words
import /src/model/progress { Progress }
import /src/races { Setup }
import ./running_time

pub view Figures(setup: Setup, progress: Progress) {
  live length = course.length(setup.markers)
  live start = setup.details.start

  latest = progress.splits.last() else return
  previous_id = progress.splits.get(progress.splits.size - 2)?.marker.id
  leg_start = setup.markers
    .filter(it => it.id == previous_id or (it.camp is not none and it.km < latest.marker.km))
    .max_by(it => it.km.units)

  <dl class="figures">
    <Figure
      label="Distance"
      value={words.km(latest.marker.km)}
      detail="{latest.marker.km.units * 100 / @length.units}% done, {words.km(@length - latest.marker.km)} to go"
    />
    <Figure
      label="Latest time"
      value={words.weekday_and_time(latest.at)}
      detail="At {latest.marker.name}, after {running_time.text(latest.running, latest)}"
    />
    <Figure
      label="Average pace"
      value={words.pace(latest.average_pace)}
      detail="{words.pace(latest.pace)} since {leg_start?.name else "the start"}"
    />
    match progress.finish {
      :estimated(at) | :reached(at) => <Figure
        label={if progress.finish is :reached(_) { "Finished" } else { "Estimated finish" }}
        value={words.weekday_and_time(at)}
        detail="{words.day(at.date())}, in a time of {words.duration(at.minute - @start.minute)}"
      />
      :unknown => <Figure
        label="Estimated finish"
        value="Unknown"
        detail="It's too far off to say"
      />
    }
  </dl>
}

view Figure(label: Str, value: Str, detail: Str) {
  <div class="card">
    <dt>{label}</dt>
    <dd class="value">{value}</dd>
    <dd class="detail">{detail}</dd>
  </div>
}

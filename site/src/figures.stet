// The figures at the top of a dashboard.
import /share/course
import /share/words
import /src/model/arrivals { Stage }
import /src/model/progress { Progress }
import /src/races { Setup }
import ./stage_words

pub view Figures(setup: Setup, progress: Progress) {
  live length = course.length(setup.markers)

  latest = progress.splits.last() else return
  previous_id = progress.splits.get(progress.splits.size - 2)?.marker.id
  leg_start = setup.markers
    .filter(it => it.id == previous_id or (it.camp is not none and it.km < latest.marker.km))
    .max_by(it => it.km.units)
  next_camp =
    progress.stages.first_where(it => it.end.camp is not none and it.end.km > latest.marker.km)
  finish_time = if progress.stages.last()?.arrival is some(:estimated(_, running)) {
    running
  } else {
    latest.running
  }

  <dl class="figures">
    <Figure
      label="Distance"
      value={words.km(latest.marker.km)}
      detail="{latest.marker.km.units * 100 / @length.units}% done, {words.km(@length - latest.marker.km)} to go"
    />
    <Figure
      label="Latest time"
      value={words.weekday_and_time(latest.at)}
      detail="At {latest.marker.name}, after {stage_words.running_time(latest.running, latest)}"
    />
    <Figure
      label="Average pace"
      value={words.pace(latest.average_pace)}
      detail="{words.pace(latest.pace)} since {leg_start?.name else "the start"}"
    />
    match progress.finish {
      :estimated(at) | :reached(at) => <Figure
        label={if progress.finish is :reached(_) { "Finished" } else { "Estimated finish" }}
        value={words.weekday_and_time(at)}
        detail="{words.day(at.date())}, in a time of {stage_words.running_time(finish_time, latest)}"
      />
      :unknown => <Figure
        label="Estimated finish"
        value="Unknown"
        detail="It's too far off to say"
      />
    }
    if next_camp is some(stage) { <NextCamp stage={stage}/> }
  </dl>
}

view NextCamp(stage: Stage) {
  camp = "{stage.end.name}, {words.km(stage.end.km)}"

  if stage.arrival is :estimated(at, _) {
    <Figure
      label="Next camp"
      value={words.weekday_and_time(at)}
      detail="{camp}, estimated for {words.day(at.date())}{stage_words.lateness(stage)}"
    />
  } else {
    <Figure label="Next camp" value="Unknown" detail="{camp}, is too far off to say"/>
  }
}

view Figure(label: Str, value: Str, detail: Str) {
  <div class="card">
    <dt>{label}</dt>
    <dd class="value">{value}</dd>
    <dd class="detail">{detail}</dd>
  </div>
}

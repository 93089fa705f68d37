// Distance against time. It's laid out in percentages, so that its text keeps its size on a phone.
import /share/course
import /share/span { Span }
import /share/stages { Point }
import /share/words
import /src/model/arrivals { Stage }
import /src/model/legs { Split }
import /src/model/progress { Progress }
import /src/races { Setup }
import ./chart_line
import ./chart_scale { Scale }

pub view Chart(setup: Setup, progress: Progress, private_spans: List<Span>) {
  live points = chart_line.so_far(progress)
  live latest = @points[@points.size - 1]
  live ahead = chart_line.to_come(@latest, progress)
  live scale = Scale {
    start: setup.details.start,
    end: @ahead[@ahead.size - 1].at,
    length: course.length(setup.markers),
  }

  <div class="chart">
    <svg
      role="img"
      aria-label="Distance against time: {words.km(@latest.km)} by {words.day_and_time(@latest.at)}"
    >
      for (dusk, dawn) in @scale.nights() key dusk {
        <Band scale={@scale} from={dusk} until={dawn} class="night"/>
      }
      for hidden in private_spans key hidden.from.minute {
        <Band scale={@scale} from={hidden.from.minute} until={hidden.until.minute} class="hidden"/>
      }
      <Axes scale={@scale}/>
      <Area scale={@scale} points={@points}/>
      for i in 1..@points.size {
        (from, to) = (@points[i - 1], @points[i])
        skips_markers = setup.markers.any(marker => from.km < marker.km < to.km)
        is_timed = progress.splits.any(split => split.marker.km == to.km)
        <Leg
          scale={@scale}
          from={from}
          to={to}
          class={if skips_markers or not is_timed { "leg gap" } else { "leg" }}
        />
      }
      for i in 1..@ahead.size {
        <Leg scale={@scale} from={@ahead[i - 1]} to={@ahead[i]} class="estimate"/>
      }
      for stage in progress.stages key stage.end.id { <Tent scale={@scale} stage={stage}/> }
      if progress.finish is :estimated(at) {
        <circle
          class="finish"
          cx="100%"
          cy="0%"
          r="6"
          data-tip="Estimated finish: {words.day_and_time(at)}"
        />
      }
      for split in progress.splits key split.marker.id { <Dot scale={@scale} split={split}/> }
    </svg>
  </div>
  <ul class="legend">
    <li><i class="leg"></i>"Logged"</li>
    <li><i class="gap"></i>"No times between"</li>
    if @ahead.size > 1 {
      <li><i class="estimate"></i>"At the average pace so far"</li>
    }
    if progress.stages.size > 1 { <li><i class="tent"></i>"Camp"</li> }
    if not @scale.nights().is_empty() { <li><i class="night"></i>"Night"</li> }
    if not private_spans.is_empty() { <li><i class="hidden"></i>"Private"</li> }
  </ul>
}

view Axes(scale: Scale) {
  for km in scale.distance_ticks() key km.units {
    <line class="grid" x1="0" x2="100%" y1="{scale.y(km)}%" y2="{scale.y(km)}%"/>
    <text class="distance" x="-8" y="{scale.y(km)}%" dy="4">{words.km(km)}</text>
  }
  for i, at in scale.time_ticks() key i {
    <g class="time" class.odd={i % 2 == 1}>
      <text x="{scale.x(at.minute)}%" y="100%" dy="20">{at.clock_face()}</text>
      <text x="{scale.x(at.minute)}%" y="100%" dy="35">
        "{words.weekday(at.date())} {at.date().day}"
      </text>
    </g>
  }
}

view Band(scale: Scale, from: Int, until: Int, ...rect) {
  <rect x="{scale.x(from)}%" width="{scale.x(until) - scale.x(from)}%" height="100%" .../>
}

// A polygon can't take percentages, so it's stretched instead.
view Area(scale: Scale, points: List<Point>) {
  live corners = points.map(point => "{scale.x(point.at.minute)},{scale.y(point.km)}").join(" ")

  last = points.last() else return

  <svg viewBox="0 0 100 100" preserveAspectRatio="none">
    <polygon class="area" points="{@corners} {scale.x(last.at.minute)},100"/>
  </svg>
}

view Leg(scale: Scale, from: Point, to: Point, ...line) {
  <line
    x1="{scale.x(from.at.minute)}%"
    y1="{scale.y(from.km)}%"
    x2="{scale.x(to.at.minute)}%"
    y2="{scale.y(to.km)}%"
    ...
  />
}

view Dot(scale: Scale, split: Split) {
  <circle
    class="dot"
    cx="{scale.x(split.at.minute)}%"
    cy="{scale.y(split.marker.km)}%"
    r="5.5"
    data-tip="{split.marker.name}, {words.km(split.marker.km)}: {words.day_and_time(split.at)}"
  />
}

// It stands on the line, where she leaves the camp.
view Tent(scale: Scale, stage: Stage) {
  restart = stage.end.camp?.restart else return
  leaves = if stage.arrival is :estimated(at, _) { max(at, restart) } else { restart }

  <svg class="camp" x="{scale.x(leaves.minute)}%" y="{scale.y(stage.end.km)}%">
    <path
      class="tent"
      d="M-8 -2 L0 -16 L8 -2 Z"
      data-tip="Camp at {stage.end.name}, {words.km(stage.end.km)}: restart {words.day_and_time(restart)}"
    />
  </svg>
}

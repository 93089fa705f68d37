// A race's name and outline, at the top of its screens.
import /share/course { Markers }
import /share/words
import /src/model/race { RaceDetails }
import ./dunes { Dunes }
import ./server_clock

pub view Banner(eyebrow: Str, details: RaceDetails, markers: Markers) {
  live distance = words.km(course.length(markers))
  live clock = words.utc_offset(details.utc_offset)
  live now = server_clock.now(details.utc_offset)

  <div class="banner sky">
    <Dunes/>
    <p class="eyebrow">{eyebrow}</p>
    <h1>{details.name}</h1>
    <p class="outline">
      <span>{@distance}</span>
      <span>"Start: {words.day_year_and_time(details.start)}"</span>
      <span>
        "Race clock: "
        <time>{@now.map(it => words.weekday_and_time(it)) else "…"}</time>
        " ({@clock})"
      </span>
    </p>
  </div>
}

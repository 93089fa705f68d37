// A race's name and outline, at the top of its screens.
import /share/course { Markers }
import /share/words
import /src/model/race { RaceDetails }
import ./dunes { Dunes }

pub view Banner(eyebrow: Str, details: RaceDetails, markers: Markers) {
  live distance = words.km(course.length(markers))
  live clock = words.utc_offset(details.utc_offset)

  <div class="banner sky">
    <Dunes/>
    <p class="eyebrow">{eyebrow}</p>
    <h1>{details.name}</h1>
    <p>"{@distance} · Start: {words.day_and_time(details.start)} · All times are {@clock}"</p>
  </div>
}

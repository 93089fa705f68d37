// A race, as it's saved.
import time
import /share/course { Marker, Markers, Name }
import /share/race_time { RaceTime, UtcOffset }

pub data RaceDetails { name: Name, start: RaceTime, utc_offset: UtcOffset }

pub data Race { runner_id: Text, details: RaceDetails, markers: Markers }

pub fn Race.clock(self, now: Moment) -> RaceTime {
  // It reads UTC plus the offset, with the seconds dropped, unless it's near the calendar's ends.
  spec day_ms = 24 * 60 * 60_000
  claim if day_ms <= now.ms() <= time.max_millis - day_ms {
    0 <= now.ms() - (result.minute - @details.utc_offset) * 60_000 < 60_000
  }

  race_time.read_clock(@details.utc_offset, now)
}

pub fn Race.marker(self, id: Int) -> Marker? {
  claim if result is some(found) { found.id == id and @markers.has(found) }
  claim every marker in @markers {
    if marker.id == id { result == marker }
  }

  @markers.first_where(marker => marker.id == id)
}

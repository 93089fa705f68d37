// A race, as it's saved.
import /share/course { Marker, Markers, Name }
import /share/race_time { RaceTime, UtcOffset }

pub data RaceDetails { name: Name, start: RaceTime, utc_offset: UtcOffset }

pub data Race { runner_id: Text, details: RaceDetails, markers: Markers }

pub fn Race.clock(self, now: Moment) -> RaceTime { race_time.read_clock(@details.utc_offset, now) }

pub fn Race.marker(self, id: Int) -> Marker? { @markers.first_where(marker => marker.id == id) }

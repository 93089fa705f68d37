// A time that someone has logged.
import /share/race_time { RaceTime }

pub type Note = Text where it.char_count() <= 500, "Keep it to 500 characters."

// What the crew types: she passed this marker at this time.
pub data Sighting { marker_id: Int, at: RaceTime, note: Note = "" }

Sighting is Ordered

// For work that needs only the time, since notes are slow to copy and sort.
pub fn Sighting.without_note(self) -> Sighting { Sighting { marker_id: @marker_id, at: @at } }

// `author_id` is whoever wrote it last.
pub data Entry { id: Text, author_id: Text, sighting: Sighting }

// A time that someone has logged.
import /share/race_time { RaceTime }

pub type Note = Text where it.char_count() <= 500, "Keep it to 500 characters."

// What the crew types: she passed this marker at this time.
pub data Sighting { marker_id: Int, at: RaceTime, note: Note = "" }

Sighting is Ordered

// `author_id` is whoever wrote it last.
pub data Entry { id: Text, author_id: Text, sighting: Sighting }

// What a runner gives to each follower, as it's saved.
import time
import /share/course { Name }
import /share/race_time { RaceTime }

pub type PassKind = crew | family | sponsor

// In minutes.
pub type Delay = Int where 0 <= it <= 30 * 24 * 60, "Choose a delay of up to 30 days."

// `name` is what the runner calls the follower.
pub data Terms { name: Name, kind: PassKind, delay: Delay, last_day: time.Date, shows_notes: Bool }

// A new pass is an offer until its holder follows the race. The default is for the passes that were
// saved before there were offers, which count as followed.
pub data Pass { id: Text, terms: Terms, is_offer: Bool = false }

// A pass is good until the end of its last day.
pub fn Pass.is_current(self, now: RaceTime) -> Bool {
  now.minute / race_time.minutes_a_day <= @terms.last_day.day_number()
}

pub fn Pass.may_log(self, now: RaceTime) -> Bool { @terms.kind is :crew and @is_current(now) }

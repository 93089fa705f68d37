// What the scenes share.
import email { Email }
import server/scenarios { TestClient }
import /share/race_time { march }
import /share/span { span_of }
import ./entries
import ./model/entry { Sighting }
import ./model/race { RaceDetails }
import ./model/pass { Delay, PassKind, Terms }
import ./offers
import ./passes
import ./races
import ./stretches { StretchDetails }

// Starts a 50 km race at midnight, nine hours before a scene begins, and returns its id. Its
// markers are 10 km apart, and their ids are 1 to 5.
pub fn new_race(runner: TestClient, name: Str = "Dune Dash") -> Text {
  details = RaceDetails { name, start: march("01 00:00"), utc_offset: 0 }
  runner.send(Server.races.create(details, 50.0, 10.0))
}

// Terms whose last day is 2 March.
pub fn terms_for(name: Str, kind: PassKind, delay: Delay = 0) -> Terms {
  Terms { name, kind, delay, last_day: march("02 00:00").date(), shows_notes: kind is not :sponsor }
}

pub fn address_of(name: Str) -> Email { Email.read("{name}@example.com") else never }

// Returns the pass's id.
pub fn give_pass(
  runner: TestClient,
  race_id: Str,
  name: Str,
  kind: PassKind,
  delay: Delay = 0,
) -> Text {
  runner.send(Server.passes.give(race_id, address_of(name), terms_for(name, kind, delay)))
}

pub fn follow(holder: TestClient, race_id: Str) { holder.send(Server.offers.follow(race_id)) }

pub fn sighting(marker_id: Int, at: Str, note: Str = "") -> Sighting {
  Sighting { marker_id, at: march(at), note }
}

// Returns the entry's id.
pub fn log_time(author: TestClient, race_id: Str, marker_id: Int, at: Str, note: Str = "") -> Text {
  author.send(Server.entries.log(race_id, sighting(marker_id, at, note)))
}

pub fn stretch_of(from: Str, until: Str, open_to: List<Text> = []) -> StretchDetails {
  StretchDetails { span: span_of(from, until), reason: "Medical tent", open_to }
}

// Returns the stretch's id.
pub fn hide(
  runner: TestClient,
  race_id: Str,
  from: Str,
  until: Str,
  open_to: List<Text> = [],
) -> Text {
  runner.send(Server.stretches.add(race_id, stretch_of(from, until, open_to)))
}

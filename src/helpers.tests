// What the scenes share.
import server/scenarios { TestClient }
import /share/race_time { march }
import ./model/race { RaceDetails }
import ./races

// Starts a 50 km race at midnight, nine hours before a scene begins, and returns its id. Its
// markers are 10 km apart, and their ids are 1 to 5.
pub fn new_race(runner: TestClient, name: Str = "Dune Dash") -> Text {
  details = RaceDetails { name, start: march("01 00:00"), utc_offset: 0 }
  runner.send(Server.races.create(details, 50.0, 10.0))
}

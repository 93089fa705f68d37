// What the scenes share. They also use the starter's `play`, from main.tests, `joined` and
// `signed_in`, from account.tests, and `invited`, from people.tests.
//
// A time such as "01 09:30" is a day in March 2027 and a time on the race's clock. A scene begins
// on Monday the 1st, just after 09:00 UTC.
import calls { Edit }
import email { Email }
import test_tabs { BrowserTab, css }
import server/scenarios { TestClient, wait }
import /share/course { Camp }
import /share/race_time { UtcOffset, march }
import /share/span { span_of }
import ./account { joined }
import ./entries
import ./following
import ./model/entry { Sighting }
import ./model/pass { Delay, PassKind, Terms }
import ./model/race { RaceDetails }
import ./offers
import ./passes
import ./races { Setup }
import ./stretches { StretchDetails }

// ## Races to start from

// Starts a 50 km race at midnight, nine hours before a scene begins, and returns its id. Its
// markers are 10 km apart, and their ids are 1 to 5.
pub fn new_race(runner: TestClient, name: Str = "Dune Dash") -> Text {
  details = RaceDetails { name, start: march("01 00:00"), utc_offset: 0 }
  runner.send(Server.races.create(details, 50.0, 10.0))
}

// Ann has passed four markers. Returns her, and the race's id.
pub fn race_under_way() -> (TestClient, Text) {
  ann = joined("ann")
  race_id = new_race(ann)
  for (marker_id, at) in [(3, "01 05:00"), (1, "01 01:00"), (4, "01 08:30"), (2, "01 02:30")] {
    _ = log_time(ann, race_id, marker_id, at, "Note {marker_id}")
  }

  (ann, race_id)
}

// Ann's race is 90 km from Monday at 08:00, and its markers' ids are 1 to 9. The camp at 30 km
// restarts on Tuesday at 08:00, and the one at 60 km on Wednesday at 07:00. This waits until the
// clock reads `now`, and returns her and the race's id.
pub fn stage_race(now: Str = "03 20:00") -> (TestClient, Text) {
  (ann, race_id) = race_without_camps(now)
  set_camp(ann, race_id, 3, "02 08:00")
  set_camp(ann, race_id, 6, "03 07:00")
  (ann, race_id)
}

pub fn race_without_camps(now: Str) -> (TestClient, Text) {
  wait(1m * (march(now).minute - march("01 09:00").minute))
  ann = joined("ann")
  details = RaceDetails { name: "Six Dunes", start: march("01 08:00"), utc_offset: 0 }
  (ann, ann.send(Server.races.create(details, 90.0, 10.0)))
}

// It's Monday at 16:00, and Ann's race of 300 km started at 08:00. Its markers' ids are 1 to 30. Bo
// is on the crew with no delay, and Mum is family with an hour's.
pub data LongRace { id: Text, ann: TestClient, bo: TestClient, mum: TestClient }

pub fn LongRace.new() -> LongRace {
  wait(7h)
  ann = joined("ann")
  details = RaceDetails { name: "Long Sands", start: march("01 08:00"), utc_offset: 0 }
  id = ann.send(Server.races.create(details, 300.0, 10.0))
  _ = give_long_pass(ann, id, "bo", :crew)
  _ = give_long_pass(ann, id, "mum", :family, 60)
  LongRace { id, ann, bo: joined("bo"), mum: joined("mum") }
}

pub fn LongRace.anns_screen(self, section: Str) -> BrowserTab {
  @ann.open_tab("/races/{@id}/{section}")
}

pub fn LongRace.bos_screen(self) -> BrowserTab { @bo.open_tab("/follow/{@id}") }

pub fn LongRace.mums_screen(self) -> BrowserTab { @mum.open_tab("/follow/{@id}") }

// ## Changing the course

// With no restart, the marker is no longer a camp.
pub fn set_camp(runner: TestClient, race_id: Str, marker_id: Int, restart: Str?) {
  seen = runner.send(Server.races.setup(race_id))
  _ = runner.send(Server.races.change(race_id, Edit.of(seen, with_camp(seen, marker_id, restart))))
}

pub fn with_camp(setup: Setup, marker_id: Int, restart: Str?) -> Setup {
  var changed = copy setup
  changed.markers[marker_id - 1].camp = restart.map(it => Camp { restart: march(it) })
  changed
}

pub fn set_clock(runner: TestClient, race_id: Str, utc_offset: UtcOffset) {
  seen = runner.send(Server.races.setup(race_id))
  var changed = copy seen
  changed.details.utc_offset = utc_offset
  _ = runner.send(Server.races.change(race_id, Edit.of(seen, changed)))
}

// ## Passes

// Terms whose last day is 2 March.
pub fn terms_for(name: Str, kind: PassKind, delay: Delay = 0) -> Terms {
  Terms { name, kind, delay, last_day: march("02 00:00").date(), shows_notes: kind is not :sponsor }
}

pub fn address_of(name: Str) -> Email { Email.read("{name}@example.com") else never }

// Returns the pass's id.
pub fn give_pass(
  runner: TestClient,
  race_id: Str,
  name: Str,
  kind: PassKind,
  delay: Delay = 0,
) -> Text {
  runner.send(Server.passes.give(race_id, address_of(name), terms_for(name, kind, delay)))
}

// Gives a pass whose last day is 4 March, and returns its id.
pub fn give_long_pass(
  runner: TestClient,
  race_id: Str,
  name: Str,
  kind: PassKind,
  delay: Delay = 0,
) -> Text {
  terms = Terms { ..terms_for(name, kind, delay), last_day: march("04 00:00").date() }
  runner.send(Server.passes.give(race_id, address_of(name), terms))
}

pub fn follow(holder: TestClient, race_id: Str) { holder.send(Server.offers.follow(race_id)) }

// ## Times and private stretches

pub fn sighting(marker_id: Int, at: Str, note: Str = "") -> Sighting {
  Sighting { marker_id, at: march(at), note }
}

// Returns the entry's id.
pub fn log_time(author: TestClient, race_id: Str, marker_id: Int, at: Str, note: Str = "") -> Text {
  author.send(Server.entries.log(race_id, sighting(marker_id, at, note)))
}

pub fn log_all(author: TestClient, race_id: Str, times: [(Int, Str)]) {
  for (marker_id, at) in times { _ = log_time(author, race_id, marker_id, at) }
}

pub fn stretch_of(from: Str, until: Str, open_to: List<Text> = []) -> StretchDetails {
  StretchDetails { span: span_of(from, until), reason: "Medical tent", open_to }
}

// Returns the stretch's id.
pub fn hide(
  runner: TestClient,
  race_id: Str,
  from: Str,
  until: Str,
  open_to: List<Text> = [],
) -> Text {
  runner.send(Server.stretches.add(race_id, stretch_of(from, until, open_to)))
}

// ## Reading back

pub fn markers_seen_by(follower: TestClient, race_id: Str) -> List<Int> {
  diary = follower.send(Server.following.one(race_id)).diary else return []
  diary.progress.splits.map(split => split.marker.id)
}

// Each figure's value.
pub fn figures(tab: BrowserTab) -> List<Text> { tab.texts(css(".figures .value")) }

// Each figure's label, value and detail.
pub fn figures_in_full(tab: BrowserTab) -> List<Text> {
  tab.texts(css(".figures dt, .figures dd")).chunks(3).map(parts => parts.join(" | "))
}

// Each time's marker and status, the latest first.
pub fn statuses(tab: BrowserTab, status_column: Int) -> List<Text> {
  markers = tab.texts(css(".entries td:nth-child(1) small"))
  marks = tab.texts(css(".entries td:nth-child({status_column})"))
  List.filled_by(markers.size, i => "{markers[i].trim()}: {marks[i]}")
}

pub const arrival_line = "At a camp, log the arrival, not the departure."

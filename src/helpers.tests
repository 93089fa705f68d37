// What the scenes share. They also use the starter's `play`, from main.tests, `joined` and
// `signed_in`, from account.tests, and `invited`, from people.tests.
//
// A time such as "01 09:30" is a day in March 2027 and a time on the race's clock. A scene begins
// on Monday the 1st, just after 09:00 UTC.
import calls { Edit, ExportCall }
import email { Email }
import test_tabs { BrowserTab, css }
import server/scenarios { TestClient, host, main_host, wait }
import /share/course { Camp, Distance }
import /share/race_time { RaceTime, UtcOffset, march }
import /share/span { span_of }
import /share/words
import /site/src/phone { PhoneClock }
import ./account { joined }
import ./entries
import ./following
import ./model/entry { Sighting }
import ./model/pass { Delay, PassKind, Terms }
import ./model/race { RaceDetails }
import ./offers
import ./passes
import ./races { Setup }
import ./stretches { StretchDetails }

// ## Races to start from

// Returns the race's id. Its markers' ids count from 1, so by default they're 1 to 5.
pub fn new_race(
  runner: TestClient,
  name: Str = "Dune Dash",
  start: Str = "01 00:00",
  km: Distance = 50.0,
  spacing: Distance = 10.0,
  utc_offset: UtcOffset = 0,
) -> Text {
  details = RaceDetails { name, start: march(start), utc_offset }
  runner.send(Server.races.create(details, km, spacing))
}

// Ann has passed four markers. Returns her, and the race's id.
pub fn race_under_way() -> (TestClient, Text) {
  ann = joined("ann")
  race_id = new_race(ann)
  for (marker_id, at) in [(3, "01 05:00"), (1, "01 01:00"), (4, "01 08:30"), (2, "01 02:30")] {
    _ = log_time(ann, race_id, marker_id, at, "Note {marker_id}")
  }

  (ann, race_id)
}

// Ann's race is 90 km from Monday at 08:00, and its markers' ids are 1 to 9. The camp at 30 km
// restarts on Tuesday at 08:00, and the one at 60 km on Wednesday at 07:00. This waits until the
// clock reads `now`, and returns her and the race's id.
pub fn stage_race(now: Str = "03 20:00") -> (TestClient, Text) {
  wait(1m * (march(now).minute - march("01 09:00").minute))
  ann = joined("ann")
  race_id = new_race(ann, "Six Dunes", start: "01 08:00", km: 90.0)
  set_camp(ann, race_id, 3, "02 08:00")
  set_camp(ann, race_id, 6, "03 07:00")
  (ann, race_id)
}

// It's Monday at 16:00, and Ann's race of 300 km started at 08:00. Its markers' ids are 1 to 30. Bo
// is on the crew, and Mum is family with an hour's delay.
pub data LongRace { id: Text, ann: TestClient, bo: Holder, mum: Holder }

pub fn LongRace.new(bos_delay: Delay = 0) -> LongRace {
  wait(7h)
  ann = joined("ann")
  id = new_race(ann, "Long Sands", start: "01 08:00", km: 300.0)
  LongRace {
    id,
    ann,
    bo: Holder(ann, id, "bo", :crew, bos_delay),
    mum: Holder(ann, id, "mum", :family, 60),
  }
}

pub fn LongRace.add_crew(self, name: Str) -> Holder { Holder(@ann, @id, name, :crew, 0) }

pub fn LongRace.anns_screen(self, section: Str) -> BrowserTab {
  @ann.open_tab("/races/{@id}/{section}")
}

pub fn LongRace.preview(self, of: Holder) -> BrowserTab {
  @ann.open_tab("/preview/{@id}/{of.pass_id}")
}

// Someone who has joined, and has a pass whose last day is 4 March. It's still an offer.
pub data Holder { client: TestClient, race_id: Text, pass_id: Text }

fn Holder.new(runner: TestClient, race_id: Str, name: Str, kind: PassKind, delay: Delay) -> Holder {
  pass_id = give_pass(runner, race_id, name, kind, delay, last_day: 4)
  Holder { client: joined(name), race_id, pass_id }
}

pub fn Holder.screen(self) -> BrowserTab { @client.open_tab("/follow/{@race_id}") }
pub fn Holder.markers_seen(self) -> List<Int> { markers_seen_by(@client, @race_id) }

// Returns the entry's id.
pub fn Holder.log(self, marker_id: Int, at: Str, note: Str = "") -> Text {
  log_time(@client, @race_id, marker_id, at, note)
}

// ## Changing the course

// The call that would save the course as `make_edit` leaves it, for a scene that checks the reply.
pub fn course_change(
  runner: TestClient,
  race_id: Str,
  make_edit: fn(edit Setup),
) -> ExportCall<Setup> {
  seen = runner.send(Server.races.setup(race_id))
  var changed = copy seen
  make_edit(edit changed)
  Server.races.change(race_id, Edit.of(seen, changed))
}

pub fn change_course(runner: TestClient, race_id: Str, make_edit: fn(edit Setup)) {
  _ = runner.send(course_change(runner, race_id, make_edit))
}

// With no restart, the marker is no longer a camp.
pub fn camp_change(
  runner: TestClient,
  race_id: Str,
  marker_id: Int,
  restart: Str?,
) -> ExportCall<Setup> {
  course_change(runner, race_id, setup => {
    setup.markers[marker_id - 1].camp = restart.map(it => Camp { restart: march(it) })
  })
}

pub fn set_camp(runner: TestClient, race_id: Str, marker_id: Int, restart: Str?) {
  _ = runner.send(camp_change(runner, race_id, marker_id, restart))
}

pub fn set_clock(runner: TestClient, race_id: Str, utc_offset: UtcOffset) {
  change_course(runner, race_id, setup => { setup.details.utc_offset = utc_offset })
}

// ## Passes

// `last_day` is a day in March.
pub fn terms_for(name: Str, kind: PassKind, delay: Delay = 0, last_day: Int = 2) -> Terms {
  date = march("{last_day.zero_pad(2)} 00:00").date()
  Terms { name, kind, delay, last_day: date, shows_notes: kind is not :sponsor }
}

pub fn address_of(name: Str) -> Email { Email.read("{name}@example.com") else never }

// Returns the pass's id.
pub fn give_pass(
  runner: TestClient,
  race_id: Str,
  name: Str,
  kind: PassKind,
  delay: Delay = 0,
  last_day: Int = 2,
) -> Text {
  terms = terms_for(name, kind, delay, last_day)
  runner.send(Server.passes.give(race_id, address_of(name), terms))
}

pub fn follow(holder: TestClient, race_id: Str) { holder.send(Server.offers.follow(race_id)) }

// ## Times and private stretches

pub fn sighting(marker_id: Int, at: Str, note: Str = "") -> Sighting {
  Sighting { marker_id, at: march(at), note }
}

// Returns the entry's id.
pub fn log_time(author: TestClient, race_id: Str, marker_id: Int, at: Str, note: Str = "") -> Text {
  author.send(Server.entries.log(race_id, sighting(marker_id, at, note)))
}

pub fn log_all(author: TestClient, race_id: Str, times: [(Int, Str)]) {
  for (marker_id, at) in times { _ = log_time(author, race_id, marker_id, at) }
}

pub fn stretch_of(from: Str, until: Str, open_to: List<Text> = []) -> StretchDetails {
  StretchDetails { span: span_of(from, until), reason: "Medical tent", open_to }
}

// Returns the stretch's id.
pub fn hide(
  runner: TestClient,
  race_id: Str,
  from: Str,
  until: Str,
  open_to: List<Text> = [],
) -> Text {
  runner.send(Server.stretches.add(race_id, stretch_of(from, until, open_to)))
}

// ## The phone's clock
// These need `with PhoneClock = ScenesPhone {}`.

// Every tab has the date of one simulated machine, which isn't the server's.
pub data ScenesPhone {}

pub ScenesPhone is PhoneClock {
  fn now(self) -> Moment { host("phone").run_function(() => Clock.now()) }
}

pub fn change_phone(by: Duration) { host("phone").move_clock(by) }

// The dates move on, but no timer fires, and the page's monotonic clock stands still.
pub fn sleep_phone(time: Duration) {
  change_phone(time)
  main_host().move_clock(time)
}

// ## Reading back

pub fn markers_seen_by(follower: TestClient, race_id: Str) -> List<Int> {
  diary = follower.send(Server.following.one(race_id)).diary else return []
  diary.progress.splits.map(split => split.marker.id)
}

// Each figure's value.
pub fn figures(tab: BrowserTab) -> List<Text> { tab.texts(css(".figures .value")) }

// Each figure's label, value and detail.
pub fn figures_in_full(tab: BrowserTab) -> List<Text> {
  tab.texts(css(".figures dt, .figures dd")).chunks(3).map(parts => parts.join(" | "))
}

// `table` is a selector, such as ".entries", ".splits" or ".stages".
pub fn rows(tab: BrowserTab, table: Str) -> List<Text> {
  cells_of(tab, table).map(row => row.join(" | "))
}

pub fn column(tab: BrowserTab, table: Str, heading: Str) -> List<Text> {
  index = tab.texts(css("{table} th")).find(heading) else panic("no column has that heading")
  cells_of(tab, table).map(row => row[index])
}

fn cells_of(tab: BrowserTab, table: Str) -> List<List<Text>> {
  tab.texts(css("{table} td")).chunks(tab.count(css("{table} th"))).map(row => row.list())
}

// Each listed time's distance and mark, as in "10 km: Counted", the latest first.
pub fn listed_marks(tab: BrowserTab) -> List<Text> {
  distances = tab.texts(css(".entries td:first-child small"))
  marks = column(tab, ".entries", "Status")
  List.filled_by(distances.size, i => "{distances[i].trim()}: {marks[i]}")
}

// The banner, "The race clock says" and "Passed at".
pub fn clocks_on(tab: BrowserTab) -> List<Text> {
  tab.texts(css(".banner time, .log-form time")) + [tab.value("Passed at")]
}

// What `clocks_on` gives when all three agree.
pub fn all_reading(at: RaceTime) -> List<Text> {
  [words.weekday_and_time(at), at.clock_face(), "{at}"]
}

pub const arrival_line = "At a camp, log the arrival, not the departure."

// Every row of a table can be reached without a reload.
import calls { Seen }
import test_tabs { BrowserTab, css }
import server/scenarios { wait }
import /share/course { Camp, Km, Marker }
import /share/race_time { march }
import ./entries
import ./helpers { LongRace, change_course, hide }
import ./main { play }

with scenarios, test_tabs

// Bo logs these markers. She passes one every ten minutes.
fn log_markers(race: LongRace, first: Int, last: Int) {
  for marker_id in first..=last { _ = race.bo.log(marker_id, time_at(marker_id)) }
}

fn time_at(marker_id: Int) -> Text { "01 {(8 + marker_id / 6).zero_pad(2)}:{marker_id % 6}0" }

const page_size_choice = "select:has(option[value='25'])"

// One of a screen's tables, by its class. The crew's screen has several.
data Listing { tab: BrowserTab, class: Text }

fn Listing.part(self, selector: Str) -> Text { css(".card:has(.{@class}) {selector}") }

fn Listing.set_page_size(self, size: Int) { @tab.type(@part(page_size_choice), "{size}") }

// Returns false if there's no such page to turn to.
fn Listing.turn(self, direction: Str) -> Bool {
  button = @part("[aria-label='{direction} page']")
  if @tab.count(button) == 0 or @tab.is_disabled(button) { return false }
  @tab.click(button)
  true
}

// Turns back to the first page and then on to the last, and returns each one's first column.
fn Listing.pages(self) -> List<List<Text>> {
  cells = @part("td:first-child")
  while @turn("Previous") {}
  var pages: List<List<Text>> = [@tab.texts(cells)]
  while @turn("Next") { pages.push(@tab.texts(cells)) }
  pages
}

test "tables keep their pages as rows go, and one whose page has gone shows its last" {
  play(() => {
    race = LongRace()
    log_markers(race, 1, 26)
    (desk, log, mums_tab) = (race.bo.screen(), race.anns_screen("log"), race.mum.screen())
    desk.click("Times you've logged (26)")
    listings = [
      Listing { tab: desk, class: "entries" },
      Listing { tab: log, class: "entries" },
      Listing { tab: mums_tab, class: "splits" },
    ]

    for listing in listings { listing.set_page_size(10) }

    desk.click("Remove Checkpoint 26 on Mon 1 Mar, 12:20")
    desk.click("Remove")
    wait(2s)
    for listing in listings { expect listing.pages().map(it => it.size) == [10, 10, 5] }

    _ = hide(race.ann, race.id, time_at(21), time_at(25))
    wait(2s)
    distances = css(".splits td:first-child small")
    expect mums_tab.texts(distances) == List.filled_by(10, i => "{100 - i * 10} km")
    mums_tab.click("Previous page")
    expect mums_tab.texts(distances) == List.filled_by(10, i => "{200 - i * 10} km")
  })
}

type RowCount = Int where 2 <= it <= 30

// Leaves her with this many stages, and a time at the end of each, which counts.
fn set_rows(race: LongRace, count: RowCount) {
  logged = race.ann.send(Server.entries.list(race.id))
  for line in logged.filter(it => it.sighting.marker_id > count) {
    race.ann.send(Server.entries.remove(race.id, line.id, Seen.of(line.sighting)))
  }

  markers = List.filled_by(count, i => Marker {
    id: i + 1,
    name: "Checkpoint {i + 1}",
    km: Km.units((i + 1) * 100),
    camp: if i + 1 < count { Camp { restart: march(time_at(i + 1)) } } else { none },
  })

  change_course(race.ann, race.id, setup => { setup.markers = markers })
  log_markers(race, logged.size + 1, count)
}

test "however a table's rows come and go, each of them is on one page that can be reached" (
  counts: (RowCount, RowCount),
  has_small_pages: Bool,
  is_on_last_page: Bool,
) {
  set_time_limit(2m)
  play(() => {
    race = LongRace()
    set_rows(race, 30)
    (log, mums_tab) = (race.anns_screen("log"), race.mum.screen())
    listings = [
      Listing { tab: log, class: "entries" },
      Listing { tab: mums_tab, class: "splits" },
      Listing { tab: mums_tab, class: "stages" },
    ]

    for listing in listings {
      if has_small_pages { listing.set_page_size(10) }
      while is_on_last_page and listing.turn("Next") {}
    }

    for count in [counts.0, counts.1] {
      set_rows(race, count)
      wait(2s)
      for listing in listings {
        expect listing.tab.count(listing.part("td:first-child")) > 0
        pages = listing.pages()
        rows = pages.flat_map(it => it)
        expect rows.size == count and Set.of(rows).size == count
        expect pages.size == 1 or listing.tab.is_visible(listing.part(page_size_choice))
      }
    }
  })
}

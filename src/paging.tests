// Every row of a table can be reached without a reload.
import test_tabs { BrowserTab, css }
import server/scenarios { wait }
import ./helpers { hide, log_time }
import ./long_race { LongRace }
import ./main { play }

with scenarios, test_tabs

// Bo logs this many markers, ten minutes apart from 08:10.
fn log_markers(race: LongRace, count: Int) {
  for marker_id in 1..=count {
    _ = log_time(race.bo, race.id, marker_id, time_at(marker_id))
  }
}

fn time_at(marker_id: Int) -> Text { "01 {(8 + marker_id / 6).zero_pad(2)}:{marker_id % 6}0" }

// One of a screen's tables, by its class. The crew's screen has several.
data Listing { tab: BrowserTab, class: Text }

fn Listing.part(self, selector: Str) -> Text { css(".card:has(.{@class}) {selector}") }

fn Listing.set_page_size(self, size: Int) {
  @tab.type(@part("select:has(option[value='25'])"), "{size}")
}

// Returns false if there's no such page to turn to.
fn Listing.turn(self, direction: Str) -> Bool {
  button = @part("[aria-label='{direction} page']")
  if @tab.count(button) == 0 or @tab.is_disabled(button) { return false }
  @tab.click(button)
  true
}

// Turns back to the first page and then on to the last, and returns each one's first column.
fn Listing.pages(self) -> List<List<Text>> {
  cells = @part("td:first-child")
  while @turn("Previous") {}
  var pages: List<List<Text>> = [@tab.texts(cells)]
  while @turn("Next") { pages.push(@tab.texts(cells)) }
  pages
}

test "tables keep their pages as rows go, and one whose page has gone shows its last" {
  play(() => {
    race = LongRace()
    log_markers(race, 26)
    (desk, log, mums_tab) = (race.bos_screen(), race.anns_screen("log"), race.mums_screen())
    desk.click("Times you've logged (26)")
    listings = [
      Listing { tab: desk, class: "entries" },
      Listing { tab: log, class: "entries" },
      Listing { tab: mums_tab, class: "splits" },
    ]

    for listing in listings { listing.set_page_size(10) }

    desk.click("Remove Checkpoint 26 on Mon 1 Mar, 12:20")
    desk.click("Remove")
    wait(2s)
    for listing in listings { expect listing.pages().map(it => it.size) == [10, 10, 5] }

    _ = hide(race.ann, race.id, time_at(21), time_at(25))
    wait(2s)
    distances = css(".splits td:first-child small")
    expect mums_tab.texts(distances) == List.filled_by(10, i => "{100 - i * 10} km")
    mums_tab.click("Previous page")
    expect mums_tab.texts(distances) == List.filled_by(10, i => "{200 - i * 10} km")
  })
}

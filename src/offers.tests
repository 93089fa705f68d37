// A new pass is an offer until its holder follows the race.
import test_tabs { css }
import server/scenarios { TestClient }
import /share/race_time { march }
import ./account { joined }
import ./helpers { give_pass, log_time }
import ./main { play }
import ./model/race { RaceDetails }
import ./races

with scenarios, test_tabs

// Starts a 30 km race at 06:00, on a clock that reads 12:00 as a scene begins, and logs 10 km.
fn start_race(runner: TestClient, name: Str = "Dunes") -> Text {
  details = RaceDetails { name, start: march("01 06:00"), utc_offset: 3 * 60 }
  race_id = runner.send(Server.races.create(details, 30.0, 10.0))
  _ = log_time(runner, race_id, 1, "01 07:40")
  race_id
}

test "Mum can tell Ann's race from a stranger's of the same name" {
  play(() => {
    for runner in [joined("zed", called: "Ann"), joined("ann", called: "Ann")] {
      _ = give_pass(runner, start_race(runner), "mum", :family)
    }

    tab = joined("mum").open_tab("/")
    expect tab.count(css(".race-card")) == 0
    expect tab.texts(css(".offer .address")) == ["ann@example.com", "zed@example.com"]
    expect tab.texts(css(".offer :is(h3, .runner)")) == ["Dunes", "Ann", "Dunes", "Ann"]
    expect not tab.screen().contains("km") and not tab.received_text().contains("07:40")

    tab.double_click("Follow Dunes from ann@example.com")
    expect tab.count(css(".race-card")) == 1 and tab.is_visible("10 km by Mon 1 Mar, 07:40")
    expect tab.texts(css(".offer .address")) == ["zed@example.com"]
  })
}

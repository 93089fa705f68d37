// These read a dashboard back, and compare it with answers that were worked out by hand.
import test_tabs { BrowserTab, css }
import server/scenarios
import ./account { joined }
import ./helpers { figures, log_time, new_race, rows }
import ./main { play }

// Opens the runner's dashboard after logging these markers and times, in that order.
fn dashboard_of(times: [(Int, Str)]) -> BrowserTab {
  ann = joined("ann")
  race_id = new_race(ann)
  for (marker_id, at) in times {
    _ = log_time(ann, race_id, marker_id, at, "Note {marker_id}")
  }

  ann.open_tab("/races/{race_id}/progress")
}

test "the figures and splits are right, whichever time was typed first" with scenarios, test_tabs {
  play(() => {
    times: List<(Int, Str)> = [(2, "01 02:30"), (4, "01 06:00"), (1, "01 01:00")]
    tab = dashboard_of(if each(true, false) { times } else { times.reversed() })
    expect figures(tab) == ["40 km", "Mon 06:00", "9:00 /km", "Mon 07:30"]
    expect tab.texts(css(".figures .detail")) == [
      "80% done, 10 km to go",
      "At Checkpoint 4, after 6 h",
      "10:30 /km since Checkpoint 2",
      "Mon 1 Mar, in a time of 7 h 30 min",
    ]

    expect tab.is_visible("Since the start") and not tab.is_visible("Running time")
    expect rows(tab, ".splits") == [
      "Checkpoint 4 40 km | Mon 1 Mar, 06:00 | 6 h | 10:30 /km | Note 4",
      "Checkpoint 2 20 km | Mon 1 Mar, 02:30 | 2 h 30 min | 9:00 /km | Note 2",
      "Checkpoint 1 10 km | Mon 1 Mar, 01:00 | 1 h | 6:00 /km | Note 1",
    ]
  })
}

test "a finish takes the estimate's place" with scenarios, test_tabs {
  play(() => {
    tab = dashboard_of([(5, "01 08:20")])
    expect tab.is_visible("Finished") and not tab.is_visible("Estimated finish")
    expect figures(tab) == ["50 km", "Mon 08:20", "10:00 /km", "Mon 08:20"]
  })
}

test "a race with no times has no figures" with scenarios, test_tabs {
  play(() => {
    tab = dashboard_of([])
    expect tab.is_visible("No times to show yet") and tab.count(css(".figures")) == 0
  })
}

fn ends_of(tab: BrowserTab, line: Str) -> Text {
  ["x1", "y1", "x2", "y2"].map(name => tab.attribute(css(line), name) else "").join(" ")
}

test "the chart puts each time in its place, and marks a gap" with scenarios, test_tabs {
  play(() => {
    // The chart is ten hours wide and 50 km high.
    tab = dashboard_of([(4, "01 08:00"), (1, "01 01:00")])
    expect ends_of(tab, "line.leg:not(.gap)") == "0% 100% 10% 80%"
    expect ends_of(tab, "line.gap") == "10% 80% 80% 20%"
    expect ends_of(tab, "line.estimate") == "80% 20% 100% 0%"
    expect tab.count(css(".dot")) == 2
    expect tab.attribute(css(`.dot[cx="80%"][cy="20%"]`), "data-tip")
      == "Checkpoint 4, 40 km: Mon 1 Mar, 08:00"
    expect tab.texts(css(`text[y="20%"]`)) == ["40 km"]
    expect tab.texts(css(`text[x="80%"]`)) == ["08:00", "Mon 1"]
  })
}

test "a pace's bar is against the slowest leg, and a race's against its length"
    with scenarios, test_tabs {
  play(() => {
    tab = dashboard_of([(1, "01 01:00"), (2, "01 05:00")])
    expect bar_width(tab, "tr:nth-child(1)") == "100%"
      and bar_width(tab, "tr:nth-child(2)") == "25%"
    tab.visit("/")
    expect bar_width(tab, ".race-card") == "40%"
  })
}

fn bar_width(tab: BrowserTab, within: Str) -> Text {
  style = tab.attribute(css("{within} .bar > span"), "style") else ""
  style.replace("width:", "").replace(";", "").trim()
}

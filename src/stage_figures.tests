// The figures of a race with camps, read back from the page and compared with answers that were
// worked out by hand.
import test_tabs { BrowserTab, css }
import server/scenarios { TestClient, wait }
import ./account { joined }
import ./camps { give_long_pass, set_camp, stage_race }
import ./entries
import ./following { markers_seen_by }
import ./helpers { log_time }
import ./main { play }

with scenarios, test_tabs

fn log_all(author: TestClient, race_id: Str, times: [(Int, Str)]) {
  for (marker_id, at) in times { _ = log_time(author, race_id, marker_id, at) }
}

// Each time's marker and status, the latest first.
fn statuses(tab: BrowserTab, status_column: Int) -> List<Text> {
  markers = tab.texts(css(".entries td:nth-child(1) small"))
  marks = tab.texts(css(".entries td:nth-child({status_column})"))
  List.filled_by(markers.size, i => "{markers[i].trim()}: {marks[i]}")
}

test "times outside their stage are saved and marked, and count once the restart has moved" {
  play(() => {
    ((ann, race_id), bo) = (stage_race(), joined("bo"))
    _ = give_long_pass(ann, race_id, "bo", :crew)
    log_all(bo, race_id, [(1, "01 09:40"), (9, "01 14:40"), (4, "02 08:00"), (3, "02 08:01")])
    (log, desk) = (ann.open_tab("/races/{race_id}/log"), bo.open_tab("/follow/{race_id}"))
    desk.click("Times you've logged (4)")
    outside = ["30 km", "40 km", "90 km"].map(km => "{km}: Outside its stage")
    expect statuses(log, 5) == outside + ["10 km: Counted"]
    expect statuses(desk, 4) == outside + ["10 km: "]
    expect log.texts(css(".alert")) == [
      "Your figures leave out 3 times marked “Outside its stage”. If the schedule has slipped, move the restart on the Course screen.",
    ]

    expect markers_seen_by(bo, race_id) == [1]

    set_camp(ann, race_id, 3, "02 06:00")
    wait(2s)
    expect statuses(log, 5) == [outside[0], "40 km: Counted", outside[2], "10 km: Counted"]
    expect statuses(desk, 4) == [outside[0], "40 km: ", outside[2], "10 km: "]
    expect markers_seen_by(bo, race_id) == [1, 4]
  })
}

test "a time fits from the minute after its stage's start, through the next stage's" {
  play(() => {
    (ann, race_id) = stage_race()
    (marker_id, at, fits) = each(
      (2, "02 08:00", true),
      (2, "02 08:01", false),
      (3, "02 08:00", true),
      (4, "02 08:01", true),
      (6, "02 08:00", false),
      (6, "03 07:01", false),
      (9, "03 07:00", false),
      (9, "03 07:01", true),
    )
    _ = log_time(ann, race_id, marker_id, at)
    expect ann.send(Server.entries.list(race_id)).map(it => it.standing)
      == [if fits { :counted } else { :outside_stage }]
  })
}

test "times outside their stage can't outvote one that fits, or pass for spare ones" {
  play(() => {
    (ann, race_id) = stage_race()
    log_all(ann, race_id, [(3, "01 13:00"), (4, "01 11:00"), (5, "01 12:00"), (3, "02 09:00")])
    expect statuses(ann.open_tab("/races/{race_id}/log"), 5) == [
      "30 km: Outside its stage",
      "30 km: Counted",
      "50 km: Outside its stage",
      "40 km: Outside its stage",
    ]
  })
}

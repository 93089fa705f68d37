// The figures of a race with camps, read back from the page and compared with answers that were
// worked out by hand.
import test_tabs { BrowserTab, css }
import server/scenarios { TestClient, wait }
import ./account { joined }
import ./camps { give_long_pass, set_camp, stage_race }
import ./entries
import ./following { markers_seen_by }
import ./helpers { hide, log_time }
import ./main { play }

with scenarios, test_tabs

fn log_all(author: TestClient, race_id: Str, times: [(Int, Str)]) {
  for (marker_id, at) in times { _ = log_time(author, race_id, marker_id, at) }
}

// Each time's marker and status, the latest first.
fn statuses(tab: BrowserTab, status_column: Int) -> List<Text> {
  markers = tab.texts(css(".entries td:nth-child(1) small"))
  marks = tab.texts(css(".entries td:nth-child({status_column})"))
  List.filled_by(markers.size, i => "{markers[i].trim()}: {marks[i]}")
}

test "times outside their stage are saved and marked, and count once the restart has moved" {
  play(() => {
    ((ann, race_id), bo) = (stage_race(), joined("bo"))
    _ = give_long_pass(ann, race_id, "bo", :crew)
    log_all(bo, race_id, [(1, "01 09:40"), (9, "01 14:40"), (4, "02 08:00"), (3, "02 08:01")])
    (log, desk) = (ann.open_tab("/races/{race_id}/log"), bo.open_tab("/follow/{race_id}"))
    desk.click("Times you've logged (4)")
    outside = ["30 km", "40 km", "90 km"].map(km => "{km}: Outside its stage")
    expect statuses(log, 5) == outside + ["10 km: Counted"]
    expect statuses(desk, 4) == outside + ["10 km: "]
    expect log.texts(css(".alert")) == [
      "Your figures leave out 3 times marked “Outside its stage”. If the schedule has slipped, move the restart on the Course screen.",
    ]

    expect markers_seen_by(bo, race_id) == [1]

    set_camp(ann, race_id, 3, "02 06:00")
    wait(2s)
    expect statuses(log, 5) == [outside[0], "40 km: Counted", outside[2], "10 km: Counted"]
    expect statuses(desk, 4) == [outside[0], "40 km: ", outside[2], "10 km: "]
    expect figures(desk)[1..3] == [
      "Latest time | Tue 08:00 | At Checkpoint 4, after at least 3 h 40 min",
      "Average pace | 11:00 /km | 12:00 /km since Checkpoint 3",
    ]
  })
}

test "a time fits from the minute after its stage's start, through the next stage's" {
  play(() => {
    (ann, race_id) = stage_race()
    (marker_id, at, fits) = each(
      (2, "02 08:00", true),
      (2, "02 08:01", false),
      (3, "02 08:00", true),
      (4, "02 08:01", true),
      (6, "02 08:00", false),
      (6, "03 07:01", false),
      (9, "03 07:00", false),
      (9, "03 07:01", true),
    )
    _ = log_time(ann, race_id, marker_id, at)
    expect ann.send(Server.entries.list(race_id)).map(it => it.standing)
      == [if fits { :counted } else { :outside_stage }]
  })
}

test "times outside their stage can't outvote one that fits, or pass for spare ones" {
  play(() => {
    (ann, race_id) = stage_race()
    log_all(ann, race_id, [(3, "01 13:00"), (4, "01 11:00"), (5, "01 12:00"), (3, "02 09:00")])
    expect statuses(ann.open_tab("/races/{race_id}/log"), 5) == [
      "30 km: Outside its stage",
      "30 km: Counted",
      "50 km: Outside its stage",
      "40 km: Outside its stage",
    ]
  })
}

// She has reached the first camp, and has run 10 km of the second stage.
const into_stage_two: List<(Int, Str)> = [(1, "01 09:40"), (3, "01 13:00"), (4, "02 10:20")]

// Each figure's label, value and detail.
fn figures(tab: BrowserTab) -> List<Text> {
  tab.texts(css(".figures dt, .figures dd")).chunks(3).map(parts => parts.join(" | "))
}

fn rows(tab: BrowserTab, table: Str) -> List<Text> {
  tab.texts(css("{table} td")).chunks(tab.count(css("{table} th"))).map(row => row.join(" | "))
}

test "her night in camp is in no pace or running time, whichever time was typed first" {
  play(() => {
    (ann, race_id) = stage_race()
    order = each([0, 1, 2], [0, 2, 1], [1, 0, 2], [1, 2, 0], [2, 0, 1], [2, 1, 0])
    log_all(ann, race_id, order.map(i => into_stage_two[i]))
    tab = ann.open_tab("/races/{race_id}/progress")
    expect figures(tab)[1..3] == [
      "Latest time | Tue 10:20 | At Checkpoint 4, after 7 h 20 min",
      "Average pace | 11:00 /km | 14:00 /km since Checkpoint 3",
    ]

    expect tab.is_visible("Running time") and not tab.is_visible("Since the start")
    expect rows(tab, ".splits") == [
      "Checkpoint 4 40 km | Tue 2 Mar, 10:20 | 7 h 20 min | 14:00 /km",
      "Checkpoint 3 30 km | Mon 1 Mar, 13:00 | 5 h | 10:00 /km",
      "Checkpoint 1 10 km | Mon 1 Mar, 09:40 | 1 h 40 min | 10:00 /km",
    ]
  })
}

test "if her arrival is hidden, the rest of that stage adds neither minutes nor distance" {
  play(() => {
    ((ann, race_id), mum) = (stage_race(), joined("mum"))
    pass_id = give_long_pass(ann, race_id, "mum", :family)
    log_all(ann, race_id, [into_stage_two[0], into_stage_two[2]])
    never_logged = mum.post_call(Server.following.one(race_id)).body
    log_all(ann, race_id, [into_stage_two[1]])
    _ = hide(ann, race_id, "01 12:00", "01 23:00")
    expect mum.post_call(Server.following.one(race_id)).body == never_logged

    for tab in [mum.open_tab("/follow/{race_id}"), ann.open_tab("/preview/{race_id}/{pass_id}")] {
      expect figures(tab)[1..3] == [
        "Latest time | Tue 10:20 | At Checkpoint 4, after at least 4 h",
        "Average pace | 12:00 /km | 14:00 /km since Checkpoint 3",
      ]

      expect rows(tab, ".splits") == [
        "Checkpoint 4 40 km | Tue 2 Mar, 10:20 | at least 4 h | 14:00 /km",
        "Checkpoint 1 10 km | Mon 1 Mar, 09:40 | 1 h 40 min | 10:00 /km",
      ]
    }

    expect figures(ann.open_tab("/races/{race_id}/progress"))[1..3] == [
      "Latest time | Tue 10:20 | At Checkpoint 4, after 7 h 20 min",
      "Average pace | 11:00 /km | 14:00 /km since Checkpoint 3",
    ]
  })
}

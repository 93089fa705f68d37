// The figures of a race with camps, read back from the page and compared with answers that were
// worked out by hand.
import calls { Edit }
import test_tabs { BrowserTab, css }
import server/scenarios { becomes_true, wait }
import /share/course { Camp }
import /share/race_time { RaceTime, march }
import ./account { joined }
import ./entries
import ./following
import ./helpers {
  change_course, column, figures_in_full, give_pass, hide, listed_marks, log_all, log_time,
  new_race, rows, set_camp, sighting, stage_race,
}
import ./main { play }

with scenarios, test_tabs

test "times outside their stage are saved and marked, and count once the restart has moved" {
  play(() => {
    ((ann, race_id), bo) = (stage_race(), joined("bo"))
    _ = give_pass(ann, race_id, "bo", :crew, last_day: 4)
    log_all(bo, race_id, [(1, "01 09:40"), (9, "01 14:40"), (4, "02 08:00"), (3, "02 08:01")])
    (log, desk) = (ann.open_tab("/races/{race_id}/log"), bo.open_tab("/follow/{race_id}"))
    desk.click("Times you've logged (4)")
    outside = ["30 km", "40 km", "90 km"].map(km => "{km}: Outside its stage")
    expect listed_marks(log) == outside + ["10 km: Counted"]
    expect listed_marks(desk) == outside + ["10 km: Counted"]
    expect log.texts(css(".alert")) == [
      "Your figures leave out 3 times marked “Outside its stage”. If the schedule has slipped, move the restart on the Course screen.",
    ]

    expect figures_in_full(desk) == after_ten_km

    set_camp(ann, race_id, 3, "02 06:00")
    wait(2s)
    expect listed_marks(log) == [outside[0], "40 km: Counted", outside[2], "10 km: Counted"]
    expect listed_marks(desk) == [outside[0], "40 km: Counted", outside[2], "10 km: Counted"]
    expect figures_in_full(desk)[1..] == [
      "Latest time | Tue 08:00 | At Checkpoint 4, after at least 3 h 40 min",
      "Average pace | 11:00 /km | 12:00 /km since Checkpoint 3",
      "Estimated finish | Wed 12:30 | Wed 3 Mar, in a time of at least 12 h 50 min",
      "Next camp | Tue 11:40 | Checkpoint 6, 60 km, estimated for Tue 2 Mar",
    ]
  })
}

test "a time is inside its stage from just after that starts, through the next one's start" {
  play(() => {
    (ann, race_id) = stage_race()
    (marker_id, at, is_inside) = each(
      (2, "02 08:00", true),
      (2, "02 08:01", false),
      (3, "02 08:00", true),
      (4, "02 08:01", true),
      (6, "02 08:00", false),
      (6, "03 07:01", false),
      (9, "03 07:00", false),
      (9, "03 07:01", true),
    )
    _ = log_time(ann, race_id, marker_id, at)
    expect ann.send(Server.entries.list(race_id)).map(it => it.standing)
      == [if is_inside { :counted } else { :outside_stage }]
  })
}

test "times outside their stage can't outvote one that is inside, or pass for spare ones" {
  play(() => {
    (ann, race_id) = stage_race()
    log_all(ann, race_id, [(3, "01 13:00"), (4, "01 11:00"), (5, "01 12:00"), (3, "02 09:00")])
    expect listed_marks(ann.open_tab("/races/{race_id}/log")) == [
      "30 km: Outside its stage",
      "30 km: Counted",
      "50 km: Outside its stage",
      "40 km: Outside its stage",
    ]
  })
}

// She has reached the first camp, and has run 10 km of the second stage.
const into_stage_two: List<(Int, Str)> = [(1, "01 09:40"), (3, "01 13:00"), (4, "02 10:20")]

const in_stage_two: List<Text> = [
  "Distance | 40 km | 44% done, 50 km to go",
  "Latest time | Tue 10:20 | At Checkpoint 4, after 7 h 20 min",
  "Average pace | 11:00 /km | 14:00 /km since Checkpoint 3",
  "Estimated finish | Wed 12:30 | Wed 3 Mar, in a time of 16 h 30 min",
  "Next camp | Tue 14:00 | Checkpoint 6, 60 km, estimated for Tue 2 Mar",
]

const after_ten_km: List<Text> = [
  "Distance | 10 km | 11% done, 80 km to go",
  "Latest time | Mon 09:40 | At Checkpoint 1, after 1 h 40 min",
  "Average pace | 10:00 /km | 10:00 /km since the start",
  "Estimated finish | Wed 12:00 | Wed 3 Mar, in a time of 15 h",
  "Next camp | Mon 13:00 | Checkpoint 3, 30 km, estimated for Mon 1 Mar",
]

fn arrivals(tab: BrowserTab) -> List<Text> { column(tab, ".stages", "Arrival") }

test "her night in camp is in no pace or running time, whichever time was typed first" {
  play(() => {
    (ann, race_id) = stage_race()
    order = each([0, 1, 2], [0, 2, 1], [1, 0, 2], [1, 2, 0], [2, 0, 1], [2, 1, 0])
    log_all(ann, race_id, order.map(i => into_stage_two[i]))
    tab = ann.open_tab("/races/{race_id}/progress")
    expect figures_in_full(tab) == in_stage_two
    expect rows(tab, ".stages") == [
      "1. To Checkpoint 3 | 30 km | Mon 1 Mar, 08:00 | Mon 1 Mar, 13:00 | 5 h | 10:00 /km",
      "2. To Checkpoint 6 | 30 km | Tue 2 Mar, 08:00 | Tue 2 Mar, 14:00 estimated |  | ",
      "3. To Finish | 30 km | Wed 3 Mar, 07:00 | Wed 3 Mar, 12:30 estimated |  | ",
    ]

    expect tab.is_visible("Running time") and not tab.is_visible("Since the start")
    expect rows(tab, ".splits") == [
      "Checkpoint 4 40 km | Tue 2 Mar, 10:20 | 7 h 20 min | 14:00 /km",
      "Checkpoint 3 30 km | Mon 1 Mar, 13:00 | 5 h | 10:00 /km",
      "Checkpoint 1 10 km | Mon 1 Mar, 09:40 | 1 h 40 min | 10:00 /km",
    ]
  })
}

test "if her arrival is hidden, the rest of that stage adds neither minutes nor distance" {
  play(() => {
    ((ann, race_id), mum) = (stage_race(), joined("mum"))
    pass_id = give_pass(ann, race_id, "mum", :family, last_day: 4)
    log_all(ann, race_id, [into_stage_two[0], into_stage_two[2]])
    never_logged = mum.post_call(Server.following.one(race_id)).body
    log_all(ann, race_id, [into_stage_two[1]])
    _ = hide(ann, race_id, "01 12:00", "01 23:00")
    expect mum.post_call(Server.following.one(race_id)).body == never_logged

    for tab in [mum.open_tab("/follow/{race_id}"), ann.open_tab("/preview/{race_id}/{pass_id}")] {
      expect figures_in_full(tab)[1..] == [
        "Latest time | Tue 10:20 | At Checkpoint 4, after at least 4 h",
        "Average pace | 12:00 /km | 14:00 /km since Checkpoint 3",
        "Estimated finish | Wed 13:00 | Wed 3 Mar, in a time of at least 14 h",
        "Next camp | Tue 14:20 | Checkpoint 6, 60 km, estimated for Tue 2 Mar",
      ]

      expect arrivals(tab)
        == ["No time", "Tue 2 Mar, 14:20 estimated", "Wed 3 Mar, 13:00 estimated"]
      expect rows(tab, ".splits") == [
        "Checkpoint 4 40 km | Tue 2 Mar, 10:20 | at least 4 h | 14:00 /km",
        "Checkpoint 1 10 km | Mon 1 Mar, 09:40 | 1 h 40 min | 10:00 /km",
      ]
    }

    expect figures_in_full(ann.open_tab("/races/{race_id}/progress")) == in_stage_two
  })
}

test "an estimate waits for each restart, until she undoes the camps" {
  play(() => {
    (ann, race_id) = stage_race()
    tab = ann.open_tab("/races/{race_id}/progress")
    expect figures_in_full(tab).is_empty() and tab.is_visible("Stage by stage")
    expect rows(tab, ".stages") == [
      "1. To Checkpoint 3 | 30 km | Mon 1 Mar, 08:00 |  |  | ",
      "2. To Checkpoint 6 | 30 km | Tue 2 Mar, 08:00 |  |  | ",
      "3. To Finish | 30 km | Wed 3 Mar, 07:00 |  |  | ",
    ]

    log_all(ann, race_id, [(1, "01 09:40")])
    wait(2s)
    expect figures_in_full(tab) == after_ten_km
    expect arrivals(tab)
      == ["Mon 1 Mar, 13:00 estimated", "Tue 2 Mar, 13:00 estimated", "Wed 3 Mar, 12:00 estimated"]

    for marker_id in [3, 6] { set_camp(ann, race_id, marker_id, none) }
    wait(2s)
    expect figures_in_full(tab)[3..]
      == ["Estimated finish | Mon 23:00 | Mon 1 Mar, in a time of 15 h"]
    expect not tab.is_visible("Stage by stage") and tab.count(css(".stages")) == 0
  })
}

test "a follower has her in camp until the delay on her next time is up" {
  play(() => {
    ((ann, race_id), mum) = (stage_race(now: "02 11:19"), joined("mum"))
    _ = give_pass(ann, race_id, "mum", :family, delay: 60, last_day: 4)
    log_all(ann, race_id, into_stage_two)
    tab = mum.open_tab("/follow/{race_id}")
    expect figures_in_full(tab) == [
      "Distance | 30 km | 33% done, 60 km to go",
      "Latest time | Mon 13:00 | At Checkpoint 3, after 5 h",
      "Average pace | 10:00 /km | 10:00 /km since Checkpoint 1",
      "Estimated finish | Wed 12:00 | Wed 3 Mar, in a time of 15 h",
      "Next camp | Tue 13:00 | Checkpoint 6, 60 km, estimated for Tue 2 Mar",
    ]

    wait(1m)
    expect figures_in_full(mum.open_tab("/follow/{race_id}")) == in_stage_two
    expect becomes_true(30s, () => figures_in_full(tab) == in_stage_two)
  })
}

test "each arrival goes by her unrounded pace, and is rounded by itself, a half up" {
  play(() => {
    (ann, race_id) = stage_race()
    log_all(ann, race_id, [(2, "01 11:21")])
    tab = ann.open_tab("/races/{race_id}/progress")
    expect figures_in_full(tab)[2..] == [
      "Average pace | 10:03 /km | 10:03 /km since the start",
      "Estimated finish | Wed 12:02 | Wed 3 Mar, in a time of 15 h 6 min",
      "Next camp | Mon 13:02 | Checkpoint 3, 30 km, estimated for Mon 1 Mar",
    ]

    expect arrivals(tab)
      == ["Mon 1 Mar, 13:02 estimated", "Tue 2 Mar, 13:02 estimated", "Wed 3 Mar, 12:02 estimated"]
  })
}

test "if she's expected after a restart, she leaves on arriving" {
  play(() => {
    (ann, race_id) = stage_race()
    log_all(ann, race_id, [(1, "01 18:00")])
    tab = ann.open_tab("/races/{race_id}/progress")
    expect figures_in_full(tab)[3..] == [
      "Estimated finish | Fri 02:00 | Fri 5 Mar, in a time of 90 h",
      "Next camp | Tue 14:00 | Checkpoint 3, 30 km, estimated for Tue 2 Mar, after the restart",
    ]

    expect arrivals(tab) == [
      "Tue 2 Mar, 14:00 estimated, after the restart",
      "Wed 3 Mar, 20:00 estimated, after the restart",
      "Fri 5 Mar, 02:00 estimated",
    ]
  })
}

test "an arrival in the very minute of the restart isn't after it" {
  play(() => {
    (ann, race_id) = stage_race()
    log_all(ann, race_id, [(1, "01 16:00")])
    expect figures_in_full(ann.open_tab("/races/{race_id}/progress"))[4]
      == "Next camp | Tue 08:00 | Checkpoint 3, 30 km, estimated for Tue 2 Mar"
  })
}

test "her finishing time is that of her stages, however long the nights were" {
  play(() => {
    (ann, race_id) = stage_race()
    log_all(ann, race_id, [(3, "01 13:00"), (6, "02 14:00")])
    finish_id = log_time(ann, race_id, 9, "03 12:45")
    finished_at = each("12:45", "14:45")
    if finished_at == "14:45" {
      set_camp(ann, race_id, 6, "03 09:00")
      later = Edit.of(sighting(9, "03 12:45"), sighting(9, "03 14:45"))
      _ = ann.send(Server.entries.correct(race_id, finish_id, later))
    }

    tab = ann.open_tab("/races/{race_id}/progress")
    expect figures_in_full(tab)[1..] == [
      "Latest time | Wed {finished_at} | At Finish, after 16 h 45 min",
      "Average pace | 11:10 /km | 11:30 /km since Checkpoint 6",
      "Finished | Wed {finished_at} | Wed 3 Mar, in a time of 16 h 45 min",
    ]

    expect column(tab, ".stages", "Time") == ["5 h", "6 h", "5 h 45 min"]
    expect column(tab, ".stages", "Pace") == ["10:00 /km", "12:00 /km", "11:30 /km"]
    expect rows(tab, ".splits") == [
      "Finish 90 km | Wed 3 Mar, {finished_at} | 16 h 45 min | 11:30 /km",
      "Checkpoint 6 60 km | Tue 2 Mar, 14:00 | 11 h | 12:00 /km",
      "Checkpoint 3 30 km | Mon 1 Mar, 13:00 | 5 h | 10:00 /km",
    ]
  })
}

test "a follower's open table of stages follows a restart that's moved, even with no times" {
  play(() => {
    ((ann, race_id), mum) = (stage_race(), joined("mum"))
    _ = give_pass(ann, race_id, "mum", :family, delay: 600, last_day: 4)
    tab = mum.open_tab("/follow/{race_id}")
    set_camp(ann, race_id, 3, none)
    set_camp(ann, race_id, 6, "02 05:30")
    wait(2s)
    expect rows(tab, ".stages") == [
      "1. To Checkpoint 6 | 60 km | Mon 1 Mar, 08:00 |  |  | ",
      "2. To Finish | 30 km | Tue 2 Mar, 05:30 |  |  | ",
    ]
  })
}

test "with a camp at each of 199 markers, every stage is drawn and can be paged to" {
  play(() => {
    (ann, start) = (joined("ann"), march("01 00:00"))
    race_id = new_race(ann, "Long", km: 2000.0)
    change_course(ann, race_id, setup => {
      for i in 0..199 {
        setup.markers[i].camp = Camp { restart: RaceTime { minute: start.minute + (i + 1) * 120 } }
      }
    })

    log_all(ann, race_id, [(1, "01 01:00")])
    tab = ann.open_tab("/races/{race_id}/progress")
    expect figures_in_full(tab)[3]
      == "Estimated finish | Wed 15:00 | Wed 17 Mar, in a time of 200 h"
    expect tab.count(css(".chart .tent")) == 199
    tab.click("Next page")
    expect rows(tab, ".stages")[0]
      == "26. To Checkpoint 26 | 10 km | Wed 3 Mar, 02:00 | Wed 3 Mar, 03:00 estimated |  | "
  })
}

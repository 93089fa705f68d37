// A slip in a stretch's dates, which would leave its times in plain sight.
import calls { Edit }
import test_tabs { BrowserTab, css }
import server/scenarios { wait }
import /share/course { Camp }
import /share/race_time { RaceTime, march }
import /share/span { Span }
import ./helpers { LongRace, change_course, hide, log_all, set_camp }
import ./main { play }
import ./stretches { StretchDetails }

with scenarios, test_tabs

const warning = "This looks outside your race. Check its dates."

// Whether each row has the warning, the earliest stretch first.
fn warned_rows(tab: BrowserTab) -> List<Bool> {
  tab.texts(css(".stretches li")).map(row => row.contains(warning))
}

fn type_dates(tab: BrowserTab, year: Int) {
  tab.type("From", "{year}-03-01T11:00")
  tab.type("Until", "{year}-03-01T12:00")
}

test "a stretch in the wrong year is saved, shows its year, and has a warning until it's put right" {
  play(() => {
    race = LongRace()
    log_all(race.bo.client, race.id, [(1, "01 09:40"), (2, "01 11:20")])
    tab = race.anns_screen("private")
    tab.click("Mark a stretch")
    type_dates(tab, 2026)
    tab.click("Keep it private")
    in_2026 = "Sun 1 Mar 2026, 11:00 to 12:00"
    expect tab.texts(css(".stretches strong")) == [in_2026]
    expect tab.texts(css(".combined dd")) == [in_2026, in_2026]
    expect tab.is_visible("Start: Mon 1 Mar 2027, 08:00")
    expect warned_rows(tab) == [true] and race.mum.markers_seen() == [1, 2]

    tab.click("Edit {in_2026}")
    type_dates(tab, 2028)
    tab.click("Save")
    expect warned_rows(tab) == [true] and race.mum.markers_seen() == [1, 2]

    tab.click("Edit Wed 1 Mar 2028, 11:00 to 12:00")
    type_dates(tab, 2027)
    tab.click("Save")
    expect warned_rows(tab) == [false] and race.mum.markers_seen() == [1]
  })
}

test "the warning's edges are exact, and follow the course on a screen that's open" {
  play(() => {
    race = LongRace()
    LongRace { id, ann, .. } = race
    _ = hide(ann, id, "01 06:00", "01 08:00")
    _ = hide(ann, id, "01 06:30", "01 08:01")
    _ = hide(ann, id, "22 08:00", "22 09:00")
    _ = hide(ann, id, "22 08:01", "22 09:00")
    tab = race.anns_screen("private")
    expect warned_rows(tab) == [true, false, false, true]

    set_camp(ann, id, 3, "02 08:00")
    wait(2s)
    expect warned_rows(tab) == [true, false, false, false]

    change_course(ann, id, setup => { setup.details.start = march("01 07:00") })
    wait(2s)
    expect warned_rows(tab) == [false, false, false, false]
  })
}

type Days = Int where 0 <= it <= 21

test "in any race, a stretch that's a year out has the warning, and one with a time in it doesn't" (
  stage_lengths: (Days, Days),
  days_into_last_stage: Days,
) {
  set_time_limit(2m)
  play(() => {
    race = LongRace()
    var last_start = march("01 08:00")
    change_course(race.ann, race.id, setup => {
      for i, days in [stage_lengths.0, stage_lengths.1] {
        if days == 0 { continue }
        last_start = days_after(last_start, days)
        setup.markers[i].camp = Camp { restart: last_start }
      }
    })

    first_minute = march("01 08:01")
    meant = [first_minute, max(first_minute, days_after(last_start, days_into_last_stage))]
    for slip in [-365, 0, 365] {
      for at in meant {
        span = Span { from: days_after(at, slip), until: days_after(at, slip) }
        _ = race.ann.send(Server.stretches.add(race.id, StretchDetails { span }))
      }
    }

    expect warned_rows(race.anns_screen("private")) == [true, true, false, false, true, true]
  })
}

fn days_after(at: RaceTime, days: Int) -> RaceTime {
  RaceTime { minute: at.minute + days * 24 * 60 }
}

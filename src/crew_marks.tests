// The marks on the crew's own times and the warning about them, read back from the page.
import calls { Edit }
import test_tabs { BrowserTab, css }
import server/scenarios { wait }
import ./entries
import ./helpers {
  LongRace, arrival_line, column, figures, hide, listed_marks, log_all, set_camp, sighting,
}
import ./main { play }

with scenarios, test_tabs

// Waits for other people's changes to arrive, and then opens the list, reads it and closes it. The
// latest time comes first.
fn marks_on(tab: BrowserTab) -> List<Text> {
  wait(2s)
  tab.click(css(".own-entries summary"))
  found = listed_marks(tab)
  tab.click(css(".own-entries summary"))
  found
}

fn warnings_on(tab: BrowserTab) -> List<Text> { tab.texts(css(".alert")) }

const about_one: List<Text> = [
  "1 time of yours doesn't count. Please check it in “Times you've logged”, below.",
]

const about_two: List<Text> = [
  "2 times of yours don't count. Please check them in “Times you've logged”, below.",
]

// Both times are on Monday.
fn correct_on(tab: BrowserTab, marker_id: Int, from: Str, to: Str) {
  tab.click(css(".own-entries summary"))
  tab.click("Correct Checkpoint {marker_id} on Mon 1 Mar, {from}")
  tab.type("Right time", "2027-03-01T{to}")
  tab.click("Save")
  tab.click(css(".own-entries summary"))
}

test "Bo leaves a missed marker on the present time, and is told at once whatever his delay" {
  play(() => {
    delay = each(0, 12 * 60)
    race = LongRace(bos_delay: delay)
    log_all(race.bo.client, race.id, [(1, "01 09:40"), (3, "01 13:00")])
    tab = race.bo.screen()
    expect marks_on(tab) == ["30 km: Counted", "10 km: Counted"]
    expect warnings_on(tab).is_empty()

    tab.type("Which marker", "Checkpoint 2 (20 km)")
    tab.click("Log the time")
    expect tab.is_visible("The time is saved.")
    expect warnings_on(tab) == about_one and not tab.is_visible("Doesn't fit")
    expect tab.count(css(":has(> .log-form) + .alert + .own-entries")) == 1
    expect marks_on(tab) == ["20 km: Doesn't fit", "30 km: Counted", "10 km: Counted"]
    expect figures(tab) == if delay == 0 { at_thirty_km } else { [] }

    correct_on(tab, 2, "16:00", "11:20")
    expect marks_on(tab) == ["30 km: Counted", "20 km: Counted", "10 km: Counted"]
    expect warnings_on(tab).is_empty()
    expect figures(tab) == if delay == 0 { at_thirty_km } else { [] }
    expect tab.count(css(".dot")) == if delay == 0 { 3 } else { 0 }
  })
}

const at_thirty_km: List<Text> = ["30 km", "Mon 13:00", "10:00 /km", "Wed 10:00"]

test "Bo's time disagrees with Cy's in any order, and the previews say the same" {
  set_time_limit(2m)
  play(() => {
    race = LongRace()
    cy = race.add_crew("cy")
    typed = [(cy, 1, "01 09:40"), (cy, 3, "01 13:00"), (race.bo, 2, "01 14:00")]
    for i in each([0, 1, 2], [0, 2, 1], [1, 0, 2], [1, 2, 0], [2, 0, 1], [2, 1, 0]) {
      (author, marker_id, at) = typed[i]
      _ = author.log(marker_id, at)
    }

    for tab in [race.bo.screen(), race.preview(race.bo)] {
      expect marks_on(tab) == ["20 km: Doesn't fit"] and warnings_on(tab) == about_one
    }

    for tab in [cy.screen(), race.preview(cy)] {
      expect marks_on(tab) == ["30 km: Counted", "10 km: Counted"] and warnings_on(tab).is_empty()
    }

    mums = race.mum.screen()
    expect mums.count(css(".own-entries")) == 0 and warnings_on(mums).is_empty()
    expect figures(mums) == at_thirty_km
  })
}

test "Ann corrects Cy's time, and Bo's counts on his open screen" {
  play(() => {
    race = LongRace()
    (bo, cy) = (race.bo, race.add_crew("cy"))
    (_, slip, _) = (cy.log(1, "01 09:40"), cy.log(3, "01 13:00"), bo.log(2, "01 14:00"))
    tab = bo.screen()
    expect marks_on(tab) == ["20 km: Doesn't fit"] and warnings_on(tab) == about_one

    correction = Edit.of(sighting(3, "01 13:00"), sighting(3, "01 14:30"))
    _ = race.ann.send(Server.entries.correct(race.id, slip, correction))
    expect marks_on(tab) == ["20 km: Counted"] and warnings_on(tab).is_empty()
  })
}

test "of Bo's and Cy's times for one marker the earlier counts, and in the same minute both do" {
  play(() => {
    race = LongRace()
    (bo, cy) = (race.bo, race.add_crew("cy"))
    _ = (cy.log(2, "01 11:20"), bo.log(2, "01 11:25"))
    (bos, cys) = (bo.screen(), cy.screen())
    expect marks_on(bos) + marks_on(cys) == ["20 km: Another time counts", "20 km: Counted"]
    expect warnings_on(bos).is_empty() and warnings_on(cys).is_empty()

    correct_on(bos, 2, "11:25", "11:20")
    expect marks_on(bos) + marks_on(cys) == ["20 km: Counted", "20 km: Counted"]

    correct_on(bos, 2, "11:20", "11:15")
    expect marks_on(bos) + marks_on(cys) == ["20 km: Counted", "20 km: Another time counts"]
  })
}

test "a time beyond a camp is outside its stage until Ann undoes the camp" {
  play(() => {
    LongRace { id: race_id, ann, bo, .. } = LongRace()
    set_camp(ann, race_id, 3, "02 08:00")
    (log, tab) = (ann.open_tab("/races/{race_id}/log"), bo.screen())
    expect log.is_visible(arrival_line) and tab.is_visible(arrival_line)
    log_all(bo.client, race_id, [
      (1, "01 09:40"), (2, "01 16:00"), (3, "01 13:00"), (4, "01 15:00"),
    ])
    expect marks_on(tab)
      == ["20 km: Doesn't fit", "40 km: Outside its stage", "30 km: Counted", "10 km: Counted"]
    expect warnings_on(tab) == about_two

    set_camp(ann, race_id, 3, none)
    expect marks_on(tab)
      == ["20 km: Doesn't fit", "40 km: Counted", "30 km: Counted", "10 km: Counted"]
    expect warnings_on(tab) == about_one
    expect not log.is_visible(arrival_line) and not tab.is_visible(arrival_line)
  })
}

test "someone else's time changes Bo's mark only once his delay has passed" {
  play(() => {
    race = LongRace(bos_delay: 65)
    _ = (race.add_crew("cy").log(3, "01 15:00"), race.bo.log(2, "01 15:30"))
    tabs = [race.bo.screen(), race.preview(race.bo)]
    wait(4m)
    for tab in tabs {
      expect marks_on(tab) == ["20 km: Counted"] and warnings_on(tab).is_empty()
    }

    expect marks_in_log(race) == ["20 km: Doesn't fit", "30 km: Counted"]

    wait(2m)
    for tab in tabs {
      expect marks_on(tab) == ["20 km: Doesn't fit"] and warnings_on(tab) == about_one
    }
  })
}

test "a time that's private to Bo changes no mark of his, even if he logged it" {
  play(() => {
    race = LongRace()
    cy = race.add_crew("cy")
    _ = hide(race.ann, race.id, "01 12:30", "01 13:30", open_to: [cy.pass_id])
    _ = (each(race.bo, cy).log(3, "01 13:00"), race.bo.log(2, "01 14:00"))
    for tab in [race.bo.screen(), race.preview(race.bo)] {
      expect marks_on(tab) == ["20 km: Counted"] and warnings_on(tab).is_empty()
    }

    expect marks_in_log(race) == ["20 km: Doesn't fit", "30 km: Counted"]
  })
}

fn marks_in_log(race: LongRace) -> List<Text> { listed_marks(race.anns_screen("log")) }

test "the warning counts each time, on every page of the list, and none that's private" {
  play(() => {
    race = LongRace()
    LongRace { id: race_id, ann, bo, .. } = race
    log_all(bo.client, race_id, [
      (4, "01 08:10"), (4, "01 08:20"), (1, "01 09:40"), (2, "01 11:20"),
    ])
    for minute in 10..35 { _ = bo.log(3, "01 13:{minute}") }
    (tab, preview) = (bo.screen(), race.preview(bo))
    for it in [tab, preview] {
      expect not marks_on(it).has("40 km: Doesn't fit") and warnings_on(it) == about_two
      it.click(css(".own-entries summary"))
      it.click("Next page")
      expect listed_marks(it)[2..] == ["40 km: Doesn't fit", "40 km: Doesn't fit"]
    }

    for verb in ["Correct", "Remove"] {
      button = "{verb} Checkpoint 4 on Mon 1 Mar, 08:10"
      expect tab.is_enabled(button) and preview.is_disabled(button)
    }

    _ = hide(ann, race_id, "01 08:00", "01 08:10")
    wait(2s)
    expect warnings_on(tab) == about_one
  })
}

test "on a phone, the warning comes into sight when Bo saves, and not for anyone else's time" {
  play(() => {
    race = LongRace()
    (bo, cy) = (race.bo, race.add_crew("cy"))
    _ = (bo.log(1, "01 09:40"), bo.log(2, "01 14:00"))
    tab = bo.screen()
    tab.resize(360, 640)
    is_warned_already = each(false, true)
    if is_warned_already {
      _ = cy.log(3, "01 13:00")
      wait(2s)
      expect warnings_on(tab) == about_one and tab.bounding_box(css(".alert")).y > 640.0
    }

    tab.type("Which marker", "Checkpoint 4 (40 km)")
    tab.type("Passed at", "2027-03-01T09:00")
    tab.click("Log the time")
    wait(1s)
    expect warnings_on(tab) == if is_warned_already { about_two } else { about_one }
    (warning, toast) =
      (tab.bounding_box(css(".alert")), tab.bounding_box(css("[data-kind=success]")))
    expect 0.0 < warning.y < toast.y - warning.height
    expect not tab.overflows_horizontally(css("main"))
  })
}

test "with all four marks in a race, Ann has a warning for each kind of slip, and Bo has one" {
  play(() => {
    race = LongRace()
    set_camp(race.ann, race.id, 3, "02 08:00")
    _ = (race.bo.log(1, "01 09:45", "Ate"), race.bo.log(1, "01 09:40", "Hot"))
    log_all(race.bo.client, race.id, [(2, "01 14:00"), (3, "01 13:00"), (4, "01 14:30")])
    log = race.anns_screen("log")
    expect listed_marks(log) == [
      "40 km: Outside its stage",
      "20 km: Doesn't fit",
      "30 km: Counted",
      "10 km: Another time counts",
      "10 km: Counted",
    ]

    expect warnings_on(log) == [
      "Your figures leave out 1 time that would have you running backward. Check the times on either side too, since one of those may be the slip.",
      "Your figures leave out 1 time marked “Outside its stage”. If the schedule has slipped, move the restart on the Course screen.",
    ]

    expect warnings_on(race.bo.screen()) == about_two
    mums = race.mum.screen()
    expect figures(mums) == ["30 km", "Mon 13:00", "10:00 /km", "Thu 05:00"]
    expect column(mums, ".splits", "Notes") == ["", "Hot · Ate"]
  })
}

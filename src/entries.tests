import test_tabs { css }
import server/scenarios { kill, start, wait }
import ./account { joined }
import ./helpers { LongRace, column, give_pass, log_time, new_race, sighting }
import ./main { play }

test "a time is logged, corrected and removed" with scenarios, test_tabs {
  play(() => {
    ann = joined("ann")
    tab = ann.open_tab("/races/{new_race(ann)}/log")
    expect tab.value("Passed at") == "2027-03-01T09:00"
    tab.type("Which marker", "Checkpoint 2 (20 km)")
    tab.type("Passed at", "2027-03-01T09:01")
    tab.type("Note", "Smiling")
    tab.click("Log the time")
    expect tab.texts(css(".field-error"))
      == ["That time hasn't come yet. The race clock says Mon 1 Mar, 09:00."]
    tab.type("Passed at", "2027-03-01T02:30")
    tab.click("Log the time")
    expect tab.texts(css(".entries td"))[..5]
      == ["Checkpoint 2 20 km", "Mon 1 Mar, 02:30", "Smiling", "ann ann@example.com", "Counted"]

    tab.click("Correct Checkpoint 2 on Mon 1 Mar, 02:30")
    tab.type("Right marker", "Checkpoint 1 (10 km)")
    tab.type("Right time", "2027-03-01T01:30")
    tab.click("Save")
    tab.click("Remove Checkpoint 1 on Mon 1 Mar, 01:30")
    tab.click("Remove")
    expect tab.is_visible("No times yet.")
  })
}

test "the log is in order of time, and marks what the figures leave out" with scenarios, test_tabs {
  play(() => {
    ann = joined("ann")
    race_id = new_race(ann)
    for (marker_id, at) in [(3, "01 03:00"), (1, "01 08:00"), (2, "01 02:05"), (2, "01 02:00")] {
      _ = log_time(ann, race_id, marker_id, at)
    }

    tab = ann.open_tab("/races/{race_id}/log")
    expect column(tab, ".entries", "Time")
      == ["Mon 1 Mar, 08:00", "Mon 1 Mar, 03:00", "Mon 1 Mar, 02:05", "Mon 1 Mar, 02:00"]
    expect column(tab, ".entries", "Status")
      == ["Doesn't fit", "Counted", "Another time counts", "Counted"]
    expect tab.has_text(css(".alert"), "leave out 1 time that")
  })
}

test "a correction stays open when a new time pushes its row off the page"
    with scenarios, test_tabs {
  play(() => {
    ann = joined("ann")
    race_id = new_race(ann)
    for minute in 10..35 { _ = log_time(ann, race_id, 1, "01 01:{minute}") }
    tab = ann.open_tab("/races/{race_id}/log")
    tab.click("Correct Checkpoint 1 on Mon 1 Mar, 01:10")
    tab.type("Right time", "2027-03-01T00:50")
    _ = log_time(ann, race_id, 2, "01 03:00")
    wait(5s)
    tab.click("Save")
    expect ann.send(Server.entries.list(race_id)).any(it => it.sighting == sighting(1, "01 00:50"))
  })
}

test "whatever happens to another time, an open correction is saved to its own"
    with scenarios, test_tabs {
  // The table has 25 rows to a page, with the latest first. These are a page's first and last.
  (is_on_second_page, minute) = each((false, 36), (false, 12), (true, 11), (true, 10))
  play(() => {
    ann = joined("ann")
    race_id = new_race(ann)
    ids = List.filled_by(27, i => log_time(ann, race_id, 1, "01 01:{10 + i}"))
    tab = ann.open_tab("/races/{race_id}/log")
    if is_on_second_page { tab.click("Next page") }
    tab.click("Correct Checkpoint 1 on Mon 1 Mar, 01:{minute}")
    tab.type("Right time", "2027-03-01T00:50")

    other = sighting(1, "01 01:20")
    match each(0..3) {
      0 => _ = log_time(ann, race_id, 2, "01 03:00")
      1 => ann.send(Server.entries.remove(race_id, ids[10], Seen.of(other)))
      else => _ =
        ann.send(Server.entries.correct(race_id, ids[10], Edit.of(other, sighting(1, "01 00:05"))))
    }

    wait(5s)
    tab.click("Save")
    corrected =
      ann.send(Server.entries.list(race_id)).filter(it => it.sighting == sighting(1, "01 00:50"))
    expect corrected.map(it => it.id) == [ids[minute - 10]]
  })
}

test "a time has to be after the start, and at a marker" with scenarios {
  play(() => {
    ann = joined("ann")
    race_id = new_race(ann)
    expect log_time(ann, race_id, 1, "01 00:00") fails e
      and e.message == "That isn't after the start, on Mon 1 Mar, 00:00."
    expect log_time(ann, race_id, 6, "01 01:00") fails e
      and e.message == "That marker is no longer on the course."

    id = log_time(ann, race_id, 1, "01 09:00")
    too_late = Edit.of(sighting(1, "01 09:00"), sighting(1, "02 09:00"))
    expect ann.send(Server.entries.correct(race_id, id, too_late)) fails e
      and e.message.contains("hasn't come yet")
  })
}

test "a time outlasts a restart, and isn't saved again if it's sent again" with scenarios {
  play(() => {
    ann = joined("ann")
    (race_id, same_call) = (new_race(ann), ann.with_header("idempotency-key", "first"))
    _ = log_time(same_call, race_id, 1, "01 01:00")
    kill()
    start([])
    expect ann.send(Server.entries.list(race_id)).map(it => it.sighting)
      == [sighting(1, "01 01:00")]
    _ = log_time(same_call, race_id, 1, "01 01:00")
    expect ann.send(Server.entries.list(race_id)).size == 1
  })
}

test "the log has its columns even when it's empty, and sorts by who logged each time"
    with scenarios, test_tabs {
  play(() => {
    race = LongRace()
    log = race.anns_screen("log")
    expect log.texts(css(".entries th"))
      == ["Marker", "Time", "Notes", "Logged by", "Status", "Actions"]

    // The name decides, and not the address.
    _ = give_pass(race.ann, race.id, "al", :crew)
    _ = log_time(joined("al", called: "zoe"), race.id, 2, "01 11:20")
    _ = race.bo.log(1, "01 09:40")
    _ = log_time(race.ann, race.id, 2, "01 11:25")
    wait(2s)
    log.click("Logged by")
    expect column(log, ".entries", "Logged by")
      == ["ann ann@example.com", "bo bo@example.com", "zoe al@example.com"]
    log.click("Status")
    expect column(log, ".entries", "Status") == ["Counted", "Counted", "Another time counts"]
  })
}

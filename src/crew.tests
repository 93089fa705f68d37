// What a crew pass adds, and what it doesn't.
import calls { Edit, Seen }
import tasks
import test_tabs { css }
import server/scenarios { TestClient, becomes_true, wait }
import ./account { joined }
import ./entries
import ./following
import ./helpers {
  LongRace, column, figures, give_pass, hide, listed_marks, log_time, markers_seen_by, new_race,
  sighting, stretch_of, terms_for,
}
import ./main { play }
import ./passes
import ./races
import ./stretches

// Returns Ann, her race's id, and Bo, who is on her crew with an hour's delay.
fn race_with_crew() -> (TestClient, Text, TestClient) {
  ann = joined("ann")
  race_id = new_race(ann)
  _ = give_pass(ann, race_id, "bo", :crew, delay: 60)
  (ann, race_id, joined("bo"))
}

fn own_count(crew: TestClient, race_id: Str) -> Int {
  (crew.send(Server.following.one(race_id)).diary else never).own_entries.size
}

test "crew log a time and can fix it at once, but their figures wait for the delay"
    with scenarios, test_tabs {
  play(() => {
    (ann, race_id, bo) = race_with_crew()
    (anns_tab, tab) = (ann.open_tab("/races/{race_id}/progress"), bo.open_tab("/follow/{race_id}"))
    tab.type("Which marker", "Checkpoint 4 (40 km)")
    tab.click("Log the time")
    tab.click("Times you've logged (1)")
    tab.click("Correct Checkpoint 4 on Mon 1 Mar, 09:00")
    tab.type("Right time", "2027-03-01T08:40")
    tab.click("Save")
    expect becomes_true(
      5s,
      () => figures(anns_tab) == ["40 km", "Mon 08:40", "13:00 /km", "Mon 10:50"],
    )
    expect figures(tab).is_empty()
  })
}

test "crew can't change each other's times, or see the runner's correction early" with scenarios {
  play(() => {
    (ann, race_id, bo) = race_with_crew()
    _ = give_pass(ann, race_id, "cy", :crew)
    (cy, id, typed) = (joined("cy"), log_time(bo, race_id, 1, "01 08:30"), sighting(1, "01 08:30"))
    correcting = Server.entries.correct(race_id, id, Edit.of(typed, sighting(1, "01 08:45")))
    expect cy.send(correcting) fails e and e.kind is :not_found
    expect cy.send(Server.entries.remove(race_id, id, Seen.of(typed))) fails e
      and e.kind is :not_found
    expect own_count(bo, race_id) == 1 and own_count(cy, race_id) == 0

    _ = ann.send(correcting)
    expect own_count(bo, race_id) == 0
    expect bo.send(correcting) fails e and e.message == "That time is no longer in your log."
    ann.send(Server.races.delete(race_id))  // It has to take the count of her corrections with it.
  })
}

test "the runner doesn't remove or overwrite a time that the crew has just corrected"
    with scenarios {
  play(() => {
    (ann, race_id, bo) = race_with_crew()
    (id, typed) = (log_time(bo, race_id, 1, "01 08:30"), sighting(1, "01 08:30"))
    _ = bo.send(Server.entries.correct(race_id, id, Edit.of(typed, sighting(1, "01 01:30"))))
    expect ann.send(Server.entries.remove(race_id, id, Seen.of(typed))) fails e
      and e.code == "changed_elsewhere"
    expect ann.send(
      Server.entries.correct(race_id, id, Edit.of(typed, sighting(2, "01 08:30")))
    ) fails e and e.code == "changed_elsewhere"
  })
}

test "a private stretch hides even the crew's own times" with scenarios {
  play(() => {
    (ann, race_id, bo) = race_with_crew()
    _ = hide(ann, race_id, "01 01:00", "01 02:00")
    _ = log_time(bo, race_id, 1, "01 01:30")
    expect own_count(bo, race_id) == 0 and markers_seen_by(bo, race_id).is_empty()
    expect ann.send(Server.entries.list(race_id)).size == 1
  })
}

test "a time that's corrected into a private stretch leaves the list, and comes back closed"
    with scenarios, test_tabs {
  play(() => {
    (ann, race_id, bo) = race_with_crew()
    stretch_id = hide(ann, race_id, "01 01:00", "01 02:00")
    _ = log_time(bo, race_id, 1, "01 03:00")
    tab = bo.open_tab("/follow/{race_id}")
    tab.click("Times you've logged (1)")
    tab.click("Correct Checkpoint 1 on Mon 1 Mar, 03:00")
    tab.type("Right time", "2027-03-01T01:30")
    tab.click("Save")
    expect tab.is_visible("Times you've logged (0)")

    seen = Seen.of(stretch_of("01 01:00", "01 02:00"))
    ann.send(Server.stretches.remove(race_id, stretch_id, seen))
    expect becomes_true(5s, () => tab.is_visible("Times you've logged (1)"))
    expect not tab.is_visible("Correct a time")
  })
}

test "crew who reach their limit can't tell that the runner removed a hidden time" with scenarios {
  set_time_limit(5m)
  play(() => {
    (ann, race_id, bo) = race_with_crew()
    _ = hide(ann, race_id, "01 01:00", "01 02:00")
    (hidden_id, typed) = (log_time(bo, race_id, 1, "01 01:30"), sighting(1, "01 01:30"))
    ids = List.filled_by(999, _ => log_time(bo, race_id, 2, "01 03:00"))
    ann.send(Server.entries.remove(race_id, hidden_id, Seen.of(typed)))
    expect log_time(bo, race_id, 3, "01 04:00") fails e
      and e.message == "You've logged as many times as one person can in a race."

    // Removing one of their own still makes room.
    bo.send(Server.entries.remove(race_id, ids[0], Seen.of(sighting(2, "01 03:00"))))
    _ = log_time(bo, race_id, 3, "01 04:00")
  })
}

test "family and sponsors have no form, and can't log without one" with scenarios, test_tabs {
  play(() => {
    (ann, race_id, _) = race_with_crew()
    _ = give_pass(ann, race_id, "mum", each(:family, :sponsor))
    mum = joined("mum")
    expect not mum.open_tab("/follow/{race_id}").is_visible("Log the time")
    expect log_time(mum, race_id, 1, "01 01:00") fails e
      and e.message == "Only the runner and the crew can log times."
  })
}

test "crew can't log once their pass has ended" with scenarios {
  play(() => {
    (_, race_id, bo) = race_with_crew()
    wait(39h)
    expect log_time(bo, race_id, 1, "01 01:00") fails e
      and e.message == "Your pass has ended. Ask the runner to extend it."
  })
}

test "a time that's on its way as the pass is taken back isn't saved" with scenarios, test_tabs {
  play(() => {
    (ann, race_id, bo) = race_with_crew()
    tab = bo.open_tab("/follow/{race_id}")
    tab.type("Which marker", "Finish (50 km)")
    tab.set_network(:late_request(2s))
    tab.click("Log the time")
    pass_id = copy ann.send(Server.passes.list(race_id))[0].id
    ann.send(Server.passes.take_back(race_id, pass_id, Seen.of(terms_for("bo", :crew, 60))))
    wait(10s)
    expect tab.has_text(css("body"), "There's no race here for you.")
    expect ann.send(Server.entries.list(race_id)).is_empty()
  })
}

test "three of the crew log one marker at once, and the earliest time counts" with scenarios {
  play(() => {
    ann = joined("ann")
    race_id = new_race(ann)
    crew = ["bo", "cy", "di"].map(name => {
      _ = give_pass(ann, race_id, name, :crew)
      joined(name)
    })

    simulate(only: [], () => {
      replies = tasks.map_index(
        3,
        i => crew[i].post_call(Server.entries.log(race_id, sighting(1, "01 01:0{i}"))),
      )
      expect replies.all(reply => reply.status() == 200)
      lines = ann.send(Server.entries.list(race_id))
      expect lines.size == 3
      expect lines.filter(line => line.standing is :counted).map(line => line.author) == ["bo"]
    })
  })
}

test "someone who is taken off the crew waits for their own times too" with scenarios {
  play(() => {
    (ann, race_id, bo) = race_with_crew()
    id = log_time(bo, race_id, 1, "01 08:30")
    given = copy ann.send(Server.passes.list(race_id))[0]
    _ = ann.send(
      Server.passes.change(race_id, given.id, Edit.of(given.terms, terms_for("bo", :family, 60)))
    )
    expect own_count(bo, race_id) == 0
    expect bo.send(Server.entries.remove(race_id, id, Seen.of(sighting(1, "01 08:30")))) fails e
      and e.kind is :forbidden
  })
}

test "a time stays Bo's if Ann saves it unchanged, and becomes hers if she changes only its note"
    with scenarios, test_tabs {
  play(() => {
    race = LongRace()
    _ = race.bo.log(1, "01 09:40")
    (desk, log) = (race.bo.screen(), race.anns_screen("log"))
    desk.click("Times you've logged (1)")
    expect desk.texts(css(".entries th")) == ["Marker", "Time", "Notes", "Status", "Actions"]

    log.click("Correct Checkpoint 1 on Mon 1 Mar, 09:40")
    log.click("Save")
    wait(2s)
    expect column(log, ".entries", "Logged by") == ["bo bo@example.com"]
    expect listed_marks(desk) == ["10 km: Counted"]

    log.click("Correct Checkpoint 1 on Mon 1 Mar, 09:40")
    log.type("Its note", "Smiling")
    log.click("Save")
    wait(2s)
    expect column(log, ".entries", "Logged by") == ["ann ann@example.com"]
    expect desk.is_visible("Times you've logged (0)")
    expect figures(desk) == ["10 km", "Mon 09:40", "10:00 /km", "Wed 10:00"]
  })
}

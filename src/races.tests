import test_tabs { css, open_tab }
import server/scenarios
import /share/race_time { march }
import ./account { join_by_form, joined }
import ./following
import ./helpers { change_course, figures, follow, give_pass, hide, log_time, new_race }
import ./main { play }

test "a runner joins, and sets up a race" with scenarios, test_tabs {
  play(() => {
    tab = open_tab("/")
    join_by_form(tab, "ann")
    tab.click("New race")
    tab.type("Name of the race", "Dune Dash")
    tab.type("Start", "2027-03-02T06:30")
    tab.type("Distance (km)", "250")
    tab.type("A marker every (km)", "1")
    tab.click("Create the race")
    expect tab.is_visible("That makes over 200 markers. Space them farther apart.")

    tab.type("A marker every (km)", "100")
    tab.click("Create the race")
    tab.visit("/")
    expect tab.texts(css(".race-card h2")) == ["Dune Dash"]
    expect tab.is_visible("250 km · Tue 2 Mar 2027")
  })
}

test "a runner renames, moves and adds markers, and her figures follow" with scenarios, test_tabs {
  play(() => {
    ann = joined("ann")
    race_id = new_race(ann)
    _ = log_time(ann, race_id, 1, "01 02:00")
    tab = ann.open_tab("/races/{race_id}/course")
    tab.type("Name of marker 1", "The well")
    tab.type("Distance of marker 1", "12.5")
    tab.click("Add a marker")
    tab.type("Name of marker 6", "First dune")
    tab.type("Distance of marker 6", "20")
    tab.click("Save")
    expect tab.has_text(
      css("form"),
      "A course needs 1 to 200 markers, each at a different distance.",
    )
    tab.type("Distance of marker 6", "3")
    tab.click("Save")
    expect ann.send(Server.races.setup(race_id)).markers[..2].map(it => it.name)
      == ["First dune", "The well"]

    tab.click("Progress")
    expect figures(tab) == ["12.5 km", "Mon 02:00", "9:36 /km", "Mon 08:00"]
  })
}

test "the course can't be changed out from under a logged time" with scenarios {
  play(() => {
    ann = joined("ann")
    race_id = new_race(ann)
    _ = log_time(ann, race_id, 1, "01 02:00")

    expect change_course(ann, race_id, it => { _ = it.markers.remove(0) }) fails e
      and e.message == "Checkpoint 1 has a time in the log. Correct or remove that time first."
    expect change_course(ann, race_id, it => { it.details.start = march("01 02:00") }) fails e
      and e.message.starts_with("The start has to be before the time at Checkpoint 1")
  })
}

test "deleting a race takes it from its followers, and leaves her other races"
    with scenarios, test_tabs {
  play(() => {
    (ann, mum) = (joined("ann"), joined("mum"))
    race_ids = ["Old", "New"].map(name => new_race(ann, name))
    for race_id in race_ids {
      _ = log_time(ann, race_id, 1, "01 02:00")
      _ = hide(ann, race_id, "01 05:00", "01 06:00", [give_pass(ann, race_id, "mum", :family)])
      follow(mum, race_id)
    }

    tab = ann.open_tab("/races/{race_ids[0]}/course")
    tab.click("Delete this race")
    tab.click("Delete it")
    expect tab.texts(css(".race-card h2")) == ["New"]
      and tab.is_visible("10 km by Mon 1 Mar, 02:00")
    expect mum.send(Server.following.all()).map(it => it.name) == ["New"]
  })
}

test "the banner and the forms go by the race's clock, and not the device's"
    with scenarios, test_tabs {
  play(() => {
    ann = joined("ann")
    tab = ann.open_tab("/races/{new_race(ann)}/course")
    tab.type("Race clock", "UTC+1 (now 10:00)")
    tab.click("Save")
    expect tab.is_visible("Race clock: Mon 10:00 (UTC+1)")
    tab.click("Log")
    expect tab.value("Passed at") == "2027-03-01T10:00"
    tab.click("Private")
    tab.click("Mark a stretch")
    expect tab.value("From") == "2027-03-01T10:00" and tab.value("Until") == "2027-03-01T12:00"
  })
}

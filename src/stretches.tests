import test_tabs { css }
import server/scenarios { wait }
import ./account { joined }
import ./helpers { LongRace, give_pass, hide, log_time, new_race, stretch_of, terms_for }
import ./main { play }
import ./passes

test "a runner marks overlapping stretches, and is shown what they come to"
    with scenarios, test_tabs {
  play(() => {
    ann = joined("ann")
    race_id = new_race(ann)
    for name in ["bo", "mum"] { _ = give_pass(ann, race_id, name, :family) }
    _ = hide(ann, race_id, "01 20:00", "01 23:00")

    tab = ann.open_tab("/races/{race_id}/private")
    tab.click("Mark a stretch")
    tab.type("From", "2027-03-01T22:00")
    tab.click("bo bo@example.com")
    tab.click("Keep it private")
    expect tab.has_text(css("dialog"), "A stretch can't end before it begins.")
    tab.type("Until", "2027-03-02T05:00")
    tab.click("Keep it private")
    expect tab.texts(css(".stretches small"))
      == ["Medical tent · Hidden from everyone", "Hidden from everyone but bo (bo@example.com)"]
    expect tab.texts(css(".combined dt")) == ["bo bo@example.com", "mum mum@example.com"]
    expect tab.texts(css(".combined dd"))
      == ["Mon 1 Mar 2027, 20:00 to 23:00", "Mon 1 Mar 2027, 20:00 to Tue 2 Mar 2027, 05:00"]

    tab.click("Edit Mon 1 Mar 2027, 20:00 to 23:00")
    tab.type("Until", "2027-03-01T21:00")
    tab.click("Save")
    tab.click("Remove Mon 1 Mar 2027, 20:00 to 21:00")
    tab.click("Stop hiding it")
    expect tab.texts(css(".combined dd"))
      == ["Nothing is hidden", "Mon 1 Mar 2027, 22:00 to Tue 2 Mar 2027, 05:00"]
  })
}

test "the runner's own chart shades what's private, and still uses it" with scenarios, test_tabs {
  play(() => {
    ann = joined("ann")
    race_id = new_race(ann)
    _ = log_time(ann, race_id, 2, "01 04:00")
    _ = hide(ann, race_id, "01 02:00", "01 04:00")
    _ = hide(ann, race_id, "01 03:00", "01 05:00")
    tab = ann.open_tab("/races/{race_id}/progress")
    expect tab.attribute(css("rect.hidden"), "x") == "20%"
    expect tab.attribute(css("rect.hidden"), "width") == "30%"
    expect tab.count(css(".dot")) == 1
  })
}

test "a stretch that was widened on another device isn't removed unseen" with scenarios {
  play(() => {
    ann = joined("ann")
    race_id = new_race(ann)
    (id, first) = (hide(ann, race_id, "01 02:00", "01 04:00"), stretch_of("01 02:00", "01 04:00"))
    _ = ann.send(
      Server.stretches.change(race_id, id, Edit.of(first, stretch_of("01 02:00", "01 08:00")))
    )
    expect ann.send(Server.stretches.remove(race_id, id, Seen.of(first))) fails e
      and e.code == "changed_elsewhere"
  })
}

test "a stretch that was open to a pass is hidden from the next one at the same address"
    with scenarios, test_tabs {
  play(() => {
    race = LongRace()
    _ = race.bo.log(2, "01 11:20")
    _ = hide(race.ann, race.id, "01 10:00", "01 11:00")
    _ = hide(race.ann, race.id, "01 11:01", "01 12:00", [race.mum.pass_id])
    tab = race.anns_screen("private")
    (first, both) = ("Mon 1 Mar 2027, 10:00 to 11:00", "Mon 1 Mar 2027, 10:00 to 12:00")
    expect tab.texts(css(".combined dd")) == [both, first] and race.mum.markers_seen() == [2]

    seen = Seen.of(terms_for("mum", :family, 60, last_day: 4))
    race.ann.send(Server.passes.take_back(race.id, race.mum.pass_id, seen))
    _ = give_pass(race.ann, race.id, "mum", :family, 60, last_day: 4)
    wait(2s)
    expect tab.texts(css(".stretches small"))
      == ["Medical tent · Hidden from everyone", "Medical tent · Hidden from everyone"]
    expect tab.texts(css(".combined dd")) == [both, both]
    expect race.mum.screen().is_visible("No times to show yet")
  })
}

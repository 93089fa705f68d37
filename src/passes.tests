import test_tabs { css }
import server/scenarios { wait }
import /share/race_time { march }
import ./account { joined }
import ./helpers { give_pass, new_race, terms_for }
import ./main { play }

test "a runner gives a pass, changes it, and takes it back" with scenarios, test_tabs {
  play(() => {
    ann = joined("ann")
    race_id = new_race(ann)
    tab = ann.open_tab("/races/{race_id}/passes")
    tab.click("Give a pass")
    tab.type("Their email", "Mum@Example.com")
    tab.type("Their name", "Mum")
    tab.type("Last day", "2027-02-28")
    tab.click("Give the pass")
    expect tab.texts(css(".field-error")) == ["That day is already over."]
    tab.type("Last day", "2027-03-01")
    tab.click("Give the pass")
    expect tab.is_visible("mum@example.com") and tab.is_visible("Family")
    expect tab.texts(css(".pass dd")) == ["1 h", "Mon 1 Mar 2027", "Hidden"]

    tab.click("Copy an invitation for Mum")
    expect tab.copied() is some(text)
      and text.ends_with("/follow/{race_id} and sign in as mum@example.com")

    tab.click("Edit Mum")
    tab.type("Delay", "1 h 30 min")
    tab.click("Show them the notes on each time")
    tab.click("Save")
    expect tab.texts(css(".pass dd")) == ["1 h 30 min", "Mon 1 Mar 2027", "Shown"]

    tab.click("Take back Mum")
    tab.click("Take it back")
    expect tab.count(css(".pass")) == 0
  })
}

test "an address has one pass, however it's capitalized" with scenarios {
  play(() => {
    ann = joined("ann")
    race_id = new_race(ann)
    _ = give_pass(ann, race_id, "mum", :family)
    expect give_pass(ann, race_id, "MUM", :crew) fails e
      and e.message == "mum already has a pass at that address."
  })
}

test "a pass that has ended can be renamed or extended, but not from a stale screen"
    with scenarios {
  play(() => {
    ann = joined("ann")
    race_id = new_race(ann)
    (id, first) = (give_pass(ann, race_id, "mum", :family), terms_for("mum", :family))
    wait(48h)
    renamed =
      ann.send(Server.passes.change(race_id, id, Edit.of(first, Terms { ..first, name: "Ma" })))
    expect not ann.send(Server.passes.list(race_id))[0].is_current

    extended = Terms { ..renamed, last_day: march("03 00:00").date() }
    expect ann.send(Server.passes.change(race_id, id, Edit.of(first, extended))) fails e
      and e.code == "changed_elsewhere"
    expect ann.send(Server.passes.take_back(race_id, id, Seen.of(first))) fails e
      and e.code == "changed_elsewhere"
    _ = ann.send(Server.passes.change(race_id, id, Edit.of(renamed, extended)))
    expect ann.send(Server.passes.list(race_id))[0].is_current
  })
}

// Changing a race's clock once times are logged. What was typed stays as it reads and "now" moves,
// so every delay and each pass's end move too. A scene starts at 09:00 UTC.
import calls { Edit }
import test_tabs { css }
import server/scenarios { becomes_true, kill, start, wait }
import ./account { joined }
import ./cheers
import ./entries
import ./following
import ./helpers {
  figures, give_pass, hide, log_time, markers_seen_by, race_under_way, set_clock, sighting,
}
import ./main { play }
import ./passes
import ./preview
import ./races

with scenarios

test "a new clock leaves her log and her figures alone, and the same times private" {
  play(() => {
    (ann, race_id) = race_under_way()
    _ = give_pass(ann, race_id, "mum", :family)
    _ = hide(ann, race_id, "01 02:30", "01 05:00")
    log = ann.send(Server.entries.list(race_id))
    measured = ann.send(Server.races.full_progress(race_id))

    set_clock(ann, race_id, each(-30, 60, 14 * 60))
    expect ann.send(Server.entries.list(race_id)) == log
    expect ann.send(Server.races.full_progress(race_id)) == measured
    expect markers_seen_by(joined("mum"), race_id) == [1, 4]
  })
}

test "a delay runs out by the new clock, to the minute" {
  play(() => {
    ((ann, race_id), mum) = (race_under_way(), joined("mum"))
    _ = give_pass(ann, race_id, "mum", :family, delay: 120)

    // Her time of 08:30 is due at 10:30.
    (utc_offset, left) = each((60, 30m), (-60, 150m))
    set_clock(ann, race_id, utc_offset)
    wait(left - 1m)
    expect markers_seen_by(mum, race_id) == [1, 2, 3]
    wait(1m)
    expect markers_seen_by(mum, race_id) == [1, 2, 3, 4]
  })
}

test "an open screen follows the clock back and forward" with test_tabs {
  play(() => {
    (ann, race_id) = race_under_way()
    _ = give_pass(ann, race_id, "mum", :family, delay: 20)
    tab = joined("mum").open_tab("/follow/{race_id}")
    expect figures(tab).first() == "40 km"
    set_clock(ann, race_id, -15)
    expect becomes_true(5s, () => figures(tab) == ["30 km", "Mon 05:00", "10:00 /km", "Mon 08:20"])
    set_clock(ann, race_id, 0)
    expect becomes_true(5s, () => figures(tab).first() == "40 km")
  })
}

test "the page says what a new clock will do, before she saves it" with test_tabs {
  play(() => {
    (ann, race_id) = race_under_way()
    tab = ann.open_tab("/races/{race_id}/course")
    expect tab.count(css(".warning")) == 0
    tab.type("Race clock", "UTC+1 (now 10:00)")
    expect tab.has_text(css(".warning"), "logged 1 h sooner, and every pass will end 1 h sooner.")
    tab.type("Race clock", "UTC−0:30 (now 08:30)")
    expect tab.has_text(css(".warning"), "30 min later, even one that has just ended.")
    tab.click("Save")
    expect tab.count(css(".warning")) == 0
  })
}

test "a pass ends at midnight on the new clock" {
  play(() => {
    ((ann, race_id), mum) = (race_under_way(), joined("mum"))
    _ = give_pass(ann, race_id, "mum", :family)
    (utc_offset, left) = each((14 * 60, 25h), (-12 * 60, 51h))
    set_clock(ann, race_id, utc_offset)
    wait(left - 1m)
    expect markers_seen_by(mum, race_id) == [1, 2, 3, 4]
    wait(1m)
    expect mum.send(Server.following.one(race_id)).diary is none
  })
}

test "moving the clock past midnight ends a pass, and moving it back restores it" {
  play(() => {
    ((ann, race_id), bo) = (race_under_way(), joined("bo"))
    pass_id = give_pass(ann, race_id, "bo", :crew)
    wait(38h + 30m)
    for (utc_offset, is_current) in [(60, false), (0, true)] {
      set_clock(ann, race_id, utc_offset)
      seen = bo.send(Server.following.one(race_id))
      expect (seen.diary is not none) == is_current
      expect ann.send(Server.preview.of_pass(race_id, pass_id)).seen == seen
      expect ann.send(Server.passes.list(race_id))[0].is_current == is_current

      logged = bo.post_call(Server.entries.log(race_id, sighting(5, "02 12:00")))
      expect logged.status() == if is_current { 200 } else { 403 }
      expect bo.post_call(Server.cheers.send(race_id, "Go!")).status() == logged.status()
    }
  })
}

test "a time that the clock is put back past stays saved, and isn't shown until it comes again" {
  play(() => {
    ((ann, race_id), mum) = (race_under_way(), joined("mum"))
    _ = give_pass(ann, race_id, "mum", :family)
    set_clock(ann, race_id, -60)
    kill()
    start([])
    expect ann.send(Server.races.full_progress(race_id)).splits.size == 4
    wait(29m)
    expect markers_seen_by(mum, race_id) == [1, 2, 3]
    wait(1m)
    expect markers_seen_by(mum, race_id) == [1, 2, 3, 4]
  })
}

test "crew can correct such a time, but only to one that has come on the new clock" {
  play(() => {
    ((ann, race_id), bo) = (race_under_way(), joined("bo"))
    _ = give_pass(ann, race_id, "bo", :crew)
    (id, typed) = (log_time(bo, race_id, 5, "01 09:00"), sighting(5, "01 09:00"))
    set_clock(ann, race_id, -60)

    (too_late, right) = (sighting(5, "01 08:01"), sighting(5, "01 08:00"))
    expect bo.send(Server.entries.correct(race_id, id, Edit.of(typed, too_late))) fails e
      and e.message == "That time hasn't come yet. The race clock says Mon 1 Mar, 08:00."
    expect bo.send(Server.entries.correct(race_id, id, Edit.of(typed, right))) == right
  })
}

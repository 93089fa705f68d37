import calls { Seen }
import test_tabs { css, open_tab }
import server/scenarios { anonymous, becomes_true, wait }
import ./account { join_by_form, joined, signed_in }
import ./helpers {
  figures, follow, give_pass, hide, log_time, markers_seen_by, new_race, race_under_way, terms_for,
}
import ./main { play }
import ./offers
import ./passes

test "Mum joins, finds her pass, and sees a time once its delay has passed"
    with scenarios, test_tabs {
  play(() => {
    (ann, race_id) = race_under_way()
    _ = give_pass(ann, race_id, "MUM", :family, delay: 32)
    tab = open_tab("/")
    join_by_form(tab, "mum")
    tab.click("Follow Dune Dash from ann@example.com")
    expect tab.is_visible("30 km by Mon 1 Mar, 05:00")
    tab.click(css(".race-card"))
    expect tab.is_visible("Your pass has a delay of 32 min, and its last day is Tue 2 Mar 2027.")

    wait(1m)
    expect figures(tab) == ["30 km", "Mon 05:00", "10:00 /km", "Mon 08:20"]
    expect not tab.received_text().contains("08:30")
    wait(70s)
    expect figures(tab) == ["40 km", "Mon 08:30", "12:45 /km", "Mon 10:38"]
  })
}

test "each follower's figures leave out their own hidden stretches" with scenarios, test_tabs {
  play(() => {
    (ann, race_id) = race_under_way()
    mum_id = give_pass(ann, race_id, "mum", :family)
    _ = hide(ann, race_id, "01 04:00", "01 06:00")
    _ = hide(ann, race_id, "01 04:30", "01 08:30", [mum_id])
    _ = give_pass(ann, race_id, "acme", :sponsor)
    expect markers_seen_by(joined("mum"), race_id) == [1, 2, 4]

    tab = joined("acme").open_tab("/follow/{race_id}")
    expect figures(tab) == ["20 km", "Mon 02:30", "7:30 /km", "Mon 06:15"]
    expect tab.count(css(".dot")) == 2 and tab.count(css("rect.hidden")) == 0
    for secret in ["T05:00", "Mar, 05:00", "08:30", "Medical tent", "Note 1", "mum@example.com"] {
      expect not tab.received_text().contains(secret)
    }
  })
}

test "a pass ends at midnight on the race's clock, even on an open screen"
    with scenarios, test_tabs {
  play(() => {
    // At 14 hours ahead of UTC, it's already 23:00.
    ann = joined("ann")
    race_id = new_race(ann, "Atoll", start: "01 20:00", utc_offset: 14 * 60)
    _ = log_time(ann, race_id, 1, "01 22:00")
    _ = give_pass(ann, race_id, "mum", :family)
    wait(24h + 59m)

    mum = joined("mum")
    follow(mum, race_id)
    tab = mum.open_tab("/follow/{race_id}")
    expect figures(tab).first() == "10 km"
    wait(70s)
    expect tab.is_visible("Your pass has ended") and figures(tab).is_empty()
    expect mum.send(Server.following.all()).map(it => it.glance is none) == [true]
  })
}

test "taking a pass back clears its holder's screen" with scenarios, test_tabs {
  play(() => {
    (ann, race_id) = race_under_way()
    id = give_pass(ann, race_id, "mum", :family)
    tab = joined("mum").open_tab("/follow/{race_id}")
    expect figures(tab).size == 4
    ann.send(Server.passes.take_back(race_id, id, Seen.of(terms_for("mum", :family))))
    expect becomes_true(10s, () => tab.has_text(css("body"), "There's no race here for you."))
    expect figures(tab).is_empty()
  })
}

test "nobody follows a race without a pass, not even an admin" with scenarios {
  play(() => {
    (_, race_id) = race_under_way()
    expect markers_seen_by(anonymous(), race_id) fails e and e.kind is :signed_out
    for stranger in [joined("mal"), signed_in("admin")] {
      expect markers_seen_by(stranger, race_id) fails e and e.kind is :not_found
      expect stranger.send(Server.following.all()).is_empty()
      expect stranger.send(Server.offers.list()).is_empty()
    }
  })
}

test "a follower hands their pass back, and nobody else's goes" with scenarios, test_tabs {
  play(() => {
    (ann, race_id) = race_under_way()
    for name in ["dad", "mum"] { _ = give_pass(ann, race_id, name, :family) }
    mum = joined("mum")
    follow(mum, race_id)
    tab = mum.open_tab("/follow/{race_id}")
    tab.click("Stop following")
    tab.click("Hand it back")
    expect tab.address() == "/" and tab.count(css(".race-card")) == 0
    expect ann.send(Server.passes.list(race_id)).map(it => it.address) == ["dad@example.com"]
  })
}

test "a stranger who gives Mum a pass can't fill her first screen with notes"
    with scenarios, test_tabs {
  play(() => {
    mal = joined("mal")
    race_id = new_race(mal)
    _ = log_time(mal, race_id, 1, "01 01:00", "Spam ".repeat(100))
    _ = give_pass(mal, race_id, "mum", :family)
    tab = joined("mum").open_tab("/")
    tab.click("Follow Dune Dash from mal@example.com")
    expect tab.is_visible("10 km by Mon 1 Mar, 01:00")
    expect not tab.received_text().contains("Spam")
  })
}

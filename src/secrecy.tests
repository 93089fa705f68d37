// What followers can find out, if they call the server themselves.
import calls { Edit, Seen }
import test_tabs
import time
import server/scenarios { Reply, TestClient, wait }
import server/two_worlds
import ./account { joined, signed_in }
import ./cheers
import ./entries
import ./following
import ./helpers {
  address_of, follow, give_pass, hide, log_time, markers_seen_by, new_race, race_under_way,
  set_camp, set_clock, sighting, stretch_of, terms_for,
}
import ./main { play }
import ./model/entry { Sighting }
import ./model/pass { PassKind, Terms }
import ./passes
import ./preview
import ./races
import ./stretches { StretchDetails }

with scenarios

// These are a delayed time, a private one, a private one that contradicts a shared one, a stretch
// with no times in it, and someone else's pass.
fn make_secrets(ann: TestClient, race_id: Str) -> Reply {
  _ = log_time(ann, race_id, 5, "01 08:55")
  _ = log_time(ann, race_id, 3, "01 04:00")
  _ = log_time(ann, race_id, 4, "01 03:10")
  _ = hide(ann, race_id, "01 06:00", "01 07:00")
  ann.post_call(Server.passes.give(race_id, address_of("pal"), terms_for("pal", :family)))
}

// This plays the scene with the secrets and without them. Bo then tries every export, and it fails
// if any answer differs by a byte. Bo is on the crew, since they can do the most.
test "what a pass doesn't allow changes nothing that its holder is sent" {
  set_time_limit(5m)
  two_worlds.run(play, worlds => {
    ((ann, race_id), bo) = (race_under_way(), joined("bo"))
    _ = give_pass(ann, race_id, "bo", :crew, delay: 120)
    follow(bo, race_id)
    _ = hide(ann, race_id, "01 03:00", "01 03:45")
    _ = hide(ann, race_id, "01 03:30", "01 04:00")
    _ = worlds.secretly(owner: ann, outsiders: [bo], () => make_secrets(ann, race_id))
    probe(bo, race_id)
  })
}

// Makes the calls whose arguments have to agree. A new id could give away a count, too.
fn probe(crew: TestClient, race_id: Str) {
  for marker_id in 3..=5 {
    (typed, corrected) = (sighting(marker_id, "01 08:55"), sighting(marker_id, "01 04:30"))
    id = log_time(crew, race_id, marker_id, "01 08:55")
    _ = crew.send(Server.entries.correct(race_id, id, Edit.of(typed, corrected)))
    _ = crew.send(Server.following.one(race_id))
    crew.send(Server.entries.remove(race_id, id, Seen.of(corrected)))
  }

  _ = new_race(crew)
}

// Tries to correct an entry and then to remove it, and returns each reply's status.
fn try_changing(follower: TestClient, race_id: Str, id: Str, typed: Sighting) -> (Int, Int) {
  correcting = Server.entries.correct(race_id, id, Edit.of(typed, sighting(1, "01 00:30")))
  removing = Server.entries.remove(race_id, id, Seen.of(typed))
  (follower.post_call(correcting).status(), follower.post_call(removing).status())
}

test "family and sponsors can't tell what's hidden from them, even if the crew typed it" {
  set_time_limit(5m)
  two_worlds.run(play, worlds => {
    ((ann, race_id), bo, mum, acme) =
      (race_under_way(), joined("bo"), joined("mum"), joined("acme"))
    bos_pass = give_pass(ann, race_id, "bo", :crew)
    _ = give_pass(ann, race_id, "mum", :family, delay: 120)
    _ = give_pass(ann, race_id, "acme", :sponsor, delay: 180)
    for holder in [mum, acme] { follow(holder, race_id) }
    _ = hide(ann, race_id, "01 03:00", "01 03:45", [bos_pass])
    _ = hide(ann, race_id, "01 03:30", "01 04:00", [bos_pass])
    bos_time = log_time(bo, race_id, 1, "01 00:55")
    _ = worlds.secretly(owner: ann, outsiders: [mum, acme], () => {
      // Marker 2 is on both their charts, so this note would show if its time got through.
      _ = log_time(bo, race_id, 2, "01 03:00", "Went back for the doctor")
      bo.send(Server.cheers.send(race_id, "Don't tell your mum"))
      make_secrets(ann, race_id)
    })

    for holder in [mum, acme] {
      expect try_changing(holder, race_id, bos_time, sighting(1, "01 00:55")) == (403, 403)
    }
  })
}

test "a sponsor can't tell what's in a stretch that's open to family, or why it's private" {
  set_time_limit(5m)
  two_worlds.run(play, worlds => {
    ((ann, race_id), acme) = (race_under_way(), joined("acme"))
    night = stretch_of("01 03:00", "01 04:00", [give_pass(ann, race_id, "mum", :family)])
    night_id = ann.send(Server.stretches.add(race_id, night))
    _ = give_pass(ann, race_id, "acme", :sponsor)
    hidden = sighting(3, "01 03:30")
    logged = worlds.secretly(owner: ann, outsiders: [acme], () => {
      reworded = Edit.of(night, StretchDetails { ..night, reason: "Changing their shoes" })
      _ = ann.send(Server.stretches.change(race_id, night_id, reworded))
      ann.post_call(Server.entries.log(race_id, hidden))
    })

    expect try_changing(acme, race_id, logged.text_at(""), hidden) == (403, 403)
  })
}

test "in a stage race, nobody can tell whether a hidden arrival in camp was logged" {
  set_time_limit(5m)
  two_worlds.run(play, worlds => {
    (ann, bo, mum) = (joined("ann"), joined("bo"), joined("mum"))
    race_id = new_race(ann)
    set_camp(ann, race_id, 2, "01 05:00")
    set_camp(ann, race_id, 4, "01 08:45")
    _ = give_pass(ann, race_id, "bo", :crew, delay: 60)
    _ = give_pass(ann, race_id, "mum", :family, delay: 120)
    for holder in [bo, mum] { follow(holder, race_id) }
    for (marker_id, at) in [(1, "01 01:00"), (3, "01 06:00"), (5, "01 07:00")] {
      _ = log_time(bo, race_id, marker_id, at)
    }

    _ = hide(ann, race_id, "01 01:30", "01 04:00")
    _ = worlds.secretly(owner: ann, outsiders: [bo, mum], () => {
      _ = log_time(ann, race_id, 2, "01 02:00")
      ann.post_call(Server.entries.log(race_id, sighting(4, "01 08:30")))
    })
  })
}

test "crew can't tell from their marks that a hidden time disagrees with theirs" {
  set_time_limit(5m)
  two_worlds.run(play, worlds => {
    (ann, bo, cy) = (joined("ann"), joined("bo"), joined("cy"))
    race_id = new_race(ann)
    _ = give_pass(ann, race_id, "bo", :crew, delay: 120)
    _ = hide(ann, race_id, "01 03:00", "01 04:00", [give_pass(ann, race_id, "cy", :crew)])
    for (marker_id, at) in [(1, "01 04:30"), (2, "01 05:00"), (4, "01 08:30")] {
      _ = log_time(bo, race_id, marker_id, at)
    }

    // In her log, the private times take the place of his first two, and the delayed one puts out
    // his third.
    _ = worlds.secretly(owner: cy, outsiders: [bo], () => {
      _ = log_time(cy, race_id, 1, "01 03:10")
      _ = log_time(cy, race_id, 2, "01 03:30")
      cy.post_call(Server.entries.log(race_id, sighting(5, "01 08:00")))
    })

    diary = bo.send(Server.following.one(race_id)).diary else panic("his pass hasn't ended")
    expect diary.own_entries.map(it => it.standing) == [:counted, :counted, :counted]
  })
}

test "a pass with no notes can't tell whether a time that it shows has one" {
  set_time_limit(5m)
  two_worlds.run(play, worlds => {
    (ann, race_id) = race_under_way()
    holders = PassKind.all.map(kind => {
      terms = Terms { ..terms_for(kind.name, kind), shows_notes: false }
      _ = ann.send(Server.passes.give(race_id, address_of(kind.name), terms))
      holder = joined(kind.name)
      follow(holder, race_id)
      holder
    })

    noted = sighting(5, "01 08:50", "Limping badly")
    logged = worlds.secretly_either(
      owner: ann,
      outsiders: holders,
      () => ann.post_call(Server.entries.log(race_id, noted)),
      () => ann.post_call(Server.entries.log(race_id, sighting(5, "01 08:50"))),
    )
    for kind in PassKind.all {
      holder = holders[Int(kind)]
      expect markers_seen_by(holder, race_id) == [1, 2, 3, 4, 5]
      refusal = if kind is :crew { 404 } else { 403 }
      expect try_changing(holder, race_id, logged.text_at(""), noted) == (refusal, refusal)
    }
  })
}

test "once a pass has ended, no time or change of course reaches its holder" {
  set_time_limit(5m)
  two_worlds.run(play, worlds => {
    ((ann, race_id), bo) = (race_under_way(), joined("bo"))
    pass_id = give_pass(ann, race_id, "bo", :crew)
    (own_id, typed) = (log_time(bo, race_id, 1, "01 00:55"), sighting(1, "01 00:55"))
    follow(bo, race_id)
    end_crew_pass(ann, race_id, pass_id, "bo")
    _ = worlds.secretly(owner: ann, outsiders: [bo], () => {
      ann.send(Server.entries.remove(race_id, own_id, Seen.of(typed)))
      set_clock(ann, race_id, 60)
      set_camp(ann, race_id, 2, "01 04:30")
      make_secrets(ann, race_id)
    })

    expect try_changing(bo, race_id, own_id, typed) == (403, 403)
  })
}

// Waiting until it ends would put the two worlds' random numbers out of step, whatever the secret.
// So this makes yesterday its last day, on a clock where that isn't over yet.
fn end_crew_pass(runner: TestClient, race_id: Str, pass_id: Str, name: Str) {
  given = terms_for(name, :crew)
  shortened = Terms { ..given, last_day: given.last_day.plus_days(-2) else never }
  set_clock(runner, race_id, -12 * 60)
  _ = runner.send(Server.passes.change(race_id, pass_id, Edit.of(given, shortened)))
  set_clock(runner, race_id, 0)
}

test "neither an admin nor someone whose pass was taken back can tell that a race exists" {
  set_time_limit(5m)
  two_worlds.run(play, worlds => {
    ((ann, race_id), bo) = (race_under_way(), joined("bo"))
    pass_id = give_pass(ann, race_id, "bo", :crew)
    _ = log_time(bo, race_id, 1, "01 00:55")
    ann.send(Server.passes.take_back(race_id, pass_id, Seen.of(terms_for("bo", :crew))))
    _ = worlds.secretly(
      owner: ann,
      outsiders: [bo, signed_in("admin")],
      () => ann.post_call(Server.races.delete(race_id)),
    )
  })
}

// A screen that was sent anything would show when a hidden time was logged.
test "a follower's open screen is sent nothing when a secret is saved" with test_tabs {
  play(() => {
    (ann, race_id) = race_under_way()
    _ = give_pass(ann, race_id, "mum", :family, delay: 120)
    _ = hide(ann, race_id, "01 03:00", "01 04:00")
    tab = joined("mum").open_tab("/follow/{race_id}")
    wait(2s)
    received = tab.received_text()
    _ = make_secrets(ann, race_id)
    wait(5s)
    expect tab.received_text() == received

    _ = log_time(ann, race_id, 1, "01 00:55")
    wait(5s)
    expect tab.received_text().contains("T00:55")
  })
}

test "the server's time reaches a follower's screen at its own pace, whenever a secret is saved"
    with test_tabs {
  play(() => {
    (ann, race_id) = race_under_way()
    _ = give_pass(ann, race_id, "mum", :family, delay: 120)
    tab = joined("mum").open_tab("/follow/{race_id}")
    saved_after = each(3s, 19s, 31s)
    wait(saved_after)
    _ = log_time(ann, race_id, 5, "01 08:55")
    wait(50s - saved_after)
    received = tab.received_text()
    told = received.split('"').list().filter_map(it => time.parse(it))
    expect told.map(it => (it - told[0]).ms() / 1000) == [0, 20, 40]
  })
}

test "no follower can use what's only for the runner, even with the right ids" {
  play(() => {
    ((ann, race_id), bo) = (race_under_way(), joined("bo"))
    terms = terms_for("bo", each(:crew, :family, :sponsor), 60)
    pass_id = give_pass(ann, race_id, "bo", terms.kind, 60)
    (stretch_id, night) =
      (hide(ann, race_id, "01 03:00", "01 04:00"), stretch_of("01 03:00", "01 04:00"))
    setup = ann.send(Server.races.setup(race_id))
    replies = [
      bo.post_call(Server.races.setup(race_id)),
      bo.post_call(Server.races.full_progress(race_id)),
      bo.post_call(Server.races.change(race_id, Edit.of(setup, setup))),
      bo.post_call(Server.races.delete(race_id)),
      bo.post_call(Server.entries.list(race_id)),
      bo.post_call(Server.cheers.list(race_id)),
      bo.post_call(Server.preview.of_pass(race_id, pass_id)),
      bo.post_call(Server.passes.list(race_id)),
      bo.post_call(Server.passes.give(race_id, address_of("pal"), terms)),
      bo.post_call(Server.passes.change(race_id, pass_id, Edit.of(terms, terms_for("bo", :crew)))),
      bo.post_call(Server.passes.take_back(race_id, pass_id, Seen.of(terms))),
      bo.post_call(Server.stretches.list(race_id)),
      bo.post_call(Server.stretches.by_pass(race_id)),
      bo.post_call(Server.stretches.add(race_id, night)),
      bo.post_call(Server.stretches.change(race_id, stretch_id, Edit.of(night, night))),
      bo.post_call(Server.stretches.remove(race_id, stretch_id, Seen.of(night))),
    ]

    for reply in replies {
      expect reply.status() == 404 and reply.contains("no race here for you")
    }
  })
}

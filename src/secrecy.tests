// What followers can find out, if they call the server themselves.
import calls { Edit, Seen }
import server/scenarios { Reply, TestClient }
import server/two_worlds
import ./account { joined }
import ./cheers
import ./entries
import ./following { race_under_way }
import ./helpers {
  address_of, give_pass, hide, log_time, new_race, sighting, stretch_of, terms_for,
}
import ./main { play }
import ./passes
import ./preview
import ./races
import ./stretches

with scenarios

// These are a delayed time, a private one, a private one that contradicts a shared one, a stretch
// with no times in it, and someone else's pass.
fn make_secrets(ann: TestClient, race_id: Str) -> Reply {
  _ = log_time(ann, race_id, 5, "01 08:55")
  _ = log_time(ann, race_id, 3, "01 04:00")
  _ = log_time(ann, race_id, 4, "01 03:10")
  _ = hide(ann, race_id, "01 06:00", "01 07:00")
  ann.post_call(Server.passes.give(race_id, address_of("pal"), terms_for("pal", :family)))
}

// This plays the scene with the secrets and without them. Bo then tries every export, and it fails
// if any answer differs by a byte. Bo is on the crew, since they can do the most.
test "what a pass doesn't allow changes nothing that its holder is sent" {
  set_time_limit(5m)
  two_worlds.run(play, worlds => {
    ((ann, race_id), bo) = (race_under_way(), joined("bo"))
    _ = give_pass(ann, race_id, "bo", :crew, delay: 120)
    _ = hide(ann, race_id, "01 03:00", "01 03:45")
    _ = hide(ann, race_id, "01 03:30", "01 04:00")
    _ = worlds.secretly(owner: ann, outsiders: [bo], () => make_secrets(ann, race_id))
    probe(bo, race_id)
  })
}

// Makes the calls whose arguments have to agree. A new id could give away a count, too.
fn probe(crew: TestClient, race_id: Str) {
  for marker_id in 3..=5 {
    (typed, corrected) = (sighting(marker_id, "01 08:55"), sighting(marker_id, "01 04:30"))
    id = log_time(crew, race_id, marker_id, "01 08:55")
    _ = crew.send(Server.entries.correct(race_id, id, Edit.of(typed, corrected)))
    _ = crew.send(Server.following.one(race_id))
    crew.send(Server.entries.remove(race_id, id, Seen.of(corrected)))
  }

  _ = new_race(crew)
}

test "no follower can use what's only for the runner, even with the right ids" {
  play(() => {
    ((ann, race_id), bo) = (race_under_way(), joined("bo"))
    terms = terms_for("bo", each(:crew, :family, :sponsor), 60)
    pass_id = give_pass(ann, race_id, "bo", terms.kind, 60)
    (stretch_id, night) =
      (hide(ann, race_id, "01 03:00", "01 04:00"), stretch_of("01 03:00", "01 04:00"))
    setup = ann.send(Server.races.setup(race_id))
    replies = [
      bo.post_call(Server.races.setup(race_id)),
      bo.post_call(Server.races.full_progress(race_id)),
      bo.post_call(Server.races.change(race_id, Edit.of(setup, setup))),
      bo.post_call(Server.races.delete(race_id)),
      bo.post_call(Server.entries.list(race_id)),
      bo.post_call(Server.cheers.list(race_id)),
      bo.post_call(Server.preview.of_pass(race_id, pass_id)),
      bo.post_call(Server.passes.list(race_id)),
      bo.post_call(Server.passes.give(race_id, address_of("pal"), terms)),
      bo.post_call(Server.passes.change(race_id, pass_id, Edit.of(terms, terms_for("bo", :crew)))),
      bo.post_call(Server.passes.take_back(race_id, pass_id, Seen.of(terms))),
      bo.post_call(Server.stretches.list(race_id)),
      bo.post_call(Server.stretches.by_pass(race_id)),
      bo.post_call(Server.stretches.add(race_id, night)),
      bo.post_call(Server.stretches.change(race_id, stretch_id, Edit.of(night, night))),
      bo.post_call(Server.stretches.remove(race_id, stretch_id, Seen.of(night))),
    ]

    for reply in replies {
      expect reply.status() == 404 and reply.contains("no race here for you")
    }
  })
}

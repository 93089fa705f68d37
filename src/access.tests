import calls { Edit, Seen }
import server/access_test { Customer }
import server/scenarios { TestClient, anonymous }
import server/two_worlds
import ./account { joined, signed_in }
import ./helpers {
  follow, give_pass, hide, log_time, new_race, set_camp, sighting, stretch_of, terms_for,
}
import ./main { play }
import ./model/pass { Terms }
import ./people { invited }
import ./stretches { StretchDetails }
import ./passes
import ./entries
import ./following
import ./preview
import ./cheers

// This fails if a user can see or change what's another's, or use what's only for staff. It finds
// each export by itself.
test "each route keeps users apart" with scenarios {
  set_time_limit(5m)
  access_test.run(play, set_up_users, [
    :shared("/_calls/account/join"),
    :shared("/_calls/reset/*"),
  ])
}

// The test above lets a `:shared` route send anything. This one plays a scene twice, changing only
// a secret, and fails if any route then sends an outsider something different. secrecy.tests does
// the same for what a runner hides.
test "only staff can tell what a member's email address is" with scenarios {
  set_time_limit(5m)
  two_worlds.run(play, worlds => {
    (admin, (bo, _)) = (signed_in("admin"), invited("bo"))
    _ = worlds.secretly_either(
      owner: admin,
      outsiders: [bo, anonymous()],
      () => admin.post_call(Server.people.invite("Ann", "ann@example.com", :member)),
      () => admin.post_call(Server.people.invite("Ann", "amy@example.com", :member)),
    )
  })
}

// List what a lower role may use after `except`, so that a route that's added later is refused too.
const only_for_admins = """
  /_calls/people/* except /_calls/people/list /_calls/people/invite /_calls/people/withdraw
  /_calls/people/set_disabled
  """

// This is called for each of two users, on one server. If the test can't make an export work, it
// prints a line to add here, and a release waits for that.
fn set_up_users(name: Str) -> Customer {
  (user, signed_out, admin) = (joined(name), joined("old-{name}"), signed_in("admin"))
  expect signed_out.post("/_calls/sign_out", "").status() == 204
  (clerk, _) = invited("clerk-{name}", :staff)
  race_id = set_up_race(user, name)
  (crew, _) = set_up_crew(user, race_id, "crew-{name}")
  _ = give_pass(crew, new_race(crew, "crew-{name}'s race"), name, :family)  // stays an offer
  (leaver, leavers_pass) = set_up_crew(user, race_id, "left-{name}")
  taking_back =
    Server.passes.take_back(race_id, leavers_pass, Seen.of(terms_for("left-{name}", :crew)))
  (old_clerk, old_clerk_id) = invited("gone-{name}", :staff)
  Customer {
    people: [user, crew],
    staff: [copy admin, copy clerk],
    staff_only: ["/_calls/people/*"],
    refused: [(signed_out, "/_calls/account/my_name"), (clerk, only_for_admins)],
    leavers: [
      (leaver, user.new_call(taking_back)),
      (old_clerk, admin.new_call(Server.people.set_disabled(old_clerk_id, true))),
    ],
  }
}

// Returns them, and their pass's id.
fn set_up_crew(runner: TestClient, race_id: Str, name: Str) -> (TestClient, Text) {
  (crew, pass_id) = (joined(name), give_pass(runner, race_id, name, :crew))
  _ = runner.send(Server.preview.of_pass(race_id, pass_id))
  _ = crew.send(Server.following.one(race_id))
  follow(crew, race_id)
  _ = crew.send(Server.following.all())
  crew.send(Server.cheers.send(race_id, "Go on, from {name}!"))
  (crew, pass_id)
}

fn set_up_race(runner: TestClient, name: Str) -> Text {
  race_id = new_race(runner, "{name}'s race")
  for id in [race_id, new_race(runner, "{name}'s spare race")] {
    set_camp(runner, id, 3, "01 08:00")
  }

  set_up_passes(runner, race_id, name)
  set_up_stretches(runner, race_id, name)
  set_up_entries(runner, race_id, name)
  race_id
}

// The test can't guess arguments that have to agree, so these give it a call of each kind to copy.
fn set_up_passes(runner: TestClient, race_id: Str, name: Str) {
  (mum, aunt) = (terms_for("mum-{name}", :family), terms_for("aunt-{name}", :family))
  mum_id = give_pass(runner, race_id, mum.name, :family)
  _ = runner.send(Server.passes.change(race_id, mum_id, Edit.of(mum, Terms { ..mum, delay: 30 })))
  acme = terms_for("acme-{name}", :sponsor)
  acme_id = give_pass(runner, race_id, acme.name, :sponsor)
  _ = runner.send(Server.passes.change(race_id, acme_id, Edit.of(acme, Terms {
    ..acme,
    delay: 30,
  })))

  aunt_id = give_pass(runner, race_id, aunt.name, :family)
  runner.send(Server.passes.take_back(race_id, aunt_id, Seen.of(aunt)))
}

fn set_up_entries(runner: TestClient, race_id: Str, name: Str) {
  seen = sighting(1, "01 01:00", "{name} is limping")
  kept_id = log_time(runner, race_id, 1, "01 01:00", seen.note)
  _ = runner.send(Server.entries.correct(race_id, kept_id, Edit.of(seen, seen)))
  spare_id = log_time(runner, race_id, 1, "01 01:00", seen.note)
  runner.send(Server.entries.remove(race_id, spare_id, Seen.of(seen)))
}

fn set_up_stretches(runner: TestClient, race_id: Str, name: Str) {
  seen = stretch_of("01 05:00", "01 06:00")
  reworded = Edit.of(seen, StretchDetails { ..seen, reason: "{name} is asleep" })
  kept_id = hide(runner, race_id, "01 05:00", "01 06:00")
  _ = runner.send(Server.stretches.change(race_id, kept_id, reworded))
  spare_id = hide(runner, race_id, "01 05:00", "01 06:00")
  runner.send(Server.stretches.remove(race_id, spare_id, Seen.of(seen)))
}

// Proofs that compare two replies. Nothing calls this code.
import server/backend { Now, User }
import ./allowed
import ./following { FollowedRace, OwnEntry }
import ./model/entry { Entry, Sighting }
import ./model/marks
import ./model/progress
import ./model/race { Race }
import ./offers
import ./preview
import ./state { State }

type Outcome<T, E> = sent(T) | refused(E)

fn outcome<T, E>(ask: fn() -> T fails E) -> Outcome<T, E> {
  :sent(ask() catch refusal { return :refused(refusal) })
}

// The two stores agree on what this user may see, in any order. They may differ in anything else:
// hidden times, withheld notes, private stretches, cheers, other passes and other races.
spec fn differ_only_in_secrets(a: State, b: State, user_id: Text, now: Now, race_id: Str) -> Bool {
  if allowed.pass_of(a, user_id, race_id) != allowed.pass_of(b, user_id, race_id) { return false }

  // With no pass, even the race itself is a secret.
  pass = allowed.pass_of(a, user_id, race_id) else return true
  if a.races.get(race_id) != b.races.get(race_id) { return false }
  race = a.races.get(race_id) else return true

  clock = race.clock(now)
  a.names.get(race.runner_id) == b.names.get(race.runner_id)
    and is_permutation(
      allowed.sightings(a, race_id, pass, clock),
      allowed.sightings(b, race_id, pass, clock),
    )
    and allowed.own_entries(a, race_id, pass, clock, user_id)
      == allowed.own_entries(b, race_id, pass, clock, user_id)
}

// `fails nothing` makes sure that a refusal is compared too.
pub fn secrets_change_no_reply(
  a: State,
  b: State,
  user: User,
  now: Now,
  race_id: Text,
) -> ProofOnly<Bool> fails nothing {
  proved require differ_only_in_secrets(a, b, user.id, now, race_id)
  claim result

  first = outcome(() => following.one(user, a, now, race_id))
  second = outcome(() => following.one(user, b, now, race_id))
  if first is :sent(from_a) and second is :sent(from_b) {
    proof views_agree(a, b, user.id, now, from_a, from_b)
  }

  proof_only(identical(first, second))
}

proof fn views_agree(
  a: State,
  b: State,
  user_id: Text,
  now: Now,
  from_a: FollowedRace,
  from_b: FollowedRace,
) {
  spec race_id = from_a.race_id

  require from_b.race_id == race_id and differ_only_in_secrets(a, b, user_id, now, race_id)
  require following.is_for_user(a, user_id, now, from_a)
  require following.is_for_user(b, user_id, now, from_b)

  claim identical(from_a, from_b)

  if a.races.get(race_id) is some(race) and allowed.pass_of(a, user_id, race_id) is some(pass) {
    // All that's left to differ is the order of the times.
    progress.order_makes_no_difference(
      race,
      allowed.sightings(a, race_id, pass, race.clock(now)),
      allowed.sightings(b, race_id, pass, race.clock(now)),
    )
    if from_a.diary is some(first) and from_b.diary is some(second) {
      lists_agree(
        race,
        allowed.sightings(a, race_id, pass, race.clock(now)),
        allowed.sightings(b, race_id, pass, race.clock(now)),
        allowed.own_entries(a, race_id, pass, race.clock(now), user_id),
        first.own_entries,
        second.own_entries,
      )
    }
  }
}

proof fn lists_agree(
  race: Race,
  shared_a: [Sighting],
  shared_b: [Sighting],
  own: [Entry],
  from_a: [OwnEntry],
  from_b: [OwnEntry],
) {
  require is_permutation(shared_a, shared_b)
  require following.is_own_list(race, shared_a, own, from_a)
  require following.is_own_list(race, shared_b, own, from_b)
  claim identical(from_a, from_b)

  (known_a, known_b) =
    (following.known_to_crew(shared_a, own), following.known_to_crew(shared_b, own))
  prove is_permutation(known_a, known_b)
  prove every i in 0..own.size { from_a[i].standing == from_b[i].standing } by {
    marks.order_makes_no_difference(
      race,
      known_a,
      known_b,
      own[i].sighting,
      from_a[i].standing,
      from_b[i].standing,
    )
  }
}

pub fn preview_is_what_the_holder_is_sent(
  db: State,
  runner: User,
  holder: User,
  now: Now,
  race_id: Text,
  pass_id: Text,
) -> Bool fails nothing {
  // They're the only one whose pass has this id.
  proved require every address: Text {
    if db.passes.get((race_id, address))?.id == pass_id { db.addresses.get(holder.id) == address }
  }

  claim result

  shown = preview.of_pass(runner, db, now, race_id, pass_id) catch _ { return true }
  outcome(() => following.one(holder, db, now, race_id)) is :sent(seen) and seen == shown.seen
}

// `viewer` may be the holder or anyone else, and `viewed_id` that race or any other.
pub fn following_changes_no_reply(
  edit db: State,
  holder: User,
  viewer: User,
  now: Now,
  race_id: Text,
  viewed_id: Text,
) -> ProofOnly<Bool> fails nothing {
  claim result

  first = outcome(() => following.one(viewer, db, now, viewed_id))
  _ = offers.follow(holder, edit db, now, race_id) catch _ {}
  second = outcome(() => following.one(viewer, db, now, viewed_id))
  proof_only(identical(first, second))
}

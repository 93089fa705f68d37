// Anyone can give a pass to any address, under any name. So its race is only offered on the
// holder's first screen, with the runner's address, until they choose to follow it.
import server/backend { Now, User }
import server/private_rows
import ./access { Follower }
import ./account
import ./allowed
import ./model/pass { Pass }
import ./state { State }

pub data Offer { key race_id: Text, name: Text, runner: Text, runner_address: Text }

export query list(user: User, db: State, now: Now) -> List<Offer> {
  // It could only be refused for a pass whose race has gone, which State.invariants rules out.
  claim succeeds == every race_id: Text {
    if allowed.pass_of(db, user.id, race_id)?.is_offer == true { db.races.has(race_id) }
  }

  claim if succeeds {
    every offer in result {
      is_offered(db, user.id, now, offer.race_id) and is_true(db, offer)
    }
  }

  claim every race_id: Text {
    if succeeds and is_offered(db, user.id, now, race_id) {
      any offer in result { offer.race_id == race_id }
    }
  }

  // It opens no time, note or stretch, so they can't slow it.
  claim never uses private_rows.Private.read

  offers = access.held_race_ids(db, user, is_offer: true)
    .filter_map(id => offer_to(db, access.follower(db, user, id, now)))
  offers.sorted_by(it => (it.runner_address[..], it.name.lower_ascii()))
}

fn offer_to(db: State, holder: Follower) -> Offer? {
  if not holder.pass.is_current(holder.now) { return none }
  runner_id = holder.race.runner_id
  Offer {
    race_id: holder.race_id,
    name: holder.race.details.name,
    runner: account.name_of(db, runner_id),
    runner_address: account.address_of(db, runner_id),
  }
}

export mutation follow(user: User, edit db: State, now: Now, race_id: Text) {
  claim succeeds
    == ((old db).races.has(race_id) and allowed.pass_of(old db, user.id, race_id) is not none)
  claim if succeeds { allowed.pass_of(db, user.id, race_id)?.is_offer == false }

  holder = access.follower(db, user, race_id, now)
  db.passes.put((race_id, holder.address), Pass { ..holder.pass, is_offer: false })
}

spec fn is_offered(db: State, user_id: Text, now: Moment, race_id: Text) -> Bool {
  db.races.get(race_id) is some(race)
    and allowed.pass_of(db, user_id, race_id) is some(pass)
    and pass.is_offer
    and allowed.is_current(pass, race.clock(now))
}

// This takes the record apart, so a new field won't compile until it says what that holds.
spec fn is_true(db: State, offer: Offer) -> Bool {
  Offer { race_id, name, runner, runner_address } = offer
  db.races.get(race_id) is some(race)
    and name == race.details.name
    and runner == (db.names.get(race.runner_id) else "")
    and db.addresses.get(race.runner_id) == runner_address
}

// Anyone can give a pass to any address, under any name. So its race is only offered on the
// holder's first screen, with the runner's address, until they choose to follow it.
import server/backend { Now, User }
import ./access { Follower }
import ./account
import ./model/pass { Pass }
import ./state { State }

pub data Offer { key race_id: Text, name: Text, runner: Text, runner_address: Text }

export query list(user: User, db: State, now: Now) -> List<Offer> {
  offers = access.held_race_ids(db, user, is_offer: true)
    .filter_map(id => offer_to(db, access.follower(db, user, id, now)))
  offers.sorted_by(it => (it.runner_address[..], it.name.lower_ascii()))
}

fn offer_to(db: State, holder: Follower) -> Offer? {
  if not holder.pass.is_current(holder.now) { return none }
  runner_id = holder.race.runner_id
  Offer {
    race_id: holder.race_id,
    name: holder.race.details.name,
    runner: account.name_of(db, runner_id),
    runner_address: db.addresses.get(runner_id) else panic("every account has an address"),
  }
}

export mutation follow(user: User, edit db: State, now: Now, race_id: Text) {
  holder = access.follower(db, user, race_id, now)
  db.passes.put((race_id, holder.address), Pass { ..holder.pass, is_offer: false })
}

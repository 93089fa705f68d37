// What a follower is sent.
import time
import server/backend { Now, User }
import ./access { Follower }
import ./account
import ./model/entry { Sighting }
import ./model/pass { Delay, PassKind, Terms }
import ./model/progress { Progress }
import ./races { Setup }
import ./state { State }

pub data OwnEntry { key id: Text, sighting: Sighting }

// Only crew have `own_entries`.
pub data Diary { setup: Setup, progress: Progress, own_entries: List<OwnEntry> }

// `diary` is none once the pass has ended. What the runner calls its holder isn't sent.
pub data FollowedRace {
  key race_id: Text,
  name: Text,
  runner: Text,
  kind: PassKind,
  delay: Delay,
  last_day: time.Date,
  diary: Diary?,
}

export query one(user: User, db: State, now: Now, race_id: Text) -> FollowedRace {
  as_seen_by(db, access.follower(db, user, race_id, now))
}

// The passes that end last come first.
export query all(user: User, db: State, now: Now) -> List<FollowedRace> {
  followed =
    access.followed_race_ids(db, user).map(id => as_seen_by(db, access.follower(db, user, id, now)))
  followed.sorted_by(it => -it.last_day.day_number())
}

// Anyone can give a pass to any address, so its holder has to be able to get rid of it.
export mutation hand_back(user: User, edit db: State, now: Now, race_id: Text) {
  address = access.follower(db, user, race_id, now).address
  db.passes.remove((race_id, address))
}

pub fn as_seen_by(db: State, follower: Follower) -> FollowedRace {
  Terms { kind, delay, last_day, .. } = follower.pass.terms
  FollowedRace {
    race_id: follower.race_id,
    name: follower.race.details.name,
    runner: account.name_of(db, follower.race.runner_id),
    kind,
    delay,
    last_day,
    diary: diary_for(db, follower),
  }
}

fn diary_for(db: State, follower: Follower) -> Diary? {
  if not follower.pass.is_current(follower.now) { return none }
  Diary {
    setup: Setup(follower.race),
    progress: progress.measure(follower.race, follower.sightings(db)),
    own_entries: follower.own_entries(db).map(it => OwnEntry { id: it.id, sighting: it.sighting }),
  }
}

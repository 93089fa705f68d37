// Lets the runner look through any one pass.
import server/backend { Now, User }
import ./access
import ./following { FollowedRace }
import ./state { State }

// How many of the logged times the pass shows, and why it doesn't show the others.
pub data Tally { logged: Int, shared: Int, delayed: Int, private: Int }

// `seen` is made by the same code as the holder's own screen. The rest is only for the runner.
pub data Preview { holder: Text, tally: Tally, seen: FollowedRace }

export query of_pass(user: User, db: State, now: Now, race_id: Text, pass_id: Text) -> Preview {
  spec is_given = any address: Text { db.passes.get((race_id, address))?.id == pass_id }
  claim succeeds == (db.races.get(race_id)?.runner_id == user.id and is_given)

  runner = access.runner(db, user, race_id)
  follower = runner.as_follower(db, pass_id, now)
  fates = runner.visibilities(db, pass_id, now)
  Preview {
    holder: follower.pass.terms.name,
    tally: Tally {
      logged: fates.size,
      shared: fates.count(it => it is :shared),
      delayed: fates.count(it => it is :delayed),
      private: fates.count(it => it is :private),
    },
    seen: following.as_seen_by(db, follower),
  }
}

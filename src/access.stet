// Who may see and do what. Queries and mutations get their rows from these functions, and don't
// test the user themselves.
import server/backend { User }
import ./model/race { Race }
import ./state { State }

// The user's races, each with its id.
pub fn own_races(db: State, user: User) -> List<(Text, Race)> {
  db.races.all_with_key(it => it.runner, user.id).map(row => (row.key(), row.value()))
}

// A runner's own races.
import calls
import server/backend { Tx, User }
import /share/course { Distance, Markers }
import ./access
import ./model/progress { Progress }
import ./model/race { Race, RaceDetails }
import ./state { State }

pub data OwnRace { key id: Text, details: RaceDetails, length: Distance }

// The latest start comes first.
export query mine(user: User, db: State) -> List<OwnRace> {
  listed = access.own_races(db, user).map(((id, saved)) => OwnRace {
    id,
    details: saved.details,
    length: course.length(saved.markers),
  })

  listed.sorted_by(own => -own.details.start.minute)
}

// All of a race that its runner sets.
pub data Setup { details: RaceDetails, markers: Markers }

export query setup(user: User, db: State, race_id: Text) -> Setup {
  Race { details, markers, .. } = access.runner(db, user, race_id).race
  Setup { details, markers }
}

export query full_progress(user: User, db: State, race_id: Text) -> Progress {
  runner = access.runner(db, user, race_id)
  progress.measure(runner.race, runner.entries(db).map(it => it.sighting))
}

// Returns the new race's id.
export mutation create(
  user: User,
  edit db: State,
  edit tx: Tx,
  details: RaceDetails,
  distance: Distance,
  spacing: Distance,
) -> Text {
  markers = course.evenly_marked(distance, spacing) else fail calls.invalid(
    "That makes over 200 markers. Space them farther apart.",
    field: "spacing",
  )

  id = state.new_id(edit tx)
  db.races.insert(id, Race { runner_id: user.id, details, markers })
  id
}

// A runner's own races.
import calls
import server/backend { Tx, User }
import /share/course { Distance, Markers }
import ./access { Runner }
import ./model/progress { Progress, Split }
import ./model/race { Race, RaceDetails }
import ./state { State }

// All of a race that its runner sets.
pub data Setup { details: RaceDetails, markers: Markers }

pub fn Setup.new(saved: Race) -> Setup { Setup { details: saved.details, markers: saved.markers } }

pub data OwnRace { key id: Text, setup: Setup, latest: Split? }

// The latest start comes first.
export query mine(user: User, db: State) -> List<OwnRace> {
  listed = access.own_race_ids(db, user).map(id => {
    runner = access.runner(db, user, id)
    OwnRace { id, setup: Setup(runner.race), latest: progress_of(db, runner).splits.last() }
  })

  listed.sorted_by(own => -own.setup.details.start.minute)
}

export query setup(user: User, db: State, race_id: Text) -> Setup {
  Setup(access.runner(db, user, race_id).race)
}

export query full_progress(user: User, db: State, race_id: Text) -> Progress {
  progress_of(db, access.runner(db, user, race_id))
}

fn progress_of(db: State, runner: Runner) -> Progress {
  progress.measure(runner.race, runner.entries(db).map(it => it.sighting))
}

// Returns the new race's id.
export mutation create(
  user: User,
  edit db: State,
  edit tx: Tx,
  details: RaceDetails,
  distance: Distance,
  spacing: Distance,
) -> Text {
  markers = course.evenly_marked(distance, spacing) else fail calls.invalid(
    "That makes over 200 markers. Space them farther apart.",
    field: "spacing",
  )

  id = state.new_id(edit tx)
  db.races.insert(id, Race { runner_id: user.id, details, markers })
  id
}

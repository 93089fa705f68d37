// A runner's own races.
import calls { Edit }
import server/backend { Tx, User }
import /share/course { Distance, Marker, Markers }
import /share/race_time { RaceTime }
import /share/stages
import /share/words
import ./access { Runner }
import ./model/entry { Sighting }
import ./model/progress { Progress }
import ./model/race { Race, RaceDetails }
import ./model/timeline { Passing }
import ./state { State }

const max_races = 50

// All of a race that its runner sets.
pub data Setup { details: RaceDetails, markers: Markers }

pub fn Setup.new(saved: Race) -> Setup { Setup { details: saved.details, markers: saved.markers } }

// What a race's card shows of it. The first screen waits for every card, so nothing here may grow
// with the race. It shows no camps.
pub data Glance { start: RaceTime, length: Distance, latest: Passing? }

pub fn Glance.new(of_race: Setup, figures: Progress) -> Glance {
  Glance {
    start: of_race.details.start,
    length: course.length(of_race.markers),
    latest: figures.splits.last()
      .map(split => Passing { marker: Marker { ..split.marker, camp: none }, at: split.at }),
  }
}

pub data OwnRace { key id: Text, name: Text, glance: Glance }

// The latest start comes first.
export query mine(user: User, db: State) -> List<OwnRace> {
  listed = access.own_race_ids(db, user).map(id => {
    runner = access.runner(db, user, id)
    glance = Glance(Setup(runner.race), progress_of(db, runner))
    OwnRace { id, name: runner.race.details.name, glance }
  })

  listed.sorted_by(own => -own.glance.start.minute)
}

export query setup(user: User, db: State, race_id: Text) -> Setup {
  Setup(access.runner(db, user, race_id).race)
}

export query full_progress(user: User, db: State, race_id: Text) -> Progress {
  progress_of(db, access.runner(db, user, race_id))
}

fn progress_of(db: State, runner: Runner) -> Progress {
  progress.measure(runner.race, runner.entries(db).map(it => it.sighting))
}

// Returns the new race's id.
export mutation create(
  user: User,
  edit db: State,
  edit tx: Tx,
  details: RaceDetails,
  distance: Distance,
  spacing: Distance,
) -> Text {
  markers = course.evenly_marked(distance, spacing) else fail calls.invalid(
    "That makes over 200 markers. Space them farther apart.",
    field: "spacing",
  )

  check_room_for_another(db, user)
  id = state.new_id(edit tx)
  db.races.insert(id, Race { runner_id: user.id, details, markers })
  id
}

pub fn check_room_for_another(db: State, user: User) {
  if access.own_race_ids(db, user).size >= max_races {
    fail calls.invalid("You can keep up to {max_races} races. Delete an old one first.")
  }
}

export mutation change(user: User, edit db: State, race_id: Text, edited: Edit<Setup>) -> Setup {
  runner = access.runner(db, user, race_id)
  Setup { details, markers } = edited.over(Setup(runner.race))
  changed = Race { ..runner.race, details, markers: markers.sorted_by(marker => marker.km.units) }
  check_camps(changed)
  for logged in runner.entries(db) { check_still_possible(logged.sighting, runner.race, changed) }
  db.races.put(race_id, changed)
  Setup(changed)
}

fn check_camps(changed: Race) {
  (camp, flaw) = stages.first_flaw(changed.details.start, changed.markers) else return
  start = words.day_and_time(changed.details.start)
  fail calls.invalid(match flaw {
    :is_finish => "{camp.name} is the farthest marker, so it's the finish and can't be a camp."
    :not_after_start => "The restart from {camp.name} has to be after the start, on {start}."
    :not_after(earlier) =>
      "The restart from {camp.name} has to be later than the one from {earlier.name}."
  })
}

// A logged time has to keep its marker, and stay after the start. One that would be outside its
// stage blocks nothing, since schedules slip.
fn check_still_possible(sighting: Sighting, saved: Race, changed: Race) {
  name = saved.marker(sighting.marker_id)?.name else panic("every entry is at a marker")
  if changed.marker(sighting.marker_id) is none {
    fail calls.invalid("{name} has a time in the log. Correct or remove that time first.")
  }

  if sighting.at <= changed.details.start {
    when = words.day_and_time(sighting.at)
    fail calls.invalid("The start has to be before the time at {name}, which is {when}.")
  }
}

export mutation delete(user: User, edit db: State, race_id: Text) {
  _ = access.runner(db, user, race_id)
  _ = db.entries.remove_range(:under(race_id))
  _ = db.overruled.remove_range(:under(race_id))
  _ = db.stretches.remove_range(:under(race_id))
  _ = db.passes.remove_range(:under(race_id))
  _ = db.cheers.remove_range(:under(race_id))
  db.races.remove(race_id)
}

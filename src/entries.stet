// Logging times, and putting them right.
//
// A time is never refused for disagreeing with another, since that one may be hidden from whoever
// is typing, and since the first to be typed would then win.
import calls { Edit, Seen }
import server/backend { Tx, User }
import /share/words
import ./access { Logger }
import ./account
import ./model/entry { Entry, Sighting }
import ./model/marks { Mark }
import ./state { State }

// For each person in each race, so that nobody can count anyone else's by reaching it.
const max_entries = 1_000

pub data LogLine {
  key id: Text,
  sighting: Sighting,
  author: Text,
  author_address: Text,
  standing: Mark,
}

// Every entry, for the runner.
export query list(user: User, db: State, race_id: Text) -> List<LogLine> {
  runner = access.runner(db, user, race_id)
  logged = runner.entries(db)
  sightings = logged.map(it => it.sighting)
  marked = marks.of_times(runner.race, sightings, sightings)
  List.filled_by(logged.size, i => LogLine {
    id: logged[i].id,
    sighting: logged[i].sighting,
    author: account.name_of(db, logged[i].author_id),
    author_address: account.address_of(db, logged[i].author_id),
    standing: marked[i],
  })
}

// Returns the new entry's id.
export mutation log(
  user: User,
  edit db: State,
  edit tx: Tx,
  race_id: Text,
  sighting: Sighting,
) -> Text {
  check_possible(access.logger(db, user, race_id, tx.now), sighting)
  if db.times_used(race_id, user.id) >= max_entries {
    fail calls.invalid("You've logged as many times as one person can in a race.")
  }

  id = state.new_id(edit tx)
  db.put_entry(race_id, Entry { id, author_id: user.id, sighting })
  id
}

// The entry goes into the name of whoever corrects it. Crew see their own entries with no delay, so
// otherwise they'd see the runner's correction early.
export mutation correct(
  user: User,
  edit db: State,
  edit tx: Tx,
  race_id: Text,
  id: Text,
  sighting: Edit<Sighting>,
) -> Sighting {
  logger = access.logger(db, user, race_id, tx.now)
  saved = logger.entry(id)
  corrected = sighting.over(saved.sighting)
  if corrected == saved.sighting { return corrected }

  check_possible(logger, corrected)
  db.remove_entry(race_id, saved, user.id)
  db.put_entry(race_id, Entry { id, author_id: user.id, sighting: corrected })
  corrected
}

export mutation remove(
  user: User,
  edit db: State,
  edit tx: Tx,
  race_id: Text,
  id: Text,
  seen: Seen<Sighting>,
) {
  saved = access.logger(db, user, race_id, tx.now).entry(id)
  seen.check_unchanged(saved.sighting)
  db.remove_entry(race_id, saved, user.id)
}

fn check_possible(logger: Logger, sighting: Sighting) {
  if logger.race.marker(sighting.marker_id) is none {
    fail calls.invalid("That marker is no longer on the course.", field: "sighting.marker_id")
  }

  if sighting.at.minute > logger.now.minute {
    clock = words.day_and_time(logger.now)
    fail calls.invalid(
      "That time hasn't come yet. The race clock says {clock}.",
      field: "sighting.at",
    )
  }

  start = logger.race.details.start
  if sighting.at <= start {
    fail calls.invalid(
      "That isn't after the start, on {words.day_and_time(start)}.",
      field: "sighting.at",
    )
  }
}

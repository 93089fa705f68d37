// What a pass allows of the saved rows, which the claims in access.stet and following.stet hold the
// code to. None of this runs, and it's written without the helpers that the code uses.
import server/private_rows { Private }
import /share/race_time { RaceTime }
import ./model/entry { Entry, Sighting }
import ./model/pass { Pass }
import ./model/visibility
import ./state { State }

pub spec fn pass_of(db: State, user_id: Str, race_id: Str) -> Pass? {
  db.passes.get((race_id, try db.addresses.get(user_id)))
}

// All that a follower's figures are made from.
pub spec fn sightings(db: State, race_id: Str, pass: Pass, now: RaceTime) -> [Sighting] {
  saved_entries(db, race_id)
    .map(it => it.sighting)
    .filter(it => is_shared(db, race_id, pass, now, it.at))
    .map(it => visibility.as_shown(pass, it))
}

pub spec fn is_shared(db: State, race_id: Str, pass: Pass, now: RaceTime, at: RaceTime) -> Bool {
  is_current(pass, now)
    and now.minute - at.minute >= pass.terms.delay
    and not is_private(db, race_id, pass, at)
}

// What crew can list, with no delay.
pub spec fn own_entries(
  db: State,
  race_id: Str,
  pass: Pass,
  now: RaceTime,
  holder_id: Text?,
) -> [Entry] {
  if pass.terms.kind is not :crew or not is_current(pass, now) { return [] }
  saved_entries(db, race_id).filter(it => {
    it.author_id == holder_id and not is_private(db, race_id, pass, it.sighting.at)
  })
}

pub spec fn is_current(pass: Pass, now: RaceTime) -> Bool {
  now.minute < (pass.terms.last_day.day_number() + 1) * 24 * 60
}

pub spec fn is_private(db: State, race_id: Str, pass: Pass, at: RaceTime) -> Bool {
  opaque

  any stored in db.stretches.all().under(race_id).values() {
    stored.read(private_rows.read_as(race_id)) is some(saved)
      and not saved.open_to.has(pass.id)
      and saved.span.from.minute <= at.minute <= saved.span.until.minute
  }
}

pub spec fn saved_entries(db: State, race_id: Str) -> [Entry] {
  opaque

  db.entries.all()
    .under(race_id)
    .values()
    .filter_map(stored => stored.read(private_rows.read_as(race_id)))
}

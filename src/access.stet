// Who may see and do what. Queries and mutations get their rows from these functions, and don't
// test the user themselves.
import calls { CallError }
import server/backend { User }
import server/private_rows { Private, Reader }
import /share/race_time { RaceTime }
import ./allowed
import ./model/cheer { Cheer }
import ./model/entry { Entry, Sighting }
import ./model/pass { Pass }
import ./model/race { Race }
import ./model/stretch { Stretch }
import ./model/visibility { Lens, Visibility }
import ./state { State }

// A stranger gets this too, so they can't tell which races exist.
fn no_such_race() -> CallError {
  calls.not_found(
    "There's no race here for you. If you were given a pass, sign in with the address that's on it."
  )
}

// ## The runner

// Only this module can make one, so a function that takes one is acting for the race's runner.
pub check Runner { pub readonly race_id: Text, pub readonly race: Race, reader: Reader }
  where reader.owner == race_id

pub fn runner(db: State, user: User, race_id: Str) -> Runner {
  claim succeeds == (db.races.get(race_id)?.runner_id == user.id)
  claim if succeeds { result.race_id == race_id and result.reader.owner == race_id }
  claim if succeeds { db.races.get(race_id) == result.race }

  race = db.races.get(race_id) else fail no_such_race()
  if race.runner_id != user.id { fail no_such_race() }
  Runner { race_id, race, reader: private_rows.read_as(race_id) }
}

pub fn own_race_ids(db: State, user: User) -> List<Text> {
  db.races.all_with_key(it => it.runner, user.id).keys()
}

// These are saved rows, each with what its key says about it.
pub data PassRow { address: Text, pass: Pass }
pub data StretchRow { id: Text, stretch: Stretch }
pub data CheerRow { id: Text, sender_id: Text, cheer: Cheer }

pub fn Runner.passes(self, db: State) -> List<PassRow> {
  db.passes.all().under(@race_id).to_list().map((((_, address), pass)) => PassRow { address, pass })
}

pub fn Runner.pass(self, db: State, id: Str) -> PassRow {
  claim if succeeds {
    result.pass.id == id and db.passes.get((@race_id, result.address)) == result.pass
  }

  @passes(db).first_where(it => it.pass.id == id)
    else fail calls.not_found("That pass has been taken back.")
}

pub fn Runner.entries(self, db: State) -> List<Entry> { read_entries(db, @reader) }

pub fn Runner.stretches(self, db: State) -> List<StretchRow> {
  db.stretches.all().under(@race_id).map(row => {
    (_, id) = row.key()
    StretchRow { id, stretch: opened(row.value(), @reader) }
  })
}

pub fn Runner.stretch(self, db: State, id: Str) -> Stretch {
  stored =
    db.stretches.get((@race_id, id)) else fail calls.not_found("That stretch has been removed.")
  opened(stored, @reader)
}

pub fn Runner.cheers(self, db: State) -> List<CheerRow> {
  db.cheers.all().under(@race_id).map(row => {
    (_, sender_id, id) = row.key()
    CheerRow { id, sender_id, cheer: opened(row.value(), @reader) }
  })
}

// ## Followers

// The holder of a pass, at `now`. It only gives out the entries that the pass allows.
pub check Follower {
  pub readonly race_id: Text,
  pub readonly race: Race,
  pub readonly address: Text,
  pub readonly pass: Pass,
  pub readonly now: RaceTime,
  pub readonly holder_id: Text?,  // none in a preview, if they have no account yet
  reader: Reader,
} where reader.owner == race_id

pub fn follower(db: State, user: User, race_id: Str, now: Moment) -> Follower {
  claim succeeds == (db.races.has(race_id) and allowed.pass_of(db, user.id, race_id) is not none)
  claim if succeeds { result.race_id == race_id and result.holder_id == user.id }
  claim if succeeds {
    db.addresses.get(user.id) is some(own_address)
      and db.passes.get((race_id, own_address)) == result.pass
      and result.reader.owner == race_id
      and db.races.get(race_id) == result.race
      and result.now == result.race.clock(now)
  }

  race = db.races.get(race_id) else fail no_such_race()
  address = db.addresses.get(user.id) else fail no_such_race()
  pass = db.passes.get((race_id, address)) else fail no_such_race()
  Follower {
    race_id,
    race,
    address,
    pass,
    now: race.clock(now),
    holder_id: user.id,
    reader: private_rows.read_as(race_id),
  }
}

// The races that they've been offered, or else those that they follow.
pub fn held_race_ids(db: State, user: User, is_offer: Bool) -> List<Text> {
  claim every race_id: Text {
    result.has(race_id) == (allowed.pass_of(db, user.id, race_id)?.is_offer == is_offer)
  }

  address = db.addresses.get(user.id) else return []
  race_ids_at(db, address).filter(id => db.passes.get((id, address))?.is_offer == is_offer)
}

fn race_ids_at(db: State, address: Str) -> List<Text> {
  claim every race_id: Text { result.has(race_id) == db.passes.has((race_id, address)) }

  db.passes.all_with_key(it => it.address, address).keys().map(key => key.0)
}

pub fn Follower.check_current(self) {
  if not @pass.is_current(@now) {
    fail calls.forbidden("Your pass has ended. Ask the runner to extend it.")
  }
}

// All that this follower's figures may be made from.
pub fn Follower.sightings(self, db: State) -> List<Sighting> {
  claim result == allowed.sightings(db, @race_id, @pass, @now)

  // These are about the saved pass and every saved stretch, so none can be missed on the way.
  claim every shown in result { shown.at.minute + @pass.terms.delay <= @now.minute }
  claim result.is_empty() or @now.minute < (@pass.terms.last_day.day_number() + 1) * 24 * 60
  claim every id: Text {
    if db.stretches.get((@reader.owner, id)) is some(stored)
        and stored.read(@reader) is some(saved)
        and not saved.open_to.has(@pass.id) {
      every shown in result {
        shown.at.minute < saved.span.from.minute or shown.at.minute > saved.span.until.minute
      }
    }
  }

  claim @pass.terms.shows_notes or every shown in result { shown.note == "" }

  lens = @lens(db)
  logged = read_entries(db, @reader).map(entry => entry.sighting)
  proof filter_same(
    logged,
    it => visibility.allows(lens, it.at),
    it => allowed.is_shared(db, @race_id, @pass, @now, it.at),
  )
  lens.shared(logged)
}

// What crew have typed themselves isn't delayed, so that they can put a slip right.
pub fn Follower.own_entries(self, db: State) -> List<Entry> {
  claim result == allowed.own_entries(db, @race_id, @pass, @now, @holder_id)

  // That's no way around a private stretch, or for anyone but current crew.
  claim every entry in result { entry.author_id == @holder_id }
  claim result.is_empty() or (@pass.terms.kind is :crew and allowed.is_current(@pass, @now))
  claim every id: Text {
    if db.stretches.get((@race_id, id)) is some(stored)
        and stored.read(@reader) is some(saved)
        and not saved.open_to.has(@pass.id) {
      every it in result {
        it.sighting.at.minute < saved.span.from.minute
          or it.sighting.at.minute > saved.span.until.minute
      }
    }
  }

  if not @pass.may_log(@now) { return [] }
  lens = @lens(db)
  read_entries(db, @reader).filter(entry => {
    entry.author_id == @holder_id and lens.visibility(entry.sighting.at) is :shared | :delayed
  })
}

fn Follower.lens(self, db: State) -> Lens {
  claim result.pass == @pass and result.now == @now
  claim every id: Text {
    if db.stretches.get((@reader.owner, id)) is some(row)
        and row.read(@reader) is some(saved)
        and not saved.open_to.has(@pass.id) {
      result.hidden.has(saved.span)
    }
  }

  claim every at: RaceTime {
    result.hidden.any(it => it.covers(at)) == allowed.is_private(db, @race_id, @pass, at)
  }

  rows = db.stretches.all().under(@reader.owner).values()
  Lens(@pass, rows.map(stored => opened(stored, @reader)), @now)
}

// ## Previews

pub fn Runner.as_follower(self, db: State, pass_id: Str, now: Moment) -> Follower {
  claim if succeeds {
    (result.race_id, result.race, result.now) == (@race_id, @race, @race.clock(now))
      and result.pass.id == pass_id
      and db.passes.get((@race_id, result.address)) == result.pass
  }

  claim every user_id: Text {
    if succeeds and db.addresses.get(user_id) == result.address { result.holder_id == user_id }
  }

  PassRow { address, pass } = @pass(db, pass_id)
  Follower {
    race_id: @race_id,
    race: @race,
    address,
    pass,
    now: @race.clock(now),
    holder_id: db.addresses.find(it => it.address, address).map(found => found.0),
    reader: @reader,
  }
}

// What the pass makes of each entry. It's not for a Follower, who could count the hidden ones.
pub fn Runner.visibilities(self, db: State, pass_id: Str, now: Moment) -> List<Visibility> {
  lens = @as_follower(db, pass_id, now).lens(db)
  @entries(db).map(entry => lens.visibility(entry.sighting.at))
}

// ## Logging times

// Someone who may log times in this race at `now`.
pub check Logger {
  pub readonly race: Race,
  pub readonly now: RaceTime,
  pub readonly entries: List<Entry>,  // the ones that they may correct or remove
}

pub fn logger(db: State, user: User, race_id: Str, now: Moment) -> Logger {
  spec is_runner = db.races.get(race_id)?.runner_id == user.id
  spec is_crew = db.races.get(race_id) is some(race)
    and allowed.pass_of(db, user.id, race_id) is some(held)
    and held.terms.kind is :crew
    and allowed.is_current(held, race.clock(now))
  claim succeeds == (is_runner or is_crew)

  // A correction's reply can show the saved entry, so crew reach only those that they can list.
  claim if succeeds and not is_runner {
    allowed.pass_of(db, user.id, race_id) is some(pass)
      and result.entries == allowed.own_entries(db, race_id, pass, result.now, user.id)
  }

  claim if succeeds {
    db.races.get(race_id) == result.race and result.now == result.race.clock(now)
  }

  if db.races.get(race_id)?.runner_id == user.id {
    owner = runner(db, user, race_id)
    return Logger { race: owner.race, now: owner.race.clock(now), entries: owner.entries(db) }
  }

  crew = follower(db, user, race_id, now)
  crew.check_current()
  if not crew.pass.may_log(crew.now) {
    fail calls.forbidden("Only the runner and the crew can log times.")
  }

  Logger { race: crew.race, now: crew.now, entries: crew.own_entries(db) }
}

pub fn Logger.entry(self, id: Str) -> Entry {
  @entries.first_where(entry => entry.id == id)
    else fail calls.not_found("That time is no longer in your log.")
}

// ## Reading private rows

fn read_entries(db: State, reader: Reader) -> List<Entry> {
  claim result == allowed.saved_entries(db, reader.owner)

  // That walk takes no entry of another race, and misses none of this one's.
  claim every entry in result {
    any key: (Text, Text, Text) {
      key.0 == reader.owner and db.entries.get(key) is some(stored) and stored.read(reader) == entry
    }
  }

  claim every key: (Text, Text, Text) {
    if key.0 == reader.owner and db.entries.get(key) is some(stored) {
      any entry in result { stored.read(reader) == entry }
    }
  }

  db.entries.all().under(reader.owner).values().map(stored => opened(stored, reader))
}

// Skipping a stretch that can't be read would show what it hides, so this panics instead.
fn opened<T: Copy>(stored: Private<T>, reader: Reader) -> T {
  copy (stored.read(reader) else panic("a race owns the rows that are under its id"))
}

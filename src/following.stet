// What a follower is sent.
import time
import server/backend { Now, User }
import /share/course { Marker }
import /share/race_time { RaceTime }
import ./access { Follower }
import ./account
import ./allowed
import ./model/entry { Entry, Sighting }
import ./model/marks { Mark }
import ./model/pass { Delay, Pass, PassKind, Terms }
import ./model/progress { Progress }
import ./model/race { Race }
import ./model/timeline { Passing }
import ./races { Glance, Setup }
import ./state { State }

pub data OwnEntry { key id: Text, sighting: Sighting, standing: Mark }

// Only crew have `own_entries`.
pub data Diary { setup: Setup, progress: Progress, own_entries: List<OwnEntry> }

// `diary` is none once the pass has ended. What the runner calls its holder isn't sent.
pub data FollowedRace {
  key race_id: Text,
  name: Text,
  runner: Text,
  kind: PassKind,
  delay: Delay,
  last_day: time.Date,
  diary: Diary?,
}

// `glance` is none once the pass has ended.
pub data RaceCard {
  key race_id: Text,
  name: Text,
  runner: Text,
  last_day: time.Date,
  glance: Glance?,
}

export query one(user: User, db: State, now: Now, race_id: Text) -> FollowedRace {
  claim succeeds == (db.races.has(race_id) and allowed.pass_of(db, user.id, race_id) is not none)
  claim if succeeds {
    result.race_id == race_id and is_for_user(db, user.id, now, result)
  }

  as_seen_by(db, access.follower(db, user, race_id, now))
}

// The races that they follow. The passes that end last come first.
export query all(user: User, db: State, now: Now) -> List<RaceCard> {
  // It could only be refused for a pass whose race has gone, which State.invariants rules out.
  claim succeeds == every race_id: Text {
    if allowed.pass_of(db, user.id, race_id)?.is_offer == false { db.races.has(race_id) }
  }

  claim if succeeds {
    every card in result { is_card_for_user(db, user.id, now, card) }
  }

  // No runner can put a card here, since State.rules lets only its holder follow a pass.
  claim if succeeds {
    every card in result {
      allowed.pass_of(db, user.id, card.race_id)?.is_offer == false
    }
  }

  claim every race_id: Text {
    if succeeds and allowed.pass_of(db, user.id, race_id)?.is_offer == false {
      any card in result { card.race_id == race_id }
    }
  }

  cards = access.held_race_ids(db, user, is_offer: false).map(id => card_for(user, db, now, id))
  cards.sorted_by(it => -it.last_day.day_number())
}

fn card_for(user: User, db: State, now: Now, race_id: Text) -> RaceCard {
  claim succeeds == (db.races.has(race_id) and allowed.pass_of(db, user.id, race_id) is not none)
  claim if succeeds {
    result.race_id == race_id and is_card_for_user(db, user.id, now, result)
  }

  follower = access.follower(db, user, race_id, now)
  RaceCard {
    race_id,
    name: follower.race.details.name,
    runner: account.name_of(db, follower.race.runner_id),
    last_day: follower.pass.terms.last_day,
    glance: if follower.pass.is_current(follower.now) {
      Glance(Setup(follower.race), progress.measure(follower.race, follower.sightings(db)))
    } else {
      none
    },
  }
}

// Anyone can give a pass to any address, so its holder has to be able to get rid of it.
export mutation hand_back(user: User, edit db: State, now: Now, race_id: Text) {
  address = access.follower(db, user, race_id, now).address
  db.passes.remove((race_id, address))
}

pub fn as_seen_by(db: State, follower: Follower) -> FollowedRace {
  claim result.race_id == follower.race_id
  claim is_view(db, follower.race, follower.pass, follower.now, follower.holder_id, result)

  Terms { kind, delay, last_day, .. } = follower.pass.terms
  FollowedRace {
    race_id: follower.race_id,
    name: follower.race.details.name,
    runner: account.name_of(db, follower.race.runner_id),
    kind,
    delay,
    last_day,
    diary: diary_for(db, follower),
  }
}

fn diary_for(db: State, follower: Follower) -> Diary? {
  claim is_diary(
    db, follower.race_id, follower.race, follower.pass, follower.now, follower.holder_id, result,
  )

  if not follower.pass.is_current(follower.now) { return none }
  shared = follower.sightings(db)
  Diary {
    setup: Setup(follower.race),
    progress: progress.measure(follower.race, shared),
    own_entries: with_marks(follower.race, shared, follower.own_entries(db)),
  }
}

// The marks in the runner's log would give away hidden times, so these come from just what the crew
// are shown anyway. That includes their own times that are still delayed, which the figures don't.
fn with_marks(race: Race, shared: [Sighting], own: [Entry]) -> List<OwnEntry> {
  claim is_own_list(race, shared, own, result)

  if own.is_empty() { return [] }
  listed = own.map(it => it.sighting)
  known = shared.map(it => it.without_note()) + listed.map(it => it.without_note())
  marked = marks.of_times(race, known, listed)
  List.filled_by(own.size, i => OwnEntry {
    id: own[i].id,
    sighting: listed[i],
    standing: marked[i],
  })
}

// ## All that a follower may be sent
// These take each record apart, so a new field won't compile until they say what it holds.

pub spec fn is_for_user(db: State, user_id: Text, now: Moment, sent: FollowedRace) -> Bool {
  db.races.get(sent.race_id) is some(race)
    and allowed.pass_of(db, user_id, sent.race_id) is some(pass)
    and is_view(db, race, pass, race.clock(now), user_id, sent)
}

spec fn is_view(
  db: State,
  race: Race,
  pass: Pass,
  now: RaceTime,
  holder_id: Text?,
  sent: FollowedRace,
) -> Bool {
  FollowedRace { race_id, name, runner, kind, delay, last_day, diary } = sent
  name == race.details.name
    and runner == (db.names.get(race.runner_id) else "")
    and (kind, delay, last_day) == (pass.terms.kind, pass.terms.delay, pass.terms.last_day)
    and is_diary(db, race_id, race, pass, now, holder_id, diary)
}

spec fn is_diary(
  db: State,
  race_id: Str,
  race: Race,
  pass: Pass,
  now: RaceTime,
  holder_id: Text?,
  sent: Diary?,
) -> Bool {
  Diary { setup, progress: figures, own_entries } =
    sent else return not allowed.is_current(pass, now)
  sightings = allowed.sightings(db, race_id, pass, now)
  allowed.is_current(pass, now)
    and setup == Setup { details: race.details, markers: race.markers }
    and progress.measure(race, sightings) returns _
    and figures == progress.measure(race, sightings)
    and is_own_list(
      race,
      sightings,
      allowed.own_entries(db, race_id, pass, now, holder_id),
      own_entries,
    )
}

pub spec fn is_own_list(race: Race, shared: [Sighting], own: [Entry], sent: [OwnEntry]) -> Bool {
  known = known_to_crew(shared, own)
  sent.size == own.size and every i in 0..own.size {
    OwnEntry { id, sighting, standing } = sent[i]
    id == own[i].id
      and sighting == own[i].sighting
      and marks.is_mark(race, known, sighting, standing)
  }
}

// All that the marks on their list are made from.
pub spec fn known_to_crew(shared: [Sighting], own: [Entry]) -> [Sighting] {
  shared.map(it => Sighting { marker_id: it.marker_id, at: it.at })
    + own.map(it => Sighting { marker_id: it.sighting.marker_id, at: it.sighting.at })
}

// A card has nothing but parts of what the race's own screen may be sent.
spec fn is_card_for_user(db: State, user_id: Text, now: Moment, card: RaceCard) -> Bool {
  RaceCard { race_id, name, runner, last_day, glance } = card
  db.races.get(race_id) is some(race)
    and allowed.pass_of(db, user_id, race_id) is some(pass)
    and name == race.details.name
    and runner == (db.names.get(race.runner_id) else "")
    and last_day == pass.terms.last_day
    and is_glance(db, race_id, race, pass, race.clock(now), glance)
}

spec fn is_glance(
  db: State,
  race_id: Str,
  race: Race,
  pass: Pass,
  now: RaceTime,
  sent: Glance?,
) -> Bool {
  Glance { start, length, latest } = sent else return not allowed.is_current(pass, now)
  sightings = allowed.sightings(db, race_id, pass, now)
  allowed.is_current(pass, now)
    and start == race.details.start
    and length == course.length(race.markers)
    and progress.measure(race, sightings) returns _
    and is_latest(progress.measure(race, sightings), latest)
}

spec fn is_latest(figures: Progress, sent: Passing?) -> Bool {
  sent?.marker == figures.splits.last().map(it => Marker { ..it.marker, camp: none })
    and sent?.at == figures.splits.last()?.at
}

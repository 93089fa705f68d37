// The passes that a runner gives out.
import calls { Edit, Seen }
import email { Email }
import server/backend { Now, Tx, User }
import /share/race_time { RaceTime }
import ./access { PassRow }
import ./model/pass { Pass, Terms }
import ./state { State }

const max_passes = 500

pub data GivenPass { key id: Text, address: Text, terms: Terms, is_current: Bool }

export query list(user: User, db: State, now: Now, race_id: Text) -> List<GivenPass> {
  runner = access.runner(db, user, race_id)
  given = runner.passes(db).map(row => GivenPass {
    id: row.pass.id,
    address: row.address,
    terms: row.pass.terms,
    is_current: row.pass.is_current(runner.race.clock(now)),
  })

  given.sorted_by(it => (Int(it.terms.kind), it.terms.name.lower_ascii()))
}

// The answer is the same whether or not the address has an account.
export mutation give(
  user: User,
  edit db: State,
  edit tx: Tx,
  race_id: Text,
  address: Email,
  terms: Terms,
) -> Text {
  runner = access.runner(db, user, race_id)
  key = (race_id, state.address_key("{address}"))
  if db.passes.get(key) is some(other) {
    fail calls.invalid("{other.terms.name} already has a pass at that address.", field: "address")
  }

  if db.passes.count_under(race_id) >= max_passes {
    fail calls.invalid("A race can have up to {max_passes} passes. Take one back first.")
  }

  given = Pass { id: state.new_id(edit tx), terms, is_offer: true }
  check_not_over(given, runner.race.clock(tx.now))
  db.passes.insert(key, given)
  given.id
}

export mutation change(
  user: User,
  edit db: State,
  now: Now,
  race_id: Text,
  id: Text,
  terms: Edit<Terms>,
) -> Terms {
  runner = access.runner(db, user, race_id)
  PassRow { address, pass: saved } = runner.pass(db, id)
  changed = Pass { ..saved, terms: terms.over(saved.terms) }
  if changed.terms.last_day != saved.terms.last_day {
    check_not_over(changed, runner.race.clock(now))
  }

  db.passes.put((race_id, address), changed)
  changed.terms
}

export mutation take_back(user: User, edit db: State, race_id: Text, id: Text, seen: Seen<Terms>) {
  PassRow { address, pass: saved } = access.runner(db, user, race_id).pass(db, id)
  seen.check_unchanged(saved.terms)
  db.passes.remove((race_id, address))
}

fn check_not_over(given: Pass, now: RaceTime) {
  if not given.is_current(now) {
    fail calls.invalid("That day is already over.", field: "terms.last_day")
  }
}

// Who may change which rows, and how. Each function compares the State before a change with the
// State after it, and `State.rules` refuses the change if any returns false.
import server/private_rows
import server/saved_state { Tx }
import ./model/pass { Pass }
import ./roles { Role }
import ./state { State }

pub fn only_own_name(before: State, after: State, tx: Tx) -> Bool {
  tx.role >= Role.staff.rank()
    or after.names.all_changes(before.names, (id, _, _) => id == tx.user_id)
}

// An address goes only with its account, since its holder's passes would go too.
pub fn only_true_addresses(before: State, after: State, tx: Tx) -> Bool {
  after.addresses.all_changes(before.addresses, (id, _, address) => {
    address == tx.members.get(id).map(member => state.address_key(member.name))
  })
}

pub fn only_own_races(before: State, after: State, tx: Tx) -> Bool {
  after.races.all_old_rows(before.races, race => race.runner_id == tx.user_id)
    and after.races.all_new_values(before.races, race => race.runner_id, id => id == tx.user_id)
}

pub fn only_own_passes(before: State, after: State, tx: Tx) -> Bool {
  after.passes.all_changes(before.passes, ((race_id, address), was, saved) => {
    is_runner(before, after, race_id, tx)
      or (before.addresses.get(tx.user_id) == address
        and (saved is none or saved == was.map(it => Pass { ..it, is_offer: false })))
  })
}

// A new pass is an offer, and all that can change that is its holder following the race.
pub fn only_own_choice(before: State, after: State, tx: Tx) -> Bool {
  after.passes.all_changes(before.passes, ((_, address), was, saved) => {
    pass = saved else return true
    if was?.id != pass.id { return pass.is_offer }
    was?.is_offer == pass.is_offer
      or (not pass.is_offer and before.addresses.get(tx.user_id) == address)
  })
}

pub fn only_own_stretches(before: State, after: State, tx: Tx) -> Bool {
  after.stretches.all_changes(
    before.stretches,
    ((race_id, _), _, _) => is_runner(before, after, race_id, tx),
  )
}

pub fn only_own_entries(before: State, after: State, tx: Tx) -> Bool {
  after.entries.all_changes(before.entries, ((race_id, author_id, _), _, _) => {
    is_runner(before, after, race_id, tx)
      or (author_id == tx.user_id and current_pass(before, race_id, tx)?.terms.kind == :crew)
  })
}

pub fn only_true_authors(before: State, after: State, tx: Tx) -> Bool {
  after.entries.all_changes(
    before.entries,
    ((_, author_id, _), _, saved) => saved is none or author_id == tx.user_id,
  )
}

pub fn only_past_times(before: State, after: State, tx: Tx) -> Bool {
  after.entries.all_changes(before.entries, ((race_id, _, _), _, saved) => {
    stored = saved else return true
    after.races.get(race_id) is some(race)
      and stored.read(private_rows.read_as(race_id)) is some(logged)
      and logged.sighting.at <= race.clock(tx.now)
  })
}

// Otherwise reaching the limit would tell the crew what has become of a time that they can't see.
pub fn only_own_limit(before: State, after: State, tx: Tx) -> Bool {
  after.entries.all_changes(before.entries, ((race_id, author_id, _), _, _) => {
    author_id == tx.user_id or keeps_limit(before, after, race_id, author_id)
  })
    and after.overruled.all_changes(before.overruled, ((race_id, author_id), _, _) => {
      keeps_limit(before, after, race_id, author_id)
    })
}

fn keeps_limit(before: State, after: State, race_id: Str, user_id: Str) -> Bool {
  not after.races.has(race_id)
    or after.times_used(race_id, user_id) == before.times_used(race_id, user_id)
}

pub fn only_own_cheers(before: State, after: State, tx: Tx) -> Bool {
  after.cheers.all_changes(before.cheers, ((race_id, sender_id, _), _, saved) => {
    if saved is none { return is_runner(before, after, race_id, tx) }
    sender_id == tx.user_id and current_pass(before, race_id, tx) is not none
  })
}

// The same change may add the race, or remove it.
fn is_runner(before: State, after: State, race_id: Str, tx: Tx) -> Bool {
  before.races.get(race_id)?.runner_id == tx.user_id
    or after.races.get(race_id)?.runner_id == tx.user_id
}

fn current_pass(db: State, race_id: Str, tx: Tx) -> Pass? {
  race = try db.races.get(race_id)
  held = try db.passes.get((race_id, try db.addresses.get(tx.user_id)))
  if held.is_current(race.clock(tx.now)) { held } else { none }
}

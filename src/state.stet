// What the server saves, and the rules that it follows. Rows are held in memory, and each change is
// synced to a log on disk before the reply is sent.
import codec
import sha256
import server/members
import server/private_rows { Private }
import server/saved_state
import server/store
import ./change_rules
import ./model/cheer { Cheer }
import ./model/entry { Entry }
import ./model/pass { Pass }
import ./model/race { Race }
import ./model/stretch { Stretch }
import ./roles { Role }
import ./row_rules

// A form shows the message that follows each `where`.
pub type UserName = Text
  where not it.is_blank() and it.char_count() <= 100, "Enter a name of up to 100 characters."

pub data AddressIndexes { address: store.Index<Text> }

pub AddressIndexes is store.Indexes<Text, Text> {
  fn add_keys(edit self, _user_id: Text, address: Text) { @address.add_unique(address) }
}

pub data RaceIndexes { runner: store.Index<Text> }

pub RaceIndexes is store.Indexes<Text, Race> {
  fn add_keys(edit self, _id: Text, saved: Race) { @runner.add(saved.runner_id) }
}

pub data PassIndexes { address: store.Index<Text> }

pub PassIndexes is store.Indexes<(Text, Text), Pass> {
  fn add_keys(edit self, key: (Text, Text), _pass: Pass) { @address.add(key.1) }
}

pub type State {
  // By user id. Anyone can choose any name.
  pub names: store.Table<Text, UserName> = store.Table(),

  // By user id, the address that they sign in with, which is how their passes are found. A runner's
  // is shown to those whom she offers her race.
  pub addresses: store.Table<Text, Text, store.InMemory, AddressIndexes> = store.Table(),

  pub races: store.Table<Text, Race, store.InMemory, RaceIndexes> = store.Table(),

  // By race id and the holder's address.
  pub passes: store.Table<(Text, Text), Pass, store.InMemory, PassIndexes> = store.Table(),

  // By race id, author's id and entry id. Each row's owner is its race.
  pub entries: store.Table<(Text, Text, Text), Private<Entry>> = store.Table(),

  // By race id and author's id, how many of their times the runner has corrected or removed.
  pub overruled: store.Table<(Text, Text), Int> = store.Table(),

  // By race id and stretch id. Each row's owner is its race.
  pub stretches: store.Table<(Text, Text), Private<Stretch>> = store.Table(),

  // By race id, sender's id and cheer id. Each row's owner is its race.
  pub cheers: store.Table<(Text, Text, Text), Private<Cheer>> = store.Table(),
}

pub State is store.Tables

pub const database = saved_state.Database<State>.new()

pub fn address_key(address: Str) -> Text { address.lower_ascii() }

pub fn State.add_person(edit self, tx: saved_state.Tx, id: Str, name: UserName) {
  member = tx.members.get(id) else panic("their account is added first")
  @names.put(id, name)
  @addresses.put(id, address_key(member.name))
}

pub fn State.put_entry(edit self, race_id: Str, logged: Entry) {
  @entries.put((race_id, logged.author_id, logged.id), Private(race_id, logged))
}

// `user_id` is whoever is correcting or removing it.
pub fn State.remove_entry(edit self, race_id: Str, saved: Entry, user_id: Str) {
  @entries.remove((race_id, saved.author_id, saved.id))
  if saved.author_id != user_id {
    key = (race_id, saved.author_id)
    @overruled.put(key, (@overruled.get(key) else 0) + 1)
  }
}

// How much of their limit on times someone has used in a race.
pub fn State.times_used(self, race_id: Str, user_id: Str) -> Int {
  @entries.count_under((race_id, user_id)) + (@overruled.get((race_id, user_id)) else 0)
}

// The store's own ids begin with a counter, whose gaps could tell a follower that something had
// been saved. Their hashes don't.
pub fn new_id(edit tx: saved_state.Tx) -> Text { codec.hex(sha256.sha256(tx.new_id())[..12]) }

// Users sign in with an email address that they've shown is theirs. Their session is in a cookie.
pub const store_options: saved_state.Options = saved_state.Options {
  members: members.Options {
    token_transport: :cookie,
    names: :confirmed_emails,
    // So that an admin who leaves can be removed by another.
    top_role: Role.admin.rank(),
  },
}

pub State is saved_state.Stored {
  keeps_members = true
  keeps_jobs = true
  staff_role = Role.staff.rank()  // The lowest rank for an export that takes `Staff`.

  // This runs after every change, whichever mutation, job or sign-up made it. If a rule is broken,
  // nothing is saved. To add a rule, copy one of these, and test it in state.tests.
  fn rules(before: State, after: State, edit tx: saved_state.Tx) {
    // A new table won't compile until it's listed here, as a reminder to give it a rule.
    State {
      names: _,
      addresses: _,
      races: _,
      passes: _,
      entries: _,
      overruled: _,
      stretches: _,
      cheers: _,
    } = after

    kept_races = tx.keeps_rule(
      "only its runner can change a race",
      change_rules.only_own_races(before, after, tx),
    )
    proved require kept_races

    kept_passes = tx.keeps_rule(
      "a pass is up to the runner, unless its holder follows or hands it back",
      change_rules.only_own_passes(before, after, tx),
    )
    proved require kept_passes

    kept_choices = tx.keeps_rule(
      "a pass is an offer until its holder follows the race",
      change_rules.only_own_choice(before, after, tx),
    )
    proved require kept_choices

    kept_stretches = tx.keeps_rule(
      "only the runner can change what's private",
      change_rules.only_own_stretches(before, after, tx),
    )
    proved require kept_stretches

    kept_entries = tx.keeps_rule(
      "a time is changed only by the runner, or by its author on the crew",
      change_rules.only_own_entries(before, after, tx),
    )
    proved require kept_entries

    kept_authors = tx.keeps_rule(
      "nobody can log a time in someone else's name",
      change_rules.only_true_authors(before, after, tx),
    )
    proved require kept_authors

    kept_cheers = tx.keeps_rule(
      "a cheer is from a follower, and only the runner removes it",
      change_rules.only_own_cheers(before, after, tx),
    )
    proved require kept_cheers

    tx.guard_rule(
      "only staff can set someone else's name",
      change_rules.only_own_name(before, after, tx),
    )

    tx.guard_rule(
      "nobody can take another address, and its passes",
      change_rules.only_true_addresses(before, after, tx),
    )

    tx.guard_rule(
      "nobody's limit on times depends on what someone else does",
      change_rules.only_own_limit(before, after, tx),
    )

    tx.guard_rule(
      "nobody can log a time that hasn't come yet",
      change_rules.only_past_times(before, after, tx),
    )
  }

  // These are also tested on the saved rows when a new release starts.
  fn invariants(before: State, after: State, edit checks: saved_state.Checks) {
    checks.guard_rule(
      "every entry is at a marker of its race",
      row_rules.entries_are_at_markers(before, after),
    )

    checks.guard_rule(
      "restarts are in order, and the finish is no camp",
      row_rules.camps_are_sound(before, after),
    )

    checks.guard_rule("nothing outlives its race", row_rules.rows_have_races(before, after))
  }
}

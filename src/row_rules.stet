// What has to be true of the saved rows, whoever changed them. Each function looks only at what
// differs between two States, and `State.invariants` refuses the change if any returns false.
import server/private_rows
import /share/stages
import ./model/entry { Entry }
import ./model/race { Race }
import ./state { State }

// Each entry also has to be filed under its own author and id.
pub fn entries_are_at_markers(before: State, after: State) -> Bool {
  State { races, entries, .. } = after
  are_filed = entries.all_changes(before.entries, ((race_id, author_id, id), _, saved) => {
    stored = saved else return true
    stored.read(private_rows.read_as(race_id)) is some(logged)
      and (logged.author_id, logged.id) == (author_id, id)
      and is_at_marker(races.get(race_id), logged)
  })

  markers_stay = races.all_changes(before.races, (id, _, changed) => {
    entries.all().under(id).values().all(stored => {
      stored.read(private_rows.read_as(id)) is some(logged) and is_at_marker(changed, logged)
    })
  })

  are_filed and markers_stay
}

fn is_at_marker(its_race: Race?, logged: Entry) -> Bool {
  its_race is some(found) and found.marker(logged.sighting.marker_id) is not none
}

pub fn camps_are_sound(before: State, after: State) -> Bool {
  after.races.all_changes(before.races, (_, _, saved) => {
    changed = saved else return true
    stages.first_flaw(changed.details.start, changed.markers) is none
  })
}

// Entries aren't here, since one that's at a marker has a race.
pub fn rows_have_races(before: State, after: State) -> Bool {
  State { races, passes, overruled, stretches, cheers, .. } = after
  have_races = passes.all_changes(
    before.passes,
    (key, _, saved) => saved is none or races.has(key.0),
  )
    and stretches.all_changes(
      before.stretches,
      (key, _, saved) => saved is none or (races.has(key.0) and saved?.owner == key.0),
    )
    and overruled.all_changes(
      before.overruled,
      (key, _, saved) => saved is none or races.has(key.0),
    )
    and cheers.all_changes(before.cheers, (key, _, saved) => saved is none or races.has(key.0))
  none_left = races.all_changes(before.races, (id, _, _) => {
    races.has(id)
      or passes.count_under(id)
          + overruled.count_under(id)
          + stretches.count_under(id)
          + cheers.count_under(id)
        == 0
  })

  have_races and none_left
}

// These tests break each rule on purpose. The mutations never do, so nothing else would notice if a
// rule were weakened or removed.
import /share/course
import /share/race_time { march }
import ./model/race { RaceDetails }

fn race_of(runner_id: Str) -> Race {
  Race {
    runner_id,
    details: RaceDetails { name: "Dunes", start: march("01 06:00"), utc_offset: 0 },
    markers: course.evenly_marked(30.0, 10.0) else never,
  }
}

// Ann is running the race "dunes".
fn sample_state() -> State {
  var sample = State {}
  sample.races.insert("dunes", race_of("ann"))
  sample
}

// Returns whether the rules let `user_id` make this edit at noon on 1 March.
fn is_allowed(user_id: Str, role: Int = 0, make_edit: fn(edit State)) -> Bool {
  (before, noon) = (sample_state(), Moment.from_seconds(march("01 12:00").minute * 60))
  var after = copy before, tx = saved_state.fake_tx(user_id, noon, role)
  make_edit(edit after)
  saved_state.run_rules(before, after, edit tx)
  tx.broken_rule is none
}

test "only staff can set someone else's name" {
  expect is_allowed("ann", db => db.names.put("ann", "Ann"))
  expect not is_allowed("bo", db => db.names.put("ann", "Ann"))
  expect is_allowed("bo", Role.staff.rank(), db => db.names.put("ann", "Ann"))
}

test "only its runner can change a race" {
  expect is_allowed("bo", db => db.races.put("other", race_of("bo")))
  expect not is_allowed("bo", db => db.races.put("other", race_of("ann")))
  expect not is_allowed(each("ann", "bo"), db => db.races.put("dunes", race_of("bo")))
  expect not is_allowed("bo", Role.admin.rank(), db => db.races.remove("dunes"))
}

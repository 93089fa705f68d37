import /share/race_time { march }
import /share/span { span_of }
import ./pass { Terms }

// Mum's pass has a delay of an hour, and its last day is the 2nd.
fn mums_lens(now: Str, stretches: List<Stretch> = []) -> Lens {
  last_day = march("02 00:00").date()
  terms = Terms { name: "Mum", kind: :family, delay: 60, last_day, shows_notes: true }
  Lens(Pass { id: "mum", terms }, stretches, march(now))
}

fn hiding(from: Str, until: Str, open_to: List<Text> = []) -> Stretch {
  Stretch { span: span_of(from, until), reason: "", open_to }
}

test "a time is shared once the whole delay has passed" {
  expect mums_lens("01 10:59").visibility(march("01 10:00")) is :delayed
  expect mums_lens("01 11:00").visibility(march("01 10:00")) is :shared
}

test "a pass lasts until the end of its last day" {
  expect mums_lens("02 23:59").visibility(march("01 10:00")) is :shared
  expect mums_lens("03 00:00").visibility(march("01 10:00")) is :pass_ended
}

test "overlapping and nested stretches hide every minute from the first to the last" {
  lens = mums_lens("02 12:00", [
    hiding("01 04:00", "01 07:00"),
    hiding("01 02:00", "01 05:00"),
    hiding("01 04:30", "01 04:45"),
  ])

  for minute in march("01 02:00").minute..=march("01 07:00").minute {
    expect lens.visibility(RaceTime { minute }) is :private
  }

  expect lens.visibility(march(each("01 01:59", "01 07:01"))) is :shared
}

test "a stretch that's open to someone makes no hole in one that isn't" {
  lens = mums_lens("02 12:00", [
    hiding("01 02:00", "01 05:00", ["mum"]),
    hiding("01 04:00", "01 07:00", ["dad"]),
  ])

  expect lens.visibility(march("01 03:59")) is :shared
  expect lens.visibility(march("01 04:00")) is :private
}

test "a pass may leave out the notes" {
  sighting = Sighting { marker_id: 1, at: march("01 02:00"), note: "Blisters" }
  var lens = mums_lens("01 12:00")
  expect lens.shared([sighting]) == [sighting]
  lens.pass.terms.shows_notes = false
  expect lens.shared([sighting]) == [Sighting { ..sighting, note: "" }]
}

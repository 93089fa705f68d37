// These tests break each rule on purpose. The mutations never do, so nothing else would notice if a
// rule were weakened or removed.
import /share/course { Camp }
import /share/race_time { march }
import /share/span { span_of }
import ./helpers { sighting, terms_for }
import ./model/race { RaceDetails }

fn race_of(runner_id: Str) -> Race {
  Race {
    runner_id,
    details: RaceDetails { name: "Dunes", start: march("01 06:00"), utc_offset: 0 },
    markers: course.evenly_marked(30.0, 10.0) else never,
  }
}

// Ann is running the race "dunes". Bo and Cy are her crew, and Mum is family. Di's crew pass has
// ended, and Cy's is still an offer.
fn sample_state() -> State {
  var sample = State {}
  sample.races.insert("dunes", race_of("ann"))
  for name in ["bo", "cy", "di", "mum"] {
    var terms = terms_for(name, if name == "mum" { :family } else { :crew })
    if name == "di" { terms.last_day = terms.last_day.plus_days(-2) else never }
    sample.addresses.insert(name, "{name}@example.com")
    sample.passes.insert(("dunes", "{name}@example.com"), Pass {
      id: name,
      terms,
      is_offer: name == "cy",
    })
  }

  put_entry(edit sample, "bo", 1, "01 07:00")
  sample.overruled.insert(("dunes", "bo"), 1)
  sample.stretches.insert(("dunes", "night"), night())
  put_cheer(edit sample, "mum", "first")
  sample
}

fn put_cheer(edit db: State, sender_id: Str, id: Str = "new") {
  db.cheers.put(("dunes", sender_id, id), Private("dunes", Cheer {
    text: "Go!",
    sent_at: Moment.epoch(),
  }))
}

fn night() -> Private<Stretch> {
  Private("dunes", Stretch { span: span_of("01 20:00", "02 05:00"), reason: "", open_to: [] })
}

fn put_entry(edit db: State, author_id: Str, marker_id: Int = 2, at: Str = "01 12:00") {
  db.put_entry("dunes", Entry { id: "first", author_id, sighting: sighting(marker_id, at) })
}

// Returns whether the rules let `user_id` make this edit at noon on 1 March.
fn is_allowed(user_id: Str, role: Int = 0, make_edit: fn(edit State)) -> Bool {
  (before, noon) = (sample_state(), Moment.from_seconds(march("01 12:00").minute * 60))
  var after = copy before, tx = saved_state.fake_tx(user_id, noon, role)
  make_edit(edit after)
  saved_state.run_rules(before, after, edit tx)
  tx.broken_rule is none
}

test "only staff can set someone else's name" {
  expect is_allowed("ann", db => db.names.put("ann", "Ann"))
  expect not is_allowed("bo", db => db.names.put("ann", "Ann"))
  expect is_allowed("bo", Role.staff.rank(), db => db.names.put("ann", "Ann"))
}

test "only its runner can change a race" {
  expect is_allowed("bo", db => db.races.put("other", race_of("bo")))
  expect not is_allowed("bo", db => db.races.put("other", race_of("ann")))
  expect not is_allowed(each("ann", "bo"), db => db.races.put("dunes", race_of("bo")))
  expect not is_allowed("bo", Role.admin.rank(), db => db.races.remove("dunes"))
}

test "nobody can take another address, and its passes" {
  expect not is_allowed("mum", db => db.addresses.put("mum", "bo@example.com"))
}

// `is_allowed` gives nobody an account, so this makes its own.
test "someone's address goes only with their account, since their passes would go too" {
  var joining = saved_state.fake_tx("", Moment.epoch()), before = sample_state()
  before.addresses.clear()
  mum = members.add_account(edit joining, "mum@example.com", members.no_password(), database)
  bo = members.add_account(edit joining, "Bo@example.com", members.no_password(), database)
  for id in [mum.id, bo.id] { before.add_person(joining, id, "Someone") }

  var tx = saved_state.fake_tx(each(mum.id, bo.id), Moment.epoch()), after = copy before
  tx.members = joining.members
  keeps_account = each(true, false)
  if not keeps_account {
    members.remove_account(edit tx, bo.id, members.allowed_by_app(), database)
  }

  after.addresses.remove(bo.id)
  saved_state.run_rules(before, after, edit tx)
  expect tx.broken_rule?.text()
    == if keeps_account { some("nobody can take another address, and its passes") } else { none }
}

test "a pass is up to the runner, unless its holder follows or hands it back" {
  user_id = each("ann", "bo", "mum")
  holder = each("mum", "new")
  key = ("dunes", "{holder}@example.com")
  promoted = Pass { id: "mum", terms: terms_for("mum", :crew), is_offer: holder == "new" }
  expect is_allowed(user_id, db => db.passes.put(key, promoted)) == (user_id == "ann")
  expect is_allowed(user_id, db => db.passes.remove(("dunes", "bo@example.com")))
    == (user_id is "ann" | "bo")
}

test "only its holder follows a pass, and they can change nothing else about it" {
  user_id = each("ann", "bo", "cy")
  key = ("dunes", "cy@example.com")
  followed = Pass { id: "cy", terms: terms_for("cy", :crew), is_offer: false }
  expect is_allowed(user_id, db => db.passes.put(key, followed)) == (user_id == "cy")

  changed =
    each(Pass { ..followed, id: "bo" }, Pass { ..followed, terms: terms_for("cy", :crew, 5) })
  expect not is_allowed(user_id, db => db.passes.put(key, changed))
}

test "the runner can't choose whether someone follows her race" {
  (holder, is_offer) = (each("bo", "cy", "new"), each(true, false))
  id = each(holder, "another")
  pass = Pass { id, terms: terms_for(holder, :sponsor), is_offer }
  is_followed_already = id == "bo"
  expect is_allowed("ann", db => db.passes.put(("dunes", "{holder}@example.com"), pass))
    == (is_offer != is_followed_already)
}

test "a time is changed only by the runner, or by its author on the crew" {
  user_id = each("ann", "bo", "cy", "di", "mum", "mal")
  expect is_allowed(user_id, db => put_entry(edit db, user_id)) == (user_id is "ann" | "bo" | "cy")
  bos = Entry { id: "first", author_id: "bo", sighting: sighting(1, "01 07:00") }
  expect is_allowed(user_id, db => db.remove_entry("dunes", bos, user_id))
    == (user_id is "ann" | "bo")
}

test "nobody's limit on times depends on what someone else does" {
  expect not is_allowed("ann", db => db.entries.remove(("dunes", "bo", "first")))
  expect not is_allowed(each("ann", "bo"), db => db.overruled.put(("dunes", "bo"), each(0, 2)))
}

test "nobody can log a time in someone else's name" {
  expect not is_allowed(each("ann", "cy"), db => put_entry(edit db, "bo"))
}

test "nobody can log a time that hasn't come yet" {
  expect not is_allowed("ann", db => put_entry(edit db, "ann", at: "01 12:01"))
}

test "every entry is at a marker of its race" {
  expect not is_allowed("ann", db => put_entry(edit db, "ann", marker_id: 4))

  (full, removed_id) = (race_of("ann"), each(1, 2))
  shorter = Race { ..full, markers: full.markers.filter(marker => marker.id != removed_id) }
  expect is_allowed("ann", db => db.races.put("dunes", shorter)) == (removed_id == 2)
}

test "restarts are in order, and the finish is no camp" {
  (index, restart) = (each(0, 2), each("01 06:00", "01 06:01", "02 05:59", "02 06:00", "02 06:01"))
  var staged = race_of("ann")
  staged.markers[1].camp = Camp { restart: march("02 06:00") }
  staged.markers[index].camp = Camp { restart: march(restart) }
  expect is_allowed("ann", db => db.races.put("dunes", staged))
    == (index == 0 and restart is "01 06:01" | "02 05:59")
}

test "nothing outlives its race" {
  left = each("nothing", "entries", "overruled", "passes", "stretches", "cheers")
  is_deleted = is_allowed("ann", db => {
    db.races.remove("dunes")
    if left != "entries" { db.entries.clear() }
    if left != "overruled" { db.overruled.clear() }
    if left != "passes" { db.passes.clear() }
    if left != "stretches" { db.stretches.clear() }
    if left != "cheers" { db.cheers.clear() }
  })

  expect is_deleted == (left == "nothing")
}

test "only the runner can change what's private" {
  user_id = each("ann", "bo", "mum")
  expect is_allowed(user_id, db => db.stretches.put(("dunes", "new"), night()))
    == (user_id == "ann")
  expect is_allowed(user_id, db => db.stretches.remove(("dunes", "night"))) == (user_id == "ann")
}

test "a cheer is from a follower, and only the runner removes it" {
  user_id = each("ann", "mum", "di", "mal")
  expect is_allowed(user_id, db => put_cheer(edit db, user_id)) == (user_id == "mum")
  expect is_allowed(user_id, db => db.cheers.clear()) == (user_id == "ann")
  expect not is_allowed(user_id, db => put_cheer(edit db, "bo"))
}

test "ids don't show the order that they were made in, so they can't count hidden rows" {
  var tx = saved_state.fake_tx("ann", Moment.epoch(), 0), ids = List<Text>()
  for _ in 0..20 { ids.push(new_id(edit tx)) }
  expect Set.of(ids).size == 20 and ids != ids.sorted()
}

// A made-up race that's under way, for trying things out.
import server/backend { Tx, User }
import server/private_rows { Private }
import /share/course { Distance, Marker }
import /share/race_time { RaceTime, minutes_a_day }
import /share/span { Span }
import ./model/entry { Entry, Sighting }
import ./model/pass { Delay, Pass, PassKind, Terms }
import ./model/race { Race, RaceDetails }
import ./model/stretch { Stretch }
import ./races
import ./state { State }

// `minutes` is when she passes it, from the start.
table Stop    | title: Str       | km: Distance | minutes: Int | note: Str {
  dunes       | "Erg Chebbi"     | 14.0         | 118          | "Over the big dunes before the heat."
  village     | "Taouz"          | 31.5         | 275          | ""
  river       | "Oued Ziz"       | 48.0         | 462          | "41 °C. Two liters, salt, and off again."
  oasis       | "Ouzina"         | 66.0         | 668          | ""
  camp        | "Ramlia camp"    | 85.0         | 880          | "Blisters taped. Asleep in five minutes."
  pass        | "Jebel El Otfal" | 104.5        | 1452         | "Sunrise on the ridge, and singing."
  lake        | "Lake Maider"    | 123.0        | 1655         | ""
  ruins       | "Ba Hallou"      | 141.0        | 1868         | "A sandstorm. Walked it out with two others."
  well        | "Hassi Fougani"  | 160.0        | 2085         | ""
  second_camp | "Oum Jrane camp" | 178.5        | 2310         | "Tired, but eating well."
  plateau     | "Tissemoumine"   | 200.0        | 2900         | ""
  finish      | "Zagora"         | 220.0        | 3150         | ""
}

// Nobody can have an address at example.org, so nobody holds these passes.
table Holder | title: Str         | kind: PassKind | delay: Delay {
  youssef    | "Youssef"          | :crew          | 0
  mum        | "Mum"              | :family        | 30
  atlas      | "Atlas Trail Gear" | :sponsor       | 360
}

// Returns the new race's id.
export mutation create(user: User, edit db: State, edit tx: Tx) -> Text {
  races.check_room_for_another(db, user)
  (race_id, now) = (state.new_id(edit tx), race_time.read_clock(0, tx.now))
  six_yesterday = (now.minute / minutes_a_day - 1) * minutes_a_day + 6 * 60
  start = RaceTime.at_minute(six_yesterday) else panic("the clock is set")

  db.races.insert(race_id, sample_race(user.id, start))
  for stop in Stop.all {
    sighting = Sighting { marker_id: Int(stop), at: after(start, stop.minutes), note: stop.note }
    if sighting.at <= now {
      db.put_entry(race_id, Entry { id: stop.name, author_id: user.id, sighting })
    }
  }

  for holder in Holder.all {
    db.passes.insert((race_id, "{holder.name}@example.org"), pass_for(holder, start))
  }

  db.stretches.put((race_id, "doctor"), Private(race_id, hiding(start, 860, 930, "Medical tent", [
    "youssef",
  ])))
  db.stretches.put((race_id, "night"), Private(race_id, hiding(start, 900, 1260, "Night camp", [
    "mum", "youssef",
  ])))
  race_id
}

fn sample_race(runner_id: Str, start: RaceTime) -> Race {
  Race {
    runner_id,
    details: RaceDetails { name: "Merzouga to Zagora (sample)", start, utc_offset: 0 },
    markers: Stop.all.map(stop => Marker { id: Int(stop), name: stop.title, km: stop.km }),
  }
}

fn pass_for(holder: Holder, start: RaceTime) -> Pass {
  terms = Terms {
    name: holder.title,
    kind: holder.kind,
    delay: holder.delay,
    last_day: after(start, 14 * minutes_a_day).date(),
    shows_notes: holder.kind is not :sponsor,
  }

  Pass { id: holder.name, terms, is_offer: true }
}

fn hiding(start: RaceTime, from: Int, until: Int, reason: Str, open_to: List<Text>) -> Stretch {
  Stretch { span: Span { from: after(start, from), until: after(start, until) }, reason, open_to }
}

fn after(start: RaceTime, minutes: Int) -> RaceTime { RaceTime { minute: start.minute + minutes } }

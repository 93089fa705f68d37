// The first screen waits for every card, so a race's card has to be small, whatever is in the race.
import server/scenarios
import /share/course
import ./account { joined }
import ./following
import ./helpers { follow, give_pass, log_time, new_race }
import ./main { play }
import ./model/pass { PassKind }
import ./races

type MarkerCount = Int where 1 <= it <= 200
type Hour = Int where 1 <= it <= 8
type NoteSize = Int where 0 <= it <= 499

data Logged { marker_id: MarkerCount, hour: Hour, note_size: NoteSize }
type Log = List<Logged> where it.size <= 8

// With names as short as these, that's room for all that a card shows.
const card_bytes = 400

test "a race's card is small, for its runner and for a follower" (
  marker_count: MarkerCount,
  log: Log,
  kind: PassKind,
) with scenarios {
  set_time_limit(5m)
  play(() => {
    (ann, bo) = (joined("ann"), joined("bo"))
    race_id = new_race(ann, km: course.Km.units(marker_count * 10), spacing: 1.0)
    _ = give_pass(ann, race_id, "bo", kind)
    for number, it in log {
      (marker_id, note) = (min(it.marker_id, marker_count), "{number}" + "!".repeat(it.note_size))
      author = if kind is :crew { copy bo } else { copy ann }
      _ = log_time(author, race_id, marker_id, "01 0{it.hour}:00", note)
    }

    follow(bo, race_id)
    for reply in [ann.post_call(Server.races.mine()), bo.post_call(Server.following.all())] {
      expect reply.contains("Dune Dash") and reply.body.size <= card_bytes
    }
  })
}

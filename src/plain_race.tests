// Plays generated races on the server and on plain lists, and compares what the follower is sent.
// The proofs start from the saved rows, so this checks that each mutation saves what was asked.
import calls { Edit, Seen }
import server/scenarios { TestClient, kill, start }
import /share/race_time { RaceTime, march }
import /share/span { Span }
import ./account { joined }
import ./entries
import ./following
import ./helpers { address_of, camp_change, follow, hide, new_race, set_camp, set_clock, terms_for }
import ./main { play }
import ./model/entry { Sighting }
import ./model/marks { Mark }
import ./model/pass { PassKind, Terms }
import ./model/progress
import ./model/race { Race }
import ./offers
import ./passes
import ./preview
import ./races
import ./stretches { StretchDetails }

with scenarios

// With whole hours, a time often falls on the very edge of a delay or a stretch.
type Hour = Int where 1 <= it <= 8
type Hours = Int where 0 <= it <= 3
type MarkerId = Int where 1 <= it <= 5
type Restart = Int where 0 <= it <= 10

data Grant { kind: PassKind, delay: Hours, shows_notes: Bool }
data Hiding { from: Hour, length: Hours, is_open_to_bo: Bool }

// Bo follows, and logs if he's on the crew. The rest are all Ann's.
type Step =
  | log(MarkerId, Hour)
  | ann_logs(MarkerId, Hour)
  | correct_oldest(MarkerId, Hour)
  | remove_oldest
  | hide(Hiding)
  | change_oldest_stretch(Hiding)
  | remove_oldest_stretch
  | change_pass(Grant)
  | replace_pass(Grant)
  | set_camp(MarkerId, Restart?)
  | follow
  | put_clock_ahead(Hours)
  | restart

type Steps = List<Step> where it.size <= 10

data Logged { id: Text, is_bos: Bool, sighting: Sighting }
data Marked { id: Text, details: StretchDetails }

data PlainRace {
  id: Text,
  pass_id: Text,
  terms: Terms,
  is_followed: Bool = false,
  hour_now: Int = 9,
  log: List<Logged> = [],
  marked: List<Marked> = [],
  restart_hours: List<Int?> = [none, none, none, none, none],  // by marker
}

test "whatever is logged, hidden or changed, Bo is sent what plain lists say" (
  first: Grant,
  steps: Steps,
) {
  set_time_limit(5m)
  play(() => {
    (ann, bo) = (joined("ann"), joined("bo"))
    (id, terms) = (new_race(ann), terms_of(first))
    var plain = PlainRace {
      id,
      terms,
      pass_id: ann.send(Server.passes.give(id, address_of("bo"), terms)),
    }

    for marker_id in 1..=4 { plain.take_step(ann, bo, :log(marker_id, 2 * marker_id)) }
    plain.take_step(ann, bo, :hide(Hiding { from: 3, length: 1, is_open_to_bo: true }))

    for step in steps {
      plain.take_step(ann, bo, step)
      plain.compare(ann, bo)
    }
  })
}

fn PlainRace.take_step(edit self, ann: TestClient, bo: TestClient, step: Step) {
  match step {
    :log(marker_id, hour) | :ann_logs(marker_id, hour) => {
      is_bos = step is :log(_, _) and @terms.kind is :crew
      sighting = sighting_at(marker_id, hour)
      logging = Server.entries.log(@id, sighting)
      id = if is_bos { bo.send(logging) } else { ann.send(logging) }
      @log.push(Logged { id, is_bos, sighting })
    }
    :correct_oldest(marker_id, hour) => if not @log.is_empty() {
      (was, sighting) = (@log.remove(0), sighting_at(marker_id, hour))
      _ = ann.send(Server.entries.correct(@id, was.id, Edit.of(was.sighting, sighting)))
      @log.push(Logged { id: was.id, is_bos: was.is_bos and sighting == was.sighting, sighting })
    }
    :remove_oldest => if not @log.is_empty() {
      was = @log.remove(0)
      ann.send(Server.entries.remove(@id, was.id, Seen.of(was.sighting)))
    }
    :hide(hiding) => {
      details = @details_of(hiding)
      @marked.push(Marked { id: ann.send(Server.stretches.add(@id, details)), details })
    }
    :change_oldest_stretch(hiding) => if not @marked.is_empty() {
      (was, details) = (@marked.remove(0), @details_of(hiding))
      _ = ann.send(Server.stretches.change(@id, was.id, Edit.of(was.details, details)))
      @marked.push(Marked { id: was.id, details })
    }
    :remove_oldest_stretch => if not @marked.is_empty() {
      was = @marked.remove(0)
      ann.send(Server.stretches.remove(@id, was.id, Seen.of(was.details)))
    }
    :change_pass(grant) => {
      _ = ann.send(Server.passes.change(@id, @pass_id, Edit.of(@terms, terms_of(grant))))
      @terms = terms_of(grant)
    }
    :replace_pass(grant) => {
      ann.send(Server.passes.take_back(@id, @pass_id, Seen.of(@terms)))
      new_id = ann.send(Server.passes.give(@id, address_of("bo"), terms_of(grant)))
      expect new_id != @pass_id  // or it would see into the stretches that the old one could
      (@pass_id, @terms) = (new_id, terms_of(grant))
      @is_followed = false
    }
    :set_camp(marker_id, hour) => {
      var hours = copy @restart_hours
      hours[marker_id - 1] = hour
      starts = [0] + hours.filter_map(it => it)
      is_sound =
        hours[4] is none and starts == starts.sorted() and Set.of(starts).size == starts.size

      restart = hour.map(it => "01 {it.zero_pad(2)}:00")
      reply = ann.post_call(camp_change(ann, @id, marker_id, restart))
      expect reply.status() == if is_sound { 200 } else { 400 }
      if is_sound { @restart_hours = hours }
    }
    :follow => {
      follow(bo, @id)
      @is_followed = true
    }
    :put_clock_ahead(hours) => {
      set_clock(ann, @id, hours * 60)
      @hour_now = 9 + hours
    }
    :restart => {
      kill()
      start([])
    }
  }
}

// `measure` has its own proofs, so this only works out which times it should be given.
fn PlainRace.compare(self, ann: TestClient, bo: TestClient) {
  unhidden = @log.filter(it => not @is_private(it.sighting.at))
  var shown = List<Sighting>()
  for it in unhidden {
    if it.sighting.at.minute + @terms.delay > at_hour(@hour_now).minute { continue }
    shown.push(if @terms.shows_notes { it.sighting } else { Sighting { ..it.sighting, note: "" } })
  }

  (sent, setup) = (bo.send(Server.following.one(@id)), ann.send(Server.races.setup(@id)))
  diary = sent.diary else panic("his pass hasn't ended")
  expect diary.setup.markers.map(it => it.camp?.restart)
    == @restart_hours.map(hour => hour.map(it => at_hour(it)))
  course = Race { runner_id: "ann", details: setup.details, markers: setup.markers }
  expect diary.progress == progress.measure(course, shown)
  expect diary.own_entries.map(it => it.sighting).sorted()
    == unhidden.filter(it => it.is_bos and @terms.kind is :crew).map(it => it.sighting).sorted()

  known = shown + diary.own_entries.map(it => it.sighting)
  for it in diary.own_entries { expect it.standing == @mark_of(it.sighting, known) }
  for it in ann.send(Server.entries.list(@id)) {
    expect it.standing == @mark_of(it.sighting, @log.map(logged => logged.sighting))
  }

  (cards, offered) = (bo.send(Server.following.all()), bo.send(Server.offers.list()))
  expect (cards.size, offered.size) == if @is_followed { (1, 0) } else { (0, 1) }

  previewed = ann.send(Server.preview.of_pass(@id, @pass_id))
  expect previewed.seen == sent
  expect previewed.tally == preview.Tally {
    logged: @log.size,
    shared: shown.size,
    delayed: unhidden.size - shown.size,
    private: @log.size - unhidden.size,
  }
}

fn PlainRace.mark_of(self, time: Sighting, known: [Sighting]) -> Mark {
  if not @is_in_stage(time) { return :outside_stage }
  best = all_series(known.filter(it => @is_in_stage(it)), 0, at_hour(0))
      .min_by(series => (-series.size, series.map(it => (it.at.minute, -it.marker_id))))
    else never
  counted = best.first_where(it => it.marker_id == time.marker_id) else return :out_of_line
  if counted.at == time.at { :counted } else { :spare }
}

// Every series that goes on from that marker and time, each with its last time first.
fn all_series(times: [Sighting], marker_id: Int, at: RaceTime) -> List<List<Sighting>> {
  var found: List<List<Sighting>> = [[]]
  for next in times.filter(it => it.marker_id > marker_id and it.at > at) {
    for onward in all_series(times, next.marker_id, next.at) { found.push(onward + [next]) }
  }

  found
}

fn PlainRace.is_in_stage(self, time: Sighting) -> Bool {
  began = @restart_hours[..time.marker_id - 1].filter_map(it => it).last() else 0
  next = @restart_hours[time.marker_id - 1..].filter_map(it => it).first() else 23
  at_hour(began) < time.at <= at_hour(next)
}

fn PlainRace.is_private(self, at: RaceTime) -> Bool {
  @marked.any(
    it => it.details.span.from <= at <= it.details.span.until
      and not it.details.open_to.has(@pass_id)
  )
}

fn PlainRace.details_of(self, hiding: Hiding) -> StretchDetails {
  StretchDetails {
    span: Span { from: at_hour(hiding.from), until: at_hour(hiding.from + hiding.length) },
    open_to: if hiding.is_open_to_bo { [@pass_id] } else { [] },
  }
}

fn terms_of(grant: Grant) -> Terms {
  Terms { ..terms_for("bo", grant.kind, grant.delay * 60), shows_notes: grant.shows_notes }
}

fn sighting_at(marker_id: Int, hour: Int) -> Sighting {
  Sighting { marker_id, at: at_hour(hour), note: "Seen at {hour}" }
}

fn at_hour(hour: Int) -> RaceTime { march("01 {hour.zero_pad(2)}:00") }

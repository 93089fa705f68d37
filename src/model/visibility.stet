// Which entries a pass allows.
import /share/race_time { RaceTime }
import /share/span { Span }
import ./entry { Sighting }
import ./pass { Pass }
import ./progress
import ./race { Race }
import ./stretch { Stretch }

pub type Visibility = shared | delayed | private | pass_ended

// All that decides what one follower may see at one moment.
pub data Lens { pass: Pass, hidden: List<Span>, now: RaceTime }

// A stretch can list hundreds of passes, so this reads each list once, and not once for each time.
pub fn Lens.new(pass: Pass, stretches: [Stretch], now: RaceTime) -> Lens {
  hidden = stretches.filter(it => it.is_hidden_from(pass.id)).map(it => it.span)
  Lens { pass, hidden, now }
}

pub fn Lens.visibility(self, at: RaceTime) -> Visibility {
  if not @pass.is_current(@now) { return :pass_ended }
  if @hidden.any(it => it.covers(at)) { return :private }
  if at.minute + @pass.terms.delay > @now.minute { :delayed } else { :shared }
}

// The rule as the brief gives it, written out without the helpers that the code uses.
pub spec fn allows(lens: Lens, at: RaceTime) -> Bool {
  lens.now.minute < (lens.pass.terms.last_day.day_number() + 1) * 24 * 60
    and lens.now.minute - at.minute >= lens.pass.terms.delay
    and every it in lens.hidden { at.minute < it.from.minute or at.minute > it.until.minute }
}

// A pass that doesn't show notes gets just the marker and the time.
pub spec fn as_shown(pass: Pass, logged: Sighting) -> Sighting {
  if pass.terms.shows_notes {
    logged
  } else {
    Sighting { marker_id: logged.marker_id, at: logged.at }
  }
}

// The sightings that this follower's figures may use.
pub fn Lens.shared(self, sightings: [Sighting]) -> List<Sighting> {
  claim result == sightings.filter(it => allows(self, it.at)).map(it => as_shown(@pass, it))

  // Nothing gets through that shouldn't,
  claim every shown in result { allows(self, shown.at) }
  claim every shown in result { @pass.terms.shows_notes or shown.note == "" }

  // and nothing is held back that should.
  claim every logged in sightings {
    if allows(self, logged.at) {
      any shown in result {
        shown.marker_id == logged.marker_id and shown.at == logged.at
      }
    }
  }

  sightings.filter(it => @visibility(it.at) is :shared).map(it => @with_allowed_note(it))
}

fn Lens.with_allowed_note(self, sighting: Sighting) -> Sighting {
  if @pass.terms.shows_notes { sighting } else { Sighting { ..sighting, note: "" } }
}

// Wherever it comes in the log, a sighting that isn't allowed might as well not be there.
pub proof fn hidden_sighting_changes_nothing(
  lens: Lens,
  earlier: [Sighting],
  hidden: Sighting,
  later: [Sighting],
  with_it: [Sighting],
  without_it: [Sighting],
) {
  require not allows(lens, hidden.at)
  require with_it == earlier + [hidden] + later and without_it == earlier + later
  claim lens.shared(with_it) == lens.shared(without_it)
}

pub proof fn order_makes_no_difference_to_a_follower(
  race: Race,
  lens: Lens,
  typed: [Sighting],
  retyped: [Sighting],
) {
  require is_permutation(typed, retyped)
  claim if progress.measure(race, lens.shared(typed)) returns figures {
    progress.measure(race, lens.shared(retyped)) == figures
  }

  progress.order_makes_no_difference(race, lens.shared(typed), lens.shared(retyped))
}

// No minute shows between the start of one stretch and the end of another that overlaps it.
pub proof fn overlapping_stretches_hide_their_combined_span(
  pass: Pass,
  stretches: [Stretch],
  now: RaceTime,
  a: Stretch,
  b: Stretch,
  at: RaceTime,
) {
  require stretches.has(a) and not a.open_to.has(pass.id)
  require stretches.has(b) and not b.open_to.has(pass.id)
  require a.span.from.minute <= b.span.from.minute <= a.span.until.minute + 1
  require a.span.from.minute <= at.minute <= max(a.span.until.minute, b.span.until.minute)
  claim not allows(Lens(pass, stretches, now), at)
}

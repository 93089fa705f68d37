// Which entries a pass allows.
part proofs/visibility

import /share/race_time { RaceTime }
import /share/span { Span }
import ./entry { Sighting }
import ./pass { Pass }
import ./progress
import ./race { Race }
import ./stretch { Stretch }

pub type Visibility = shared | delayed | private | pass_ended

// All that decides what one follower may see at one moment.
pub data Lens { pass: Pass, hidden: List<Span>, now: RaceTime }

// A stretch can list hundreds of passes, so this reads each list once, and not once for each time.
pub fn Lens.new(pass: Pass, stretches: [Stretch], now: RaceTime) -> Lens {
  hidden = stretches.filter(it => it.is_hidden_from(pass.id)).map(it => it.span)
  Lens { pass, hidden, now }
}

pub fn Lens.visibility(self, at: RaceTime) -> Visibility {
  if not @pass.is_current(@now) { return :pass_ended }
  if @hidden.any(it => it.covers(at)) { return :private }
  if at.minute + @pass.terms.delay > @now.minute { :delayed } else { :shared }
}

// The rule as the brief gives it, written out without the helpers that the code uses.
pub spec fn allows(lens: Lens, at: RaceTime) -> Bool {
  lens.now.minute < (lens.pass.terms.last_day.day_number() + 1) * 24 * 60
    and lens.now.minute - at.minute >= lens.pass.terms.delay
    and every it in lens.hidden { at.minute < it.from.minute or at.minute > it.until.minute }
}

// A pass that doesn't show notes gets just the marker and the time.
pub spec fn as_shown(pass: Pass, logged: Sighting) -> Sighting {
  if pass.terms.shows_notes {
    logged
  } else {
    Sighting { marker_id: logged.marker_id, at: logged.at }
  }
}

// The sightings that this follower's figures may use.
pub fn Lens.shared(self, sightings: [Sighting]) -> List<Sighting> {
  claim result == sightings.filter(it => allows(self, it.at)).map(it => as_shown(@pass, it))

  // Nothing gets through that shouldn't,
  claim every shown in result { allows(self, shown.at) }
  claim every shown in result { @pass.terms.shows_notes or shown.note == "" }

  // and nothing is held back that should.
  claim every logged in sightings {
    if allows(self, logged.at) {
      any shown in result {
        shown.marker_id == logged.marker_id and shown.at == logged.at
      }
    }
  }

  sightings.filter(it => @visibility(it.at) is :shared).map(it => @with_allowed_note(it))
}

fn Lens.with_allowed_note(self, sighting: Sighting) -> Sighting {
  if @pass.terms.shows_notes { sighting } else { Sighting { ..sighting, note: "" } }
}

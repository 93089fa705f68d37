// What follows from a follower getting just what `allows` says.
part of visibility

// Wherever it comes in the log, a sighting that isn't allowed might as well not be there.
pub proof fn hidden_sighting_changes_nothing(
  lens: Lens,
  earlier: [Sighting],
  hidden: Sighting,
  later: [Sighting],
  with_it: [Sighting],
  without_it: [Sighting],
) {
  require not allows(lens, hidden.at)
  require with_it == earlier + [hidden] + later and without_it == earlier + later
  claim lens.shared(with_it) == lens.shared(without_it)
}

pub proof fn order_makes_no_difference_to_a_follower(
  race: Race,
  lens: Lens,
  typed: [Sighting],
  retyped: [Sighting],
) {
  require is_permutation(typed, retyped)
  claim if progress.measure(race, lens.shared(typed)) returns figures {
    progress.measure(race, lens.shared(retyped)) == figures
  }

  progress.order_makes_no_difference(race, lens.shared(typed), lens.shared(retyped))
}

// No minute shows between the start of one stretch and the end of another that overlaps it.
pub proof fn overlapping_stretches_hide_their_combined_span(
  pass: Pass,
  stretches: [Stretch],
  now: RaceTime,
  a: Stretch,
  b: Stretch,
  at: RaceTime,
) {
  require stretches.has(a) and not a.open_to.has(pass.id)
  require stretches.has(b) and not b.open_to.has(pass.id)
  require a.span.from.minute <= b.span.from.minute <= a.span.until.minute + 1
  require a.span.from.minute <= at.minute <= max(a.span.until.minute, b.span.until.minute)
  claim not allows(Lens(pass, stretches, now), at)
}

// Flags a corrected run that a geologist should look at again. Either it has so little or so much
// core that a number in the logs may be mistyped, or its lost core had to go where the core fits.
import ./correction { Outcome }
import ./hole { Run, length_of, measured_of, shortfall_of }
import ./marks { has_open_place }

// These limit a run's recovery, which is its pieces' measured length as a percentage of its own.
pub type MinPercent = Int where 0 <= it <= 100, "must be from 0 to 100"
pub type MaxPercent = Int where 100 <= it <= 10_000, "must be from 100 to 10000"
pub data Limits { min: MinPercent, max: MaxPercent }

// The table shows these names.
pub type Flag = low_recovery | high_recovery | broken_fit

pub fn flag_of(run: Run, outcome: Outcome, limits: Limits) -> Flag? {
  proved require if outcome is :corrected(_) { run.order is :in_order(_) }
  claim result == flag_due(run, outcome, limits)

  if outcome is :uncorrected(_) { return none }
  recovery_flag(run, limits) else if breaks_a_fit(run) { :broken_fit } else { none }
}

fn recovery_flag(run: Run, limits: Limits) -> Flag? {
  proved require run.order is :in_order(_)
  claim (result == :low_recovery) == is_under(run, limits.min)
  claim (result == :high_recovery) == is_over(run, limits.max)

  // Nothing is divided, so nothing is rounded.
  (measured, length) = (i128(run.measured_mm()), run.length_mm())
  if 100 * measured < limits.min * length { return :low_recovery }
  if 100 * measured > limits.max * length { return :high_recovery }
  none
}

// Whether the run is short and has no open place, so that its loss has to go where the core fits.
fn breaks_a_fit(run: Run) -> Bool {
  claim result == (shortfall_of(run) > 0 and not has_open_place(run))

  run.next_fits and run.pieces.all(piece => piece.fits == :yes) and run.shortfall_mm() > 0
}

// The rest of this file says when a run is flagged, for claims.

// A run is flagged just if it's corrected, and its recovery is outside the limits or else it's
// short with no open place.
pub spec fn flag_due(run: Run, outcome: Outcome, limits: Limits) -> Flag? {
  if outcome is :uncorrected(_) { return none }
  if is_under(run, limits.min) { return :low_recovery }
  if is_over(run, limits.max) { return :high_recovery }
  if shortfall_of(run) > 0 and not has_open_place(run) { :broken_fit } else { none }
}

pub spec fn is_under(run: Run, percent: Int) -> Bool {
  100 * measured_of(run) < percent * length_of(run)
}

pub spec fn is_over(run: Run, percent: Int) -> Bool {
  100 * measured_of(run) > percent * length_of(run)
}

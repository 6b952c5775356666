// Flags a run that has so little or so much core that a number in the logs may be mistyped. A run's
// recovery is its pieces' measured length, as a percentage of its block-to-block length.
import ./hole { Run, length_of, measured_of }

pub type MinPercent = Int where 0 <= it <= 100, "must be from 0 to 100"
pub type MaxPercent = Int where 100 <= it <= 10_000, "must be from 100 to 10000"
pub data Limits { min: MinPercent, max: MaxPercent }

// The table shows these names. The last is for a short run in which fits close every place.
pub type Flag = low_recovery | high_recovery | broken_fit

pub fn Limits.flag(self, run: Run) -> Flag? {
  proved require run.order is :in_order(_)
  claim (result == :low_recovery) == is_under(run, @min)
  claim (result == :high_recovery) == is_over(run, @max)

  // Nothing is divided, so nothing is rounded.
  (measured, length) = (i128(run.measured_mm()), run.length_mm())
  if 100 * measured < @min * length { return :low_recovery }
  if 100 * measured > @max * length { return :high_recovery }
  none
}

pub spec fn is_under(run: Run, percent: Int) -> Bool {
  100 * measured_of(run) < percent * length_of(run)
}

pub spec fn is_over(run: Run, percent: Int) -> Bool {
  100 * measured_of(run) > percent * length_of(run)
}

// Sums up one count over many runs of the same length, in memory that doesn't grow with them.
import ./arithmetic { Estimate, Range }
import ./bits { Length }

pub type Tally {
  length: Length,
  likely: Range,
  pub readonly exact: F64,
  pub readonly runs: Size = 0,
  pub readonly out_of_range: Size = 0,
  ones: Int = 0,
  squared_errors: F64 = 0.0,
  least_error: F64 = F64.infinity(),
  most_error: F64 = 0.0,
}

pub fn Tally.new(estimate: Estimate, length: Length) -> Tally {
  Tally { length, likely: estimate.likely_range(length), exact: estimate.exact }
}

// Takes in one run's count.
pub fn Tally.add(edit self, ones: Int) {
  measured = F64(ones) / F64(@length)
  error = (measured - @exact).abs()
  @runs += 1
  if not @likely.low <= measured <= @likely.high { @out_of_range += 1 }
  @ones += ones
  @squared_errors += error * error
  @least_error = min(@least_error, error)
  @most_error = max(@most_error, error)
}

pub fn Tally.mean(self) -> F64 { F64(@ones) / (F64(@runs) * F64(@length)) }

// The true value is between the least error and the most. Rounding could take it outside them, so
// that runs which are all off by just the tolerance would fail, or a tiny error would pass as none.
pub fn Tally.rms_error(self) -> F64 {
  (@squared_errors / F64(@runs)).sqrt().clamp(@least_error, @most_error)
}

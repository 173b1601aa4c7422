// The test that a plate's controls have to pass.
import math
import ./layout { fewest_controls }
import ./stats

// How the full-effect controls should read, beside the no-effect ones.
pub type Direction = higher | lower

pub type ControlCount = Int where it >= fewest_controls

// Below 0 the two kinds of control overlap, and no plate is above 1.
pub type ZPrimeLimit = F64 where 0.0 <= it <= 1.0

pub data Criteria {
  full_effect: Direction,
  min_controls: ControlCount,  // of each kind
  min_z_prime: ZPrimeLimit,
  min_score: F64,  // for a sample to be promising
}

// Whether both ask the same of a plate's controls. The minimum score has no part in that.
pub fn Criteria.has_same_test(self, other: Criteria) -> Bool {
  @full_effect == other.full_effect
    and @min_controls == other.min_controls
    and @min_z_prime == other.min_z_prime
}

// The readings of a plate's usable controls.
pub data Controls { no_effect: List<F64>, full_effect: List<F64> }

pub type Verdict = accepted | too_few_controls | poor_separation | reversed_controls

// How far the full-effect controls read above the no-effect ones, on average.
fn Controls.window(self) -> F64 {
  require @no_effect.size >= 1, @full_effect.size >= 1

  stats.mean(@full_effect) - stats.mean(@no_effect)
}

// The Z′ factor of Zhang, Chung and Oldenburg (1999): the share of the window that's left clear by
// three standard deviations on each side. It's none if there's no window, or no spread to measure.
pub fn Controls.z_prime(self) -> F64? {
  claim identical(result, defined_z_prime(self))

  if @no_effect.size < fewest_controls or @full_effect.size < fewest_controls { return none }
  window = @window().abs()
  if window == 0.0 { return none }
  spread = stats.standard_deviation(@no_effect) + stats.standard_deviation(@full_effect)
  1.0 - 3.0 * spread / window
}

// **The agreed test,** as README.md defines it. This shares no helper with the code that it judges,
// apart from the library's sums.
pub spec fn passes(controls: Controls, criteria: Criteria) -> Bool {
  has_enough(controls, criteria)
    and separates(controls, criteria)
    and rises_or_falls_as_agreed(controls, criteria)
}

spec fn has_enough(controls: Controls, criteria: Criteria) -> Bool {
  controls.no_effect.size >= criteria.min_controls
    and controls.full_effect.size >= criteria.min_controls
}

spec fn separates(controls: Controls, criteria: Criteria) -> Bool {
  defined_z_prime(controls) is some(z_prime) and z_prime >= criteria.min_z_prime
}

spec fn rises_or_falls_as_agreed(controls: Controls, criteria: Criteria) -> Bool {
  match criteria.full_effect {
    :higher => average(controls.full_effect) > average(controls.no_effect)
    :lower => average(controls.full_effect) < average(controls.no_effect)
  }
}

pub spec fn defined_z_prime(controls: Controls) -> F64? {
  low = controls.no_effect
  high = controls.full_effect
  if low.size < 2 or high.size < 2 { return none }
  distance = (average(high) - average(low)).abs()
  if distance == 0.0 { return none }
  1.0 - 3.0 * (deviation(low) + deviation(high)) / distance
}

spec fn average(readings: [F64]) -> F64 { math.sum(readings) / F64(readings.size) }

spec fn deviation(readings: [F64]) -> F64 {
  center = average(readings)
  squares = math.sum(readings.map(reading => (reading - center) * (reading - center)))
  (squares / F64(readings.size - 1)).sqrt()
}

pub fn judge(controls: Controls, criteria: Criteria) -> Verdict {
  claim (result is :accepted) == passes(controls, criteria)

  // A plate that fails in several ways is given the first of these reasons.
  claim (result is :too_few_controls) == not has_enough(controls, criteria)
  claim (result is :poor_separation)
    == (has_enough(controls, criteria) and not separates(controls, criteria))

  if min(controls.no_effect.size, controls.full_effect.size) < criteria.min_controls {
    return :too_few_controls
  }

  is_separated = controls.z_prime() is some(z_prime) and z_prime >= criteria.min_z_prime
  if not is_separated { return :poor_separation }

  // Z′ has no sign, so it's as good for a plate that was loaded backwards.
  direction: Direction = if controls.window() > 0.0 { :higher } else { :lower }
  if direction == criteria.full_effect { :accepted } else { :reversed_controls }
}

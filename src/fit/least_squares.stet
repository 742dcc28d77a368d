// Fits the coefficients of a given set of terms, by Levenberg-Marquardt least squares.
import extra/dual { Dual, Elementary }
import ./bounds { BoundedSteps }
import ./equations { Equations }
import ../model { Coefficients, Term, Units, relative_rate, term_count }
import ../samples { Sample, quiet_parts }

// Errors count in proportion to the rate, down to about this share of the highest rate. Without it,
// one sample of 0 would outweigh all the rest.
pub const quiet_rate = 1.0 / F64(quiet_parts)

const max_steps = 200
const least_gain = 1e-9  // A step that removes less than this share of the misfit is the last.
const first_damping = 1e-3
const max_damping = 1e12

// A sample in the model's units.
pub data Point { percent: F64, log_bandwidth: F64, log_rate: F64 }

pub fn Point.new(sample: Sample, units: Units) -> Point {
  Point {
    percent: sample.throttle,
    log_bandwidth: units.log_bandwidth(sample.bandwidth),
    log_rate: (sample.dirty_rate / units.dirty_rate + quiet_rate).ln(),
  }
}

pub fn Point.error<T: Elementary>(self, coefficients: [T; term_count]) -> T {
  rate = relative_rate(coefficients, T(@percent), @log_bandwidth)
  (rate + quiet_rate).ln() - @log_rate
}

// Only the coefficients of `terms` may be other than 0. The misfit is the mean squared error.
pub data Candidate { terms: List<Term>, coefficients: Coefficients, misfit: F64 }

pub fn Candidate.typical_error(self) -> F64 { @misfit.sqrt() }

pub fn misfit(points: [Point], coefficients: Coefficients) -> F64 {
  points.sum(point => point.error(coefficients.values).powi(2)) / F64(points.size)
}

fn linearize(points: [Point], coefficients: Coefficients) -> Equations {
  variables = Dual.variables(coefficients.values)
  var rows = [Coefficients {}; term_count], downhill = Coefficients {}
  for point in points {
    error = point.error(variables)
    slopes = Coefficients { values: error.d }
    downhill -= slopes * error.v
    for i in 0..term_count { rows[i] += slopes * error.d[i] }
  }

  Equations { rows, downhill }
}

// Returns a candidate that fits better, or none if no step finds one. The damping that worked is
// eased, and carried on to the next step.
fn Candidate.improved(self, points: [Point], edit damping: F64) -> Candidate? {
  steps = BoundedSteps(@coefficients, @terms, linearize(points, @coefficients))
  while damping <= max_damping {
    coefficients = steps.end_at(damping * F64(points.size))
    trial_misfit = misfit(points, coefficients)
    if trial_misfit < @misfit {  // This is false for a step that overflowed.
      damping = max(damping / 10.0, F64.epsilon())
      return Candidate { terms: @terms, coefficients, misfit: trial_misfit }
    }

    damping *= 10.0
  }

  none
}

// Returns the best coefficients for these terms that can be reached downhill from `start`.
pub fn refine(points: [Point], take terms: List<Term>, start: Coefficients) -> Candidate {
  var best = Candidate { terms, coefficients: start, misfit: misfit(points, start) }
  var damping = first_damping
  for _ in 0..max_steps {
    next = best.improved(points, edit damping) else break
    is_settled = next.misfit > best.misfit * (1.0 - least_gain)
    best = next
    if is_settled { break }
  }

  best
}

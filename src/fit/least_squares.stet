// Fits the coefficients of a given set of terms, by Levenberg-Marquardt least squares.
import extra/dual { Dual, Elementary }
import ../model { Coefficients, Term, Units, relative_rate, term_count }
import ../samples { Sample, quiet_parts }

// Errors count in proportion to the rate, down to about this share of the highest rate. Without it,
// one sample of 0 would outweigh all the rest.
pub const quiet_rate = 1.0 / F64(quiet_parts)

const max_steps = 200
const least_gain = 1e-9  // A step that removes less than this share of the misfit is the last.
const first_damping = 1e-3
const max_damping = 1e12

// A sample in the model's units.
pub data Point { percent: F64, log_bandwidth: F64, log_rate: F64 }

pub fn Point.new(sample: Sample, units: Units) -> Point {
  Point {
    percent: sample.throttle,
    log_bandwidth: units.log_bandwidth(sample.bandwidth),
    log_rate: (sample.dirty_rate / units.dirty_rate + quiet_rate).ln(),
  }
}

pub fn Point.error<T: Elementary>(self, coefficients: [T; term_count]) -> T {
  rate = relative_rate(coefficients, T(@percent), @log_bandwidth)
  (rate + quiet_rate).ln() - @log_rate
}

// Only the coefficients of `terms` may be other than 0. The misfit is the mean squared error.
pub data Candidate { terms: List<Term>, coefficients: Coefficients, misfit: F64 }

pub fn Candidate.typical_error(self) -> F64 { @misfit.sqrt() }

pub fn misfit(points: [Point], coefficients: Coefficients) -> F64 {
  points.sum(point => point.error(coefficients.values).powi(2)) / F64(points.size)
}

// The normal equations, `rows * step = downhill`, of the step that would be best if the errors were
// linear in the coefficients.
data Equations { rows: [Coefficients; term_count], downhill: Coefficients }

fn linearize(points: [Point], coefficients: Coefficients) -> Equations {
  variables = Dual.variables(coefficients.values)
  var rows = [Coefficients {}; term_count], downhill = Coefficients {}
  for point in points {
    error = point.error(variables)
    slopes = Coefficients { values: error.d }
    downhill -= slopes * error.v
    for i in 0..term_count { rows[i] += slopes * error.d[i] }
  }

  Equations { rows, downhill }
}

// Returns a step in the `free` coefficients alone. More damping gives a shorter and safer one. The
// damped matrix is positive definite, so elimination needs no pivoting.
fn Equations.solve(self, free: [Int], damping: F64) -> Coefficients {
  var rows = @rows, step = Coefficients {}
  for i in free {
    rows[i].values[i] += damping
    step.values[i] = @downhill.values[i]
  }

  for pivot in free {
    for i in free {
      if i == pivot { continue }
      factor = rows[i].values[pivot] / rows[pivot].values[pivot]
      rows[i] -= rows[pivot] * factor
      step.values[i] -= step.values[pivot] * factor
    }
  }

  for i in free { step.values[i] /= rows[i].values[i] }
  step
}

// Returns the equations for a step that takes from `coupling` whatever it adds to `link`.
fn Equations.tied(self) -> Equations {
  (link, coupling) = (Int(Term.link), Int(Term.coupling))
  var rows = @rows, downhill = @downhill
  rows[link] -= rows[coupling]
  for edit row in rows { row.values[link] -= row.values[coupling] }
  downhill.values[link] -= downhill.values[coupling]
  Equations { rows, downhill }
}

// Stops each coefficient at its bounds. The link's power comes before the coupling, whose bounds
// depend on it.
fn within_bounds(take coefficients: Coefficients) -> Coefficients {
  for term in Term.all {
    bounds = coefficients.bounds(term)
    coefficients.values[Int(term)] = coefficients.of(term).clamp(bounds.low, bounds.high)
  }

  coefficients
}

// A coefficient that's pressing against its bound is held there, so that the others can move.
fn Candidate.holds(self, term: Term, equations: Equations) -> Bool {
  bounds = @coefficients.bounds(term)
  (value, pull) = (@coefficients.of(term), equations.downhill.of(term))
  (value == bounds.low and pull <= 0.0) or (value == bounds.high and pull >= 0.0)
}

// Returns a candidate that fits better, or none if no step finds one. The damping that worked is
// eased, and carried on to the next step.
fn Candidate.improved(self, points: [Point], edit damping: F64) -> Candidate? {
  var equations = linearize(points, @coefficients)

  // The coupling's bound moves with the link's power, so to stay on it, it has to move too.
  is_tied = @terms.has(:coupling) and @holds(:coupling, equations)
  if is_tied { equations = equations.tied() }

  free = @terms.filter(term => not @holds(term, equations)).map(term => Int(term))
  while damping <= max_damping {
    step = equations.solve(free, damping * F64(points.size))
    var coefficients = within_bounds(@coefficients + step)
    if is_tied {
      bounds = coefficients.bounds(:coupling)
      is_high = @coefficients.of(:coupling) == @coefficients.bounds(:coupling).high
      coefficients.values[Int(Term.coupling)] = if is_high { bounds.high } else { bounds.low }
    }

    trial_misfit = misfit(points, coefficients)
    if trial_misfit < @misfit {  // This is false for a step that overflowed.
      damping = max(damping / 10.0, F64.epsilon())
      return Candidate { terms: @terms, coefficients, misfit: trial_misfit }
    }

    damping *= 10.0
  }

  none
}

// Returns the best coefficients for these terms that can be reached downhill from `start`.
pub fn refine(points: [Point], take terms: List<Term>, start: Coefficients) -> Candidate {
  var best = Candidate { terms, coefficients: start, misfit: misfit(points, start) }
  var damping = first_damping
  for _ in 0..max_steps {
    next = best.improved(points, edit damping) else break
    is_settled = next.misfit > best.misfit * (1.0 - least_gain)
    best = next
    if is_settled { break }
  }

  best
}

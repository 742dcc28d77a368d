// Fits the model to the samples, by Levenberg-Marquardt least squares.
//
// The fit starts as a straight line in the throttle, and only gains a term that the samples clearly
// call for. A term that just followed their noise would mislead beyond the sampled throttles. A few
// samples can't tell a curve from noise at all, so they keep any line that's close to them.
// Bandwidths that barely differ can't show what bandwidth does, so they count as one.
import extra/dual { Dual, Elementary }
import ./fraction { Fraction }
import ./migration { max_throttle }
import ./model { Coefficients, Model, Term, Units, relative_rate, term_count }
import ./samples { PageRate, Sample, Samples }

// A rate is quiet if it's under one part in this many of the highest, which is 1%. Errors count in
// proportion to the rate only down to about there, or one sample of 0 would outweigh all the rest.
const quiet_parts = 100
const quiet_rate = 1.0 / F64(quiet_parts)

// No term is added to explain a relative error that's smaller than this.
const negligible_error = 0.001

// With fewer samples than this, a line whose typical error is within the tolerance is the model.
const enough_samples = 12
const line_tolerance = 0.05

// Between samples, a curve may dip to this share of its lowest rate at a sampled throttle.
const deepest_dip = 0.5

const max_steps = 200
const least_gain = 1e-9  // A step that removes less than this share of the misfit is the last.
const first_damping = 1e-3
const max_damping = 1e12

// The errors are roughly relative ones, so 0.02 means 2%.
pub data Fit { model: Model, typical_error: F64, worst_error: F64 }

// This goes by the numbers as they're written, since as floats 0.57 is under 1% of 57.
pub fn is_quiet(rate: PageRate, highest: PageRate) -> Bool {
  Fraction.as_written(rate).mul_int(quiet_parts).is_below(Fraction.as_written(highest))
}

// A sample in the model's units.
data Point { percent: F64, log_bandwidth: F64, log_rate: F64 }

fn Point.error<T: Elementary>(self, coefficients: [T; term_count]) -> T {
  rate = relative_rate(coefficients, T(@percent), @log_bandwidth)
  (rate + quiet_rate).ln() - @log_rate
}

// Only the coefficients of `terms` may be other than 0. The misfit is the mean squared error.
data Candidate { terms: List<Term>, coefficients: Coefficients, misfit: F64 }

fn Candidate.typical_error(self) -> F64 { @misfit.sqrt() }

fn misfit(points: [Point], coefficients: Coefficients) -> F64 {
  points.sum(point => point.error(coefficients.values).powi(2)) / F64(points.size)
}

// The normal equations, `rows * step = downhill`, of the step that would be best if the errors were
// linear in the coefficients.
data Equations { rows: [Coefficients; term_count], downhill: Coefficients }

fn linearize(points: [Point], coefficients: Coefficients) -> Equations {
  variables = Dual.variables(coefficients.values)
  var rows = [Coefficients {}; term_count], downhill = Coefficients {}
  for point in points {
    error = point.error(variables)
    slopes = Coefficients { values: error.d }
    downhill -= slopes * error.v
    for i in 0..term_count { rows[i] += slopes * error.d[i] }
  }

  Equations { rows, downhill }
}

// Returns a step in the `free` coefficients alone. More damping gives a shorter and safer one. The
// damped matrix is positive definite, so elimination needs no pivoting.
fn Equations.solve(self, free: [Int], damping: F64) -> Coefficients {
  var rows = @rows, step = Coefficients {}
  for i in free {
    rows[i].values[i] += damping
    step.values[i] = @downhill.values[i]
  }

  for pivot in free {
    for i in free {
      if i == pivot { continue }
      factor = rows[i].values[pivot] / rows[pivot].values[pivot]
      rows[i] -= rows[pivot] * factor
      step.values[i] -= step.values[pivot] * factor
    }
  }

  for i in free { step.values[i] /= rows[i].values[i] }
  step
}

// Returns the equations for a step that takes from `coupling` whatever it adds to `link`.
fn Equations.tied(self) -> Equations {
  (link, coupling) = (Int(Term.link), Int(Term.coupling))
  var rows = @rows, downhill = @downhill
  rows[link] -= rows[coupling]
  for edit row in rows { row.values[link] -= row.values[coupling] }
  downhill.values[link] -= downhill.values[coupling]
  Equations { rows, downhill }
}

// Stops each coefficient at its bounds. The link's power comes before the coupling, whose bounds
// depend on it.
fn within_bounds(take coefficients: Coefficients) -> Coefficients {
  for term in Term.all {
    bounds = coefficients.bounds(term)
    coefficients.values[Int(term)] = coefficients.of(term).clamp(bounds.low, bounds.high)
  }

  coefficients
}

// A coefficient that's pressing against its bound is held there, so that the others can move.
fn Candidate.holds(self, term: Term, equations: Equations) -> Bool {
  bounds = @coefficients.bounds(term)
  (value, pull) = (@coefficients.of(term), equations.downhill.of(term))
  (value == bounds.low and pull <= 0.0) or (value == bounds.high and pull >= 0.0)
}

// Returns a candidate that fits better, or none if no step finds one. The damping that worked is
// eased, and carried on to the next step.
fn Candidate.improved(self, points: [Point], edit damping: F64) -> Candidate? {
  var equations = linearize(points, @coefficients)

  // The coupling's bound moves with the link's power, so to stay on it, it has to move too.
  is_tied = @terms.has(:coupling) and @holds(:coupling, equations)
  if is_tied { equations = equations.tied() }

  free = @terms.filter(term => not @holds(term, equations)).map(term => Int(term))
  while damping <= max_damping {
    step = equations.solve(free, damping * F64(points.size))
    var coefficients = within_bounds(@coefficients + step)
    if is_tied {
      bounds = coefficients.bounds(:coupling)
      is_high = @coefficients.of(:coupling) == @coefficients.bounds(:coupling).high
      coefficients.values[Int(Term.coupling)] = if is_high { bounds.high } else { bounds.low }
    }

    trial_misfit = misfit(points, coefficients)
    if trial_misfit < @misfit {  // This is false for a step that overflowed.
      damping = max(damping / 10.0, F64.epsilon())
      return Candidate { terms: @terms, coefficients, misfit: trial_misfit }
    }

    damping *= 10.0
  }

  none
}

fn refine(points: [Point], take terms: List<Term>, start: Coefficients) -> Candidate {
  var best = Candidate { terms, coefficients: start, misfit: misfit(points, start) }
  var damping = first_damping
  for _ in 0..max_steps {
    next = best.improved(points, edit damping) else break
    is_settled = next.misfit > best.misfit * (1.0 - least_gain)
    best = next
    if is_settled { break }
  }

  best
}

// Lower is better. This is the Bayesian information criterion, with twice the usual price on a
// term.
fn Candidate.score(self, sample_count: Int) -> F64 {
  count = F64(sample_count)
  count * (@misfit + negligible_error.powi(2)).ln() + 2.0 * F64(@terms.size) * count.ln()
}

// Returns a curve that starts at the highest sample, and falls to 0 if its terms let it.
fn first_guess(terms: [Term]) -> Coefficients {
  var guess = Coefficients {}
  if not terms.has(:guest) {
    guess.values[Int(Term.baseline)] = 1.0
    return guess
  }

  saturation = if terms.has(:saturation) { 0.9 } else { 0.0 }
  guess.values[Int(Term.saturation)] = saturation
  guess.values[Int(Term.guest)] = 1.0 / (1.0 - saturation)
  guess
}

fn fit_terms(points: [Point], take terms: List<Term>) -> Candidate {
  refine(points, terms, first_guess(terms))
}

const line_terms: List<Term> = [:baseline, :guest]
const flat_shapes: List<List<Term>> = [[:baseline], [:baseline, :link]]

// Noise always tilts a line a little, and the planner would throttle hard for the slightest fall.
// So this returns one of the flat `shapes` instead, if it scores better.
fn Candidate.or_flat(self, points: [Point], shapes: [List<Term>]) -> Candidate {
  var best = self
  for terms in shapes {
    flat = fit_terms(points, terms)
    if flat.score(points.size) < best.score(points.size) { best = flat }
  }

  best
}

// Returns the best line in the throttle, or else the best one times a power of the bandwidth, or
// none if neither is within the tolerance.
fn close_line(points: [Point]) -> Candidate? {
  // This line's flat rival has no power of the bandwidth, which could follow noise as a curve does.
  line = fit_terms(points, line_terms)
  if line.typical_error() <= line_tolerance { return line.or_flat(points, [[:baseline]]) }
  if points.all(point => point.log_bandwidth == points[0].log_bandwidth) { return none }

  scaled = fit_terms(points, line_terms + [:link])
  if scaled.typical_error() <= line_tolerance { scaled.or_flat(points, flat_shapes) } else { none }
}

// Steep terms can match every sample and plunge between two of them, just where the planner would
// then go. This looks for that at both ends of the sampled bandwidths, and at the typical one.
fn Candidate.invents_dip(self, points: [Point]) -> Bool {
  between = List.filled_by(max_throttle + 1, throttle => F64(throttle)).filter(percent => {
    points.any(point => point.percent < percent) and points.any(point => point.percent > percent)
  })

  sampled = points.map(point => point.log_bandwidth)
  slowest = sampled.min() else panic("there are samples")
  fastest = sampled.max() else panic("there are samples")
  [slowest, 0.0, fastest].any(log_bandwidth => {
    rates = points.map(point => relative_rate(@coefficients.values, point.percent, log_bandwidth))
    floor = deepest_dip * (rates.min() else panic("there are samples"))
    between.any(percent => relative_rate(@coefficients.values, percent, log_bandwidth) < floor)
  })
}

// Adds the most helpful term until all are in, since one may only pay off along with a later one,
// and returns the candidate that scored best on the way. One that invents a dip is never returned,
// but it's still built on, since more terms may fit as well without the dip.
fn choose_terms(points: [Point]) -> Candidate {
  var latest = fit_terms(points, line_terms), best = latest
  while latest.misfit > negligible_error.powi(2) or latest.invents_dip(points) {
    unused = Term.all.filter(term => not latest.terms.has(term))
    var trials = List<Candidate>()
    for term in unused {
      terms = latest.terms + [term]
      trials.push(refine(points, terms, latest.coefficients))
      trials.push(fit_terms(points, terms))  // In case that's a local minimum.
    }

    latest = trials.min_by(trial => trial.misfit) else break
    trials.retain(trial => not trial.invents_dip(points))
    closest = trials.min_by(trial => trial.misfit) else continue
    if closest.score(points.size) < best.score(points.size) { best = closest }
  }

  best.or_flat(points, flat_shapes)
}

fn units_for(measured: Samples) -> Units {
  highest = samples.highest_rate(measured)
  Units {
    dirty_rate: if highest > 0.0 { highest } else { 1.0 },
    bandwidth: (measured.sum(sample => sample.bandwidth.ln()) / F64(measured.size)).exp(),
  }
}

fn fit_as_given(given: Samples) -> Fit {
  // Sums round differently in another order, and that can decide between curves that fit alike.
  measured = given.sorted_by(sample => (sample.bandwidth, sample.throttle, sample.dirty_rate))
  units = units_for(measured)
  points = measured.map(sample => Point {
    percent: sample.throttle,
    log_bandwidth: units.log_bandwidth(sample.bandwidth),
    log_rate: (sample.dirty_rate / units.dirty_rate + quiet_rate).ln(),
  })

  line = if points.size < enough_samples { close_line(points) } else { none }
  best = line else choose_terms(points)
  errors = points.map(point => point.error(best.coefficients.values).abs())
  Fit {
    model: Model { coefficients: best.coefficients, units },
    typical_error: best.typical_error(),
    worst_error: errors.max() else panic("there are samples"),
  }
}

// The highest bandwidth has to be this many times the lowest for them to count as different.
const least_bandwidth_ratio = 1.25

// This goes by the numbers as they're written, since as floats 0.35 is under 1.25 times 0.28.
fn has_one_bandwidth(measured: Samples) -> Bool {
  bandwidths = samples.bandwidth_span(measured)
  (lowest, highest) = (Fraction.as_written(bandwidths.low), Fraction.as_written(bandwidths.high))
  highest.is_below(lowest.mul(Fraction.as_written(least_bandwidth_ratio)))
}

// The logarithm of 1 is exactly 0, so not even rounding gives a power of the bandwidth any pull.
fn without_bandwidths(measured: Samples) -> Samples {
  measured.map(sample => Sample { ..sample, bandwidth: 1.0 })
}

pub fn fit(measured: Samples) -> Fit {
  claim if has_one_bandwidth(measured) {
    identical(result, fit_as_given(without_bandwidths(measured)))
  }

  if not has_one_bandwidth(measured) { return fit_as_given(measured) }
  fit_as_given(without_bandwidths(measured))
}

// Samples that count as one bandwidth get the same fit, whatever their bandwidths are.
pub proof fn close_bandwidths_change_nothing(measured: Samples, others: Samples) {
  require measured.size == others.size
  require every i, sample in measured {
    identical(others[i], Sample { ..sample, bandwidth: others[i].bandwidth })
  }

  claim if has_one_bandwidth(measured)
      and has_one_bandwidth(others)
      and fit(measured) returns ours
      and fit(others) returns theirs {
    identical(ours, theirs)
  }

  prove identical(without_bandwidths(measured), without_bandwidths(others))
}

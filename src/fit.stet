// Fits the model to the samples, by Levenberg-Marquardt least squares.
//
// The fit starts as a straight line in the throttle, and only gains a term that the samples clearly
// call for. A term that just followed their noise would mislead beyond the sampled throttles. A few
// samples can't tell a curve from noise at all, so they keep any line that's close to them.
// Bandwidths that barely differ can't show what bandwidth does, so they count as one.
import ./fit/least_squares { Candidate, Point, refine }
import ./fraction { Fraction }
import ./migration { max_throttle }
import ./model { Coefficients, Model, Term, Units, relative_rate }
import ./samples { Sample, Samples }

// No term is added to explain a relative error that's smaller than this.
const negligible_error = 0.001

// With fewer samples than this, a line whose typical error is within the tolerance is the model.
const enough_samples = 12
const line_tolerance = 0.05

// Between samples, a curve may dip to this share of its lowest rate at a sampled throttle.
const deepest_dip = 0.5

// The errors are roughly relative ones, so 0.02 means 2%.
pub data Fit { model: Model, typical_error: F64, worst_error: F64 }

// Lower is better. This is the Bayesian information criterion, with twice the usual price on a
// term.
fn score(candidate: Candidate, sample_count: Int) -> F64 {
  count = F64(sample_count)
  count * (candidate.misfit + negligible_error.powi(2)).ln()
    + 2.0 * F64(candidate.terms.size) * count.ln()
}

// Returns a curve that starts at the highest sample, and falls to 0 if its terms let it.
fn first_guess(terms: [Term]) -> Coefficients {
  var guess = Coefficients {}
  if not terms.has(:guest) {
    guess.values[Int(Term.baseline)] = 1.0
    return guess
  }

  saturation = if terms.has(:saturation) { 0.9 } else { 0.0 }
  guess.values[Int(Term.saturation)] = saturation
  guess.values[Int(Term.guest)] = 1.0 / (1.0 - saturation)
  guess
}

fn fit_terms(points: [Point], take terms: List<Term>) -> Candidate {
  refine(points, terms, first_guess(terms))
}

const line_terms: List<Term> = [:baseline, :guest]
const flat_shapes: List<List<Term>> = [[:baseline], [:baseline, :link]]

// Noise always tilts a line a little, and the planner would throttle hard for the slightest fall.
// So this returns one of the flat `shapes` instead, if it scores better.
fn or_flat(candidate: Candidate, points: [Point], shapes: [List<Term>]) -> Candidate {
  var best = candidate
  for terms in shapes {
    flat = fit_terms(points, terms)
    if score(flat, points.size) < score(best, points.size) { best = flat }
  }

  best
}

// Returns the best line in the throttle, or else the best one times a power of the bandwidth, or
// none if neither is within the tolerance.
fn close_line(points: [Point]) -> Candidate? {
  // This line's flat rival has no power of the bandwidth, which could follow noise as a curve does.
  line = fit_terms(points, line_terms)
  if line.typical_error() <= line_tolerance { return or_flat(line, points, [[:baseline]]) }
  if points.all(point => point.log_bandwidth == points[0].log_bandwidth) { return none }

  scaled = fit_terms(points, line_terms + [:link])
  if scaled.typical_error() <= line_tolerance { or_flat(scaled, points, flat_shapes) } else { none }
}

// Steep terms can match every sample and plunge between two of them, just where the planner would
// then go. This looks for that at both ends of the sampled bandwidths, and at the typical one.
fn invents_dip(candidate: Candidate, points: [Point]) -> Bool {
  between = List.filled_by(max_throttle + 1, throttle => F64(throttle)).filter(percent => {
    points.any(point => point.percent < percent) and points.any(point => point.percent > percent)
  })

  coefficients = candidate.coefficients.values
  sampled = points.map(point => point.log_bandwidth)
  slowest = sampled.min() else panic("there are samples")
  fastest = sampled.max() else panic("there are samples")
  [slowest, 0.0, fastest].any(log_bandwidth => {
    rates = points.map(point => relative_rate(coefficients, point.percent, log_bandwidth))
    floor = deepest_dip * (rates.min() else panic("there are samples"))
    between.any(percent => relative_rate(coefficients, percent, log_bandwidth) < floor)
  })
}

// Adds the most helpful term until all are in, since one may only pay off along with a later one,
// and returns the candidate that scored best on the way. One that invents a dip is never returned,
// but it's still built on, since more terms may fit as well without the dip.
fn choose_terms(points: [Point]) -> Candidate {
  var latest = fit_terms(points, line_terms), best = latest
  while latest.misfit > negligible_error.powi(2) or invents_dip(latest, points) {
    unused = Term.all.filter(term => not latest.terms.has(term))
    var trials = List<Candidate>()
    for term in unused {
      terms = latest.terms + [term]
      trials.push(refine(points, terms, latest.coefficients))
      trials.push(fit_terms(points, terms))  // In case that's a local minimum.
    }

    latest = trials.min_by(trial => trial.misfit) else break
    trials.retain(trial => not invents_dip(trial, points))
    closest = trials.min_by(trial => trial.misfit) else continue
    if score(closest, points.size) < score(best, points.size) { best = closest }
  }

  or_flat(best, points, flat_shapes)
}

fn units_for(measured: Samples) -> Units {
  highest = samples.highest_rate(measured)
  Units {
    dirty_rate: if highest > 0.0 { highest } else { 1.0 },
    bandwidth: (measured.sum(sample => sample.bandwidth.ln()) / F64(measured.size)).exp(),
  }
}

fn fit_as_given(given: Samples) -> Fit {
  // Sums round differently in another order, and that can decide between curves that fit alike.
  measured = given.sorted_by(sample => (sample.bandwidth, sample.throttle, sample.dirty_rate))
  units = units_for(measured)
  points = measured.map(sample => Point(sample, units))

  line = if points.size < enough_samples { close_line(points) } else { none }
  best = line else choose_terms(points)
  errors = points.map(point => point.error(best.coefficients.values).abs())
  Fit {
    model: Model { coefficients: best.coefficients, units },
    typical_error: best.typical_error(),
    worst_error: errors.max() else panic("there are samples"),
  }
}

// The highest bandwidth has to be this many times the lowest for them to count as different.
const least_bandwidth_ratio = 1.25

// This goes by the numbers as they're written, since as floats 0.35 is under 1.25 times 0.28.
fn has_one_bandwidth(measured: Samples) -> Bool {
  bandwidths = samples.bandwidth_span(measured)
  (lowest, highest) = (Fraction.as_written(bandwidths.low), Fraction.as_written(bandwidths.high))
  highest.is_below(lowest.mul(Fraction.as_written(least_bandwidth_ratio)))
}

// The logarithm of 1 is exactly 0, so not even rounding gives a power of the bandwidth any pull.
fn without_bandwidths(measured: Samples) -> Samples {
  measured.map(sample => Sample { ..sample, bandwidth: 1.0 })
}

pub fn fit(measured: Samples) -> Fit {
  claim if has_one_bandwidth(measured) {
    identical(result, fit_as_given(without_bandwidths(measured)))
  }

  if not has_one_bandwidth(measured) { return fit_as_given(measured) }
  fit_as_given(without_bandwidths(measured))
}

// Samples that count as one bandwidth get the same fit, whatever their bandwidths are.
pub proof fn close_bandwidths_change_nothing(measured: Samples, others: Samples) {
  require measured.size == others.size
  require every i, sample in measured {
    identical(others[i], Sample { ..sample, bandwidth: others[i].bandwidth })
  }

  claim if has_one_bandwidth(measured)
      and has_one_bandwidth(others)
      and fit(measured) returns ours
      and fit(others) returns theirs {
    identical(ours, theirs)
  }

  prove identical(without_bandwidths(measured), without_bandwidths(others))
}

// Chooses which of the model's terms to fit.
//
// The fit starts as a straight line in the throttle, and only gains a term that the samples clearly
// call for. A term that just followed their noise would mislead beyond the sampled throttles. A few
// samples can't tell a curve from noise at all, so they keep any line that's close to them.
import ./least_squares { Candidate, Point, refine }
import ../migration { max_throttle }
import ../model { Coefficients, Term, relative_rate }

// No term is added to explain a relative error that's smaller than this.
const negligible_error = 0.001

// With fewer samples than this, a line whose typical error is within the tolerance is the model.
const enough_samples = 12
const line_tolerance = 0.05

// Between samples, a curve may dip to this share of its lowest rate at a sampled throttle.
const deepest_dip = 0.5

// Lower is better. This is the Bayesian information criterion, with twice the usual price on a
// term.
fn score(candidate: Candidate, sample_count: Int) -> F64 {
  count = F64(sample_count)
  count * (candidate.misfit + negligible_error.powi(2)).ln()
    + 2.0 * F64(candidate.terms.size) * count.ln()
}

// A fit that gains the saturation is also refined from the one before, where that's 0. So a fresh
// guess starts near the other extreme, as a plateau that drops late: writes of 1 / (1 - 0.9) = 10
// are cut to a rate of 1. It has to be under 1, or no writes would reach the highest sample.
const first_saturation = 0.9

// Returns a curve that starts at the highest sample, and falls to 0 if its terms let it.
fn first_guess(terms: [Term]) -> Coefficients {
  var guess = Coefficients {}
  if not terms.has(:guest) {
    guess.values[Int(Term.baseline)] = 1.0
    return guess
  }

  saturation = if terms.has(:saturation) { first_saturation } else { 0.0 }
  guess.values[Int(Term.saturation)] = saturation
  guess.values[Int(Term.guest)] = 1.0 / (1.0 - saturation)
  guess
}

pub fn fit_terms(points: [Point], take terms: List<Term>) -> Candidate {
  refine(points, terms, first_guess(terms))
}

const line_terms: List<Term> = [:baseline, :guest]
const flat_shapes: List<List<Term>> = [[:baseline], [:baseline, :link]]

// Noise always tilts a line a little, and the planner would throttle hard for the slightest fall.
// So this returns one of the flat `shapes` instead, if it scores better.
fn or_flat(candidate: Candidate, points: [Point], shapes: [List<Term>]) -> Candidate {
  var best = candidate
  for terms in shapes {
    flat = fit_terms(points, terms)
    if score(flat, points.size) < score(best, points.size) { best = flat }
  }

  best
}

// Returns the best line in the throttle, or else the best one times a power of the bandwidth, or
// none if neither is within the tolerance.
fn close_line(points: [Point]) -> Candidate? {
  // This line's flat rival has no power of the bandwidth, which could follow noise as a curve does.
  line = fit_terms(points, line_terms)
  if line.typical_error() <= line_tolerance { return or_flat(line, points, [[:baseline]]) }

  // At one bandwidth the power does nothing, so this is the same line, and misses too.
  scaled = fit_terms(points, line_terms + [:link])
  if scaled.typical_error() <= line_tolerance { or_flat(scaled, points, flat_shapes) } else { none }
}

// Steep terms can match every sample and plunge between two of them, just where the planner would
// then go. This looks for that at both ends of the sampled bandwidths, and at the typical one.
fn invents_dip(candidate: Candidate, points: [Point]) -> Bool {
  between = List.filled_by(max_throttle + 1, throttle => F64(throttle)).filter(percent => {
    points.any(point => point.percent < percent) and points.any(point => point.percent > percent)
  })

  coefficients = candidate.coefficients.values
  sampled = points.map(point => point.log_bandwidth)
  slowest = sampled.min() else panic("there are samples")
  fastest = sampled.max() else panic("there are samples")
  [slowest, 0.0, fastest].any(log_bandwidth => {
    rates = points.map(point => relative_rate(coefficients, point.percent, log_bandwidth))
    floor = deepest_dip * (rates.min() else panic("there are samples"))
    between.any(percent => relative_rate(coefficients, percent, log_bandwidth) < floor)
  })
}

// Adds the most helpful term until all are in, since one may only pay off along with a later one,
// and returns the candidate that scored best on the way. One that invents a dip is never returned,
// but it's still built on, since more terms may fit as well without the dip.
fn best_curve(points: [Point]) -> Candidate {
  var latest = fit_terms(points, line_terms), best = latest
  while latest.misfit > negligible_error.powi(2) or invents_dip(latest, points) {
    unused = Term.all.filter(term => not latest.terms.has(term))
    var trials = List<Candidate>()
    for term in unused {
      terms = latest.terms + [term]
      trials.push(refine(points, terms, latest.coefficients))
      trials.push(fit_terms(points, terms))  // In case that's a local minimum.
    }

    latest = trials.min_by(trial => trial.misfit) else break
    trials.retain(trial => not invents_dip(trial, points))
    closest = trials.min_by(trial => trial.misfit) else continue
    if score(closest, points.size) < score(best, points.size) { best = closest }
  }

  or_flat(best, points, flat_shapes)
}

pub fn choose(points: [Point]) -> Candidate {
  line = if points.size < enough_samples { close_line(points) } else { none }
  line else best_curve(points)
}

// Fits the model to the samples. The modules in fit/ each do one part of that.
part proofs/fit

import ./fit/least_squares { Point }
import ./fit/one_bandwidth { has_one_bandwidth, without_bandwidths }
import ./fit/terms
import ./model { Model, Units }
import ./samples { Sample, Samples }

// The errors are roughly relative ones, so 0.02 means 2%.
pub data Fit { model: Model, typical_error: F64, worst_error: F64 }

fn units_for(measured: Samples) -> Units {
  highest = samples.highest_rate(measured)
  Units {
    dirty_rate: if highest > 0.0 { highest } else { 1.0 },
    bandwidth: (measured.sum(sample => sample.bandwidth.ln()) / F64(measured.size)).exp(),
  }
}

fn fit_as_given(given: Samples) -> Fit {
  // Sums round differently in another order, and that can decide between curves that fit alike.
  measured = given.sorted_by(sample => (sample.bandwidth, sample.throttle, sample.dirty_rate))
  units = units_for(measured)
  points = measured.map(sample => Point(sample, units))

  best = terms.choose(points)
  errors = points.map(point => point.error(best.coefficients.values).abs())
  Fit {
    model: Model { coefficients: best.coefficients, units },
    typical_error: best.typical_error(),
    worst_error: errors.max() else panic("there are samples"),
  }
}

pub fn fit(measured: Samples) -> Fit {
  claim if has_one_bandwidth(measured) {
    identical(result, fit_as_given(without_bandwidths(measured)))
  }

  if not has_one_bandwidth(measured) { return fit_as_given(measured) }
  fit_as_given(without_bandwidths(measured))
}

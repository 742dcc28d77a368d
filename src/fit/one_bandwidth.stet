// Bandwidths that barely differ can't show what bandwidth does, so they count as one.
import ../fraction { Fraction }
import ../samples { Sample, Samples }

// The highest bandwidth has to be this many times the lowest for them to count as different.
const least_bandwidth_ratio = 1.25

// This goes by the numbers as they're written, since as floats 0.35 is under 1.25 times 0.28.
pub fn has_one_bandwidth(measured: Samples) -> Bool {
  bandwidths = samples.bandwidth_span(measured)
  (lowest, highest) = (Fraction.as_written(bandwidths.low), Fraction.as_written(bandwidths.high))
  highest.is_below(lowest.mul(Fraction.as_written(least_bandwidth_ratio)))
}

// The logarithm of 1 is exactly 0, so not even rounding gives a power of the bandwidth any pull.
pub fn without_bandwidths(measured: Samples) -> Samples {
  measured.map(sample => Sample { ..sample, bandwidth: 1.0 })
}

// Goes through a plan again without the model, on straight lines between the samples.
import ./forecast { throttle_count }
import ./fraction { Fraction }
import ./migration { Migration, Pages, Throttle, bits_per_byte }
import ./plan { Round }
import ./samples { Percent, Sample, Samples }

// Returns the slowest sample of the nearest throttle that isn't above `percent`.
fn sample_below(measured: Samples, percent: Percent) -> Sample? {
  claim (result is none) == measured.all(sample => sample.throttle > percent)
  claim if result is some(found) {
    measured.has(found) and found.throttle <= percent and every sample in measured {
      not (found.throttle < sample.throttle <= percent)
        and (sample.throttle != found.throttle or sample.dirty_rate >= found.dirty_rate)
    }
  }

  measured
    .filter(sample => sample.throttle <= percent)
    .min_by(sample => (-sample.throttle, sample.dirty_rate))
}

// Returns the slowest sample of the nearest throttle that isn't below `percent`.
fn sample_above(measured: Samples, percent: Percent) -> Sample? {
  claim (result is none) == measured.all(sample => sample.throttle < percent)
  claim if result is some(found) {
    measured.has(found) and found.throttle >= percent and every sample in measured {
      not (percent <= sample.throttle < found.throttle)
        and (sample.throttle != found.throttle or sample.dirty_rate >= found.dirty_rate)
    }
  }

  measured
    .filter(sample => sample.throttle >= percent)
    .min_by(sample => (sample.throttle, sample.dirty_rate))
}

// Returns pages per second, or none outside the sampled throttles.
fn dirty_rate(measured: Samples, throttle: Throttle) -> Fraction? {
  claim (result is none) == samples.is_unsampled_throttle(measured, F64(throttle))

  below = try sample_below(measured, F64(throttle))
  above = try sample_above(measured, F64(throttle))
  first_rate = Fraction.as_written(below.dirty_rate)
  if below.throttle == above.throttle { return first_rate }

  start = Fraction.as_written(below.throttle)
  rise = Fraction.as_written(above.dirty_rate).sub(first_rate)
  slope = rise.div(Fraction.as_written(above.throttle).sub(start))
  first_rate.add(slope.mul(Fraction(throttle).sub(start)))
}

// Returns the pages that the last round leaves, or none if any round is outside the sampled
// throttles. They're counted as in `Migration.pages_dirtied`, but at rates that aren't rounded.
pub fn pages_left(migration: Migration, measured: Samples, rounds: [Round]) -> Pages? {
  claim (result is none)
    == rounds.any(round => samples.is_unsampled_throttle(measured, F64(round.throttle)))

  link = Fraction(migration.bandwidth).div(Fraction(migration.page_bytes).mul_int(bits_per_byte))
  dirtied_per_page_sent = List.filled_by(
    throttle_count,
    throttle => dirty_rate(measured, throttle).map(rate => rate.div(link)),
  )

  var left = migration.pages
  for round in rounds {
    share = try dirtied_per_page_sent[round.throttle]
    left = share.mul_int(left).ceil_up_to(migration.pages)
  }

  left
}
